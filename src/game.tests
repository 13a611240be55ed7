import ./command

fn text_of(paragraphs: [Paragraph]) -> Text {
  paragraphs
    .map(paragraph => match paragraph {
      :prose(text) => text.replace("\n", " ")
      :rows(rows) => rows.join("\n")
    })
    .join("\n")
}

fn Game.enter(edit self, line: Str) -> Text { text_of(@respond(command.parse(line))) }

test "a day can't be skipped, and a mistyped line changes nothing" {
  var game = Game.new(6)
  reply = game.enter(each("", "sleep", "0", "3", "-9223372036854775808", "help", "dance"))
  expect game == Game.new(6)
  expect reply.ends_with(text_of([game.prompt()]))
}

test "a day's choice is only made once" {
  var game = Game.new(6)
  _ = game.enter("1")
  before = game
  expect game.enter(each("1", "2")).starts_with("What's done is done.")
  expect game == before
}

test "one of the two choices is a slight, and you can't tell which from his reply" (seed: Int) {
  var first = Game.new(seed), second = Game.new(seed)
  expect first.enter("1") == second.enter("2")
  expect first.ledge.incidents[0].feeling != second.ledge.incidents[0].feeling
}
