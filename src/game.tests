// The helpers that play the game, and then the tests of the turn of the day. A rule about anything
// else is tested beside its own module, or in checks.tests, with these same helpers.
import ./command
import ./ledge { Feeling, Outcome, Status }
import ./page

// Playing a line.

pub fn text_of(paragraphs: [Paragraph]) -> Text {
  paragraphs
    .map(paragraph => match paragraph {
      :prose(text) => text.replace("\n", " ")
      :rows(rows) => rows.join("\n")
    })
    .join("\n")
}

pub fn enter(edit game: Game, line: Str) -> Text { text_of(game.respond_to_line(line)) }

pub fn cause(edit game: Game, feeling: Feeling) -> Text {
  is_first = game.deal.feeling_about(game.today().thing, game.today().menu[0]) == feeling
  enter(edit game, if is_first { "1" } else { "2" })
}

// Expects the line to change nothing, and returns its answer.
pub fn free_answer(game: Game, line: Str) -> Text {
  var after = copy game
  answer = enter(edit after, line)
  expect after == game
  answer
}

pub fn refuses(game: Game, line: Str, reason: Str) -> Bool {
  free_answer(game, line).contains(reason)
}

pub fn tells_news(edit game: Game, line: Str) -> Bool {
  enter(edit game, line).contains(text_of([news.told(game.deal)])) and game.phase == :evening
}

// Reaching a day. These count days from 1, as the player does.

// The only subjects that the news can concern with seed 6.
pub const possible_news: List<Subject> = [:ambitions, :company, :chores]

pub fn with_news(seed: Int, news: Subject) -> Game {
  Game { deal: Deal { ..Deal.new(seed), news }, ledge: Ledge.new() }
}

// The evening of that day with seed 6, after saying nothing. The picks are the choices for the
// first days, and any later day's is 1. Seed 6's own news is about chores.
pub fn evening_of(day: Int, news: Subject = :chores, picks: [Int] = []) -> Game {
  var game = with_news(6, news)
  for at in 0..day {
    if at > 0 { _ = enter(edit game, "sleep") }
    _ = enter(edit game, "{picks.get(at) else 1}")
  }

  game
}

// With these picks, the lasagna is the only kindness of the first five days.
pub const mostly_slights: List<Int> = [2, 2, 2, 2, 1]
pub const only_kindnesses: List<Int> = [1, 2, 1, 1, 2]

pub fn morning_of(day: Int) -> Game {
  var game = evening_of(day - 1)
  _ = enter(edit game, "sleep")
  game
}

pub fn skip_to(edit game: Game, day: Int) {
  while game.day + 1 < day {
    for line in ["sleep", "1"] { _ = enter(edit game, line) }
  }
}

// Says one line each evening from day 15, and goes on to the evening after the last.
pub fn after_guessing(lines: [Str]) -> Game {
  var game = evening_of(15)
  for at, line in lines {
    _ = enter(edit game, line)
    skip_to(edit game, 16 + at)
  }

  game
}

// Returns the ending.
pub fn finish(edit game: Game) -> Text {
  skip_to(edit game, 28)
  enter(edit game, "sleep")
}

// Plays out the month, and compares its score with that of one with no talk.
pub fn ends_warmer_by(edit game: Game, extra: Int) -> Bool {
  silent = match game.deal.news {
    :ambitions => -23
    :company => -11
    :chores => -10
    else => panic("seed 6 can't have that news")
  }

  finish(edit game).contains("Warmth: {silent + extra}. ")
}

// Looking at a game.

pub fn ledge_of(game: Game) -> read Ledge { game.ledge }

pub fn deal_of(game: Game) -> read Deal { game.deal }

pub fn trifles_of(game: Game) -> [Thing] { game.outburst_trifles }

pub fn todays_thing(game: Game) -> Thing { game.today().thing }

pub fn status_of(game: Game, thing: Thing) -> Status? {
  game.ledge.incidents.first_where(incident => incident.thing == thing)?.status
}

pub fn resolved(game: Game) -> List<(Thing, Outcome)> {
  game.ledge.incidents.filter_map(past => if past.status is :resolved(outcome) {
    (past.thing, outcome)
  } else {
    none
  })
}

pub fn prompt_of(game: Game) -> Text { text_of([game.prompt()]) }

// What "diary" and those words show, without the prompt.
pub fn diary_of(game: Game, words: Str = "") -> Text {
  free_answer(game, "diary {words}").trim_suffix("\n{prompt_of(game)}")
}

// Answers to expect.

pub fn checking(words: Str) -> Text { "\"You're {words}?\"\n[yes or no]" }

pub fn unknown_answer(game: Game) -> Text {
  "That isn't something you can do here. You can type:\n" + text_of([help.commands, game.prompt()])
}

// Drawing a month of play.

pub type Verb = ask | sorry | diary | think

// What's said names recent days, since a thing picked at random has seldom happened.
pub type DaysAgo = Int where 0 <= it <= 9
pub data Turn { is_first: Bool, remarks: [(Verb, DaysAgo); 2] }

// The day's choice.

// Most tests start from this evening.
test "on day 5 the spoon brings down the taxi, the lasagna and the umbrella, whatever you pick" {
  (picks, kindnesses): (List<Int>, List<Thing>) = each(
    ([], [:taxi, :umbrella, :bicycle]),
    (mostly_slights, [:lasagna]),
    (only_kindnesses, [:taxi, :lasagna, :umbrella, :bicycle, :spoon]),
  )
  incidents = ledge_of(evening_of(5, picks: picks)).incidents
  expect incidents.filter(past => past.feeling == :kindness).map(past => past.thing) == kindnesses
  expect incidents.map(past => (past.thing, past.status)) == [
    (:taxi, :spoken(:spoon)),
    (:lasagna, :spoken(:spoon)),
    (:umbrella, :spoken(:spoon)),
    (:bicycle, :waiting(2)),
    (:spoon, :waiting(0)),
  ]
}

expect with_news(6, :chores) == Game.new(6)

test "a day can't be skipped, and a mistyped line changes nothing" {
  game = Game.new(6)
  reply = free_answer(game, each("", "sleep", "0", "3", "-9223372036854775808", "help", "dance"))
  expect reply.ends_with(prompt_of(game))
}

test "a day's choice is only made once" {
  game = evening_of(1)
  expect free_answer(game, each("1", "2")).starts_with("What's done is done.")
}

test "one of the two choices is a slight, and you can't tell which from his reply" (seed: Int) {
  var first = Game.new(seed), second = Game.new(seed)
  expect enter(edit first, "1") == enter(edit second, "2")
  expect ledge_of(first).incidents[0].feeling != ledge_of(second).incidents[0].feeling
}

test "each day, neither his reply nor thinking shows how he took your choice" (
  seed: Int,
  picks: [Bool; 28],
) {
  var game = Game.new(seed)
  for is_first in picks {
    (number, other_number) = if is_first { (1, 2) } else { (2, 1) }
    var other = copy game
    expect enter(edit game, "{number}") == enter(edit other, "{other_number}")
    expect enter(edit game, "think") == enter(edit other, "think")
    expect ledge_of(game).incidents.last()?.feeling != ledge_of(other).incidents.last()?.feeling
    _ = enter(edit game, "")
  }
}

test "of several slights on the edge, only the oldest shows" {
  var game = morning_of(28)
  reply = enter(edit game, "1")
  hanging =
    ledge_of(game).incidents.filter(past => past.feeling == :slight and past.status == :waiting(4))
  expect hanging.map(past => past.thing) == [:heater, :vase, :telescope]
  expect reply.lines()[0]
    == "A note appears on the fridge. It says \"No worries\", and it's signed and dated. "
      + "He is stacking the coins from the change jar into very straight towers."
}

test "any month ends, with each hint printed and every line fitting a terminal" (
  seed: Int,
  turns: [Turn; 28],
) {
  var game = Game.new(seed)
  var transcript = game.opening()
  for day, turn in turns {
    trifle = todays_thing(game)
    said = game.respond(:choose(if turn.is_first { 1 } else { 2 }))
    printed = page.lines(said).join(" ")
    for incident in ledge_of(game).incidents {
      words = speech.naming(scene_of(incident.thing).hint, trifle.name)
      expect printed.count(words) == if incident.status == :spoken(trifle) { 1 } else { 0 }
    }

    transcript += said
    for (verb, days_ago) in turn.remarks {
      name = if deal_of(game).days.get(day - days_ago) is some(past) {
        past.thing.name
      } else {
        "it"
      }

      transcript += game.respond(command.parse("{verb.name} {name}"))
    }

    transcript += game.respond(:sleep)
  }

  expect game.phase == :over and ledge_of(game).incidents.size == 28
  expect page.lines(transcript).all(line => line.size < 80)
}

// Sleeping and leaving.

test "with no question mark, sleeping and leaving need no confirming" {
  var sleeper = evening_of(5), leaver = evening_of(5)
  expect enter(edit sleeper, each("Next!", "bed", "goodnight", "go to bed."))
    .starts_with("--- Day 6 ")
  expect enter(edit leaver, each("QUIT!", "exit")).starts_with("You slip out")
    and leaver.phase == :over
}

test "a game that's over stays over" {
  var game = Game.new(6)
  _ = enter(edit game, "quit")
  expect game.phase == :over
  _ = free_answer(game, each("sleep", "1", "ask taxi", "sorry taxi"))
}

test "wondering aloud on the last evening loses neither the last talk nor the ending" {
  var game = evening_of(28)
  line = each("quit?", "next?", "exit?", "quit?!", "?quit", "sleep?", "go to bed?")
  expect free_answer(game, line) == unknown_answer(game)
  expect enter(edit game, "ask lasagna").contains("That's the lasagna cleared away.")
  expect enter(edit game, "").starts_with("--- The first of March ---")
}

test "wondering aloud in the morning gets the day's choices again" {
  game = morning_of(5)
  expect game.phase == :morning
  expect free_answer(game, each("quit?", "next?")) == unknown_answer(game)
}

test "wondering aloud at night leaves him in bed" {
  var game = evening_of(1)
  _ = enter(edit game, "ask taxi")
  expect game.phase == :night
  expect free_answer(game, "bed?") == unknown_answer(game)
  expect enter(edit game, "").starts_with("--- Day 2 ")
}

test "a question mark doesn't get in the way of looking back or asking" {
  var game = evening_of(5), unmarked = evening_of(5)
  line = each("help", "think", "wishes", "diary", "ask lasagna")
  expect enter(edit game, "{line}?") == enter(edit unmarked, line)
  expect game == unmarked
}

test "a mark such as \"…\" spoils a command's word, but only ends a word in talk" {
  var game = evening_of(5)
  expect free_answer(game, each("quit…", "sleep…", "diary—taxi")) == unknown_answer(game)
  expect free_answer(game, "diary “taxi”").starts_with("Day 1. You miss the last train")
  expect enter(edit game, "ask—taxi") == checking("asking about the taxi")
  game = evening_of(5)
  expect enter(edit game, "sleep...").starts_with("--- Day 6 ")
}
