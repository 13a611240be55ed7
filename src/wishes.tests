import ./game {
  Game, Turn, after_guessing, deal_of, enter, evening_of, free_answer, ledge_of, possible_news,
  prompt_of, resolved, skip_to, status_of, tells_news,
}

// Expects those wishes and no others, then the usual prompt, and that looking changes nothing.
fn expect_wishes(game: Game, known: [(Subject, Str)], line: Str = "wishes") {
  var rows = ""
  for name in ["belongings", "money", "ambitions", "company", "chores"] {
    wish = known.first_where(pair => pair.0.name == name)?.1 else "(no idea yet)"
    rows.add("{name.pad_end(12)}{wish}\n")
  }

  expect free_answer(game, line) == rows + prompt_of(game)
}

test "on the first morning you have no idea what he wants" {
  expect_wishes(Game.new(6), [], line: each("wishes", " WISHES? "))
}

test "an incident that's only spoken doesn't show his wish, and clearing it does" {
  var game = evening_of(5)
  expect_wishes(game, [])
  _ = enter(edit game, "ask lasagna")
  expect_wishes(game, [(:belongings, "leave his things alone")])
  expect game.phase == :evening
}

test "asking about an incident that's waiting doesn't show his wish" {
  var game = evening_of(1)
  _ = enter(edit game, "ask taxi")
  expect game.phase == :night
  expect_wishes(game, [])
}

test "a kindness that's taken back shows his wish, and so does a slight that's caught" {
  var game = evening_of(6, each(possible_news))
  _ = enter(edit game, "sorry fern")
  expect_wishes(game, [(:chores, "pitch in")])
  expect game.phase == :night

  skip_to(edit game, 8)
  _ = enter(edit game, "sorry loaf")
  expect resolved(game) == [(:fern, :taken_back), (:loaf, :caught)]
  expect_wishes(game, [(:ambitions, "cheer him on"), (:chores, "pitch in")])
}

test "thanks show his wish, even in a flood" {
  var game = evening_of(14, each(possible_news))
  _ = enter(edit game, "ask taxi")
  expect enter(edit game, "wishes") == """
    belongings  leave his things alone
    money       stop counting
    ambitions   (no idea yet)
    company     (no idea yet)
    chores      (no idea yet)
    [ask NAME, sorry NAME, or Enter to sleep]
    """
}

// The evening of day 8, when you've found out his first wishes on chores and ambitions.
fn after_two_apologies(news: Subject) -> Game {
  var game = evening_of(6, news)
  _ = enter(edit game, "sorry fern")
  skip_to(edit game, 8)
  _ = enter(edit game, "sorry loaf")
  game
}

test "a right guess shows just the new wish, whether or not you knew the old one" {
  var game = evening_of(15)
  expect tells_news(edit game, "guess chores")
  expect_wishes(game, [(:chores, "trust him with his own jobs")])

  game = after_two_apologies(:chores)
  skip_to(edit game, 15)
  expect tells_news(edit game, "guess chores")
  expect_wishes(game, [(:ambitions, "cheer him on"), (:chores, "trust him with his own jobs")])
}

test "wrong guesses show no wish" {
  expect_wishes(after_guessing(["guess money", "guess company"].first_items(each(1, 2))), [])
}

test "the phone call doesn't turn a wish in the list, which would give the news away" {
  var game = after_two_apologies(each(possible_news))
  while game.phase != :over {
    expect_wishes(game, [(:ambitions, "cheer him on"), (:chores, "pitch in")])
    _ = enter(edit game, if game.phase == :morning { "1" } else { "sleep" })
  }
}

test "a deed from before the call shows his first wish, and one from after it has the last word" {
  subject = each(possible_news)
  now = if subject == :company {
    "come in without being asked"
  } else {
    "let him be alone sometimes"
  }

  var game = evening_of(17, subject)
  _ = enter(edit game, "ask thermometer")
  expect_wishes(game, [(:company, "let him be alone sometimes")])
  _ = enter(edit game, "sorry cupcake")
  expect_wishes(game, [(:company, now)])

  skip_to(edit game, 18)
  _ = enter(edit game, "sorry bus")
  expect status_of(game, :bus) is some(:resolved(_))
  expect_wishes(game, [(:company, now)])
}

// What a player could work out by hand, from each deed and how it ended, without seeing the deal.
fn reason_back(game: Game, subject: Subject, picks: [Bool]) -> Str? {
  for at, past in reverse ledge_of(game).incidents {
    if past.thing.subject == subject and past.status is :resolved(outcome) {
      wanted_first = picks[at] == (outcome is :thanked | :taken_back)
      return wording(subject, deal_of(game).days[at].menu[if wanted_first { 0 } else { 1 }])
    }
  }

  none
}

test "in any month, the wishes are what you could work out from your deeds and your guess" (
  seed: Int,
  turns: [Turn; 28],
  guesses: [Subject; 28],
) {
  picks = turns.map(turn => turn.is_first)
  var game = Game.new(seed), told = List<(Subject, Text)>()
  for day, turn in turns {
    _ = enter(edit game, if turn.is_first { "1" } else { "2" })
    for (verb, days_ago) in turn.remarks {
      _ = enter(edit game, "{verb.name} {deal_of(game).days[max(day - days_ago, 0)].thing.name}")
    }

    answer = enter(edit game, "guess {guesses[day].name}")
    if answer.cut_text("now he wants you to ") is (_, some(rest)) {
      told.push((guesses[day], rest.cut('.').0))
    }

    expect_wishes(game, Subject.all.filter_map(subject => {
      if told.first_where(pair => pair.0 == subject) is some(pair) { return (subject, pair.1[..]) }
      (subject, try reason_back(game, subject, picks))
    }))

    _ = enter(edit game, "sleep")
  }
}
