import ./deal { month_with }
import ./game {
  DaysAgo, Game, after_guessing, cause, deal_of, diary_of, ends_warmer_by, enter, evening_of,
  possible_news, resolved, skip_to, text_of, trifles_of, with_news,
}
import ./ledge { Feeling }
import ./things { Thing }

test "each subject has its own news for each way that the wish can turn" {
  (news, was_familiar, reason) = each(
    (Subject.belongings, false, "Use my things."),
    (Subject.belongings, true, "stay where I put them."),
    (Subject.money, false, "Let's lose track."),
    (Subject.money, true, "settle everything as we go."),
    (Subject.ambitions, false, "if I'm bad, I need to hear it"),
    (Subject.ambitions, true, "one person to clap."),
    (Subject.company, false, "please open it."),
    (Subject.company, true, "If my door is shut, I mean it."),
    (Subject.chores, false, "please just do it."),
    (Subject.chores, true, "Leave my jobs to me"),
  )
  deal = month_with([], if was_familiar { [news] } else { [] }, news)
  expect told(deal) is :prose(text) and text.replace("\n", " ").contains(reason)
}

test "day 15 opens with the same notice in every month, and no other day does" (seed: Int) {
  var game = Game.new(seed)
  for day in 2..=28 {
    _ = enter(edit game, "1")
    morning = game.respond(:sleep)
    expect morning[1..morning.size - 2] == if day == 15 { notice } else { [] }
  }
}

test "the notice explains the call, the floods and the guesses" {
  text = text_of(notice)
  for words in ["phone call", "turned around", "floods of gratitude", "two guesses"] {
    expect text.contains(words)
  }

  expect Subject.all.all(subject => text.contains(subject.name))
}

test "the news changes the score, but not when things fall" {
  var game = evening_of(1, each(possible_news))
  expect ends_warmer_by(edit game, 0)
  expect trifles_of(game) == [5, 12, 17, 20, 23, 25].map(day => deal_of(game).days[day - 1].thing)
}

test "what you did before the news keeps its meaning" {
  var game = evening_of(17, each(possible_news))
  expect enter(edit game, "ask loaf").contains("You reviewed it with your mouth full")
  expect enter(edit game, "ask thermometer").contains("I was damp, and I had to host")
  expect enter(edit game, "ask fern").contains("I remembered on the train")
  expect diary_of(game, "fern").ends_with("You water it.")
}

test "what you do after the news goes by his new wish" {
  news = each(possible_news)
  var game = evening_of(15, news)
  _ = enter(edit game, each("think", "guess {news.name}"))
  skip_to(edit game, 16)
  _ = enter(edit game, "sorry cupcake")
  expect resolved(game) == [(:cupcake, if news == :company { :taken_back } else { :caught })]
  expect diary_of(game, "cupcake").ends_with("You burst in, singing.")
}

fn thanked(game: Game) -> List<Thing> {
  resolved(game).filter_map(((thing, outcome)) => if outcome == :thanked { thing } else { none })
}

test "floods stop on day 15, and come back with a right guess" {
  subject = each(possible_news)
  var game = evening_of(14, subject)
  _ = enter(edit game, "ask taxi")
  expect thanked(game) == [:taxi, :rug, :sweater]

  game = evening_of(15, subject)
  expect not enter(edit game, "ask taxi").contains("And the")
  expect thanked(game) == [:taxi]

  for line in ["guess {subject.name}", "ask taxi"] { _ = enter(edit game, line) }
  expect thanked(game) == [:taxi]
  _ = enter(edit game, "ask umbrella")
  expect thanked(game) == [:taxi, :umbrella, :fern, :rug, :faucet, :sweater]
}

test "wrong guesses don't bring floods back" {
  var game = after_guessing(["guess money", "guess company"].first_items(each(1, 2)))
  _ = enter(edit game, "ask umbrella")
  expect thanked(game) == [:umbrella]
}

data SecretTurn { feeling: Feeling, subject: Subject, days_ago: DaysAgo, is_apology: Bool }

// From day 15 the two players choose differently, wherever that's needed for him to feel the same.
test "nothing else tells two months apart that differ only in their news" (
  seed: Int,
  news: [Subject; 2],
  turns: [SecretTurn; 28],
) {
  var first = with_news(seed, news[0]), second = with_news(seed, news[1])
  expect first.opening() == second.opening()
  for day, turn in turns {
    name = turn.subject.name
    expect enter(edit first, "guess {name}") == enter(edit second, "guess {name}")
    expect cause(edit first, turn.feeling) == cause(edit second, turn.feeling)

    var lines: List<Text> = ["think", "help", "ask about {name}", "I guess {name}", "no"]
    lines.push("guess {name} and {if turn.subject == :money { "chores" } else { "money" }}")

    // What he admits about those choices may differ, and so may a right guess.
    at = max(day - turn.days_ago, 0)
    past = deal_of(first).days[at].thing
    if at < 14 or not news.has(past.subject) {
      lines.push("{if turn.is_apology { "sorry" } else { "ask" }} {past.name}")
    }

    if day < 14 or not news.has(turn.subject) { lines.push("guess {name}") }
    lines.extend(["guess {name} {name}", "wishes"])
    if day < 27 { lines.extend(["sleep", "wishes"]) }
    for line in lines {
      expect (line, enter(edit first, line)) == (line, enter(edit second, line))
    }
  }
}
