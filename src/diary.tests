import ./deal { month_with }
import ./game {
  Game, diary_of, enter, evening_of, free_answer, morning_of, mostly_slights, possible_news,
  prompt_of, todays_thing, with_news,
}
import ./page

test "the diary shows what you did, and not how he took it or whether it fell" {
  var game = evening_of(5, picks: mostly_slights)
  _ = enter(edit game, "ask taxi")
  expect enter(edit game, each("diary", "diary fern")) == """
     1  taxi         (cleared)
     2  lasagna      You have crackers instead.
     3  umbrella     You borrow it.
     4  bicycle      You ride it there.
     5  spoon        You use it.
    [ask NAME, sorry NAME, or Enter to sleep]
    """
  expect enter(edit game, "diary lasagna").starts_with("Day 2. It's midnight")
  expect diary_of(Game.new(6)) == "Nothing has happened yet. Everything is fine."
}

test "the diary says how each incident was resolved" {
  var game = evening_of(5, picks: mostly_slights)
  (line, row) = each(
    ("sorry bicycle", "bicycle      (caught in time)"),
    ("ask lasagna", "lasagna      (thanked)"),
    ("sorry lasagna", "lasagna      (taken back)"),
  )
  _ = enter(edit game, line)
  expect enter(edit game, "diary").contains(row)
}

test "the diary gives entries in its own order, and its list for what hasn't happened yet" {
  entries = free_answer(evening_of(5), "diary spoon taxi")
  expect entries.lines() is [first, second, _]
    and first.starts_with("Day 1. ")
    and second.starts_with("Day 5. ")
  expect free_answer(morning_of(5), "diary spoon") == """
     1  taxi         You say you'll get the next one.
     2  lasagna      You eat it standing up.
     3  umbrella     You leave it, and get soaked.
     4  bicycle      You run.
    1  You use it.
    2  You leave it, and eat the yogurt with a fork.
    """
}

test "the diary keeps every deed that you picked, whatever the news is about" (
  seed: Int,
  news: Subject,
  picks: [Bool; 28],
) {
  every_subject = Subject.all.map(subject => subject.name).join(" ")
  var game = with_news(seed, news), other = Game.new(seed), deeds = List<(Thing, Text)>()
  for is_first in picks {
    menu = prompt_of(game)
    number = if is_first { 1 } else { 2 }
    picked = menu.lines()[number - 1].trim_prefix("{number}  ")
    deeds.push((todays_thing(game), picked))
    _ = game.respond(:choose(number))
    _ = other.respond(:choose(number))

    for (thing, deed) in deeds { expect diary_of(game, thing.name).ends_with(deed) }
    expect diary_of(other, todays_thing(other).name).ends_with(picked)
    expect diary_of(game).ends_with(picked)
    expect diary_of(game) == diary_of(other)
    expect diary_of(game, every_subject) == diary_of(other, every_subject)
    _ = game.respond(:sleep)
    _ = other.respond(:sleep)
  }
}

test "a subject's list has its deeds and outcomes, on either side of the phone call" {
  var game = evening_of(15, each(possible_news))
  _ = enter(edit game, "ask taxi")
  expect enter(edit game, each("diary money", "Diary: MONEY…", "diary money freezer")) == """
    About money:
     1  taxi      You say you'll get the next one. (thanked)
     7  ticket    You divide it all exactly, with a ruler.
    10  rug       You thank him for the lovely present.
    12  lamp      You say that thirty dollars should do it.
    --- the phone call ---
    15  pizza     You work out his share to the cent.
    [ask NAME, sorry NAME, guess SUBJECT, or Enter to sleep]
    """
  expect enter(edit game, "diary money fern") == enter(edit game, "diary fern")
}

test "the phone call is marked from the morning of day 15" {
  var game = evening_of(14)
  expect not enter(edit game, "diary belongings").contains("phone call")
  _ = enter(edit game, "")
  expect diary_of(game, "belongings")
    .ends_with("14  sweater   You fold it and leave it outside his door.\n--- the phone call ---")
}

test "several subjects are listed in turn, and one with no days says so" {
  var game = Game.new(6)
  expect enter(edit game, "diary money").starts_with("There's nothing yet about money.\n1  ")
  _ = enter(edit game, "1")
  expect enter(edit game, "diary chores money") == """
    About money:
     1  taxi      You say you'll get the next one.
    There's nothing yet about chores.
    [ask NAME, sorry NAME, or Enter to sleep]
    """
}

test "any row of a subject's list fits a terminal" {
  for thing in Thing.all {
    for familiar_subjects in [Subject.all[..], []] {
      var ledge = Ledge.new()
      _ = ledge.add(thing, :slight)
      ledge.apologize([thing])
      deal = month_with([thing], familiar_subjects, news: thing.subject)
      lines = page.lines(about(thing.subject, ledge, deal, true))
      expect lines[2].ends_with("(caught in time)") and lines[2].size < 80
    }
  }
}

test "thinking brings back just the hints that are still unexplained" {
  var game = evening_of(5, picks: mostly_slights)
  _ = enter(edit game, "ask taxi")
  thought = enter(edit game, "think")
  expect thought.contains("the last corner of the spoon") and thought.contains("wooden beak")
  expect not thought.contains("Jolene") and not thought.contains("Hastings")

  for line in ["ask lasagna", "sorry umbrella"] { _ = enter(edit game, line) }
  expect enter(edit game, "think").starts_with("Nothing he has said")
}
