import ./diary
import ./game {
  after_guessing, checking, diary_of, ends_warmer_by, enter, evening_of, free_answer, ledge_of,
  morning_of, possible_news, prompt_of, refuses, skip_to, tells_news,
}

test "a right first guess gets the news, and is worth 4 once" {
  subject = each(possible_news)
  var game = evening_of(15, subject)
  before = game
  expect tells_news(edit game, "Guess {subject.name}?")
  expect diary_of(game) == diary_of(before)
  expect diary.loose_ends(ledge_of(game)) == diary.loose_ends(ledge_of(before))
  for again in [subject, :money] {
    expect refuses(game, "guess {again.name}", "already guessed")
  }

  expect ends_warmer_by(edit game, 4)
}

test "with the news, he says what he wants now" {
  (subject, wish) = each(
    (Subject.ambitions, "tell him the truth"),
    (Subject.company, "come in without being asked"),
    (Subject.chores, "trust him with his own jobs"),
  )
  var game = evening_of(15, subject)
  expect enter(edit game, "guess {subject.name}").contains("now he wants you to {wish}.")
}

test "a wrong guess sends him to bed, and a right second one is worth 2" {
  subject = each(possible_news)
  var game = evening_of(15, subject)
  expect enter(edit game, "guess money").contains("It isn't about money") and game.phase == :night
  expect refuses(game, "guess {subject.name}", "only guess while he's up")

  _ = enter(edit game, "")
  expect refuses(game, "guess {subject.name}", "this evening")
  _ = enter(edit game, "1")
  expect refuses(game, "guess money", "already told you that it isn't about money")
  expect refuses(game, "guess company chores", "One subject at a time")
  expect refuses(game, "guess", "belongings, money, ambitions, company or chores")
  expect tells_news(edit game, "guess {subject.name}")
  expect ends_warmer_by(edit game, 2)
}

test "after two wrong guesses he won't discuss it, and they cost no warmth" {
  subject = each(possible_news)
  var game = evening_of(15, subject)
  _ = enter(edit game, "guess money")
  skip_to(edit game, 16)
  expect enter(edit game, "guess belongings").contains("won't discuss it again")
    and game.phase == :night
  skip_to(edit game, 17)
  expect refuses(game, "guess {subject.name}", "You've had your two guesses.")
  expect ends_warmer_by(edit game, 0)
}

test "a guess before day 15 changes nothing" {
  subject = each(possible_news)
  game = evening_of(14, subject)
  expect refuses(game, "guess {subject.name}", "nothing to guess yet")
  expect free_answer(game, "guess {subject.name}") == free_answer(game, "guess money")
}

test "a guess that fails for several reasons is told the first" {
  expect refuses(morning_of(14), "guess money", "There's nothing to guess yet.")
  expect refuses(
    morning_of(15),
    "guess money chores",
    "You can talk this evening, and make your guess then.",
  )

  var game = evening_of(15)
  for line in ["guess chores", "sleep"] { _ = enter(edit game, line) }
  expect refuses(game, "guess", "You've already guessed his news.")

  game = after_guessing(["guess money"])
  _ = enter(edit game, "guess company")
  expect game.phase == :night
  expect refuses(game, "guess money", "You've had your two guesses. He won't discuss it again.")
}

test "the prompt offers a guess while you have one left" {
  (game, is_offered) = each(
    (evening_of(14), false),
    (evening_of(15), true),
    (evening_of(28), true),
    (after_guessing(["guess money"]), true),
    (after_guessing(["guess chores"]), false),
    (after_guessing(["guess money", "guess company"]), false),
  )
  expect prompt_of(game).contains("guess SUBJECT") == is_offered
}

const pointer = "type \"guess\""

test "a question about a subject is free, and points to guessing" {
  game = evening_of(15, each(possible_news))
  line = each("ask about money", "ask chores", "talk company or chores", "ask about money, freezer")
  expect refuses(game, line, pointer)
}

test "a question doesn't point to guessing unless you could guess, and it has only a subject" {
  var game = evening_of(14)
  expect refuses(game, "ask about money", "About what?")

  game = each(after_guessing(["guess chores"]), after_guessing(["guess money", "guess company"]))
  expect refuses(game, "ask about money", "About what?")

  game = evening_of(15)
  expect refuses(game, "ask about it", "About what?")
  expect enter(edit game, "ask about the taxi money") == checking("asking about the taxi")
  _ = enter(edit game, "guess money")
  expect refuses(game, "ask about chores", "He snores")
}
