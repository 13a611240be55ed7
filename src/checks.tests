// Martin says a loose line back before he acts on it.
import ./game {
  DaysAgo, Game, after_guessing, checking, deal_of, ends_warmer_by, enter, evening_of, free_answer,
  ledge_of, morning_of, possible_news, prompt_of, refuses, resolved, tells_news, unknown_answer,
}

// Which lines he checks, and what he says back.

test "a plain apology counts at once" {
  var game = evening_of(5)
  _ = enter(edit game, "I'm sorry for the lasagna, and about your UMBRELLA.")
  expect resolved(game) == [(:lasagna, :cleared), (:umbrella, :taken_back)]
  expect game.phase == :night
}

const misheard_apologies: List<Text> = [
  "sorry about the bike thanks for the taxi",
  "sorry for everything minus the taxi",
  "I should apologize for the taxi but I won't",
]

const misheard_question = "ask about the river, not the bicycle"

test "a line that he mishears doesn't spoil a kindness or cost the evening" {
  var game = evening_of(5)
  _ = enter(edit game, each(misheard_apologies + [misheard_question]))
  expect game.phase == :evening
  expect ledge_of(game) == ledge_of(evening_of(5))
}

// No plain line has any of these words.
type Stray = minus | thanks | so | never | but | was | sarcastically
type Gap = Int where 0 <= it <= 4

test "no line with a stray word in it costs anything by itself" (
  first: (Gap, Stray),
  more: List<(Gap, Stray)>,
) {
  before = evening_of(5)
  for incident in ledge_of(before).incidents {
    for verb in ["ask", "sorry", "apologize"] {
      var words: List<Str> = [verb, "about", "the", incident.thing.name]
      for (gap, stray) in more + [first] { words.insert(gap, stray.name) }

      var game = copy before
      _ = enter(edit game, words.join(" "))
      expect game.phase == :evening and ledge_of(game) == ledge_of(before)
    }
  }
}

test "he says back all that has happened, even what's resolved and the trifle" {
  var game = evening_of(5)
  _ = enter(edit game, "ask taxi")
  expect enter(edit game, "sorry spoon fern lasagna taxi")
    == checking("apologizing for the taxi, the lasagna and the spoon")
  expect enter(edit game, "ask about the fern and the umbrella")
    == checking("asking about the umbrella")
}

test "he checks a loose guess, and only a yes uses it" {
  subject = each(possible_news)
  var game = evening_of(15, subject)
  expect enter(edit game, "I guess it's about money")
    == "\"You think it's about money?\"\n[yes or no]"
  _ = enter(edit game, each("no", "", "think"))
  expect game == evening_of(15, subject)

  _ = enter(edit game, "my guess is {subject.name}")
  expect tells_news(edit game, "yes")
  expect refuses(game, "yes", "isn't waiting")
  expect refuses(game, "I guess I'm sorry about the money", "Sorry for what, exactly?")
  expect ends_warmer_by(edit game, 4)
}

test "he doesn't check a line that can change nothing" {
  var game = evening_of(5)
  (earlier, line, answer) = each(
    ("think", "I'm sorry I used your spoon", "It isn't about the spoon."),
    ("think", "I'm sorry I watered your fern", "Sorry for what, exactly?"),
    ("think", "can we talk about the spoon?", "It isn't about the spoon."),
    ("ask taxi", "ask about the taxi and the lasagna", "One thing at a time"),
    ("ask taxi", "can we talk about the taxi?", "We've done the taxi"),
    ("ask taxi", "sorry taxi spoon fern", "We've done the taxi"),
    ("sleep", "so sorry about the taxi", "You can talk this evening."),
    ("ask bicycle", "so sorry about the taxi", "He snores"),
  )
  _ = enter(edit game, earlier)
  expect refuses(game, line, answer)
}

test "he doesn't check a guess that wouldn't count" {
  game = each(
    evening_of(14),
    after_guessing(["guess money"]),
    after_guessing(["guess chores"]),
    after_guessing(["guess belongings", "guess company"]),
  )
  expect free_answer(game, "I guess it's money") == free_answer(game, "guess money")
}

// What your next line does.

test "a yes counts once" {
  var game = evening_of(5)
  expect enter(edit game, "I'm sorry I ate your lasagna") == checking("apologizing for the lasagna")
  _ = enter(edit game, "Yes.")
  expect resolved(game) == [(:lasagna, :cleared)]
  expect free_answer(game, "yes").starts_with("Martin isn't waiting for an answer.")
}

test "after a no, the kindness can still be thanked" {
  var game = evening_of(5)
  expect enter(edit game, each(misheard_apologies)) == checking("apologizing for the taxi")
  _ = enter(edit game, "no")
  expect game == evening_of(5)

  _ = enter(edit game, "ask about the taxi")
  expect resolved(game) == [(:taxi, :thanked), (:bicycle, :thanked)]
}

test "with nothing to answer, a no changes nothing at any time of day" {
  var at_night = evening_of(1)
  _ = enter(edit at_night, "ask taxi")
  for game in [morning_of(5), evening_of(5), at_night] {
    expect free_answer(game, "no") == "Martin isn't waiting for an answer.\n" + prompt_of(game)
  }
}

test "an empty line drops his check without ending the day" {
  var game = evening_of(5)
  expect enter(edit game, misheard_question) == checking("asking about the bicycle")
  _ = enter(edit game, "")
  expect game == evening_of(5)

  _ = enter(edit game, misheard_question)
  expect enter(edit game, "yes").contains("That's fine")
  expect game.phase == :night
}

test "a yes with more to it drops his check" {
  var game = evening_of(5)
  expect enter(edit game, "sorry lasagna taxi")
    == checking("apologizing for the taxi and the lasagna")
  for line in ["yes but not the taxi", "yes"] {
    _ = enter(edit game, line)
    expect game == evening_of(5)
  }
}

test "looking up his wishes drops his check" {
  var game = evening_of(5), unchecked = evening_of(5)
  expect enter(edit game, "I'm so sorry for the lasagna") == checking("apologizing for the lasagna")
  expect enter(edit game, "wishes") == enter(edit unchecked, "wishes")
  expect enter(edit game, "yes").starts_with("Martin isn't waiting for an answer.")
  expect game == evening_of(5)
}

test "wondering aloud drops his check" {
  var game = evening_of(5)
  expect enter(edit game, "I'm so sorry for the lasagna") == checking("apologizing for the lasagna")
  expect enter(edit game, "quit?") == unknown_answer(evening_of(5))
  expect enter(edit game, "yes").starts_with("Martin isn't waiting for an answer.")
  expect game == evening_of(5)
}

test "a plain line takes the place of the one that he was checking" {
  var game = evening_of(5)
  expect enter(edit game, "can we talk about the taxi?") == checking("asking about the taxi")
  for line in ["sorry lasagna", "yes"] {
    _ = enter(edit game, line)
    expect resolved(game) == [(:lasagna, :cleared)] and game.phase == :evening
  }

  thought = enter(edit game, "think")
  expect thought.contains("Jolene") and thought.contains("wooden beak")
}

test "any line but an answer is handled as if he hadn't been checking" {
  var game = evening_of(5), unchecked = evening_of(5)
  _ = enter(edit game, "so sorry about the taxi")
  line = each("diary", "think", "help", "sleep", "quit", "1", "yes?", "sorry", "talk umbrella")
  for typed in [line, "yes"] {
    expect enter(edit game, typed) == enter(edit unchecked, typed)
    expect game == unchecked
  }
}

data LooseTurn { is_first: Bool, is_question: Bool, about: [DaysAgo; 2], is_meant: Bool }

test "in any month, a loose line and a yes do what the plain line does, and a no does nothing" (
  seed: Int,
  turns: [LooseTurn; 28],
) {
  var game = Game.new(seed)
  for day, turn in turns {
    _ = enter(edit game, if turn.is_first { "1" } else { "2" })

    // Early in the month, this wraps around to what hasn't happened.
    names = turn.about.map(ago => deal_of(game).days[(day - ago).floor_mod(28)].thing.name)
    line = if turn.is_question { "ask {names[0]}" } else { "sorry {names.join(" and ")}" }
    before = game
    var plain = copy game
    answer = enter(edit plain, line)

    reply = enter(edit game, "please {line}")
    if plain == before {
      expect reply == answer and game == before
    } else {
      expect reply.ends_with("?\"\n[yes or no]")
      expect (enter(edit game, if turn.is_meant { "yes" } else { "no" }) == answer) == turn.is_meant
      expect game == if turn.is_meant { plain } else { before }
    }

    _ = enter(edit game, "")
  }
}
