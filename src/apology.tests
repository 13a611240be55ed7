import ./command { Intent, heard }
import ./game { enter, evening_of, mostly_slights, refuses, status_of }

fn expect_named(line: Str, named: [Thing]) {
  expect (line, heard(line)) == (line, Intent.sorry(named))
}

test "an apology names whole words, once each" {
  expect heard("I'm sorry about the lamp, the fern and the lamp.") == :sorry([:lamp, :fern])
  expect heard("sorry for not watering the fern") == :sorry([:fern])
  expect heard("sorry for the whole business") == :sorry([])
  expect heard("I apologize for everything") == :sorry([])
}

test "an apology doesn't name what it sets aside" {
  rest = each("not the lamp", "not lamp", "but the lamp was you", "except the lamp", "ask lamp")
  expect heard("sorry for the fern, {rest}") == :sorry([:fern])
  expect heard("I'm not sorry about the fern") == :sorry([])
}

test "an apology can be put in many ways" {
  line = each(
    "sorry taxi fern",
    "sorry: taxi/fern",
    "sorry taxi sorry fern",
    "Sorry, Martin, about the taxi, and the fern too!",
    "I’m so very sorry about the taxi as well as the fern",
    "I'd like to apologise for the taxi fare and your poor fern",
    "Martin, let me apologize for the taxi and the fern",
    "just wanted to say sorry to Martin for the taxi and the fern",
    "sorry taxi, fern",
    "sorry for the taxi, and for not watering the fern",
    "sorry about the taxi as well as the fern, I was thoughtless",
    "sorry for the taxi and the fern but not the lamp",
    "sorry for the taxi and the fern, and as for the lamp, I loved it",
    "sorry I didn't water the fern, and also for the taxi",
    "sorry for splitting the taxi and not watering the fern",
    "Sorry about the taxi. I liked the lasagna. Sorry about the fern.",
    "sorry about the taxi, I liked the lasagna, and I'm sorry about the fern",
    "I'm not sorry about the lamp. I do apologize for the taxi & the fern",
    "sorry about the taxi and the fern, can we talk about the lamp?",
  )
  expect heard(line) == :sorry([:taxi, :fern])
}

test "a list opens with an apology, and its later names count once it's finished" {
  (line, named): (Str, List<Thing>) = each(
    // It opens, or it doesn't.
    ("sorry for the taxi fare, the rug", [:taxi, :rug]),
    ("sorry the taxi was late, the rug", [:taxi]),
    // A second apology carries it on, unless that runs into a remark.
    ("sorry taxi, rug, sorry fern", [:taxi, :rug, :fern]),
    ("sorry taxi, rug, sorry the fern was dry", [:taxi, :fern]),
    // What's finished stays, and what's added after that can still be dropped.
    ("sorry taxi and rug, fern", [:taxi, :rug, :fern]),
    ("sorry taxi and rug, fern, I was wrong", [:taxi, :rug]),
    // Praise only holds back the unfinished list that it's in.
    ("sorry taxi, a great rug, fern", [:taxi]),
    ("sorry taxi and a great rug, fern", [:taxi, :rug, :fern]),
    ("sorry taxi, a great rug, anyway, sorry vase, fern", [:taxi, :vase, :fern]),
  )
  expect_named(line, named)
}

const joints: List<Text> = [". ", "! ", "; ", ", ", " and ", ", and ", " - ", "—", " (", " "]

const mentions: List<Text> = [
  "I liked the lasagna",
  "I like the lasagna",
  "I liked dinner and the lasagna",
  "loved the lasagna, the rug and the lamp",
  "thanks for the lasagna",
  "my thanks for the lasagna",
  "the lasagna was great",
  "the lasagna's fine",
  "great lasagna",
  "your lasagna really amazing",
  "you should apologize for the lasagna",
]

const exceptions: List<Text> = [
  "not my umbrella",
  "not that umbrella or the lamp",
  "not really the umbrella",
  "never the umbrella",
  "rather than the umbrella",
  "instead of the umbrella",
  "excluding the umbrella",
  "as opposed to the umbrella",
  "the umbrella not so much",
]

const refusals: List<Text> = [
  "I won't apologize for the fern",
  "I won’t apologize for the fern",
  "I wont apologize for the fern and the lamp",
  "I'm not really sorry about the fern",
  "I am not, in fact, sorry about the fern",
  "I refuse to say sorry for the fern",
  "I'll never apologize for the fern",
  "I'm hardly sorry about the fern",
  "I'm anything but sorry about the fern",
  "I'd sooner move out than apologize for the fern",
  "sorry not sorry about the fern",
  "why should I apologize for the fern",
]

test "an apology doesn't name what's mentioned, set aside or refused after it" {
  for joint in joints {
    for aside in mentions + exceptions + refusals {
      expect_named("sorry for the taxi{joint}{aside}", [:taxi])
    }
  }
}

test "an apology doesn't name what's mentioned before it" {
  expect heard("{each(mentions)}{each(". ", "? ", ", ", " and ")}sorry about the taxi")
    == :sorry([:taxi])
}

test "a refusal names nothing" { expect heard(each(refusals)) == :sorry([]) }

test "nor does a question, or an apology for everything else" {
  line = each(
    "Should I apologize for the taxi?",
    "Sorry for the taxi and the lamp? Never.",
    "are you sorry about the taxi",
    "you should be ashamed as well as sorry about the taxi",
    "Sorry. The taxi was fine.",
    "sorry, I liked the taxi",
    "sorry for the noise not the taxi",
    "sorry for the noise not taxi",
    "sorry for the noise not for the taxi",
    "sorry for everything apart from the taxi",
    "sorry for everything other than the taxi",
  )
  expect heard(line) == :sorry([])
}

const verbs: List<Text> = [
  "apologize", "apologise", "say sorry", "say I'm sorry", "really apologize",
]

const helpers: List<Text> = ["do", "will", "must", "should"]

test "the same words are an apology only if you say them of yourself, as a statement" {
  for preface in ["", "so ", "Martin ", "Martin, ", "I liked the rug. ", "I liked the rug and "] {
    for helper in helpers {
      for verb in verbs {
        expect_named("{preface}I {helper} {verb} for the taxi", [:taxi])
        for other in [
          "{helper} I",
          "{helper} I have to",
          "sorry {helper} I",
          "I would",
          "I'd",
          "I may want to",
          "Martin {helper}",
          "I {helper} want Martin to",
          "you {helper} come here and",
          "Martin,",
        ] {
          expect_named("{preface}{other} {verb} for the taxi", [])
        }
      }
    }
  }
}

test "a question mark undoes an apology, whatever comes between them" {
  for between in ["", " but not the lamp", ", except the lamp", ", or ask about it", " or talk"] {
    line = "{each("Sorry", "Apologize", "I'm sorry")} for the taxi{between}"
    expect_named(line, [:taxi])
    for mark in ["?", " ?", "??", "?!", "!?", "...?", "…?"] { expect_named(line + mark, []) }
  }
}

// Each of these starts like an item of a list, and turns out to be something else.
fn false_starts() -> List<Text> {
  var remarks = List<Text>()
  for subject in ["the lasagna", "your lovely lasagna", "the lasagna, the lamp", "lasagna"] {
    for rest in [
      " and the rug were great",
      ", and dinner, were great",
      ", by the way, I loved",
      ", though, I loved",
      ", not so much",
      ", not sorry",
      " aside",
      " notwithstanding",
    ] {
      remarks.extend([subject + rest, "as for {subject}{rest}"])
    }
  }

  for opening in ["amazing", "a great", "loving the", "not counting the", "leaving out the"] {
    remarks.push("{opening} lasagna")
  }

  remarks
}

test "a finished list is taken in full, and no remark after it adds to it" {
  (list, named): (Str, List<Thing>) = each(
    ("for the taxi", [:taxi]),
    ("Martin, about the taxi", [:taxi]),
    ("for the taxi and the fern", [:taxi, :fern]),
    ("for the taxi & your poor fern", [:taxi, :fern]),
    ("for the taxi, the vase, and the fern", [:taxi, :vase, :fern]),
    ("for the taxi, breaking the vase and not watering the fern", [:taxi, :vase, :fern]),
  )
  expect_named("sorry {list}", named)
  for joint in [", ", ", and ", " - ", " (", ". "] {
    for remark in false_starts() + mentions + exceptions + refusals {
      expect_named("sorry {list}{joint}{remark}", named)
    }
  }
}

test "nor does a remark that runs straight on from an apology" {
  for remark in false_starts() { expect_named("sorry for the taxi {remark}", [:taxi]) }
  expect_named("sorry for the taxi and as for the lasagna, I loved it", [:taxi])
}

test "a \"not\" after the \"sorry\" sets a thing aside, unless it's what you failed to do" {
  negation = each("not", "never")
  for failure in [
    "I {negation} once watered",
    "for {negation} watering",
    "for {negation} really watering",
    "{negation} to water",
  ] {
    expect_named("sorry {failure} the fern", [:fern])
  }

  for object in ["for the noise", "for everything", "about being late", "for the taxi"] {
    for softener in ["", "really", "even", "so much", "including", "at all for"] {
      expect_named(
        "sorry {object} {negation} {softener} the fern",
        if object == "for the taxi" { [:taxi] } else { [] },
      )
    }
  }

  expect_named("sorry for nothing least of all the fern", [])
}

test "a sentence that names nothing doesn't change the apology after it" {
  for preface in ["Can we talk? ", "Martin, we need to talk. ", "I didn't ask! ", "Hello. "] {
    for line in refusals
        + ["I'm sorry about the taxi", "sorry taxi, fern", "I feel sorry for the bus"] {
      expect (preface + line, heard(preface + line)) == (preface + line, heard(line))
    }
  }
}

// The rest play an evening of the game.

test "an apology leaves alone what the line only mentions" {
  var game = evening_of(5, picks: mostly_slights), plain = evening_of(5, picks: mostly_slights)
  line = each("I liked the lasagna. Sorry about the taxi", "sorry for taxi and not my umbrella")
  _ = enter(edit game, line)
  expect enter(edit game, "yes") == enter(edit plain, "sorry taxi")
  expect game == plain and status_of(game, :taxi) == :resolved(:cleared)
}

test "a refusal to apologize changes nothing" {
  game = evening_of(5, picks: mostly_slights)
  expect refuses(game, "I won't apologize for the taxi", "Nothing has been cleared.")
}

test "wondering about an apology, or demanding one, doesn't spoil a kindness" {
  game = evening_of(5, picks: mostly_slights)
  line = each(
    "Should I apologize for the lasagna, or ask about it?",
    "Sorry for the lasagna!?",
    "should I apologize for the lasagna",
    "Martin should apologize for the lasagna",
    "I would apologize for the lasagna, but I'm not sorry",
  )
  expect refuses(game, line, "Nothing has been cleared.")
}

test "praise that follows an apology doesn't spoil a kindness" {
  var game = evening_of(5, picks: mostly_slights), plain = evening_of(5, picks: mostly_slights)
  praise = each(
    "the lasagna and the rug were great",
    "as for the lasagna, I loved it",
    "the lasagna, though, was great",
    "amazing lasagna",
    "loving the lasagna",
  )
  _ = enter(edit game, "sorry about the taxi, {praise}")
  expect enter(edit game, "yes") == enter(edit plain, "sorry taxi")
  expect game == plain
}

test "a kindness that's set aside isn't spoiled, even if nothing else is named" {
  game = evening_of(5, picks: mostly_slights)
  expect refuses(game, "sorry for the cab not really the lasagna", "Nothing has been cleared.")
}

test "a line that has the word \"ask\" or \"talk\" isn't always a question" {
  var game = evening_of(5, picks: mostly_slights)
  declined = each("I won't ask about the taxi", "I don't want to talk about the bicycle")
  expect refuses(game, declined, "About what?")

  for line in ["Can we talk? I'm sorry about the bicycle", "yes"] { _ = enter(edit game, line) }
  expect status_of(game, :bicycle) == :resolved(:caught) and game.phase == :evening
}
