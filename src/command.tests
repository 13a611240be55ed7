import ./forms

expect parse(" 2 ") == :choose(2)
expect parse(" \t") == :blank
expect parse("Go to bed.") == :sleep
expect parse("HELP!") == :help
expect parse(each("quit", "exit")) == :quit
expect parse("quit sulking") == :unknown
expect parse("99999999999999999999999") == :unknown

test "each wording of sleep and quit counts, unless the line has a question mark anywhere" {
  (wordings, meant): (List<Str>, Command) = each(
    (["sleep", "bed", "next", "goodnight", "go to sleep", "go to bed"], :sleep),
    (["quit", "exit"], :quit),
  )
  for wording in wordings {
    for line in [wording, " {wording.upper_ascii()}! ", "({wording}...) 2"] {
      expect parse(line) == meant
      for at in 0..=line.size {
        start = line.slice(0, at) else continue
        for mark in ["?", " ?! ", "？", "¿"] {
          asked = "{start}{mark}{line[at..]}"
          expect (asked, parse(asked)) == (asked, Command.unknown)
        }
      }
    }
  }
}

test "\"wishes\" has the same leeway as \"think\"" {
  before = each("", "  ", "\t", "(", "2 ", "“", "best ")
  after = each("", " ", ".", "? ", "!!", "...", " 2", "…", " money")
  like_think = if parse("{before}think{after}") == :think { Command.wishes } else { :unknown }
  for word in ["wishes", "Wishes", "WISHES"] { expect parse(before + word + after) == like_think }
}

test "a line with other words doesn't look up his wishes" {
  expect parse("best wishes") == :unknown
  expect parse("diary wishes") == :diary([], [])
  expect parse("ask about his wishes") == :loose(:ask([], []))
  expect parse("wishes? sorry taxi") == parse("dishes? sorry taxi")
  expect parse("guess wishes") == :loose(:guess([]))
}

test "a yes or a no has to be the whole line" {
  (word, answer) =
    each(("yes", Command.yes), ("Y", Command.yes), ("No", Command.no), ("n", Command.no))
  for mark in ["", " ", ".", "!", " . "] { expect parse(" {word}{mark}") == answer }
  for rest in ["?", "...", "!!", ",", " 2", " yes", " but not the taxi"] {
    expect parse(word + rest) == :unknown
  }
}

fn heard(line: Str) -> Intent {
  match parse(line) {
    :plain(intent) | :loose(intent) => intent
    else => panic("it's neither a question nor an apology")
  }
}

test "a plain line names every item" {
  for line in forms.questions("taxi") {
    for mark in ["", ".", "!", "?"] { expect parse(line + mark) == :plain(:ask([:taxi], [])) }
  }

  names = ["fern", "taxi", "spoon"].first_items(each(1..=3))
  named = Thing.all.filter(thing => names.has(thing.name))
  for line in forms.apologies(names) {
    for typed in [line, line.upper_ascii() + ".", " " + line.replace(" ", "  ") + " ! "] {
      expect parse(typed) == :plain(:sorry(named))
    }
  }
}

test "a plain apology can list everything, and repeat itself" {
  list = (Thing.all[..] + Thing.all).map(thing => thing.name).join(each(",", " and ", ", and "))
  expect parse("sorry {list}") == :plain(:sorry(Thing.all))
}

expect parse("sorry lasagna taxi") == :loose(:sorry([:lasagna, :taxi]))
expect parse("can we talk about the taxi?") == :loose(:ask([:taxi], []))

expect heard("ask fern") == :ask([:fern], [])
expect heard("Martin, can we talk about the FERN?") == :ask([:fern], [])
expect heard("ask if he's sorry about the lamp") == :ask([:lamp], [])

test "an apology names whole words, once each" {
  expect heard("I'm sorry about the lamp, the fern and the lamp.") == :sorry([:lamp, :fern])
  expect heard("sorry for not watering the fern") == :sorry([:fern])
  expect heard("sorry for the whole business") == :sorry([])
  expect heard("I apologize for everything") == :sorry([])
}

test "an apology doesn't name what it sets aside" {
  rest = each("not the lamp", "not lamp", "but the lamp was you", "except the lamp", "ask lamp")
  expect heard("sorry for the fern, {rest}") == :sorry([:fern])
  expect heard("I'm not sorry about the fern") == :sorry([])
}

test "an apology can be put in many ways" {
  line = each(
    "sorry taxi fern",
    "sorry: taxi/fern",
    "sorry taxi sorry fern",
    "Sorry, Martin, about the taxi, and the fern too!",
    "I’m so very sorry about the taxi as well as the fern",
    "I'd like to apologise for the taxi fare and your poor fern",
    "Martin, let me apologize for the taxi and the fern",
    "just wanted to say sorry to Martin for the taxi and the fern",
    "sorry taxi, fern",
    "sorry for the taxi, and for not watering the fern",
    "sorry about the taxi as well as the fern, I was thoughtless",
    "sorry for the taxi and the fern but not the lamp",
    "sorry for the taxi and the fern, and as for the lamp, I loved it",
    "sorry I didn't water the fern, and also for the taxi",
    "sorry for splitting the taxi and not watering the fern",
    "Sorry about the taxi. I liked the lasagna. Sorry about the fern.",
    "sorry about the taxi, I liked the lasagna, and I'm sorry about the fern",
    "I'm not sorry about the lamp. I do apologize for the taxi & the fern",
    "sorry about the taxi and the fern, can we talk about the lamp?",
  )
  expect heard(line) == :sorry([:taxi, :fern])
}

test "every thing can be named, alone or with any other" {
  for first in Thing.all {
    expect heard("ask about the {first.name}") == :ask([first], [])
    expect parse("diary {first.name}") == :diary([first], [])
    for second in Thing.all {
      both = Thing.all.filter(thing => thing == first or thing == second)
      expect heard("sorry for the {first.name} and the {second.name}") == :sorry(both)
    }
  }
}

const openings: List<Text> = ["sorry", "ask", "diary", "guess", "let me apologize", "I won't talk"]

const neighbors: List<Text> = [
  "", " ", " the ", " about the ", " and ", " as well as the ", " as for ", " not ", " poor ",
  " mess ", " me ", " let ", " money ", " apologize ", "'s ", "'t ", " 'n'", "’twas ", ",", ".",
  "?", "—", "2",
]

type Neighbor = Int where 0 <= it < neighbors.size

// Returns the command with that thing in place of whichever it names.
fn swap_names(command: Command, thing: Thing) -> Command {
  match command {
    :plain(:ask(named, subjects)) => :plain(:ask(named.map(_ => thing), subjects))
    :loose(:ask(named, subjects)) => :loose(:ask(named.map(_ => thing), subjects))
    :plain(:sorry(named)) => :plain(:sorry(named.map(_ => thing)))
    :loose(:sorry(named)) => :loose(:sorry(named.map(_ => thing)))
    :diary(named, subjects) => :diary(named.map(_ => thing), subjects)
    else => command
  }
}

test "swapping one name for another changes only which thing he hears" (
  before: [Neighbor; 2],
  after: [Neighbor; 2],
) {
  end = after.map(at => neighbors[at]).join("")
  for opening in openings {
    start = "{opening} " + before.map(at => neighbors[at]).join("")
    with_rug = parse("{start}rug{end}")
    for thing in Thing.all {
      line = "{start}{thing.name}{end}"
      expect (line, parse(line)) == (line, swap_names(with_rug, thing))
    }
  }
}

test "a name is heard where it runs into an \"n't\"" {
  expect heard("ask about the spoon’twas mine") == :ask([:spoon], [])
  expect heard("ask about the rug'n'taxi") == :ask([:taxi, :rug], [])
}

fn expect_named(line: Str, named: [Thing]) {
  expect (line, heard(line)) == (line, Intent.sorry(named))
}

const joints: List<Text> = [". ", "! ", "; ", ", ", " and ", ", and ", " - ", "—", " (", " "]

const mentions: List<Text> = [
  "I liked the lasagna",
  "I like the lasagna",
  "I liked dinner and the lasagna",
  "loved the lasagna, the rug and the lamp",
  "thanks for the lasagna",
  "my thanks for the lasagna",
  "the lasagna was great",
  "the lasagna's fine",
  "great lasagna",
  "your lasagna really amazing",
  "you should apologize for the lasagna",
]

const exceptions: List<Text> = [
  "not my umbrella",
  "not that umbrella or the lamp",
  "not really the umbrella",
  "never the umbrella",
  "rather than the umbrella",
  "instead of the umbrella",
  "excluding the umbrella",
  "as opposed to the umbrella",
  "the umbrella not so much",
]

const refusals: List<Text> = [
  "I won't apologize for the fern",
  "I won’t apologize for the fern",
  "I wont apologize for the fern and the lamp",
  "I'm not really sorry about the fern",
  "I am not, in fact, sorry about the fern",
  "I refuse to say sorry for the fern",
  "I'll never apologize for the fern",
  "I'm hardly sorry about the fern",
  "I'm anything but sorry about the fern",
  "I'd sooner move out than apologize for the fern",
  "sorry not sorry about the fern",
  "why should I apologize for the fern",
]

test "an apology doesn't name what's mentioned, set aside or refused after it" {
  for joint in joints {
    for aside in mentions + exceptions + refusals {
      expect_named("sorry for the taxi{joint}{aside}", [:taxi])
    }
  }
}

test "an apology doesn't name what's mentioned before it" {
  expect heard("{each(mentions)}{each(". ", "? ", ", ", " and ")}sorry about the taxi")
    == :sorry([:taxi])
}

test "a refusal names nothing" { expect heard(each(refusals)) == :sorry([]) }

test "nor does a question, or an apology for everything else" {
  line = each(
    "Should I apologize for the taxi?",
    "Sorry for the taxi and the lamp? Never.",
    "are you sorry about the taxi",
    "you should be ashamed as well as sorry about the taxi",
    "Sorry. The taxi was fine.",
    "sorry, I liked the taxi",
    "sorry for the noise not the taxi",
    "sorry for the noise not taxi",
    "sorry for the noise not for the taxi",
    "sorry for everything apart from the taxi",
    "sorry for everything other than the taxi",
  )
  expect heard(line) == :sorry([])
}

const verbs: List<Text> = [
  "apologize", "apologise", "say sorry", "say I'm sorry", "really apologize",
]

const helpers: List<Text> = ["do", "will", "must", "should"]

test "the same words are an apology only if you say them of yourself, as a statement" {
  for preface in ["", "so ", "Martin ", "Martin, ", "I liked the rug. ", "I liked the rug and "] {
    for helper in helpers {
      for verb in verbs {
        expect_named("{preface}I {helper} {verb} for the taxi", [:taxi])
        for other in [
          "{helper} I",
          "{helper} I have to",
          "sorry {helper} I",
          "I would",
          "I'd",
          "I may want to",
          "Martin {helper}",
          "I {helper} want Martin to",
          "you {helper} come here and",
          "Martin,",
        ] {
          expect_named("{preface}{other} {verb} for the taxi", [])
        }
      }
    }
  }
}

test "a question mark undoes an apology, whatever comes between them" {
  for between in ["", " but not the lamp", ", except the lamp", ", or ask about it", " or talk"] {
    line = "{each("Sorry", "Apologize", "I'm sorry")} for the taxi{between}"
    expect_named(line, [:taxi])
    for mark in ["?", " ?", "??", "?!", "!?", "...?", "…?"] { expect_named(line + mark, []) }
  }
}

// Each of these starts like an item of a list, and turns out to be something else.
fn false_starts() -> List<Text> {
  var remarks = List<Text>()
  for subject in ["the lasagna", "your lovely lasagna", "the lasagna, the lamp", "lasagna"] {
    for rest in [
      " and the rug were great",
      ", and dinner, were great",
      ", by the way, I loved",
      ", though, I loved",
      ", not so much",
      ", not sorry",
      " aside",
      " notwithstanding",
    ] {
      remarks.extend([subject + rest, "as for {subject}{rest}"])
    }
  }

  for opening in ["amazing", "a great", "loving the", "not counting the", "leaving out the"] {
    remarks.push("{opening} lasagna")
  }

  remarks
}

test "a finished list is taken in full, and no remark after it adds to it" {
  (list, named): (Str, List<Thing>) = each(
    ("for the taxi", [:taxi]),
    ("Martin, about the taxi", [:taxi]),
    ("for the taxi and the fern", [:taxi, :fern]),
    ("for the taxi & your poor fern", [:taxi, :fern]),
    ("for the taxi, the vase, and the fern", [:taxi, :vase, :fern]),
    ("for the taxi, breaking the vase and not watering the fern", [:taxi, :vase, :fern]),
  )
  expect_named("sorry {list}", named)
  for joint in [", ", ", and ", " - ", " (", ". "] {
    for remark in false_starts() + mentions + exceptions + refusals {
      expect_named("sorry {list}{joint}{remark}", named)
    }
  }
}

test "nor does a remark that runs straight on from an apology" {
  for remark in false_starts() { expect_named("sorry for the taxi {remark}", [:taxi]) }
  expect_named("sorry for the taxi and as for the lasagna, I loved it", [:taxi])
}

test "a \"not\" after the \"sorry\" sets a thing aside, unless it's what you failed to do" {
  negation = each("not", "never")
  for failure in [
    "I {negation} once watered",
    "for {negation} watering",
    "for {negation} really watering",
    "{negation} to water",
  ] {
    expect_named("sorry {failure} the fern", [:fern])
  }

  for object in ["for the noise", "for everything", "about being late", "for the taxi"] {
    for softener in ["", "really", "even", "so much", "including", "at all for"] {
      expect_named(
        "sorry {object} {negation} {softener} the fern",
        if object == "for the taxi" { [:taxi] } else { [] },
      )
    }
  }

  expect_named("sorry for nothing least of all the fern", [])
}

test "a sentence that names nothing doesn't change the apology after it" {
  for preface in ["Can we talk? ", "Martin, we need to talk. ", "I didn't ask! ", "Hello. "] {
    for line in refusals
        + ["I'm sorry about the taxi", "sorry taxi, fern", "I feel sorry for the bus"] {
      expect (preface + line, heard(preface + line)) == (preface + line, heard(line))
    }
  }
}

test "a question counts unless you're declining to put it" {
  verb = each("ask", "talk")
  for lead in ["", "I want to", "no, let's", "It's not that. Let's", "I don't get it, so"] {
    expect heard("{lead} {verb} about the taxi") == :ask([:taxi], [])
  }

  for lead in ["I won't", "I don't want to", "I refuse to", "let's not", "don't", "I'll never"] {
    expect heard("{lead} {verb} about the taxi{each("", ". Okay?", ", sorry")}") == :ask([], [])
  }

  for lead in ["can't we", "why won't you"] {
    expect heard("{lead} {verb} about the taxi?") == :ask([:taxi], [])
  }
}

test "a plain guess has one subject, and a question's leeway" {
  subject = each(Subject.all)
  for line in ["guess {subject.name}", "  GUESS \t {subject.name.upper_ascii()}"] {
    for mark in ["", " ", ".", "!", "?", " ? "] {
      expect parse(line + mark) == :plain(:guess([subject]))
    }

    for mark in ["..", "??", "?!", ",", "…", " 2", " {subject.name}"] {
      expect parse(line + mark) == :loose(:guess([subject]))
    }
  }
}

test "any other line with the word \"guess\" is a loose guess" {
  (line, named): (Str, List<Subject>) = each(
    ("I guess it's about money", [:money]),
    ("guess about money", [:money]),
    ("Money, I guess", [:money]),
    ("my guess—“chores”", [:chores]),
    ("guess chores company", [:company, :chores]),
    ("guess", []),
    ("guess taxi", []),
    ("guess chore", []),
    ("guess moneybags", []),
  )
  expect parse(line) == :loose(:guess(named))
}

expect parse(each("money", "guessing money", "guessmoney", "he guessed money")) == :unknown
expect parse("I guess I'm sorry about the money") == :loose(:sorry([]))
expect parse("I guess we should talk about the taxi") == :loose(:ask([:taxi], []))

expect parse("ask about money") == :loose(:ask([], [:money]))
expect heard("I guess we should talk about chores and the fern") == :ask([:fern], [:chores])
expect heard("I won't ask about money") == :ask([], [])
