import ./forms

expect parse(" 2 ") == :choose(2)
expect parse(" \t") == :blank
expect parse("Go to bed.") == :sleep
expect parse("HELP!") == :help
expect parse(each("quit", "exit")) == :quit
expect parse("quit sulking") == :unknown
expect parse("99999999999999999999999") == :unknown

test "each wording of sleep and quit counts, unless the line has a question mark anywhere" {
  (wordings, meant): (List<Str>, Command) = each(
    (["sleep", "bed", "next", "goodnight", "go to sleep", "go to bed"], :sleep),
    (["quit", "exit"], :quit),
  )
  for wording in wordings {
    for line in [wording, " {wording.upper_ascii()}! ", "({wording}...) 2"] {
      expect parse(line) == meant
      for at in 0..=line.size {
        start = line.slice(0, at) else continue
        for mark in ["?", " ?! ", "？", "¿"] {
          asked = "{start}{mark}{line[at..]}"
          expect (asked, parse(asked)) == (asked, Command.unknown)
        }
      }
    }
  }
}

test "\"wishes\" has the same leeway as \"think\"" {
  before = each("", "  ", "\t", "(", "2 ", "“", "best ")
  after = each("", " ", ".", "? ", "!!", "...", " 2", "…", " money")
  like_think = if parse("{before}think{after}") == :think { Command.wishes } else { :unknown }
  for word in ["wishes", "Wishes", "WISHES"] { expect parse(before + word + after) == like_think }
}

test "a line with other words doesn't look up his wishes" {
  expect parse("best wishes") == :unknown
  expect parse("diary wishes") == :diary([], [])
  expect parse("ask about his wishes") == :loose(:ask([], []))
  expect parse("wishes? sorry taxi") == parse("dishes? sorry taxi")
  expect parse("guess wishes") == :loose(:guess([]))
}

test "a yes or a no has to be the whole line" {
  (word, answer) =
    each(("yes", Command.yes), ("Y", Command.yes), ("No", Command.no), ("n", Command.no))
  for mark in ["", " ", ".", "!", " . "] { expect parse(" {word}{mark}") == answer }
  for rest in ["?", "...", "!!", ",", " 2", " yes", " but not the taxi"] {
    expect parse(word + rest) == :unknown
  }
}

pub fn heard(line: Str) -> Intent {
  match parse(line) {
    :plain(intent) | :loose(intent) => intent
    else => panic("it isn't a question, an apology or a guess")
  }
}

test "a plain line names every item" {
  for line in forms.questions("taxi") {
    for mark in ["", ".", "!", "?"] { expect parse(line + mark) == :plain(:ask([:taxi], [])) }
  }

  names = ["fern", "taxi", "spoon"].first_items(each(1..=3))
  named = Thing.all.filter(thing => names.has(thing.name))
  for line in forms.apologies(names) {
    for typed in [line, line.upper_ascii() + ".", " " + line.replace(" ", "  ") + " ! "] {
      expect parse(typed) == :plain(:sorry(named))
    }
  }
}

test "a plain apology can list everything, and repeat itself" {
  list = (Thing.all[..] + Thing.all).map(thing => thing.name).join(each(",", " and ", ", and "))
  expect parse("sorry {list}") == :plain(:sorry(Thing.all))
}

expect parse("sorry lasagna taxi") == :loose(:sorry([:lasagna, :taxi]))
expect parse("can we talk about the taxi?") == :loose(:ask([:taxi], []))

expect heard("ask fern") == :ask([:fern], [])
expect heard("Martin, can we talk about the FERN?") == :ask([:fern], [])
expect heard("ask if he's sorry about the lamp") == :ask([:lamp], [])

test "a question counts unless you're declining to put it" {
  verb = each("ask", "talk")
  for lead in ["", "I want to", "no, let's", "It's not that. Let's", "I don't get it, so"] {
    expect heard("{lead} {verb} about the taxi") == :ask([:taxi], [])
  }

  for lead in ["I won't", "I don't want to", "I refuse to", "let's not", "don't", "I'll never"] {
    expect heard("{lead} {verb} about the taxi{each("", ". Okay?", ", sorry")}") == :ask([], [])
  }

  for lead in ["can't we", "why won't you"] {
    expect heard("{lead} {verb} about the taxi?") == :ask([:taxi], [])
  }
}

test "a plain guess has one subject, and a question's leeway" {
  subject = each(Subject.all)
  for line in ["guess {subject.name}", "  GUESS \t {subject.name.upper_ascii()}"] {
    for mark in ["", " ", ".", "!", "?", " ? "] {
      expect parse(line + mark) == :plain(:guess([subject]))
    }

    for mark in ["..", "??", "?!", ",", "…", " 2", " {subject.name}"] {
      expect parse(line + mark) == :loose(:guess([subject]))
    }
  }
}

test "any other line with the word \"guess\" is a loose guess" {
  (line, named): (Str, List<Subject>) = each(
    ("I guess it's about money", [:money]),
    ("guess about money", [:money]),
    ("Money, I guess", [:money]),
    ("my guess—“chores”", [:chores]),
    ("guess chores company", [:company, :chores]),
    ("guess", []),
    ("guess taxi", []),
    ("guess chore", []),
    ("guess moneybags", []),
  )
  expect parse(line) == :loose(:guess(named))
}

expect parse(each("money", "guessing money", "guessmoney", "he guessed money")) == :unknown
expect parse("I guess I'm sorry about the money") == :loose(:sorry([]))
expect parse("I guess we should talk about the taxi") == :loose(:ask([:taxi], []))

expect parse("ask about money") == :loose(:ask([], [:money]))
expect heard("I guess we should talk about chores and the fern") == :ask([:fern], [:chores])
expect heard("I won't ask about money") == :ask([], [])
