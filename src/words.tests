import ./command { Command, heard, parse }
import ./game { checking, enter, evening_of, refuses, resolved }

test "a rewording counts at the end of the line, and inside any word but a name" {
  expect heard("sorry taxi, rug as for") == :sorry([:taxi])
  expect read(Line("rug as well as the")) == [:name(:rug), :conjunction, :article]
  expect read(Line("reapologize")) == [:other, :apology]
  expect read(Line("rugn't")) == [:other, :negation]
}

test "a name is read as any unknown word would be, beside any piece of a rewording" {
  (wording, _) = each(rewordings)
  for at in 0..=wording.size {
    start = wording.slice(0, at) else continue
    end = wording[at..]

    // A letter right beside the name would make it another word.
    before = if start.bytes.last() is some('a'..='z') { "{start} " } else { "{start}" }
    after = if end.get(0) is some('a'..='z') { " {end}" } else { "{end}" }
    place = read(Line(before)).size
    for thing in Thing.all {
      var expected = read(Line("{before}zzz{after}"))
      expected[place] = :name(thing)
      line = "{before}{thing.name}{after}"
      expect (line, read(Line(line))) == (line, expected)
    }
  }
}

test "every thing can be named, alone or with any other" {
  for first in Thing.all {
    expect heard("ask about the {first.name}") == :ask([first], [])
    expect parse("diary {first.name}") == :diary([first], [])
    for second in Thing.all {
      both = Thing.all.filter(thing => thing == first or thing == second)
      expect heard("sorry for the {first.name} and the {second.name}") == :sorry(both)
    }
  }
}

const openings: List<Text> = ["sorry", "ask", "diary", "guess", "let me apologize", "I won't talk"]

const neighbors: List<Text> = [
  "", " ", " the ", " about the ", " and ", " as well as the ", " as for ", " not ", " poor ",
  " mess ", " me ", " let ", " money ", " apologize ", "'s ", "'t ", " 'n'", "’twas ", ",", ".",
  "?", "—", "2",
]

type Neighbor = Int where 0 <= it < neighbors.size

// Returns the command with that thing in place of whichever it names.
fn swap_names(command: Command, thing: Thing) -> Command {
  match command {
    :plain(:ask(named, subjects)) => :plain(:ask(named.map(_ => thing), subjects))
    :loose(:ask(named, subjects)) => :loose(:ask(named.map(_ => thing), subjects))
    :plain(:sorry(named)) => :plain(:sorry(named.map(_ => thing)))
    :loose(:sorry(named)) => :loose(:sorry(named.map(_ => thing)))
    :diary(named, subjects) => :diary(named.map(_ => thing), subjects)
    else => command
  }
}

test "swapping one name for another changes only which thing he hears" (
  before: [Neighbor; 2],
  after: [Neighbor; 2],
) {
  end = after.map(at => neighbors[at]).join("")
  for opening in openings {
    start = "{opening} " + before.map(at => neighbors[at]).join("")
    with_rug = parse("{start}rug{end}")
    for thing in Thing.all {
      line = "{start}{thing.name}{end}"
      expect (line, parse(line)) == (line, swap_names(with_rug, thing))
    }
  }
}

test "a name is heard where it runs into an \"n't\"" {
  expect heard("ask about the spoon’twas mine") == :ask([:spoon], [])
  expect heard("ask about the rug'n'taxi") == :ask([:taxi, :rug], [])
}

test "an apology for the skillet doesn't spoil the rug that it messed up" {
  var game = evening_of(18)
  expect enter(edit game, "sorry the skillet messed up the rug")
    == checking("apologizing for the skillet")
  _ = enter(edit game, "yes")
  expect resolved(game) == [(:skillet, :taken_back)]
}

test "he hears an apology for the skillet, with or without a \"let me\"" {
  var game = evening_of(18)
  line = each(
    "sorry about the skillet mess",
    "sorry the skillet melted",
    "let me apologize for the skillet mess",
    "Martin, let me apologize for the skillet",
  )
  expect enter(edit game, line) == checking("apologizing for the skillet")
}

test "he hears the skillet in a question" {
  var game = evening_of(18)
  expect refuses(game, "ask about the skillet mess and the fern", "One thing at a time")
  line = each("ask about the skillet mess", "ask about the skillet me and you share")
  expect enter(edit game, line) == checking("asking about the skillet")
}

test "the diary finds the skillet mess" {
  var game = evening_of(18)
  entry = enter(edit game, "diary skillet mess")
  expect entry.starts_with("Day 17. ") and entry == enter(edit game, "diary skillet")
}
