// Works out what a typed line means.
import ./things { Thing }

pub type Command =
  | choose(Int)
  | ask(List<Thing>)
  | sorry(List<Thing>)
  | diary(List<Thing>)
  | think
  | blank
  | sleep
  | help
  | quit
  | unknown

const between_words = ascii_set_where(c => not c.is_letter())

pub fn parse(line: Str) -> Command {
  if line.is_blank() { return :blank }
  if line.trim().to_int() is some(number) { return :choose(number) }

  lowered = line.lower_ascii()
  words = lowered.split_in(between_words).filter(word => not word.is_empty())
  match words {
    ["sleep" | "bed" | "next" | "goodnight"] | ["go", "to", "sleep" | "bed"] => :sleep
    ["diary", ..] => :diary(things_in(words))
    ["think"] => :think
    ["help"] => :help
    ["quit" | "exit"] => :quit
    else => parse_sentence(words)
  }
}

fn is_question(word: Str) -> Bool { word is "ask" | "talk" }
fn is_apology(word: Str) -> Bool { word is "sorry" | "apologize" | "apologise" }

// The first verb decides what the sentence is.
fn parse_sentence(words: [Str]) -> Command {
  verb = words.first_where(word => is_question(word) or is_apology(word)) else return :unknown
  if is_question(verb) { :ask(things_in(words)) } else { :sorry(things_in(apology_part(words))) }
}

// Leaves out the rest of "sorry for the fern, not the lamp", so that the lamp isn't named.
fn apology_part(words: [Str]) -> [Str] {
  for at, word in words {
    is_refusal = word == "not" and words.get(at + 1) is some(next) and can_be_refused(next)
    if is_refusal or word is "but" | "except" or is_question(word) { return words[..at] }
  }

  words
}

// Any other "not" is part of the apology, as in "sorry for not watering the fern".
fn can_be_refused(word: Str) -> Bool {
  word is "the" | "your" | "for" | "about" or is_apology(word) or Thing.from_name(word) is not none
}

fn things_in(words: [Str]) -> List<Thing> { Thing.all.filter(thing => words.has(thing.name)) }
