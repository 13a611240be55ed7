// Works out what a typed line means.
import ./apology
import ./things { Thing }
import ./words { Word }

pub type Command =
  | choose(Int)
  | ask(List<Thing>)
  | sorry(List<Thing>)
  | diary(List<Thing>)
  | think
  | blank
  | sleep
  | help
  | quit
  | unknown

const between_words = ascii_set_where(c => not c.is_letter())

pub fn parse(line: Str) -> Command {
  claim if result is :sorry(named) {
    every thing in named { apology.has_apology_for(words.read(line), thing) }
  }

  if line.is_blank() { return :blank }
  if line.trim().to_int() is some(number) { return :choose(number) }

  lowered = line.lower_ascii()
  match lowered.split_in(between_words).filter(word => not word.is_empty()) {
    ["sleep" | "bed" | "next" | "goodnight"] | ["go", "to", "sleep" | "bed"] => :sleep
    ["diary", ..] => :diary(things_in(words.read(line)))
    ["think"] => :think
    ["help"] => :help
    ["quit" | "exit"] => :quit
    else => parse_speech(words.read(line))
  }
}

// The first verb decides what the line is.
fn parse_speech(line: [Word]) -> Command {
  verb = line.first_where(word => word is :question | :apology) else return :unknown
  if verb == :question { :ask(things_in(line)) } else { :sorry(apology.named_by(line)) }
}

fn things_in(line: [Word]) -> List<Thing> { Thing.all.filter(thing => line.has(:name(thing))) }
