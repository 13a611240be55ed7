// Works out what a typed line means.
import ./apology
import ./plain
import ./things { Subject, Thing }
import ./words { Word, ends_phrase, is_name }

// What Martin takes a line to mean.
pub type Intent = ask(List<Thing>, List<Subject>) | sorry(List<Thing>) | guess(List<Subject>)

pub type Command =
  | choose(Int)
  | plain(Intent)
  | loose(Intent)  // he may have misheard
  | yes
  | no
  | diary(List<Thing>, List<Subject>)
  | think
  | wishes
  | blank
  | sleep
  | help
  | quit
  | unknown

const between_words = ascii_set_where(c => not c.is_letter())

pub fn parse(line: Str) -> Command {
  claim if result is :plain(:sorry(named)) | :loose(:sorry(named)) {
    every thing in named { apology.has_apology_for(words.read(line), thing) }
  }

  if line.is_blank() { return :blank }
  if line.trim().to_int() is some(number) { return :choose(number) }

  // Sleeping and leaving can't be undone, so wondering about them doesn't count.
  is_wondering = line.has('?')
  lowered = line.lower_ascii()
  match lowered.split_in(between_words).filter(word => not word.is_empty()) {
    ["sleep" | "bed" | "next" | "goodnight"] | ["go", "to", "sleep" | "bed"] if not is_wondering =>
      :sleep
    _ if plain.without_closing_mark(lowered) is "yes" | "y" => :yes
    _ if plain.without_closing_mark(lowered) is "no" | "n" => :no
    ["diary", ..] => :diary(things_in(words.read(line)), subjects_in(lowered))
    ["think"] => :think
    ["wishes"] => :wishes
    ["help"] => :help
    ["quit" | "exit"] if not is_wondering => :quit
    else => {
      intent =
        parse_speech(lowered, words.read(line)) else parse_guess(lowered) else return :unknown
      if plain.is_plain(line) { :plain(intent) } else { :loose(intent) }
    }
  }
}

// The first verb decides what the line is, unless it only leads up to an apology.
fn parse_speech(lowered: Str, line: [Word]) -> Intent? {
  verb = try line.find_where(word => word is :question | :apology)
  if line[verb] == :apology or turns_to_apology(line[verb..]) {
    return :sorry(apology.named_by(line))
  }

  if declines(line[..verb], line[verb..]) { return :ask([], []) }
  :ask(things_in(line), subjects_in(lowered))
}

// Only a line that's nothing else is a guess, so "I guess I'm sorry" is still an apology.
fn parse_guess(lowered: Str) -> Intent? {
  if has_word(lowered, "guess") { :guess(subjects_in(lowered)) } else { none }
}

// "Talk? I'm sorry about the lamp" does, but "ask if he's sorry about the lamp" doesn't.
fn turns_to_apology(question: [Word]) -> Bool {
  before_name = question[..question.find_where(is_name) else question.size]
  before_name.find_where(ends_phrase) is some(end) and before_name[end..].has(:apology)
}

// "I won't ask about the lamp" does, but "won't you talk about the lamp?" doesn't.
fn declines(lead: [Word], question: [Word]) -> Bool {
  lead.last_where(word => word == :negation or ends_phrase(word)) == :negation
    and question.first_where(word => word is :question_mark | :stop) != :question_mark
}

fn things_in(line: [Word]) -> List<Thing> { Thing.all.filter(thing => line.has(:name(thing))) }

fn subjects_in(lowered: Str) -> List<Subject> {
  Subject.all.filter(subject => has_word(lowered, subject.name))
}

// This splits bytes and not text, so that a dash or a curly quote ends a word too.
fn has_word(lowered: Str, word: Str) -> Bool {
  lowered.contains(word) and lowered.bytes.split_where(c => not c.is_letter()).has(word.bytes)
}
