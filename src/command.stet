// Works out what a typed line means.
import ./apology
import ./plain
import ./splitting { Line, command_words, runs }
import ./things { Subject, Thing }
import ./words { Word, ends_phrase, is_name }

// What Martin takes a line to mean.
pub type Intent = ask(List<Thing>, List<Subject>) | sorry(List<Thing>) | guess(List<Subject>)

pub type Command =
  | choose(Int)
  | plain(Intent)
  | loose(Intent)  // he may have misheard
  | yes
  | no
  | diary(List<Thing>, List<Subject>)
  | think
  | wishes
  | blank
  | sleep
  | help
  | quit
  | unknown

pub fn parse(typed: Str) -> Command {
  claim if result is :plain(:sorry(named)) | :loose(:sorry(named)) {
    every thing in named { apology.has_apology_for(words.read(Line(typed)), thing) }
  }

  if typed.is_blank() { return :blank }
  if typed.trim().to_int() is some(number) { return :choose(number) }

  // Sleeping and leaving can't be undone, so wondering about them doesn't count. It's
  // `command_words` that keeps out other question marks, such as "？".
  is_wondering = typed.has('?')
  line = Line(typed)
  match command_words(line.text) {
    ["sleep" | "bed" | "next" | "goodnight"] | ["go", "to", "sleep" | "bed"] if not is_wondering =>
      :sleep
    _ if plain.without_closing_mark(line.text) is "yes" | "y" => :yes
    _ if plain.without_closing_mark(line.text) is "no" | "n" => :no
    ["diary", ..] => :diary(things_in(words.read(line)), subjects_in(line))
    ["think"] => :think
    ["wishes"] => :wishes
    ["help"] => :help
    ["quit" | "exit"] if not is_wondering => :quit
    else => {
      intent = parse_speech(line) else parse_guess(line) else return :unknown
      if plain.is_plain(line) { :plain(intent) } else { :loose(intent) }
    }
  }
}

// The first verb decides what the line is, unless it only leads up to an apology.
fn parse_speech(line: Line) -> Intent? {
  said = words.read(line)
  verb = try said.find_where(word => word is :question | :apology)
  if said[verb] == :apology or turns_to_apology(said[verb..]) {
    return :sorry(apology.named_by(said))
  }

  if declines(said[..verb], said[verb..]) { return :ask([], []) }
  :ask(things_in(said), subjects_in(line))
}

// Only a line that's nothing else is a guess, so "I guess I'm sorry" is still an apology.
fn parse_guess(line: Line) -> Intent? {
  if has_word(line, "guess") { :guess(subjects_in(line)) } else { none }
}

// "Talk? I'm sorry about the lamp" does, but "ask if he's sorry about the lamp" doesn't.
fn turns_to_apology(question: [Word]) -> Bool {
  before_name = question[..question.find_where(is_name) else question.size]
  before_name.find_where(ends_phrase) is some(end) and before_name[end..].has(:apology)
}

// "I won't ask about the lamp" does, but "won't you talk about the lamp?" doesn't.
fn declines(lead: [Word], question: [Word]) -> Bool {
  lead.last_where(word => word == :negation or ends_phrase(word)) == :negation
    and question.first_where(word => word is :question_mark | :stop) != :question_mark
}

fn things_in(said: [Word]) -> List<Thing> { Thing.all.filter(thing => said.has(:name(thing))) }

fn subjects_in(line: Line) -> List<Subject> {
  Subject.all.filter(subject => has_word(line, subject.name))
}

// The first test only saves splitting the line.
fn has_word(line: Line, word: Str) -> Bool {
  line.text.contains(word) and runs(line.text).has(word)
}
