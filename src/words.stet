// Sorts the words and marks of a typed line by the part that they can play in an apology.
import ./splitting { Line, runs }
import ./things { Thing }

pub type Word =
  | name(Thing)
  | apology
  | question
  | negation
  | exception  // sets aside what follows it
  | speaker
  | listener
  | auxiliary  // makes a statement after the speaker, and a question before
  | modal      // the same, but only of what might be
  | wish       // makes a modal a statement, as in "I'd like"
  | lead_in    // can lead up to an apology, as in "just to say"
  | filler     // can go anywhere in one, without changing what it means
  | article
  | preposition
  | gerund  // ends in -ing
  | other
  | pause        // ends a phrase
  | conjunction  // so does this
  | question_mark
  | stop  // ends a sentence

pub fn is_name(word: Word) -> Bool { word is :name(_) }

pub fn ends_phrase(word: Word) -> Bool { word is :pause | :conjunction | :stop }

table role(spelling: Str) -> Word? {
  "sorry"                                 => :apology
  "ask" or "talk"                         => :question
  "not" or "no" or "never" or "neither" or "nor" or "cannot" or "refuse" => :negation
  "wont" or "dont" or "cant" or "nothing" => :negation
  "but" or "except" or "excepting" or "excluding" or "besides" => :exception
  "apart" or "aside" or "than" or "instead" or "unlike" or "ignoring" => :exception
  "though" or "although" or "barring" or "notwithstanding" => :exception
  "i" or "im"                             => :speaker
  "martin"                                => :listener
  "am" or "m" or "do" or "will" or "ll"   => :auxiliary
  "need" or "have" or "must" or "should"  => :auxiliary
  "would" or "d" or "can" or "could" or "may" or "shall" => :modal
  "like"                                  => :wish
  "want" or "wanted" or "to" or "say" or "just" or "please" => :lead_in
  "so" or "very" or "really" or "truly" or "terribly" or "awfully" => :filler
  "deeply" or "sincerely" or "honestly" or "especially" or "again" => :filler
  "oh" or "ok" or "okay" or "hey" or "look" or "also" or "too" => :filler
  "as" or "well"                          => :filler
  "the" or "a" or "an" or "your" or "my" or "our" or "his" or "that" => :article
  "for" or "about"                        => :preposition
  "and" or "plus"                         => :conjunction
  else                                    => none
}

// The spelling has to be in lower case.
fn classify(spelling: Str) -> Word {
  role(spelling) else if spelling.ends_with("ing") { :gerund } else { :other }
}

// Other ways to say what the roles cover. They're replaced in this order.
const rewordings: List<(Text, Text)> = [
  ("’", "'"),
  ("n't", " not"),
  ("apologize", "say sorry"),
  ("apologise", "say sorry"),
  ("let me", "i will"),
  (" as well as the ", " and the "),
  (" as for ", " but "),
]

// A wording that ends with a space, such as " as for ", also counts at the end of the line.
fn reword(text: Str) -> Text {
  var reworded = "{text} "
  for (wording, plain) in rewordings {
    if reworded.contains(wording) { reworded = reworded.replace(wording, plain) }
  }

  reworded
}

pub fn read(line: Line) -> List<Word> {
  // A name is heard just if it's a whole word of the line, whatever stands beside it.
  spec typed = line.text.bytes.chunks_by(c => c.is_letter())
  claim every thing: Thing { result.has(:name(thing)) == typed.has(thing.name.bytes) }

  // Only what lies between the names is reworded, since a rewording could cut into a name, as
  // "let me" would in "skillet mess", or make one up.
  var words = List<Word>(), start = 0, end = 0
  for run in runs(line.text) {
    invariant every thing: Thing {
      (words.has(:name(thing)) or _rest.remaining().has(thing.name.bytes))
        == typed.has(thing.name.bytes)
    }

    invariant 0 <= start <= end <= line.text.size and _rest.rest.bytes == line.text.bytes[end..]
    invariant line.text.is_boundary(start) and line.text.is_boundary(end)

    if Thing.from_name(run) is some(thing) {
      words += read_between_names(line.text[start..end])
      words.push(:name(thing))
      start = end + run.size
    }

    end += run.size
  }

  words + read_between_names(line.text[start..])
}

fn read_between_names(text: Str) -> List<Word> {
  claim not result.any(is_name)

  var words = List<Word>()
  reworded = reword(text)
  for run in runs(reworded) {
    if run[0].is_letter() {
      words.push(classify(run))
    } else {
      for mark in run.chars { add_mark(edit words, mark) }
    }
  }

  words
}

fn add_mark(edit words: List<Word>, mark: Char) {
  match mark {
    ' ' | '\t' | '\'' | '"' | '0'..='9' => {}
    '.' | '!' | ';' | '…' => words.push(:stop)
    '?' => {
      // In "taxi!?" and "taxi...?", the sentence runs on to the question mark.
      while words.last() == :stop { _ = words.pop() }
      words.extend([:question_mark, :stop])
    }
    '&' => words.push(:conjunction)
    else => words.push(:pause)
  }
}

expect read(Line("Sorry, TAXI? Taxis!"))
  == [:apology, :pause, :name(:taxi), :question_mark, :stop, :other, :stop]

expect read(Line(each("I won't", "I won’t"))) == [:speaker, :other, :negation]

// A scene called "well" would turn a courtesy into a name.
expect Thing.all.all(thing => role(thing.name) is none)
