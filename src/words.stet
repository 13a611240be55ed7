// Sorts the words and marks of a typed line by the part that they can play in an apology.
import ./things { Thing }

pub type Word =
  | name(Thing)
  | apology
  | question
  | negation
  | exception  // sets aside what follows it
  | speaker
  | listener
  | auxiliary  // makes a statement after the speaker, and a question before
  | modal      // the same, but only of what might be
  | wish       // makes a modal a statement, as in "I'd like"
  | lead_in    // can lead up to an apology, as in "just to say"
  | filler     // can go anywhere in one, without changing what it means
  | article
  | preposition
  | gerund  // ends in -ing
  | other
  | pause        // ends a phrase
  | conjunction  // so does this
  | question_mark
  | stop  // ends a sentence

pub fn is_name(word: Word) -> Bool { word is :name(_) }

pub fn ends_phrase(word: Word) -> Bool { word is :pause | :conjunction | :stop }

table role(spelling: Str) -> Word? {
  "sorry"                                 => :apology
  "ask" or "talk"                         => :question
  "not" or "no" or "never" or "neither" or "nor" or "cannot" or "refuse" => :negation
  "wont" or "dont" or "cant" or "nothing" => :negation
  "but" or "except" or "excepting" or "excluding" or "besides" => :exception
  "apart" or "aside" or "than" or "instead" or "unlike" or "ignoring" => :exception
  "though" or "although" or "barring" or "notwithstanding" => :exception
  "i" or "im"                             => :speaker
  "martin"                                => :listener
  "am" or "m" or "do" or "will" or "ll"   => :auxiliary
  "need" or "have" or "must" or "should"  => :auxiliary
  "would" or "d" or "can" or "could" or "may" or "shall" => :modal
  "like"                                  => :wish
  "want" or "wanted" or "to" or "say" or "just" or "please" => :lead_in
  "so" or "very" or "really" or "truly" or "terribly" or "awfully" => :filler
  "deeply" or "sincerely" or "honestly" or "especially" or "again" => :filler
  "oh" or "ok" or "okay" or "hey" or "look" or "also" or "too" => :filler
  "as" or "well"                          => :filler
  "the" or "a" or "an" or "your" or "my" or "our" or "his" or "that" => :article
  "for" or "about"                        => :preposition
  "and" or "plus"                         => :conjunction
  else                                    => none
}

// The spelling has to be in lower case.
fn classify(spelling: Str) -> Word {
  role(spelling) else if spelling.ends_with("ing") { :gerund } else { :other }
}

// Other ways to say what the roles cover. They're replaced in this order.
const rewordings: List<(Text, Text)> = [
  ("’", "'"),
  ("n't", " not"),
  ("apologize", "say sorry"),
  ("apologise", "say sorry"),
  ("let me", "i will"),
  (" as well as the ", " and the "),
  (" as for ", " but "),
]

pub fn read(line: Str) -> List<Word> {
  // A name is heard just if it's a whole word of the line, whatever stands beside it.
  spec typed = line.lower_ascii().bytes.chunks_by(c => c.is_letter())
  claim every thing: Thing { result.has(:name(thing)) == typed.has(thing.name.bytes) }

  // The names are picked out first, since a rewording could cut into one, as in "skillet mess".
  var words = List<Word>(), between = List<u8>()
  lowered = line.lower_ascii()
  for at, run in lowered.bytes.chunks_by(c => c.is_letter()) {
    invariant every thing: Thing { words.has(:name(thing)) == typed[..at].has(thing.name.bytes) }

    if run.utf8() is some(spelling) and Thing.from_name(spelling) is some(thing) {
      words += read_between_names(between.utf8_lossy())
      words.push(:name(thing))
      between.clear()
    } else {
      between.extend(run)
    }
  }

  between.push(' ')  // This ends the last word.
  words + read_between_names(between.utf8_lossy())
}

// The text has to be in lower case, and can't end with a letter.
fn read_between_names(take text: Text) -> List<Word> {
  claim not result.any(is_name)

  for (wording, plain) in rewordings {
    if text.contains(wording) { text = text.replace(wording, plain) }
  }

  var words = List<Word>(), spelling = ""
  for c in text.chars {
    if c is 'a'..='z' {
      spelling.push_char(c)
      continue
    }

    if not spelling.is_empty() { words.push(classify(spelling)) }
    spelling.clear()
    match c {
      ' ' | '\t' | '\'' | '"' | '0'..='9' => {}
      '.' | '!' | ';' | '…' => words.push(:stop)
      '?' => {
        // In "taxi!?" and "taxi...?", the sentence runs on to the question mark.
        while words.last() == :stop { _ = words.pop() }
        words.extend([:question_mark, :stop])
      }
      '&' => words.push(:conjunction)
      else => words.push(:pause)
    }
  }

  words
}

expect read("Sorry, TAXI? Taxis!")
  == [:apology, :pause, :name(:taxi), :question_mark, :stop, :other, :stop]

expect read(each("I won't", "I won’t")) == [:speaker, :other, :negation]

// A scene called "well" would turn a courtesy into a name.
expect Thing.all.all(thing => role(thing.name) is none)
