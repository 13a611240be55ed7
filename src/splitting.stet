// The three ways to split a line into words. They differ in which marks end a word, because each
// job needs its own answer to a mark that it doesn't know. The examples at the end compare them.

// A typed line, in lower case.
pub type Line { pub readonly text: Text }

pub fn Line.new(typed: Str) -> Line {
  claim result.text == typed.lower_ascii()

  Line { text: typed.lower_ascii() }
}

// For finding names, subjects and the words of talk. Anything but an ASCII letter ends a word, so
// he hears "taxi" beside a dash or in curly quotes. The marks between two words are a run too.
pub fn runs(text: Str) -> Runs { Runs { rest: text } }

pub type Runs { pub readonly rest: Str }

pub spec fn Runs.remaining(self) -> List<List<u8>> { @rest.bytes.chunks_by(c => c.is_letter()) }

pub Runs is Iterator {
  fn next(edit self) -> Str? {
    claim match result {
      some(run) => (old self).remaining() == [run.bytes] + @remaining()
      none => (old self).remaining().is_empty()
    }

    text = @rest
    is_word = (try text.get(0)).is_letter()
    end = text.bytes.find_where(c => c.is_letter() != is_word) else text.size
    @rest = text[end..]
    text[..end]
  }
}

const ascii_marks = ascii_set_where(c => not c.is_letter())

// For commands such as "quit" and "diary". Only an ASCII mark ends a word, and is left out. Any
// other sticks to its word and makes it unknown, which is all that stops "quit？" from leaving.
pub fn command_words(text: Str) -> List<Str> {
  text.split_in(ascii_marks).filter(word => not word.is_empty())
}

// For telling whether a line is plain. Only a space or a comma ends a word, and a comma is a word
// itself. No mark is left out, so a line with a stray one is loose, and he checks it. The words
// come with one space between each, to compare with the plain forms.
pub fn plain_words(text: Str) -> Text { text.replace(",", " , ").words().list().join(" ") }

expect runs("ask—taxi, rug...").list() == ["ask", "—", "taxi", ", ", "rug", "..."]
expect command_words("ask—taxi, rug...") == ["ask—taxi", "rug"]
expect plain_words("ask—taxi, rug...") == "ask—taxi , rug..."
