// The two guesses at what the news is about, and what they earn.
import ./things { Subject }

const allowed = 2

pub type Guesses { pub readonly denied: List<Subject> = [], pub readonly is_right: Bool = false }
  claim @denied.size <= if @is_right { 1 } else { 2 }

pub fn Guesses.new() -> Guesses { Guesses {} }

pub fn Guesses.has_one_left(self) -> Bool { not @is_right and @denied.size < allowed }

// allow(slow-guard): the require looks at one denied guess at most.
pub fn Guesses.make(edit self, subject: Subject, news: Subject) {
  require @has_one_left() and not @denied.has(subject)
  claim @is_right == (subject == news)
  claim @denied == if subject == news { old @denied } else { old @denied + [subject] }

  if subject == news { @is_right = true } else { @denied.push(subject) }
}

// Like the ledge's, this is worked out and never stored, so it can't be earned twice.
pub fn Guesses.warmth(self) -> Int {
  claim result == if @is_right { 4 - 2 * @denied.size } else { 0 }

  if not @is_right { 0 } else if @denied.is_empty() { 4 } else { 2 }
}
