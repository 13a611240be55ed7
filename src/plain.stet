// The few forms of a question, an apology or a guess that can't be misheard. Any other is loose.
import ./splitting { Line, plain_words }
import ./things { Subject, Thing }

const apology_openings: List<Text> = [
  "sorry ", "i'm sorry ", "i’m sorry ", "i am sorry ", "apologize ", "i apologize ",
]

pub fn is_plain(line: Line) -> Bool {
  if line.text.trim().strip_suffix("?") is some(unmarked) {
    question = plain_words(unmarked)
    return is_question(question) or is_guess(question)
  }

  text = plain_words(without_closing_mark(line.text))
  is_question(text) or is_guess(text) or is_apology(text)
}

pub fn without_closing_mark(line: Str) -> Str {
  trimmed = line.trim()
  (trimmed.strip_suffix(".") else trimmed.trim_suffix("!")).trim()
}

fn is_question(text: Str) -> Bool {
  rest = text.strip_prefix("ask ") else return false
  name = rest.trim_prefix("martin ").trim_prefix("about ").trim_prefix("the ")
  Thing.from_name(name) is not none
}

fn is_guess(text: Str) -> Bool {
  text.strip_prefix("guess ") is some(name) and Subject.from_name(name) is not none
}

fn is_apology(text: Str) -> Bool {
  apology_openings.any(opening => text.strip_prefix(opening) is some(rest) and is_list(rest))
}

fn is_list(text: Str) -> Bool {
  text.replace(" , and ", " , ").replace(" and ", " , ").split_text(" , ").all(is_item)
}

fn is_item(text: Str) -> Bool {
  rest = text.strip_prefix("for ") else text.trim_prefix("about ")
  name = rest.strip_prefix("the ") else rest.trim_prefix("your ")
  Thing.from_name(name) is not none
}
