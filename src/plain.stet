// The few forms of a question, an apology or a guess that can't be misheard. Any other is loose.
import ./things { Subject, Thing }

const apology_openings: List<Text> = [
  "sorry ", "i'm sorry ", "i’m sorry ", "i am sorry ", "apologize ", "i apologize ",
]

pub fn is_plain(line: Str) -> Bool {
  if line.trim().strip_suffix("?") is some(unmarked) {
    question = tidy(unmarked)
    return is_question(question) or is_guess(question)
  }

  text = tidy(without_closing_mark(line))
  is_question(text) or is_guess(text) or is_apology(text)
}

pub fn without_closing_mark(line: Str) -> Str {
  trimmed = line.trim()
  (trimmed.strip_suffix(".") else trimmed.trim_suffix("!")).trim()
}

// Returns the words and commas in lower case, with one space between each.
fn tidy(line: Str) -> Text {
  line.lower_ascii().replace(",", " , ").words().list().join(" ")
}

fn is_question(text: Str) -> Bool {
  rest = text.strip_prefix("ask ") else return false
  name = rest.trim_prefix("martin ").trim_prefix("about ").trim_prefix("the ")
  Thing.from_name(name) is not none
}

fn is_guess(text: Str) -> Bool {
  text.strip_prefix("guess ") is some(name) and Subject.from_name(name) is not none
}

fn is_apology(text: Str) -> Bool {
  apology_openings.any(opening => text.strip_prefix(opening) is some(rest) and is_list(rest))
}

fn is_list(text: Str) -> Bool {
  text.replace(" , and ", " , ").replace(" and ", " , ").split_text(" , ").all(is_item)
}

fn is_item(text: Str) -> Bool {
  rest = text.strip_prefix("for ") else text.trim_prefix("about ")
  name = rest.strip_prefix("the ") else rest.trim_prefix("your ")
  Thing.from_name(name) is not none
}
