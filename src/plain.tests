import ./forms

test "case, extra spaces and one closing mark don't matter" {
  for form in forms.questions("taxi") + forms.apologies(["taxi", "fern"]) {
    for line in [
      form.upper_ascii(),
      " " + form.replace(" ", " \t "),
      form.replace(" , ", ","),
      form.replace("'", "’"),
    ] {
      for mark in ["", " ", ".", "!", " . "] { expect is_plain(Line(line + mark)) }
      for mark in ["?", " ? "] {
        expect is_plain(Line(line + mark)) == form.starts_with("ask")
      }

      for mark in ["..", "!!", ".!", "!.", "??", "?!", "?.", "!?", ". .", ";", "…"] {
        expect not is_plain(Line(line + mark))
      }
    }
  }
}

test "wording that's only close isn't plain" {
  line = each(
    "",
    "?",
    "im sorry taxi",
    "apologise for the taxi",
    "sorry taxi & fern",
    "sorry taxi and, fern",
    "sorry taxis",
    "sorrytaxi",
    "sorry \"taxi\"",
    "sorry taxi 2",
    "talk about the taxi",
    "ask about Martin the taxi",
  )
  expect not is_plain(Line(line))
}

const vocabulary = "ask martin sorry apologize i i'm am for about the your taxi , and not so . ?"

// The line with one word added, dropped or replaced, in every way.
fn near_misses(line: Str) -> List<Text> {
  words = line.words().list()
  var lines = List<Text>()
  for at in 0..=words.size {
    for end in at..=min(at + 1, words.size) {
      lines.push((words[..at] + words[end..]).join(" "))
      for word in vocabulary.words() { lines.push((words[..at] + [word] + words[end..]).join(" ")) }
    }
  }

  lines
}

test "a line that's one word from a plain form is plain only if it's another of them" {
  lines = forms.questions("taxi") + forms.apologies(["taxi"]) + forms.apologies(["taxi", "taxi"])

  // One more word can also close the line, or make a third item.
  var known = Set.of(lines)
  for line in lines {
    known.extend([line + " .", line.replace(", and", ", taxi and")])
    if line.starts_with("ask") { known.add(line + " ?") }
  }

  for form in lines {
    for line in near_misses(form) {
      expect (line, is_plain(Line(line))) == (line, known.has(line))
    }
  }
}
