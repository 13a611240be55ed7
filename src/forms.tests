// Writes out the plain forms from their rules, as a model to compare the reading of a line with.

fn joined(starts: [Text], ends: [Text]) -> List<Text> {
  starts.flat_map(start => ends.map(end => start + end))
}

pub fn questions(name: Str) -> List<Text> {
  joined(joined(["ask ", "ask martin "], ["", "about "]), ["{name}", "the {name}"])
}

fn items(name: Str) -> List<Text> {
  joined(["", "for ", "about "], ["{name}", "the {name}", "your {name}"])
}

// Every plain apology that lists these names, in this order. A comma is spaced like a word.
pub fn apologies(names: [Str]) -> List<Text> {
  var lines =
    joined(["sorry ", "i'm sorry ", "i am sorry ", "apologize ", "i apologize "], items(names[0]))
  for name in names[1..] {
    lines = joined(joined(lines, [" , ", " and ", " , and "]), items(name))
  }

  lines
}
