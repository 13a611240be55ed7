// Lays out paragraphs as whole lines.
import unicode/wrapping

const width = 76.0

pub type Paragraph = prose(Text) | rows(List<Text>)

// Prose is wrapped, rows are indented, and a blank line follows each paragraph.
pub fn lines(paragraphs: [Paragraph]) -> List<Text> {
  var printed = List<Text>()
  for paragraph in paragraphs {
    printed.append(match paragraph {
      :prose(text) =>
        wrapping.at_spaces(text.replace("\n", " "), width, word => F64(word.char_count()))
      :rows(rows) => rows.map(row => "  {row}")
    })

    printed.push("")
  }

  printed
}

expect lines([:prose("It's\nfine."), :rows(["1  Yes", "2  No"])])
  == ["It's fine.", "", "  1  Yes", "  2  No", ""]

expect lines([:prose("fine ".repeat(16))]).map(line => line.size) == [74, 4, 0]
