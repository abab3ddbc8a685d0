// What the files of a contract, an account and a settlement share: lines, comments and names.
import unicode

// Something that can't be understood. `read_each` adds the number of the line that it's on.
pub data Invalid { message: Text, line_number: Int? = none }

pub data Line {
  number: Int,
  content: Text,  // This has no comment, and a single space between its words.
  source: Text,   // This keeps the comment, for quoting in the report.
}

pub fn invalid(message: Str) -> Invalid { Invalid { message } }

pub fn Line.invalid(self, message: Str) -> Invalid { Invalid { message, line_number: @number } }

fn tidy(text: Str) -> Text { unicode.words(text).list().join(" ") }

// Word processors and PDFs end lines with these too. Most editors don't number the lines that they
// make, so neither do we.
const unnumbered_breaks: List<Text> = ["\u{b}", "\u{c}", "\u{85}", "\u{2028}", "\u{2029}"]

fn parts_of(line: Str) -> List<Text> {
  var broken = Text(line)
  for mark in unnumbered_breaks { broken = broken.replace(mark, "\n") }
  broken.lines().map(piece => Text(piece))
}

// Returns the lines that have more than a comment on them. Every kind of line break ends a line, or
// a comment could swallow what follows it.
pub fn split(text: Str) -> List<Line> {
  var found = List<Line>()
  for index, numbered in text.trim_prefix("\u{feff}")
      .replace("\r\n", "\n")
      .replace("\r", "\n")
      .lines() {
    for line in parts_of(numbered) {
      (before_comment, _) = line.cut('#')
      content = tidy(before_comment)
      if content.is_empty() { continue }
      found.push(Line { number: index + 1, content, source: tidy(line) })
    }
  }

  found
}

pub fn read_each(lines: [Line], handle: fn(Line) fails Invalid) {
  for line in lines {
    handle(line) catch e { fail Invalid { ..e, line_number: line.number } }
  }
}

// Names are compared without regard to case.
pub fn name(text: Str) -> Text { unicode.name_key(text) }

expect split("\u{feff}# top\r\n\r a \t b # c\n")
  == [Line { number: 3, content: "a b", source: "a b # c" }]

expect split("\u{c}a # b\u{2028}c\nd").map(line => (line.number, line.content))
  == [(1, "a"), (1, "c"), (2, "d")]
