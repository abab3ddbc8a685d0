// What the contract's file and the accounts' files have in common: lines, comments and names.
import unicode

// Something that can't be understood. `read_each` adds the number of the line that it's on.
pub data Invalid { message: Text, line_number: Int? = none }

pub data Line {
  number: Int,
  content: Text,  // This has no comment, and a single space between its words.
  source: Text,   // This keeps the comment, for quoting in the report.
}

pub fn invalid(message: Str) -> Invalid { Invalid { message } }

pub fn Line.invalid(self, message: Str) -> Invalid { Invalid { message, line_number: @number } }

fn tidy(text: Str) -> Text { unicode.words(text).list().join(" ") }

// Returns the lines that have more than a comment on them.
pub fn split(text: Str) -> List<Line> {
  var found = List<Line>()

  // A lone CR ends a line too, or a comment could swallow the rest of an old Mac file.
  for index, line in text.trim_prefix("\u{feff}")
      .replace("\r\n", "\n")
      .replace("\r", "\n")
      .lines() {
    (before_comment, _) = line.cut('#')
    content = tidy(before_comment)
    if content.is_empty() { continue }
    found.push(Line { number: index + 1, content, source: tidy(line) })
  }

  found
}

pub fn read_each(lines: [Line], handle: fn(Line) fails Invalid) {
  for line in lines {
    handle(line) catch e { fail Invalid { ..e, line_number: line.number } }
  }
}

// Names are compared without regard to case.
pub fn name(text: Str) -> Text { unicode.name_key(text) }

expect split("\u{feff}# top\r\n\r a \t b # c\n")
  == [Line { number: 3, content: "a b", source: "a b # c" }]
