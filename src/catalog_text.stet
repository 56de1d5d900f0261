// How a pasted catalog splits into lines and fields. catalog.stet decides what they mean.
import unicode

// A line that should be a lot. Its fields are trimmed, and one that's missing is empty.
pub data Row { line_number: Int, number: Text, kind: Text, head: Text, note: Text }

// Leaves out blank lines and the heading, though they count toward the line numbers.
pub fn rows(text: Str) -> List<Row> {
  var found = List<Row>()
  for index, line in text.lines() {
    if not line.is_blank() { found.push(split(line, index + 1)) }
  }

  has_heading = found.first() is some(first) and first.number.equals_no_case_ascii("Lot")
  if has_heading { found[1..] } else { found }
}

fn split(line: Str, line_number: Int) -> Row {
  separator = if line.has('\t') { "\t" } else { "," }
  (number, after_number) = next_field(line, separator)
  (kind, after_kind) = next_field(after_number, separator)
  (head, rest) = next_field(after_kind, separator)
  Row { line_number, number, kind, head, note: as_description(rest) }
}

// Returns the field, and what's left of the line.
fn next_field(text: Str, separator: Str) -> (Text, Text) {
  (field, rest) = text.cut_text(separator)
  (unicode.trim(field), rest else "")
}

pub fn as_description(text: Str) -> Text { unicode.trim(text).replace("\t", " ") }
