// Made-up marks, names and catalogs, for the tests of several features.
import unicode
import ./marking { Mark }

pub type Outcome = close | missed | waiting

pub fn mark_for(outcome: Outcome) -> Mark? {
  match outcome {
    :close => marking.mark(101, 100, 1, 5)
    :missed => marking.mark(120, 100, 1, 5)
    :waiting => none
  }
}

// Reads a record such as "++-?", which is two close estimates, a miss and one that's waiting.
pub fn marks_of(text: Str) -> List<Mark?> {
  text.bytes.map(
    c => mark_for(if c == '+' { :close } else if c == '-' { :missed } else { :waiting })
  )
}

pub table Gap | text: Str {
  space       | " "
  tab         | "\t"
  no_break    | "\u{a0}"
  zero_width  | "\u{200b}"
  direction   | "\u{200e}"
}

// What a slip of the thumb, or a paste from a catalog, can do to a name.
pub data Spelling { is_upper: Bool, before: [Gap; 2]?, between: [Gap; 2]?, after: [Gap; 2]? }

pub fn Spelling.name(self, first: Str, second: Str) -> Text {
  name = "{padding(@before)}{first} {padding(@between)}{second}{padding(@after)}"
  if @is_upper { unicode.upper(name) } else { name }
}

fn padding(gaps: [Gap; 2]?) -> Text { (gaps else return "").map(it => it.text).join("") }

// Each lot has the largest count and the longest description.
pub fn long_catalog(lot_count: Int) -> Text {
  "Lot\n" + List.filled_by(lot_count, i => "{i + 1}, Lambs, 500, {"🐑".repeat(120)}").join("\n")
}
