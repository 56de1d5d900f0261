// How an auctioneer pastes the office's catalog into a sale: first a preview, and then its lots.
import calls { Seen }
import fields
import server/backend { Staff, Tx }
import ../share/measures { Head }
import ./catalog_text { Row }
import ./kinds
import ./sales
import ./state { Lot, LotNumber, Note, State }

const most_lots = 1_000

pub data NewLot { number: LotNumber, kind_id: Text, kind: Text, head: Head, note: Note }

pub NewLot is fields.Fields

// `skipped` counts the lots that the sale already has.
pub data Plan { adding: List<NewLot> = [], skipped: Int = 0 }

pub data Mistake { key line_number: Int, reason: Text }
pub type Preview = ready(Plan) | mistaken(List<Mistake>)

type BadLine { reason: Text }

export query preview(_: Staff, db: State, sale_id: Text, text: Text) -> Preview {
  _ = sales.find(db, sale_id)
  rows = catalog_text.rows(text)
  if rows.is_empty() {
    fail calls.invalid("There are no lots in that text.", field: "text")
  }

  if rows.size > most_lots {
    fail calls.invalid("Paste up to 1,000 lots at a time.", field: "text")
  }

  var plan = Plan {}, mistakes = List<Mistake>(), first_lines = Map<Int, Int>()
  for row in rows {
    found = read_row(db, sale_id, row, edit first_lines) catch bad {
      mistakes.push(Mistake { line_number: row.line_number, reason: bad.reason })
      continue
    }

    match found {
      some(lot) => plan.adding.push(lot)
      none => plan.skipped += 1
    }
  }

  if mistakes.is_empty() { :ready(plan) } else { :mistaken(mistakes) }
}

const out_of_date = "The sale or its kinds have changed, so nothing was added. Preview it again."

export mutation confirm(
  staff: Staff,
  edit db: State,
  edit tx: Tx,
  sale_id: Text,
  text: Text,
  seen: Seen<Plan>,
) {
  :ready(plan) = preview(staff, db, sale_id, text) else fail calls.invalid(out_of_date)
  seen.check_unchanged(plan, message: out_of_date)
  for NewLot { number, kind_id, head, note, .. } in plan.adding {
    db.lots.insert(tx.new_id(), Lot { sale_id, number, kind_id, head, note })
  }
}

// Returns none if the sale already has this lot. `first_lines` says where each number was given.
fn read_row(db: State, sale_id: Str, row: Row, edit first_lines: Map<Int, Int>) -> NewLot? {
  number = read_number(row.number)
    else fail BadLine { reason: "The lot number has to be a whole number from 1 to 9999." }
  if first_lines.get(number) is some(line_number) {
    fail BadLine { reason: "Lot {number} is already on line {line_number}." }
  }

  first_lines[number] = row.line_number
  (kind_id, kind) = read_kind(db, row.kind)
  head = read_head(row.head)
    else fail BadLine { reason: "The head count has to be a whole number from 1 to 500." }
  note = Note.of(row.note) else fail BadLine { reason: "Keep the description to 120 characters." }
  (_, listed) = db.lots.find(it => it.number, (sale_id, number))
    else return NewLot { number, kind_id, kind, head, note }

  // A description that was typed in by hand may have spaces at its ends, which no paste can match.
  has_same_note = catalog_text.as_description(listed.note) == note
  if listed.kind_id == kind_id and listed.head == head and has_same_note { return none }
  part = if listed.kind_id != kind_id {
    "kind"
  } else if has_same_note {
    "head count"
  } else {
    "description"
  }

  fail BadLine { reason: "This sale already has a lot {number}, with a different {part}." }
}

fn read_number(field: Str) -> LotNumber? { LotNumber.of(try field.parse_digits(10)) }

fn read_head(field: Str) -> Head? {
  if field.is_blank() { 1 } else { Head.of(try field.parse_digits(10)) }
}

// Returns its id, and its name as the yard spells it.
fn read_kind(db: State, field: Str) -> (Text, Text) {
  if field.is_blank() { fail BadLine { reason: "The kind is missing." } }
  id = kinds.id_named(db, field) else fail BadLine { reason: "There's no kind called “{field}”." }
  kind = db.kinds.get(id) else panic("the kind has just been found")
  (id, kind.name)
}
