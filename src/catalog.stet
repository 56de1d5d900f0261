// How an auctioneer pastes the office's catalog into a sale: first a preview, and then its lots.
import calls { Seen }
import fields
import server/backend { Staff, Tx }
import ../share/measures { Head }
import ./catalog_text { Row }
import ./kinds
import ./sales
import ./state { Lot, LotNumber, Note, State }

const most_lots = 1_000

pub data NewLot { number: LotNumber, kind_id: Text, kind: Text, head: Head, note: Note }

pub NewLot is fields.Fields

// `skipped` counts the lots that the sale already has.
pub data Plan { adding: List<NewLot> = [], skipped: Int = 0 }

pub data Mistake { key line_number: Int, reason: Text }
pub type Preview = ready(Plan) | mistaken(List<Mistake>)

type BadLine { reason: Text }

export query preview(_: Staff, db: State, sale_id: Text, text: Text) -> Preview {
  // Every lot in the text is added or skipped, and each kind is shown by its own name.
  claim if succeeds and result is :ready(shown) {
    shown.adding.size + shown.skipped == catalog_text.rows(text).size
      and every it in shown.adding { db.kinds.row(it.kind_id)?.name == it.kind }
  }

  _ = sales.find(db, sale_id)
  rows = catalog_text.rows(text)
  if rows.is_empty() {
    fail calls.invalid("There are no lots in that text.", field: "text")
  }

  if rows.size > most_lots {
    fail calls.invalid("Paste up to 1,000 lots at a time.", field: "text")
  }

  var plan = Plan {}, mistakes = List<Mistake>(), first_lines = Map<Int, Int>()
  for done, row in rows {
    invariant plan.adding.size + plan.skipped + mistakes.size == done
    invariant every it in plan.adding { db.kinds.row(it.kind_id)?.name == it.kind }

    found = read_row(db, sale_id, row, edit first_lines) catch bad {
      mistakes.push(Mistake { line_number: row.line_number, reason: bad.reason })
      continue
    }

    match found {
      some(lot) => plan.adding.push(lot)
      none => plan.skipped += 1
    }
  }

  if mistakes.is_empty() { :ready(plan) } else { :mistaken(mistakes) }
}

const out_of_date = "The sale or its kinds have changed, so nothing was added. Preview it again."

export mutation confirm(
  staff: Staff,
  edit db: State,
  edit tx: Tx,
  sale_id: Text,
  text: Text,
  seen: Seen<Plan>,
) {
  // The lots that were shown are added, and no others. No lot that was there before changes.
  claim if succeeds { has_added(old db, db, sale_id, seen.value.adding) }

  // Their sale exists, and each has the kind that it was shown with by name.
  claim if succeeds {
    db.sales.row(sale_id) is not none
      and every it in seen.value.adding { db.kinds.row(it.kind_id)?.name == it.kind }
  }

  // It's accepted just when the text would still give the preview that was shown.
  claim succeeds
    == (preview(staff, old db, sale_id, text) succeeds
      and preview(staff, old db, sale_id, text) == :ready(seen.value))

  :ready(plan) = preview(staff, db, sale_id, text) else fail calls.invalid(out_of_date)
  seen.check_unchanged(plan, message: out_of_date)
  for done, NewLot { number, kind_id, head, note, .. } in plan.adding {
    invariant has_added(old db, db, sale_id, plan.adding[..done])

    db.lots.insert(tx.new_id(), Lot { sale_id, number, kind_id, head, note })
  }
}

spec fn has_added(before: State, after: State, sale_id: Str, shown: [NewLot]) -> Bool {
  keeps_the_old = every id: Text {
    if before.lots.row(id) is some(was) { after.lots.row(id) == was }
  }

  has_them_all = every it in shown {
    any id: Text {
      before.lots.row(id) is none and is_as_shown(after.lots.row(id), sale_id, it)
    }
  }

  has_no_others = every id: Text {
    if before.lots.row(id) is none and after.lots.row(id) is not none {
      any it in shown { is_as_shown(after.lots.row(id), sale_id, it) }
    }
  }

  keeps_the_old
    and has_them_all
    and has_no_others
    and after.lots.size() == before.lots.size() + shown.size
}

spec fn is_as_shown(saved: Lot?, sale_id: Str, shown: NewLot) -> Bool {
  lot = saved else return false
  (lot.number, lot.kind_id, lot.head, lot.note)
      == (shown.number, shown.kind_id, shown.head, shown.note)
    and lot.sale_id == sale_id
    and lot.stage is :open
}

// Returns none if the sale already has this lot. `first_lines` says where each number was given.
fn read_row(db: State, sale_id: Str, row: Row, edit first_lines: Map<Int, Int>) -> NewLot? {
  number = read_number(row.number)
    else fail BadLine { reason: "The lot number has to be a whole number from 1 to 9999." }
  if first_lines.get(number) is some(line_number) {
    fail BadLine { reason: "Lot {number} is already on line {line_number}." }
  }

  first_lines[number] = row.line_number
  (kind_id, kind) = read_kind(db, row.kind)
  head = read_head(row.head)
    else fail BadLine { reason: "The head count has to be a whole number from 1 to 500." }
  note = Note.of(row.note) else fail BadLine { reason: "Keep the description to 120 characters." }
  (_, listed) = db.lots.find(it => it.number, (sale_id, number))
    else return NewLot { number, kind_id, kind, head, note }

  // A description that was typed in by hand may have spaces at its ends, which no paste can match.
  has_same_note = catalog_text.as_description(listed.note) == note
  if listed.kind_id == kind_id and listed.head == head and has_same_note { return none }
  part = if listed.kind_id != kind_id {
    "kind"
  } else if has_same_note {
    "head count"
  } else {
    "description"
  }

  fail BadLine { reason: "This sale already has a lot {number}, with a different {part}." }
}

fn read_number(field: Str) -> LotNumber? { LotNumber.of(try field.parse_digits(10)) }

fn read_head(field: Str) -> Head? {
  if field.is_blank() { 1 } else { Head.of(try field.parse_digits(10)) }
}

// Returns its id, and its name as the yard spells it.
fn read_kind(db: State, field: Str) -> (Text, Text) {
  if field.is_blank() { fail BadLine { reason: "The kind is missing." } }
  id = kinds.id_named(db, field) else fail BadLine { reason: "There's no kind called “{field}”." }
  kind = db.kinds.get(id) else panic("the kind has just been found")
  (id, kind.name)
}
