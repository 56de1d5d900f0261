// A sale's catalog: how an auctioneer lists its lots, and mends mistakes in them.
import calls { Edit, Seen }
import server/backend { Staff, Tx }
import ../share/measures { Head, Weight }
import ./access
import ./kinds
import ./marking { Mark }
import ./sales
import ./sign_off
import ./state { Lot, LotNumber, Note, Reading, Stage, State }

// What tells a lot from the others in the pens.
pub data Listing { key id: Text, number: LotNumber, kind: Text, head: Head, note: Note }

// All that an auctioneer's decision about a lot depends on.
pub data Entry { listing: Listing, stage: Stage }

// What can be changed once a lot is listed.
pub data Details { kind_id: Text, head: Head, note: Note }

pub type RunLength = Int where 1 <= it <= 50, "Add from 1 to 50 lots at a time."

// Lots of one kind, with numbers that follow on from `first`. Each has one head unless that's
// given.
pub data Run { kind_id: Text, first: LotNumber, count: RunLength, head: Head? = none, note: Note }

pub fn find(db: State, id: Str) -> Lot {
  db.lots.get(id) else fail calls.not_found("That lot has been removed.")
}

pub fn listing(db: State, id: Str, lot: Lot) -> Listing {
  kind = kinds.find(db, lot.kind_id).name
  Listing { id, number: lot.number, kind, head: lot.head, note: lot.note }
}

// Whether a screen that shows this listing is up to date.
pub spec fn is_current(db: State, shown: Listing) -> Bool {
  lot = db.lots.row(shown.id) else return false
  (shown.number, shown.head, shown.note) == (lot.number, lot.head, lot.note)
    and db.kinds.row(lot.kind_id)?.name == shown.kind
}

pub fn entry(db: State, id: Str, lot: Lot) -> Entry {
  Entry { listing: listing(db, id, lot), stage: lot.stage }
}

pub fn details(lot: Lot) -> Details {
  Details { kind_id: lot.kind_id, head: lot.head, note: lot.note }
}

// Marks an estimate for this lot by its kind's margin, or returns none if it has no reading.
pub fn mark(db: State, lot: Lot, estimate: Weight?) -> Mark? {
  :weighed(reading) = lot.stage else return none
  marking.mark(try estimate, reading.weight, lot.head, kinds.find(db, lot.kind_id).margin)
}

pub fn check_average(total: Weight, head: Head) {
  if total.units < head * 10 {
    fail calls.invalid("With {head} head, the average weight would be less than 1.")
  }
}

export mutation add(_: Staff, edit db: State, edit tx: Tx, sale_id: Text, run: Run) {
  _ = sales.find(db, sale_id)
  _ = kinds.find(db, run.kind_id)
  head = run.head else 1
  for offset in 0..run.count {
    // No older lot changes, so nobody can be owed a sign-off.
    invariant every id: Text {
      if (old db).lots.row(id) is some(was) { db.lots.row(id) == was }
    }

    number = LotNumber.of(run.first + offset)
      else fail calls.invalid("Lot numbers only go up to 9999.", field: "count")
    if db.lots.find(it => it.number, (sale_id, number)) is not none {
      fail calls.invalid("This sale already has a lot {number}.", field: "first")
    }

    db.lots.insert(tx.new_id(), Lot { sale_id, number, kind_id: run.kind_id, head, note: run.note })
  }
}

export mutation update(
  staff: Staff,
  edit db: State,
  edit tx: Tx,
  id: Text,
  change: Edit<Details>,
) -> Details {
  // The details that were sent are saved. Nothing else about any lot changes, except that a reading
  // may note its first count.
  claim if succeeds {
    (old db).lots.row(id) is some(was)
      and result == change.over(Details { kind_id: was.kind_id, head: was.head, note: was.note })
      and db.lots.row(id) is some(now)
      and (now.kind_id, now.head, now.note) == (result.kind_id, result.head, result.note)
      and (now.sale_id, now.number, now.turn) == (was.sale_id, was.number, was.turn)
      and without_first_head(now.stage) == without_first_head(was.stage)
      and db.lots.differs_only_at(old db.lots, id)
  }

  // A recount leaves every estimate as it was entered.
  claim identical(db.estimates, old db.estimates)

  lot = find(db, id)
  wanted = change.over(details(lot))
  _ = kinds.find(db, wanted.kind_id)
  if wanted.kind_id != lot.kind_id {
    access.check_not_own_work(db, tx.user_id, id, "change its kind")
  }

  if wanted.head != lot.head { access.check_not_own_work(db, tx.user_id, id, "recount it") }

  stage = stage_after_recount(lot, wanted.head)
  db.lots.put(id, Lot {
    ..lot,
    kind_id: wanted.kind_id,
    head: wanted.head,
    note: wanted.note,
    stage,
  })

  sign_off.review(edit db, staff, id, lot)
  wanted
}

fn stage_after_recount(lot: Lot, head: Head) -> Stage {
  :weighed(reading) = lot.stage else return lot.stage
  check_average(reading.weight, head)
  if head == lot.head { return lot.stage }
  first = reading.first_head else lot.head
  :weighed(Reading { ..reading, first_head: if first == head { none } else { first } })
}

spec fn without_first_head(stage: Stage) -> Stage {
  :weighed(reading) = stage else return stage
  :weighed(Reading { ..reading, first_head: none })
}

// For a lot that was listed by mistake.
export mutation remove(_: Staff, edit db: State, seen: Seen<Entry>) {
  id = seen.value.listing.id
  lot = find(db, id)
  seen.check_unchanged(entry(db, id, lot))
  if lot.stage is not :open {
    fail calls.invalid("Lot {lot.number} has closed, so withdraw it instead.")
  }

  if db.estimates.count_by(it => it.lot, id) > 0 {
    fail calls.invalid("Someone has estimated lot {lot.number}, so withdraw it instead.")
  }

  db.lots.remove(id)
}
