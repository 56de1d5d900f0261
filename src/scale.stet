// What an auctioneer does as a lot goes through the ring: closes it, and types in its reading.
import calls { Edit, Seen }
import server/backend { Staff, Tx }
import ../share/figures { WeightFigure, of_weight, to_weight }
import ../share/measures { Head, Weight }
import ./access
import ./lots { Entry }
import ./sign_off
import ./state { Lot, Reading, Stage, State }

export mutation close(_: Staff, edit db: State, seen: Seen<Entry>) {
  claim succeeds == (is_current(old db, seen) and seen.value.stage is :open)
  claim if succeeds { has_moved(old db, db, seen.value.listing.id, :closed) }

  id = seen.value.listing.id
  lot = lots.find(db, id)
  if lot.stage is not :open { fail calls.invalid("Lot {lot.number} has already closed.") }
  seen.check_unchanged(lots.entry(db, id, lot))

  db.closings += 1
  db.lots.put(id, Lot { ..lot, stage: :closed, turn: db.closings })
}

export mutation weigh(
  staff: Staff,
  edit db: State,
  edit tx: Tx,
  seen: Seen<Entry>,
  weight: Weight,
) {
  claim succeeds
    == (is_current(old db, seen)
      and seen.value.stage is :closed
      and weight.units >= seen.value.listing.head * 10
      and (old db).estimates.row(((old tx).user_id, seen.value.listing.id)) is none)
  claim if succeeds {
    has_moved(old db, db, seen.value.listing.id, :weighed(Reading { weight }))
  }

  id = seen.value.listing.id
  lot = lots.find(db, id)
  access.check_not_own_work(db, tx.user_id, id, "weigh it")
  match lot.stage {
    :open => fail calls.invalid("Close lot {lot.number} before you weigh it.")
    :weighed(_) => fail calls.invalid("Someone has just weighed lot {lot.number}.")
    :withdrawn => fail calls.invalid("Lot {lot.number} has been withdrawn.")
    :closed => seen.check_unchanged(lots.entry(db, id, lot))
  }

  lots.check_average(weight, lot.head)
  db.lots.put(id, Lot { ..lot, stage: :weighed(Reading { weight }) })
  sign_off.review(edit db, staff, id, lot)
}

export mutation correct(
  staff: Staff,
  edit db: State,
  edit tx: Tx,
  id: Text,
  seen_head: Seen<Head>,
  change: Edit<WeightFigure>,
) -> WeightFigure {
  claim succeeds
    == ((old db).lots.row(id) is some(saved)
      and saved.head == seen_head.value
      and saved.stage is :weighed(earlier)
      and change.over(of_weight(earlier.weight)) succeeds
      and change.over(of_weight(earlier.weight)).units >= saved.head * 10
      and (old db).estimates.row(((old tx).user_id, id)) is none)
  claim if succeeds {
    (old db).lots.row(id)?.stage is some(:weighed(earlier))
      and db.lots.row(id)?.stage is some(:weighed(later))
      and later.weight.units == result.units
      and result == change.over(of_weight(earlier.weight))
      and has_moved(old db, db, id, :weighed(later))
  }

  lot = lots.find(db, id)
  access.check_not_own_work(db, tx.user_id, id, "weigh it")
  :weighed(was) = lot.stage else fail calls.invalid("Lot {lot.number} has no reading to correct.")
  seen_head.check_unchanged(lot.head)
  wanted = change.over(of_weight(was.weight))
  weight = to_weight(wanted)
  lots.check_average(weight, lot.head)
  first = was.first_typed else was.weight
  reading = Reading { ..was, weight, first_typed: if first == weight { none } else { first } }
  db.lots.put(id, Lot { ..lot, stage: :weighed(reading) })
  sign_off.review(edit db, staff, id, lot)
  wanted
}

// For a lot that never reached the scale, or whose true weight can't be known.
export mutation withdraw(staff: Staff, edit db: State, edit tx: Tx, seen: Seen<Entry>) {
  claim succeeds
    == (is_current(old db, seen)
      and (old db).estimates.row(((old tx).user_id, seen.value.listing.id)) is none)
  claim if succeeds { has_moved(old db, db, seen.value.listing.id, :withdrawn) }

  id = seen.value.listing.id
  lot = lots.find(db, id)
  access.check_not_own_work(db, tx.user_id, id, "withdraw it")
  seen.check_unchanged(lots.entry(db, id, lot))
  db.lots.put(id, Lot { ..lot, stage: :withdrawn })
  sign_off.review(edit db, staff, id, lot)
}

// Whether the auctioneer's screen shows the lot as it is now.
spec fn is_current(db: State, seen: Seen<Entry>) -> Bool {
  Entry { listing, stage } = seen.value
  lots.is_current(db, listing) and db.lots.row(listing.id)?.stage == stage
}

// Whether this lot is now at `stage`, with its kind and every other lot left as they were.
spec fn has_moved(before: State, after: State, id: Str, stage: Stage) -> Bool {
  after.lots.row(id)?.stage == stage
    and after.lots.row(id)?.kind_id == before.lots.row(id)?.kind_id
    and after.lots.differs_only_at(before.lots, id)
}
