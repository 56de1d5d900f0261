// What an auctioneer does as a lot goes through the ring: closes it, and types in its reading.
import calls { Edit, Seen }
import server/backend { Staff, Tx }
import ../share/measures { Weight }
import ./access
import ./lots { Entry }
import ./state { Lot, Reading, State }

export mutation close(_: Staff, edit db: State, seen: Seen<Entry>) {
  id = seen.value.listing.id
  lot = lots.find(db, id)
  if lot.stage is not :open { fail calls.invalid("Lot {lot.number} has already closed.") }
  seen.check_unchanged(lots.entry(db, id, lot))

  db.closings += 1
  db.lots.put(id, Lot { ..lot, stage: :closed, turn: db.closings })
}

export mutation weigh(_: Staff, edit db: State, edit tx: Tx, seen: Seen<Entry>, weight: Weight) {
  id = seen.value.listing.id
  lot = lots.find(db, id)
  access.check_may_weigh(db, tx.user_id, id)
  match lot.stage {
    :open => fail calls.invalid("Close lot {lot.number} before you weigh it.")
    :weighed(_) => fail calls.invalid("Someone has just weighed lot {lot.number}.")
    :withdrawn => fail calls.invalid("Lot {lot.number} has been withdrawn.")
    :closed => seen.check_unchanged(lots.entry(db, id, lot))
  }

  db.lots.put(id, Lot { ..lot, stage: :weighed(Reading { weight }) })
}

export mutation correct(
  _: Staff,
  edit db: State,
  edit tx: Tx,
  id: Text,
  change: Edit<Weight>,
) -> Weight {
  lot = lots.find(db, id)
  access.check_may_weigh(db, tx.user_id, id)
  :weighed(was) = lot.stage else fail calls.invalid("Lot {lot.number} has no reading to correct.")
  weight = change.over(was.weight)
  first = was.first_typed else was.weight
  reading = Reading { weight, first_typed: if first == weight { none } else { first } }
  db.lots.put(id, Lot { ..lot, stage: :weighed(reading) })
  weight
}

// For a lot that never reached the scale, or whose true weight can't be known.
export mutation withdraw(_: Staff, edit db: State, seen: Seen<Entry>) {
  id = seen.value.listing.id
  lot = lots.find(db, id)
  seen.check_unchanged(lots.entry(db, id, lot))
  db.lots.put(id, Lot { ..lot, stage: :withdrawn })
}
