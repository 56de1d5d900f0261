// What an auctioneer does as a lot goes through the ring: closes it, and types in its reading.
import calls { Seen }
import server/backend { Staff, Tx }
import ../share/measures { Weight }
import ./access
import ./lots { Entry }
import ./state { Lot, Reading, State }

export mutation close(_: Staff, edit db: State, seen: Seen<Entry>) {
  id = seen.value.listing.id
  lot = lots.find(db, id)
  if lot.stage is not :open { fail calls.invalid("Lot {lot.number} has already closed.") }
  seen.check_unchanged(lots.entry(db, id, lot))

  db.closings += 1
  db.lots.put(id, Lot { ..lot, stage: :closed, turn: db.closings })
}

export mutation weigh(_: Staff, edit db: State, edit tx: Tx, seen: Seen<Entry>, weight: Weight) {
  id = seen.value.listing.id
  lot = lots.find(db, id)
  access.check_may_weigh(db, tx.user_id, id)
  match lot.stage {
    :open => fail calls.invalid("Close lot {lot.number} before you weigh it.")
    :weighed(_) => fail calls.invalid("Someone has just weighed lot {lot.number}.")
    :closed => seen.check_unchanged(lots.entry(db, id, lot))
  }

  db.lots.put(id, Lot { ..lot, stage: :weighed(Reading { weight }) })
}
