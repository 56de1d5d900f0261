// How a trainee enters an estimate.
import calls { Edit, Seen }
import server/backend { Tx, User }
import server/private_rows { Private }
import ../share/measures { Weight }
import ./access
import ./lots { Listing }
import ./state { Estimate, State }

// Enters or changes the caller's estimate, or takes it back if `change` leaves it blank.
export mutation save(
  user: User,
  edit db: State,
  edit tx: Tx,
  seen: Seen<Listing>,
  change: Edit<Weight?>,
) -> Weight? {
  access.check_may_estimate(tx.role)
  lot_id = seen.value.id
  lot = lots.find(db, lot_id)
  if lot.stage is :withdrawn { fail calls.invalid("Lot {lot.number} has been withdrawn.") }
  if lot.stage is not :open {
    fail calls.invalid("Lot {lot.number} has closed, so that estimate came too late.")
  }

  seen.check_unchanged(lots.listing(db, lot_id, lot))
  wanted = change.over(access.estimate(db, user, user.id, lot_id))
  match wanted {
    some(weight) => db.estimates.put((tx.user_id, lot_id), Private(tx.user_id, Estimate { weight }))
    none => db.estimates.remove((tx.user_id, lot_id))
  }

  wanted
}
