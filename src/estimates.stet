// How a trainee enters an estimate.
import calls { Edit, Seen }
import server/backend { Tx, User }
import server/private_rows { Private }
import ../share/figures { WeightFigure, of_weight, to_weight }
import ./access
import ./lots { Listing }
import ./state { Estimate, State }

// Enters or changes the caller's estimate, or takes it back if `change` leaves it blank.
export mutation save(
  user: User,
  edit db: State,
  edit tx: Tx,
  seen: Seen<Listing>,
  change: Edit<WeightFigure?>,
) -> WeightFigure? {
  spec key = ((old tx).user_id, seen.value.id)
  spec was = access.saved_estimate(old db, user.id, key.1).map(of_weight)

  // What the trainee typed is what's saved and sent back, and no other estimate changes.
  claim if succeeds { result == change.over(was) }
  claim if succeeds {
    access.saved_estimate(db, key.0, key.1)?.units == result?.units
      and (db.estimates.row(key) is none) == (result is none)
      and db.estimates.differs_only_at(old db.estimates, key)
  }

  // It's accepted from any trainee whose screen is up to date, for as long as the lot is open.
  claim succeeds
    == ((old tx).role < 1
      and (old db).lots.row(key.1)?.stage == :open
      and lots.is_current(old db, seen.value)
      and change.over(was) succeeds)

  access.check_may_estimate(tx.role)
  lot_id = seen.value.id
  lot = lots.find(db, lot_id)
  if lot.stage is :withdrawn { fail calls.invalid("Lot {lot.number} has been withdrawn.") }
  if lot.stage is not :open {
    fail calls.invalid("Lot {lot.number} has closed, so that estimate came too late.")
  }

  seen.check_unchanged(lots.listing(db, lot_id, lot))
  wanted = change.over(access.estimate(db, user, user.id, lot_id).map(of_weight))
  match wanted.map(to_weight) {
    some(weight) => db.estimates.put((tx.user_id, lot_id), Private(tx.user_id, Estimate { weight }))
    none => db.estimates.remove((tx.user_id, lot_id))
  }

  wanted
}
