// What the rules about sign-offs mean, in terms of the saved rows. Only claims use these, and they
// share no code with sign_off.stet.
import ../share/measures { Margin }
import ./access
import ./state { State }

pub spec fn is_signed_off(db: State, trainee_id: Str, kind_id: Str) -> Bool {
  saved = db.sign_offs.row((trainee_id, kind_id)) else return false
  not saved.is_revoked and pass(db, trainee_id, kind_id, saved.lot_ids, saved.margin)
}

pub spec fn pass(db: State, trainee_id: Str, kind_id: Str, ten: [Text], margin: Margin) -> Bool {
  ten.size == 10 and ten.count(id => judged_well(db, trainee_id, kind_id, margin, id)) >= 8
}

pub spec fn judged_well(
  db: State,
  trainee_id: Str,
  kind_id: Str,
  margin: Margin,
  lot_id: Str,
) -> Bool {
  lot = db.lots.row(lot_id) else return false
  estimate = access.saved_estimate(db, trainee_id, lot_id) else return false
  :weighed(reading) = lot.stage else return false
  lot.kind_id == kind_id
    and (estimate.units - reading.weight.units).abs() * 1000 <= margin.units * reading.weight.units
}
