// Who may see and do what. Exports that take `Staff` are for auctioneers, and the rest ask here.
import calls
import server/backend { User }
import server/private_rows
import ../share/measures { Weight }
import ./roles
import ./state { Lot, State }

// Returns a trainee's estimate for a lot, or none if there isn't one that `user` may see. Once
// the server has started, this is the only code that can look inside one, as main.stet claims.
pub fn estimate(db: State, user: User, trainee_id: Str, lot_id: Str) -> Weight? {
  // It's shown only to its owner, or else to an auctioneer once the lot has been weighed.
  claim if result is not none {
    db.estimates.row((trainee_id, lot_id))?.owner == user.id
      or (user.role >= 1 and db.lots.row(lot_id) is some(lot) and lot.stage is :weighed(_))
  }

  // They do get it, and it's the weight that was saved.
  spec may_see =
    trainee_id == user.id or (user.role >= 1 and db.lots.row(lot_id)?.stage is some(:weighed(_)))
  claim result == if may_see { saved_estimate(db, trainee_id, lot_id) } else { none }

  stored = try db.estimates.get((trainee_id, lot_id))
  may_coach = roles.is_auctioneer(user.role) and db.lots.get(lot_id)?.stage is some(:weighed(_))
  if trainee_id != user.id and not may_coach { return none }
  stored.read(private_rows.read_as(trainee_id))?.weight
}

// For carrying over old sign-offs, which is done for nobody. It gives what any auctioneer may see.
pub fn weighed_estimate(db: State, trainee_id: Str, lot_id: Str) -> Weight? {
  spec is_weighed = db.lots.row(lot_id)?.stage is some(:weighed(_))
  claim result == if is_weighed { saved_estimate(db, trainee_id, lot_id) } else { none }

  if db.lots.get(lot_id)?.stage is not some(:weighed(_)) { return none }
  stored = try db.estimates.get((trainee_id, lot_id))
  stored.read(private_rows.read_as(trainee_id))?.weight
}

// The weight that a trainee has saved for a lot. Only a claim can ask this.
pub spec fn saved_estimate(db: State, trainee_id: Str, lot_id: Str) -> Weight? {
  stored = try db.estimates.row((trainee_id, lot_id))
  stored.read(private_rows.read_as(trainee_id))?.weight
}

// Returns the ids of those who have estimated a lot. Trainees aren't told even that much.
pub fn estimators(db: State, user: User, lot_id: Str) -> List<Text> {
  claim if user.role < 1 { result.is_empty() }
  claim if user.role >= 1 {
    every trainee_id: Text {
      result.has(trainee_id) == (db.estimates.row((trainee_id, lot_id)) is not none)
    }
  }

  claim result.strictly_sorted((a, b) => a < b)

  if not roles.is_auctioneer(user.role) { return [] }
  db.estimates.all_with_key(it => it.lot, lot_id).keys().map(key => key.0)
}

// Returns the ids of the lots that a trainee has estimated, if `user` may follow their progress.
pub fn estimated_lots(db: State, user: User, trainee_id: Str) -> List<Text> {
  claim succeeds == (trainee_id == user.id or user.role >= 1)
  claim if fails refusal {
    identical(refusal, calls.forbidden("You can only see your own progress."))
  }

  claim if succeeds {
    every lot_id: Text {
      result.has(lot_id) == (db.estimates.row((trainee_id, lot_id)) is not none)
    }
  }

  claim if succeeds { result.strictly_sorted((a, b) => a < b) }

  if trainee_id != user.id and not roles.is_auctioneer(user.role) {
    fail calls.forbidden("You can only see your own progress.")
  }

  db.estimates.all().under(trainee_id).keys().map(key => key.1)
}

pub fn check_may_estimate(role: Int) {
  claim succeeds == (role < 1)

  if roles.is_auctioneer(role) { fail calls.forbidden("Only trainees enter estimates.") }
}

// A trainee who is promoted mustn't mark their own work. `job` is a phrase such as "weigh it".
pub fn check_not_own_work(db: State, auctioneer_id: Str, lot_id: Str, job: Str) {
  if db.estimates.has((auctioneer_id, lot_id)) {
    fail calls.forbidden("You estimated this lot, so another auctioneer has to {job}.")
  }
}

// Nor may they withdraw it along with the rest of a sale's leftovers.
pub fn check_may_finish(db: State, auctioneer_id: Str, leftovers: [(Text, Lot)]) {
  (_, own) = leftovers.first_where(((id, _)) => db.estimates.has((auctioneer_id, id))) else return
  fail calls.forbidden(
    "You estimated lot {own.number}, so another auctioneer has to finish this sale."
  )
}
