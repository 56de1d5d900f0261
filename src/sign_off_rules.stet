// What the rules about sign-offs mean, in terms of the saved rows. Only claims use these, and they
// share no code with sign_off.stet.
import ../share/measures { Margin }
import ./access
import ./history { counts, may_precede }
import ./state { SignOff, State }

// A sign-off is only given on an occasion, to someone who would otherwise have none, when their
// deciding ten pass. It remembers those ten and today's percentage.
pub spec fn gives_only_what_is_earned(before: State, after: State) -> Bool {
  every trainee_id: Text {
    every kind_id: Text {
      if after.sign_offs.row((trainee_id, kind_id)) is some(now)
          and not now.is_revoked
          and before.sign_offs.row((trainee_id, kind_id)) != now {
        is_earned(after, trainee_id, kind_id, before.sign_offs.row((trainee_id, kind_id)), now)
          and any lot_id: Text { is_occasion(before, after, trainee_id, kind_id, lot_id) }
      }
    }
  }
}

// After an occasion, a trainee is signed off unless their deciding ten don't pass.
pub spec fn gives_all_that_is_earned(before: State, after: State) -> Bool {
  every trainee_id: Text {
    every kind_id: Text {
      every lot_id: Text {
        if is_occasion(before, after, trainee_id, kind_id, lot_id) {
          is_signed_off(after, trainee_id, kind_id) or falls_short(after, trainee_id, kind_id)
        }
      }
    }
  }
}

// A closed lot that they estimated was weighed, corrected, withdrawn, or moved into or out of the
// kind. Recounting a weighed lot is a correction.
spec fn is_occasion(
  before: State,
  after: State,
  trainee_id: Str,
  kind_id: Str,
  lot_id: Str,
) -> Bool {
  was = before.lots.row(lot_id) else return false
  now = after.lots.row(lot_id) else return false
  after.estimates.row((trainee_id, lot_id)) is not none
    and was.stage is :closed | :weighed(_)
    and (now.stage != was.stage
      or now.kind_id != was.kind_id
      or (was.stage is :weighed(_) and now.head != was.head))
    and (kind_id == was.kind_id or kind_id == now.kind_id)
}

pub spec fn is_earned(
  db: State,
  trainee_id: Str,
  kind_id: Str,
  was: SignOff?,
  now: SignOff,
) -> Bool {
  not stands(db, trainee_id, kind_id, was)
    and stands(db, trainee_id, kind_id, now)
    and are_deciding(db, trainee_id, kind_id, now.lot_ids)
    and db.kinds.row(kind_id)?.margin == now.margin
    and now.serial == (was?.serial else 0) + 1
}

pub spec fn falls_short(db: State, trainee_id: Str, kind_id: Str) -> Bool {
  any ten: List<Text> {
    are_deciding(db, trainee_id, kind_id, ten)
      and (ten.size < 10
        or (db.kinds.row(kind_id) is some(kind)
          and not pass(db, trainee_id, kind_id, ten, kind.margin)))
  }
}

// These are in the order of closing, and the last has been weighed. Any other lot in the record is
// either too old to be one of ten, or is in the queue behind them.
pub spec fn are_deciding(db: State, trainee_id: Str, kind_id: Str, ten: [Text]) -> Bool {
  are_in_order = every i in 0..ten.size {
    counts(db, trainee_id, kind_id, ten[i]) and every j in 0..i { may_precede(db, ten[j], ten[i]) }
  }

  none_is_skipped = every id: Text {
    if counts(db, trainee_id, kind_id, id) and not ten.has(id) {
      (ten.size == 10 and may_precede(db, id, ten[0]))
        or (not is_weighed(db, id) and (ten.is_empty() or may_precede(db, ten[ten.size - 1], id)))
    }
  }

  ten.size <= 10
    and are_in_order
    and (ten.is_empty() or is_weighed(db, ten[ten.size - 1]))
    and none_is_skipped
}

spec fn is_weighed(db: State, lot_id: Str) -> Bool {
  db.lots.row(lot_id)?.stage is some(:weighed(_))
}

pub spec fn is_signed_off(db: State, trainee_id: Str, kind_id: Str) -> Bool {
  stands(db, trainee_id, kind_id, db.sign_offs.row((trainee_id, kind_id)))
}

pub spec fn stands(db: State, trainee_id: Str, kind_id: Str, it: SignOff?) -> Bool {
  saved = it else return false
  not saved.is_revoked and pass(db, trainee_id, kind_id, saved.lot_ids, saved.margin)
}

spec fn pass(db: State, trainee_id: Str, kind_id: Str, ten: [Text], margin: Margin) -> Bool {
  ten.size == 10 and ten.count(id => judged_well(db, trainee_id, kind_id, margin, id)) >= 8
}

pub spec fn judged_well(
  db: State,
  trainee_id: Str,
  kind_id: Str,
  margin: Margin,
  lot_id: Str,
) -> Bool {
  lot = db.lots.row(lot_id) else return false
  estimate = access.saved_estimate(db, trainee_id, lot_id) else return false
  :weighed(reading) = lot.stage else return false
  total = reading.weight.units
  lot.kind_id == kind_id
    and (estimate.units * lot.head - total).abs() * 1000 <= margin.units * total
}
