// A trainee's record: their estimates for the lots that have closed, gathered by kind.
import fields
import time
import server/backend { User }
import ../share/measures { Unit, Weight }
import ./access
import ./lots
import ./marking { Mark }
import ./sales
import ./state { Lot, State }

// One estimate in a trainee's record. Until its lot is weighed it has no mark, and only the trainee
// is given `estimate`.
pub data Trial {
  key lot_id: Text,
  sale_id: Text,
  day: time.Date,
  number: Int,
  unit: Unit,
  estimate: Weight?,
  mark: Mark?,
}

pub Trial is fields.Fields

// Gives the trials by their kind's id, in the order that their lots closed.
pub fn by_kind(db: State, user: User, trainee_id: Str) -> Map<Text, List<Trial>> {
  claim if succeeds {
    every kind_id: Text {
      is_record(db, trainee_id, kind_id, result.get(kind_id) else [])
    }
  }

  claim if has_homes(db) { succeeds == (trainee_id == user.id or user.role >= 1) }

  counted = counted_lots(db, user, trainee_id)
  var trials = Map<Text, List<Trial>>()
  for done, (lot_id, lot) in counted {
    invariant every kind_id, gathered in trials {
      every it in gathered {
        is_true_to_lot(db, trainee_id, it) and any i in 0..done {
          counted[i].0 == it.lot_id and counted[i].1.kind_id == kind_id
        }
      }
    }

    invariant every i in 0..done {
      trials.get(counted[i].1.kind_id) is some(gathered)
        and any it in gathered { it.lot_id == counted[i].0 }
    }

    invariant every _, gathered in trials { is_in_order(db, gathered) }

    estimate = access.estimate(db, user, trainee_id, lot_id)
    trials.get_or_insert(lot.kind_id, []).push(trial(db, lot_id, lot, estimate))
  }

  trials
}

// Gives the lots whose estimates count, of every kind, in the order that they closed.
fn counted_lots(db: State, user: User, trainee_id: Str) -> List<(Text, Lot)> {
  claim succeeds == (trainee_id == user.id or user.role >= 1)
  claim if succeeds {
    every (id, lot) in result {
      db.lots.row(id) == lot and counts(db, trainee_id, lot.kind_id, id)
    }
  }

  claim if succeeds {
    every id: Text {
      if db.lots.row(id) is some(lot) and counts(db, trainee_id, lot.kind_id, id) {
        any it in result { it.0 == id }
      }
    }
  }

  claim if succeeds {
    every i in 0..result.size {
      every j in 0..i { result[j].0 != result[i].0 }
    }
  }

  claim if succeeds {
    every i in 0..result.size {
      every j in 0..i { result[j].1.turn <= result[i].1.turn }
    }
  }

  var counted = db.lots.get_all(access.estimated_lots(db, user, trainee_id))
  counted.retain(((_, lot)) => lot.stage is :closed | :weighed(_))
  counted.sort_by(((_, lot)) => lot.turn)
  counted
}

// Every lot's sale and kind exist, which rules.stet keeps true.
pub spec fn has_homes(db: State) -> Bool {
  every id: Text {
    if db.lots.row(id) is some(lot) {
      db.sales.row(lot.sale_id) is not none and db.kinds.row(lot.kind_id) is not none
    }
  }
}

// Whether `trials` is all of a trainee's record on a kind: each estimate that counts, just once,
// truly marked, and in the order that the lots closed.
pub spec fn is_record(db: State, trainee_id: Str, kind_id: Str, trials: [Trial]) -> Bool {
  has_only_those = every it in trials {
    counts(db, trainee_id, kind_id, it.lot_id) and is_true_to_lot(db, trainee_id, it)
  }

  has_them_all = every lot_id: Text {
    if counts(db, trainee_id, kind_id, lot_id) {
      any it in trials { it.lot_id == lot_id }
    }
  }

  has_only_those and has_them_all and is_in_order(db, trials)
}

spec fn is_in_order(db: State, trials: [Trial]) -> Bool {
  every i in 0..trials.size {
    every j in 0..i { may_precede(db, trials[j].lot_id, trials[i].lot_id) }
  }
}

// A lot counts toward the kind that it has now, unless it's open, withdrawn or was skipped.
spec fn counts(db: State, trainee_id: Str, kind_id: Str, lot_id: Str) -> Bool {
  lot = db.lots.row(lot_id) else return false
  db.estimates.row((trainee_id, lot_id)) is not none
    and lot.kind_id == kind_id
    and lot.stage is not :open | :withdrawn
}

spec fn may_precede(db: State, first_id: Str, second_id: Str) -> Bool {
  first = db.lots.row(first_id) else return false
  second = db.lots.row(second_id) else return false
  first_id != second_id and first.turn <= second.turn
}

spec fn is_true_to_lot(db: State, trainee_id: Str, shown: Trial) -> Bool {
  lot = db.lots.row(shown.lot_id) else return false
  sale = db.sales.row(lot.sale_id) else return false
  estimate = access.saved_estimate(db, trainee_id, shown.lot_id)
  (shown.sale_id, shown.number) == (lot.sale_id, lot.number)
    and (shown.day, shown.unit) == (sale.day, sale.unit)
    and shown.mark == true_mark(db, lot, estimate)
    and (shown.mark is none or shown.estimate == estimate)
}

// It goes by the reading as corrected, and by the kind's percentage as it is today.
spec fn true_mark(db: State, lot: Lot, estimate: Weight?) -> Mark? {
  :weighed(reading) = lot.stage else return none
  marking.mark(try estimate, reading.weight, try db.kinds.row(lot.kind_id)?.margin)
}

fn trial(db: State, lot_id: Str, lot: Lot, estimate: Weight?) -> Trial {
  sale = sales.find(db, lot.sale_id)
  Trial {
    lot_id,
    sale_id: sale.id,
    day: sale.details.day,
    number: lot.number,
    unit: sale.unit,
    estimate,
    mark: lots.mark(db, lot, estimate),
  }
}
