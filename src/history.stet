// A trainee's record: their estimates for the lots that have closed, gathered by kind.
import fields
import time
import server/backend { User }
import ../share/measures { Head, Unit, Weight }
import ./access
import ./find_lots
import ./lots
import ./marking { Mark }
import ./sales
import ./state { Lot, State }

// One estimate in a trainee's record. Until its lot is weighed it has no mark, and only the trainee
// is given `estimate`.
pub data Trial {
  key lot_id: Text,
  sale_id: Text,
  day: time.Date,
  number: Int,
  head: Head,
  first_head: Head?,  // What it was weighed as, if it has been recounted since.
  unit: Unit,
  estimate: Weight?,
  mark: Mark?,
}

pub Trial is fields.Fields

// Gives the trials by their kind's id, in the order that their lots closed.
pub fn by_kind(db: State, user: User, trainee_id: Str) -> Map<Text, List<Trial>> {
  claim if succeeds {
    every kind_id: Text {
      is_record(db, trainee_id, kind_id, result.get(kind_id) else [])
    }
  }

  claim if has_homes(db) { succeeds == (trainee_id == user.id or user.role >= 1) }

  grouped(with_kinds(db, user, trainee_id))
}

// Gives each trial beside its kind's id.
fn with_kinds(db: State, user: User, trainee_id: Str) -> List<(Text, Trial)> {
  claim if has_homes(db) { succeeds == (trainee_id == user.id or user.role >= 1) }
  claim if succeeds {
    every (kind_id, it) in result {
      counts(db, trainee_id, kind_id, it.lot_id) and is_true_to_lot(db, trainee_id, it)
    }
  }

  claim if succeeds {
    every id: Text {
      if db.lots.row(id) is some(lot) and counts(db, trainee_id, lot.kind_id, id) {
        any it in result { it.1.lot_id == id }
      }
    }
  }

  claim if succeeds {
    every i in 0..result.size {
      every j in 0..i { may_precede(db, result[j].1.lot_id, result[i].1.lot_id) }
    }
  }

  estimated = access.estimated_lots(db, user, trainee_id)
  find_lots.waiting_or_weighed(db.lots, estimated).map(((id, lot)) => {
    (lot.kind_id, trial(db, id, lot, access.estimate(db, user, trainee_id, id)))
  })
}

fn grouped(take all: List<(Text, Trial)>) -> Map<Text, List<Trial>> {
  spec given = old all
  claim every kind_id: Text {
    (result.get(kind_id) else []) == given.filter(it => it.0 == kind_id).map(it => it.1)
  }

  var trials = Map<Text, List<Trial>>()
  for done, (kind_id, it) in take all {
    invariant every id: Text {
      (trials.get(id) else []) == given[..done].filter(x => x.0 == id).map(x => x.1)
    }

    trials.get_or_insert(kind_id, []).push(it)
  }

  trials
}

// Every lot's sale and kind exist, which rules.stet keeps true.
pub spec fn has_homes(db: State) -> Bool {
  every id: Text {
    if db.lots.row(id) is some(lot) {
      db.sales.row(lot.sale_id) is not none and db.kinds.row(lot.kind_id) is not none
    }
  }
}

// Whether `trials` is all of a trainee's record on a kind: each estimate that counts, just once,
// truly marked, and in the order that the lots closed.
pub spec fn is_record(db: State, trainee_id: Str, kind_id: Str, trials: [Trial]) -> Bool {
  has_only_those = every it in trials {
    counts(db, trainee_id, kind_id, it.lot_id) and is_true_to_lot(db, trainee_id, it)
  }

  has_them_all = every lot_id: Text {
    if counts(db, trainee_id, kind_id, lot_id) {
      any it in trials { it.lot_id == lot_id }
    }
  }

  has_only_those and has_them_all and is_in_order(db, trials)
}

spec fn is_in_order(db: State, trials: [Trial]) -> Bool {
  every i in 0..trials.size {
    every j in 0..i { may_precede(db, trials[j].lot_id, trials[i].lot_id) }
  }
}

// A lot counts toward the kind that it has now, unless it's open, withdrawn or was skipped.
pub spec fn counts(db: State, trainee_id: Str, kind_id: Str, lot_id: Str) -> Bool {
  lot = db.lots.row(lot_id) else return false
  db.estimates.row((trainee_id, lot_id)) is not none
    and lot.kind_id == kind_id
    and lot.stage is not :open | :withdrawn
}

pub spec fn may_precede(db: State, first_id: Str, second_id: Str) -> Bool {
  first = db.lots.row(first_id) else return false
  second = db.lots.row(second_id) else return false
  first_id != second_id and first.turn <= second.turn
}

pub spec fn is_true_to_lot(db: State, trainee_id: Str, shown: Trial) -> Bool {
  lot = db.lots.row(shown.lot_id) else return false
  sale = db.sales.row(lot.sale_id) else return false
  estimate = access.saved_estimate(db, trainee_id, shown.lot_id)
  (shown.sale_id, shown.number, shown.head) == (lot.sale_id, lot.number, lot.head)
    and (shown.day, shown.unit) == (sale.day, sale.unit)
    and shown.first_head == (if lot.stage is :weighed(reading) { reading.first_head } else { none })
    and shown.mark == true_mark(db, lot, estimate)
    and (shown.mark is none or shown.estimate == estimate)
}

// It goes by the reading as corrected, and by the kind's percentage as it is today.
spec fn true_mark(db: State, lot: Lot, estimate: Weight?) -> Mark? {
  :weighed(reading) = lot.stage else return none
  marking.mark(try estimate, reading.weight, lot.head, try db.kinds.row(lot.kind_id)?.margin)
}

fn trial(db: State, lot_id: Str, lot: Lot, estimate: Weight?) -> Trial {
  sale = sales.find(db, lot.sale_id)
  Trial {
    lot_id,
    sale_id: sale.id,
    day: sale.details.day,
    number: lot.number,
    head: lot.head,
    first_head: if lot.stage is :weighed(reading) { reading.first_head } else { none },
    unit: sale.unit,
    estimate,
    mark: lots.mark(db, lot, estimate),
  }
}
