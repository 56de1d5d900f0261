// A trainee's record: their estimates for the lots that have closed, gathered by kind.
import fields
import time
import server/backend { User }
import ../share/measures { Unit, Weight }
import ./access
import ./lots
import ./marking { Mark }
import ./sales
import ./state { Lot, State }

// One estimate in a trainee's record. Until its lot is weighed it has no mark, and only the trainee
// is given `estimate`.
pub data Trial {
  key lot_id: Text,
  sale_id: Text,
  day: time.Date,
  number: Int,
  unit: Unit,
  estimate: Weight?,
  mark: Mark?,
}

pub Trial is fields.Fields

// Gives the trials by their kind's id, in the order that their lots closed.
pub fn by_kind(db: State, user: User, trainee_id: Str) -> Map<Text, List<Trial>> {
  var counted = db.lots.get_all(access.estimated_lots(db, user, trainee_id))
  counted.retain(((_, lot)) => lot.stage is :closed | :weighed(_))
  counted.sort_by(((_, lot)) => lot.turn)

  var trials = Map<Text, List<Trial>>()
  for (lot_id, lot) in counted {
    estimate = access.estimate(db, user, trainee_id, lot_id)
    trials.get_or_insert(lot.kind_id, []).push(trial(db, lot_id, lot, estimate))
  }

  trials
}

fn trial(db: State, lot_id: Str, lot: Lot, estimate: Weight?) -> Trial {
  sale = sales.find(db, lot.sale_id)
  Trial {
    lot_id,
    sale_id: sale.id,
    day: sale.details.day,
    number: lot.number,
    unit: sale.unit,
    estimate,
    mark: lots.mark(db, lot, estimate),
  }
}
