// Where a trainee stands on each kind. They may see their own, and an auctioneer may see anyone's.
import calls
import fields
import time
import server/backend { User }
import ../share/measures { Margin }
import ../share/standard { run_length }
import ./access
import ./history { Trial }
import ./kinds
import ./lean { Lean }
import ./sign_off
import ./state { Kind, State }

// `made` is how many estimates it took, and the rest is about the last of those.
pub data SignOff { made: Size, sale_id: Text, day: time.Date }

pub data Standing {
  key kind_id: Text,
  kind: Text,
  margin: Margin,
  latest: List<Trial>,  // Up to ten, with the oldest first.
  close_count: Size,    // How many of `latest` are close.
  to_go: Int,
  lean: Lean?,  // Of `latest`.
  sign_off: SignOff?,
}

pub SignOff is fields.Fields
pub Standing is fields.Fields

pub data Report { name: Text, is_mine: Bool, standings: List<Standing> }

// All of a trainee's trials for one kind, with the oldest first.
pub data Record { name: Text, standing: Standing, trials: List<Trial> }

export query report(user: User, db: State, trainee_id: Text) -> Report {
  claim if succeeds { are_true_standings(db, trainee_id, result.standings) }
  claim if history.has_homes(db) and db.names.row(trainee_id) is not none {
    succeeds == (trainee_id == user.id or user.role >= 1)
  }

  all = standings(db, user, trainee_id)
  Report { name: name_of(db, trainee_id), is_mine: trainee_id == user.id, standings: all }
}

export query record(user: User, db: State, trainee_id: Text, kind_id: Text) -> Record {
  claim if succeeds {
    result.standing.kind_id == kind_id and rests_on(db, trainee_id, result.standing, result.trials)
  }

  trials = history.by_kind(db, user, trainee_id).get(kind_id) else []
  kind = kinds.find(db, kind_id)
  Record { name: name_of(db, trainee_id), standing: standing(kind_id, kind, trials), trials }
}

// Names the kinds that the caller was signed off on at this sale.
export query earned_at(user: User, db: State, sale_id: Text) -> List<Text> {
  claim if succeeds {
    any all: List<Standing> {
      are_true_standings(db, user.id, all)
        and result
          == all
            .filter(it => it.sign_off is some(earned) and earned.sale_id == sale_id)
            .map(it => it.kind)
    }
  }

  standings(db, user, user.id).filter(it => it.sign_off?.sale_id == sale_id).map(it => it.kind)
}

fn name_of(db: State, trainee_id: Str) -> Text {
  db.names.get(trainee_id) else fail calls.not_found("There's no such trainee.")
}

// Gives one for every kind, even if the trainee hasn't tried it.
pub fn standings(db: State, user: User, trainee_id: Str) -> List<Standing> {
  claim if succeeds { are_true_standings(db, trainee_id, result) }

  trials = history.by_kind(db, user, trainee_id)
  all = db.kinds.all().to_list().map(((id, kind)) => standing(id, kind, trials.get(id) else []))
  prove every it in all { rests_on(db, trainee_id, it, trials.get(it.kind_id) else []) }
  all
}

fn standing(kind_id: Str, kind: Kind, trials: [Trial]) -> Standing {
  claim (result.kind_id, result.kind, result.margin) == (kind_id, kind.name, kind.margin)
  claim sums_up(result, trials)

  marks = trials.map(trial => trial.mark)
  first_of_latest = max(0, trials.size - run_length)

  // `passes` says of trials what sign_off's claims say of their marks.
  prove every made in 10..=trials.size {
    passes(trials[made - 10..made]) == sign_off.met_standard(marks, made)
  }

  Standing {
    kind_id,
    kind: kind.name,
    margin: kind.margin,
    latest: trials[first_of_latest..],
    close_count: sign_off.count_close(marks[first_of_latest..]),
    to_go: sign_off.close_ones_to_go(marks),
    lean: lean.of(trials[first_of_latest..].filter_map(it => it.mark?.error)),
    sign_off: sign_off.earned_after(marks).map(made => {
      SignOff { made, sale_id: trials[made - 1].sale_id, day: trials[made - 1].day }
    }),
  }
}

// There's one for each kind, and each rests on the trainee's whole record on that kind.
pub spec fn are_true_standings(db: State, trainee_id: Str, shown: [Standing]) -> Bool {
  shown.map(it => it.kind_id) == db.kinds.entries().map(it => it.0) and every it in shown {
    any trials: List<Trial> { rests_on(db, trainee_id, it, trials) }
  }
}

spec fn rests_on(db: State, trainee_id: Str, shown: Standing, trials: [Trial]) -> Bool {
  kind = db.kinds.row(shown.kind_id) else return false
  (shown.kind, shown.margin) == (kind.name, kind.margin)
    and history.is_record(db, trainee_id, shown.kind_id, trials)
    and sums_up(shown, trials)
}

// The score and the lean go by the latest ten trials, and the sign-off by all of them.
spec fn sums_up(shown: Standing, trials: [Trial]) -> Bool {
  latest = if trials.size > 10 { trials[trials.size - 10..] } else { trials }
  shown.latest == latest
    and shown.close_count == latest.count(it => it.mark?.is_close == true)
    and shown.lean == lean.of(latest.filter_map(it => it.mark?.error))
    and is_earned(shown.sign_off, trials)
}

// A sign-off is given for the first ten in a row that pass, and is dated by the last of those.
spec fn is_earned(shown: SignOff?, trials: [Trial]) -> Bool {
  earned = shown else return every made in 10..=trials.size { not passes(trials[made - 10..made]) }
  10 <= earned.made <= trials.size
    and passes(trials[earned.made - 10..earned.made])
    and (earned.sale_id, earned.day)
      == (trials[earned.made - 1].sale_id, trials[earned.made - 1].day)
    and every made in 10..earned.made { not passes(trials[made - 10..made]) }
}

spec fn passes(ten: [Trial]) -> Bool {
  ten.all(it => it.mark is not none) and ten.count(it => it.mark?.is_close == true) >= 8
}

// No yard is told to trust someone who hasn't judged eight of that kind well.
pub proof fn sign_offs_are_deserved(db: State, trainee_id: Str, shown: Standing, trials: [Trial]) {
  require rests_on(db, trainee_id, shown, trials)
  claim if shown.sign_off is not none {
    trials.count(it => judged_well(db, trainee_id, shown.kind_id, it.lot_id)) >= 8
  }

  prove every it in trials {
    if it.mark?.is_close == true { judged_well(db, trainee_id, shown.kind_id, it.lot_id) }
  }

  prove if shown.sign_off is not none { trials.count(it => it.mark?.is_close == true) >= 8 }
}

// This goes straight to the saved rows, and not by way of a mark.
spec fn judged_well(db: State, trainee_id: Str, kind_id: Str, lot_id: Str) -> Bool {
  lot = db.lots.row(lot_id) else return false
  kind = db.kinds.row(kind_id) else return false
  estimate = access.saved_estimate(db, trainee_id, lot_id) else return false
  :weighed(reading) = lot.stage else return false
  lot.kind_id == kind_id
    and (estimate.units - reading.weight.units).abs() * 1000
      <= kind.margin.units * reading.weight.units
}
