// Where a trainee stands on each kind. They may see their own, and an auctioneer may see anyone's.
import calls
import fields
import server/backend { User }
import ../share/measures { Margin }
import ../share/standard { pass_mark, run_length }
import ./history { Trial }
import ./kinds
import ./lean { Lean }
import ./marking { Mark }
import ./sign_off { SignOff }
import ./sign_off_rules
import ./state { Kind, State }

pub data Standing {
  key kind_id: Text,
  kind: Text,
  margin: Margin,
  latest: List<Trial>,  // Up to ten, with the oldest first.
  close_count: Size,    // How many of `latest` are close.
  to_go: Int,
  lean: Lean?,  // Of `latest`.
  sign_off: SignOff?,
  slip: Slip?,
}

pub Standing is fields.Fields

// What's to blame if someone who is signed off has three misses among their latest ten.
pub type Slip = form | tighter_standard

pub data Report { name: Text, is_mine: Bool, standings: List<Standing> }

// All of a trainee's trials for one kind, with the oldest first.
pub data Record { name: Text, standing: Standing, trials: List<Trial> }

export query report(user: User, db: State, trainee_id: Text) -> Report {
  claim if succeeds { are_true_standings(db, trainee_id, result.standings) }
  claim if history.has_homes(db) and db.names.row(trainee_id) is not none {
    succeeds == (trainee_id == user.id or user.role >= 1)
  }

  all = standings(db, user, trainee_id)
  Report { name: name_of(db, trainee_id), is_mine: trainee_id == user.id, standings: all }
}

export query record(user: User, db: State, trainee_id: Text, kind_id: Text) -> Record {
  claim if succeeds {
    result.standing.kind_id == kind_id and rests_on(db, trainee_id, result.standing, result.trials)
  }

  trials = history.by_kind(db, user, trainee_id).get(kind_id) else []
  kind = kinds.find(db, kind_id)
  held = sign_off.held(db, user, trainee_id, kind_id)
  Record { name: name_of(db, trainee_id), standing: standing(kind_id, kind, trials, held), trials }
}

// Names the kinds that the caller was signed off on at this sale.
export query earned_at(user: User, db: State, sale_id: Text) -> List<Text> {
  claim if succeeds {
    any all: List<Standing> {
      are_true_standings(db, user.id, all)
        and result
          == all
            .filter(it => it.sign_off is some(earned) and earned.sale_id == sale_id)
            .map(it => it.kind)
    }
  }

  standings(db, user, user.id).filter(it => it.sign_off?.sale_id == sale_id).map(it => it.kind)
}

fn name_of(db: State, trainee_id: Str) -> Text {
  db.names.get(trainee_id) else fail calls.not_found("There's no such trainee.")
}

// Gives one for every kind, even if the trainee hasn't tried it.
pub fn standings(db: State, user: User, trainee_id: Str) -> List<Standing> {
  claim if succeeds { are_true_standings(db, trainee_id, result) }

  trials = history.by_kind(db, user, trainee_id)
  all = db.kinds.all().to_list().map(((id, kind)) => {
    standing(id, kind, trials.get(id) else [], sign_off.held(db, user, trainee_id, id))
  })

  prove every it in all { rests_on(db, trainee_id, it, trials.get(it.kind_id) else []) }
  all
}

fn standing(kind_id: Str, kind: Kind, trials: [Trial], held: SignOff?) -> Standing {
  claim (result.kind_id, result.kind, result.margin) == (kind_id, kind.name, kind.margin)
  claim sums_up(result, trials) and result.sign_off == held

  marks = trials.map(trial => trial.mark)
  first_of_latest = max(0, trials.size - run_length)
  Standing {
    kind_id,
    kind: kind.name,
    margin: kind.margin,
    latest: trials[first_of_latest..],
    close_count: count_close(marks[first_of_latest..]),
    to_go: close_ones_to_go(marks),
    lean: lean.of(trials[first_of_latest..].filter_map(it => it.mark?.error)),
    sign_off: held,
    slip: slip(trials[first_of_latest..], held),
  }
}

fn slip(latest: [Trial], held: SignOff?) -> Slip? {
  claim (result is not none)
    == (held is not none and latest.count(it => it.mark?.is_close == false) >= 3)

  margin = try held?.margin
  most_misses = run_length - pass_mark
  if latest.count(it => it.mark?.is_close == false) <= most_misses { return none }
  if latest.count(it => is_miss(it, margin)) > most_misses { :form } else { :tighter_standard }
}

// This marks it afresh, since its error is rounded, and 5.04% may show as 5%.
fn is_miss(trial: Trial, margin: Margin) -> Bool {
  reading = trial.mark?.reading else return false
  estimate = trial.estimate else return false
  not marking.mark(estimate, reading, trial.head, margin).is_close
}

fn count_close(marks: [Mark?]) -> Size {
  claim result == marks.count(it => it?.is_close == true)

  marks.count(it => it is some(mark) and mark.is_close)
}

// Returns how many more close estimates in a row are sure to earn a sign-off, even if every lot
// that's waiting turns out to be a miss, and whatever order they're weighed in.
fn close_ones_to_go(marks: [Mark?]) -> Int {
  // That many is enough, and nobody is told just to wait when there's nothing left to weigh.
  claim marks.size + result >= 10
    and marks[marks.size + result - 10..].count(it => it?.is_close == true) + result >= 8
  claim if result == 0 { marks.any(it => it is none) }

  // It takes a reading to earn one, so a record that passes already may still need another lot.
  fewest = if marks.any(it => it is none) { 0 } else { 1 }
  for more in fewest..run_length {
    kept = run_length - more
    if kept <= marks.size and count_close(marks[marks.size - kept..]) + more >= pass_mark {
      return more
    }
  }

  run_length
}

// There's one for each kind, and each rests on the trainee's whole record on that kind.
pub spec fn are_true_standings(db: State, trainee_id: Str, shown: [Standing]) -> Bool {
  shown.map(it => it.kind_id) == db.kinds.entries().map(it => it.0) and every it in shown {
    any trials: List<Trial> { rests_on(db, trainee_id, it, trials) }
  }
}

spec fn rests_on(db: State, trainee_id: Str, shown: Standing, trials: [Trial]) -> Bool {
  kind = db.kinds.row(shown.kind_id) else return false
  (shown.kind, shown.margin) == (kind.name, kind.margin)
    and history.is_record(db, trainee_id, shown.kind_id, trials)
    and sums_up(shown, trials)
    and sign_off.is_true(db, trainee_id, shown.kind_id, shown.sign_off)
}

// The score, the lean and the slip go by the latest ten trials.
spec fn sums_up(shown: Standing, trials: [Trial]) -> Bool {
  latest = if trials.size > 10 { trials[trials.size - 10..] } else { trials }
  shown.latest == latest
    and shown.close_count == latest.count(it => it.mark?.is_close == true)
    and shown.lean == lean.of(latest.filter_map(it => it.mark?.error))
    and shown.slip == slip(latest, shown.sign_off)
}

// No yard is told to trust someone who hasn't judged eight different lots of that kind well.
pub proof fn sign_offs_are_deserved(db: State, trainee_id: Str, shown: Standing, trials: [Trial]) {
  require rests_on(db, trainee_id, shown, trials)
  claim if shown.sign_off is some(held) {
    held.lot_ids.all_distinct(id => id)
      and held.lot_ids.count(id => {
        sign_off_rules.judged_well(db, trainee_id, shown.kind_id, held.margin, id)
      }) >= 8
  }
}

// A percentage is blamed only if it has been tightened, and never for a trainee who would have
// slipped at their sign-off's own too. Their form is blamed only if they would have.
pub proof fn blame_is_fair(db: State, trainee_id: Str, shown: Standing, trials: [Trial]) {
  require rests_on(db, trainee_id, shown, trials)
  claim if shown.slip is some(blamed) {
    shown.sign_off is some(held)
      and (blamed is :form or shown.margin < held.margin)
      and (blamed is :form)
        == (shown.latest.count(it => was_missed(db, trainee_id, shown.kind_id, held.margin, it))
          >= 3)
  }

  held = shown.sign_off else return
  prove every it in shown.latest {
    is_miss(it, held.margin) == was_missed(db, trainee_id, shown.kind_id, held.margin, it)
      and (shown.margin < held.margin or it.mark?.is_close != false or is_miss(it, held.margin))
  } by {
    prove trials.has(it)
    misses_are_true(db, trainee_id, shown.kind_id, it, shown.margin, held.margin)
  }
}

proof fn misses_are_true(
  db: State,
  trainee_id: Str,
  kind_id: Str,
  trial: Trial,
  today: Margin,
  margin: Margin,
) {
  require history.counts(db, trainee_id, kind_id, trial.lot_id)
    and history.is_true_to_lot(db, trainee_id, trial)
    and db.kinds.row(kind_id)?.margin == today
  claim is_miss(trial, margin) == was_missed(db, trainee_id, kind_id, margin, trial)
  claim if margin <= today and trial.mark?.is_close == false { is_miss(trial, margin) }
}

// A trial has a mark once it has been weighed. The rest goes by the saved lot and estimate.
spec fn was_missed(db: State, trainee_id: Str, kind_id: Str, margin: Margin, trial: Trial) -> Bool {
  trial.mark is not none
    and not sign_off_rules.judged_well(db, trainee_id, kind_id, margin, trial.lot_id)
}
