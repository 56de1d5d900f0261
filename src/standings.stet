// Where a trainee stands on each kind: the score, lean and slip that their record adds up to.
// standing_proofs.stet shows that those are fair.
part standing_proofs

import fields
import server/backend { User }
import ../share/measures { Margin }
import ../share/standard { pass_mark, run_length }
import ./history { Trial }
import ./lean { Lean }
import ./marking { Mark }
import ./sign_off { Held }
import ./sign_off_rules
import ./state { Kind, State }

pub data Standing {
  key kind_id: Text,
  kind: Text,
  margin: Margin,
  latest: List<Trial>,  // Up to ten, with the oldest first.
  close_count: Size,    // How many of `latest` are close.
  to_go: Int,
  lean: Lean?,  // Of `latest`.
  sign_off: Held?,
  slip: Slip?,
}

pub Standing is fields.Fields

// What's to blame if someone who is signed off has three misses among their latest ten.
pub type Slip = form | tighter_standard

// Gives one for every kind, even if the trainee hasn't tried it.
pub fn of_trainee(db: State, user: User, trainee_id: Str) -> List<Standing> {
  claim if succeeds { are_true(db, trainee_id, result) }

  trials = history.by_kind(db, user, trainee_id)
  all = db.kinds.all().to_list().map(((id, kind)) => {
    on_kind(id, kind, trials.get(id) else [], sign_off.held(db, user, trainee_id, id))
  })

  prove every it in all { rests_on(db, trainee_id, it, trials.get(it.kind_id) else []) }
  all
}

// `trials` is their whole record on the kind, with the oldest first.
pub fn on_kind(kind_id: Str, kind: Kind, trials: [Trial], held: Held?) -> Standing {
  claim (result.kind_id, result.kind, result.margin) == (kind_id, kind.name, kind.margin)
  claim sums_up(result, trials) and result.sign_off == held

  latest = trials[max(0, trials.size - run_length)..]
  Standing {
    kind_id,
    kind: kind.name,
    margin: kind.margin,
    latest,
    close_count: count_close(latest.map(it => it.mark)),
    to_go: close_ones_to_go(trials.map(it => it.mark)),
    lean: lean.of(latest.filter_map(it => it.mark?.error)),
    sign_off: held,
    slip: slip(latest, held),
  }
}

fn slip(latest: [Trial], held: Held?) -> Slip? {
  claim (result is not none)
    == (held is not none and latest.count(it => it.mark?.is_close == false) >= 3)

  own_margin = try held?.margin
  most_misses = run_length - pass_mark
  misses_today = latest.count(it => it.mark?.is_close == false)
  if misses_today <= most_misses { return none }
  misses_as_earned = latest.count(it => would_miss_at(it, own_margin))
  if misses_as_earned > most_misses { :form } else { :tighter_standard }
}

// Whether a weighed trial is a miss at this percentage. Its own mark can't say, since that goes by
// today's percentage, and its error is rounded, so that 5.04% may show as 5%.
fn would_miss_at(trial: Trial, margin: Margin) -> Bool {
  reading = trial.mark?.reading else return false
  estimate = trial.estimate else return false
  not marking.mark(estimate, reading, trial.head, margin).is_close
}

fn count_close(marks: [Mark?]) -> Size {
  claim result == marks.count(it => it?.is_close == true)

  marks.count(it => it is some(mark) and mark.is_close)
}

// Returns how many more close estimates in a row are sure to earn a sign-off, even if every lot
// that's waiting turns out to be a miss, and whatever order they're weighed in.
fn close_ones_to_go(marks: [Mark?]) -> Int {
  // That many is enough, and nobody is told just to wait when there's nothing left to weigh.
  claim marks.size + result >= 10
    and marks[marks.size + result - 10..].count(it => it?.is_close == true) + result >= 8
  claim if result == 0 { marks.any(it => it is none) }

  // It takes a reading to earn one, so a record that passes already may still need another lot.
  fewest = if marks.any(it => it is none) { 0 } else { 1 }
  for more in fewest..run_length {
    kept = run_length - more
    if kept <= marks.size and count_close(marks[marks.size - kept..]) + more >= pass_mark {
      return more
    }
  }

  run_length
}

// There's one for each kind, and each rests on the trainee's whole record on that kind.
pub spec fn are_true(db: State, trainee_id: Str, shown: [Standing]) -> Bool {
  shown.map(it => it.kind_id) == db.kinds.entries().map(it => it.0) and every it in shown {
    any trials: List<Trial> { rests_on(db, trainee_id, it, trials) }
  }
}

pub spec fn rests_on(db: State, trainee_id: Str, shown: Standing, trials: [Trial]) -> Bool {
  kind = db.kinds.row(shown.kind_id) else return false
  (shown.kind, shown.margin) == (kind.name, kind.margin)
    and history.is_record(db, trainee_id, shown.kind_id, trials)
    and sums_up(shown, trials)
    and sign_off.is_true(db, trainee_id, shown.kind_id, shown.sign_off)
}

// The score, the lean and the slip go by the latest ten trials.
spec fn sums_up(shown: Standing, trials: [Trial]) -> Bool {
  latest = if trials.size > 10 { trials[trials.size - 10..] } else { trials }
  shown.latest == latest
    and shown.close_count == latest.count(it => it.mark?.is_close == true)
    and shown.lean == lean.of(latest.filter_map(it => it.mark?.error))
    and shown.slip == slip(latest, shown.sign_off)
}
