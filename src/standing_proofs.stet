// Proves that a standing which rests on the saved rows is fair to the yard and to the trainee.
// Nothing calls this code.
part of standings

// No yard is told to trust someone who hasn't judged eight different lots of that kind well.
pub proof fn sign_offs_are_deserved(db: State, trainee_id: Str, shown: Standing, trials: [Trial]) {
  require rests_on(db, trainee_id, shown, trials)
  claim if shown.sign_off is some(held) {
    held.lot_ids.all_distinct(id => id)
      and held.lot_ids.count(id => {
        sign_off_rules.judged_well(db, trainee_id, shown.kind_id, held.margin, id)
      }) >= 8
  }
}

// A percentage is blamed only if it has been tightened, and never for a trainee who would have
// slipped at their sign-off's own too. Their form is blamed only if they would have.
pub proof fn blame_is_fair(db: State, trainee_id: Str, shown: Standing, trials: [Trial]) {
  require rests_on(db, trainee_id, shown, trials)
  claim if shown.slip is some(blamed) {
    shown.sign_off is some(held)
      and (blamed is :form or shown.margin < held.margin)
      and (blamed is :form)
        == (shown.latest.count(it => was_missed(db, trainee_id, shown.kind_id, held.margin, it))
          >= 3)
  }

  held = shown.sign_off else return
  prove every it in shown.latest {
    would_miss_at(it, held.margin) == was_missed(db, trainee_id, shown.kind_id, held.margin, it)
      and (shown.margin < held.margin
        or it.mark?.is_close != false
        or would_miss_at(it, held.margin))
  } by {
    prove trials.has(it)
    misses_are_true(db, trainee_id, shown.kind_id, it, shown.margin, held.margin)
  }
}

proof fn misses_are_true(
  db: State,
  trainee_id: Str,
  kind_id: Str,
  trial: Trial,
  today: Margin,
  margin: Margin,
) {
  require history.counts(db, trainee_id, kind_id, trial.lot_id)
    and history.is_true_to_lot(db, trainee_id, trial)
    and db.kinds.row(kind_id)?.margin == today
  claim would_miss_at(trial, margin) == was_missed(db, trainee_id, kind_id, margin, trial)
  claim if margin <= today and trial.mark?.is_close == false { would_miss_at(trial, margin) }
}

// A trial has a mark once it has been weighed. The rest goes by the saved lot and estimate.
spec fn was_missed(db: State, trainee_id: Str, kind_id: Str, margin: Margin, trial: Trial) -> Bool {
  trial.mark is not none
    and not sign_off_rules.judged_well(db, trainee_id, kind_id, margin, trial.lot_id)
}
