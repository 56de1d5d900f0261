// Sign-offs used to be worked out afresh, from any ten in a row. The first start on such data saves
// each one that the old program would have shown.
import server/rules
import ../share/standard { pass_mark, run_length }
import ./access
import ./find_lots
import ./lots
import ./marking { Mark }
import ./state { database, SignOff, State }

pub fn run_once() {
  if database.state().has_carried_over { return }
  database.change(rules.no_caller(), (db, _) => save_all(edit db))
}

fn save_all(edit db: State) {
  if db.has_carried_over { return }
  db.has_carried_over = true
  for (kind_id, kind) in db.kinds.all().to_list() {
    kind_lots = find_lots.waiting_or_weighed_of_kind(db.lots, kind_id)
    for trainee_id in db.names.all().keys() {
      record = kind_lots.filter(((id, _)) => db.estimates.has((trainee_id, id)))
      marks =
        record.map(((id, lot)) => lots.mark(db, lot, access.weighed_estimate(db, trainee_id, id)))
      made = earned_after(marks) else continue
      lot_ids = record[made - run_length..made].map(((id, _)) => id)
      db.sign_offs.put((trainee_id, kind_id), SignOff { serial: 1, lot_ids, margin: kind.margin })
    }
  }
}

// Returns how many estimates the trainee had made when they first met the old rule, if they have.
// `marks` is their record on one kind, with none for a lot that's still waiting for its reading.
pub fn earned_after(marks: [Mark?]) -> Size? {
  claim if result is some(made) { met_standard(marks, made) }
  claim every made in 0..=marks.size {
    if met_standard(marks, made) { result is some(first) and first <= made }
  }

  // Nobody is signed off on a short record, or on ten that have three misses or unknowns in them.
  claim if result is some(made) {
    10 <= made <= marks.size and marks[made - 10..made].count(it => it?.is_close != true) < 3
  }

  for made in run_length..=marks.size {
    latest = marks[made - run_length..made]
    close_count = latest.count(it => it?.is_close == true)
    if latest.all(it => it is not none) and close_count >= pass_mark { return made }
  }

  none
}

// The old rule, as it stood when the trainee had `made` that many estimates: the latest ten all
// have a true weight, and eight of them are close to it.
pub spec fn met_standard(marks: [Mark?], made: Int) -> Bool {
  10 <= made <= marks.size
    and marks[made - 10..made].all(it => it is not none)
    and marks[made - 10..made].count(it => it?.is_close == true) >= 8
}
