// How a trainee earns a sign-off on a kind, and keeps it. sign_off_rules.stet says what must hold.
import calls { Seen }
import fields
import time
import server/backend { Staff, User }
import ../share/measures { Margin }
import ../share/standard { pass_mark, run_length }
import ./access
import ./find_lots
import ./marking
import ./sign_off_rules
import ./state { Lot, SignOff, State }

// No two sign-offs ever have the same one.
pub data Id { trainee_id: Text, kind_id: Text, serial: Int }

// A saved SignOff that still stands, as it's sent to the page. It's dated by the sale of the last
// of its lots.
pub data Held { id: Id, lot_ids: List<Text>, margin: Margin, sale_id: Text, day: time.Date }

pub Id is fields.Fields
pub Held is fields.Fields

// Returns the trainee's sign-off on a kind, for as long as eight of its ten still stand.
pub fn held(db: State, user: User, trainee_id: Str, kind_id: Str) -> Held? {
  claim if trainee_id == user.id or user.role >= 1 { is_true(db, trainee_id, kind_id, result) }

  saved = try db.sign_offs.get((trainee_id, kind_id))
  if not stands(db, user, trainee_id, kind_id, saved) { return none }
  SignOff { serial, lot_ids, margin, .. } = saved
  last = db.lots.get(lot_ids[run_length - 1]) else panic("a lot that has closed is kept")
  sale = db.sales.get(last.sale_id) else panic("a lot's sale exists")
  id = Id { trainee_id, kind_id, serial }
  Held { id, lot_ids, margin, sale_id: last.sale_id, day: sale.day }
}

// Whether this is what to show: the saved sign-off if it stands, and otherwise nothing.
pub spec fn is_true(db: State, trainee_id: Str, kind_id: Str, shown: Held?) -> Bool {
  it = shown else return not sign_off_rules.is_signed_off(db, trainee_id, kind_id)
  saved = db.sign_offs.row((trainee_id, kind_id)) else return false
  sign_off_rules.is_signed_off(db, trainee_id, kind_id)
    and (it.id.trainee_id, it.id.kind_id, it.id.serial) == (trainee_id, kind_id, saved.serial)
    and (it.lot_ids, it.margin) == (saved.lot_ids, saved.margin)
    and db.lots.row(saved.lot_ids[9])?.sale_id == it.sale_id
    and db.sales.row(it.sale_id)?.day == it.day
}

// It's then gone for good, even if it had stopped standing since the screen was drawn.
export mutation revoke(_: Staff, edit db: State, seen: Seen<Id>) {
  spec key = (seen.value.trainee_id, seen.value.kind_id)
  claim succeeds
    == ((old db).sign_offs.row(key) is some(was)
      and was.serial == seen.value.serial
      and not was.is_revoked)
  claim if succeeds {
    db.sign_offs.row(key)?.is_revoked == true
      and db.sign_offs.differs_only_at(old db.sign_offs, key)
  }

  Id { trainee_id, kind_id, .. } = seen.value
  saved =
    db.sign_offs.get((trainee_id, kind_id)) else fail calls.not_found("There's no such sign-off.")
  seen.check_unchanged(Id { trainee_id, kind_id, serial: saved.serial })
  if saved.is_revoked {
    fail calls.invalid("That sign-off has already been revoked.")
  }

  db.sign_offs.put((trainee_id, kind_id), SignOff { ..saved, is_revoked: true })
}

// Whether it counts: it hasn't been revoked, and eight of its lots are close by its own percentage.
pub fn stands(db: State, user: User, trainee_id: Str, kind_id: Str, it: SignOff) -> Bool {
  claim if trainee_id == user.id or user.role >= 1 {
    result == sign_off_rules.stands(db, trainee_id, kind_id, it)
  }

  not it.is_revoked
    and it.lot_ids.count(lot_id => is_close(db, user, trainee_id, kind_id, it.margin, lot_id))
      >= pass_mark
}

// Only a weighed lot can be close, so no sign-off depends on an estimate that's sealed.
fn is_close(
  db: State,
  user: User,
  trainee_id: Str,
  kind_id: Str,
  margin: Margin,
  lot_id: Str,
) -> Bool {
  lot = db.lots.get(lot_id) else return false
  :weighed(reading) = lot.stage else return false
  estimate = access.estimate(db, user, trainee_id, lot_id) else return false
  lot.kind_id == kind_id and marking.mark(estimate, reading.weight, lot.head, margin).is_close
}

// Gives any sign-offs that a change to a lot has earned. Call it once the lot has been saved,
// whatever the change was.
pub fn review(edit db: State, staff: Staff, lot_id: Str, was: Lot) {
  claim every key: (Text, Text) {
    if db.sign_offs.row(key) is some(it) and (old db).sign_offs.row(key) != it {
      sign_off_rules.is_earned(db, key.0, key.1, (old db).sign_offs.row(key), it)
    }
  }

  now = db.lots.get(lot_id) else panic("the lot has just been saved")
  if not was_in_records(was) { return }
  is_marked_afresh = was.stage is :weighed(_) and now.head != was.head
  if now.stage == was.stage and now.kind_id == was.kind_id and not is_marked_afresh { return }

  review_kind(edit db, User.of_staff(staff), [lot_id], was.kind_id)
  if now.kind_id != was.kind_id {
    review_kind(edit db, User.of_staff(staff), [lot_id], now.kind_id)
  }
}

// The same for any lots that are withdrawn together, which `withdrawn` has as they were before.
// Call it once they've all been saved, or a sign-off could remember one that's about to go.
pub fn review_withdrawn(edit db: State, staff: Staff, withdrawn: [(Text, Lot)]) {
  review_each_kind(
    edit db,
    User.of_staff(staff),
    withdrawn.filter(((_, was)) => was_in_records(was)),
  )
}

// No change to a lot that's open or withdrawn can earn a sign-off.
fn was_in_records(was: Lot) -> Bool { was.stage is :closed | :weighed(_) }

fn review_each_kind(edit db: State, user: User, lots: [(Text, Lot)]) {
  require user.role >= 1
  claim identical(db, State { ..old db, sign_offs: db.sign_offs })
  claim every key: (Text, Text) {
    if has_estimated_any(db, key.0, key.1, lots) {
      is_outcome(db, key.0, key.1, (old db).sign_offs.row(key), db.sign_offs.row(key))
    } else {
      db.sign_offs.row(key) == (old db).sign_offs.row(key)
    }
  }

  by_kind = lots.group_by(((_, lot)) => lot.kind_id)
  for kind_id, of_kind in by_kind {
    invariant identical(db, State { ..old db, sign_offs: db.sign_offs })
    invariant every key: (Text, Text) {
      if not _rest.has(key.1) and has_estimated_any(db, key.0, key.1, lots) {
        is_outcome(db, key.0, key.1, (old db).sign_offs.row(key), db.sign_offs.row(key))
      } else {
        db.sign_offs.row(key) == (old db).sign_offs.row(key)
      }
    }

    review_kind(edit db, user, of_kind.map(((id, _)) => id), kind_id)
  }
}

spec fn has_estimated_any(db: State, trainee_id: Str, kind_id: Str, lots: [(Text, Lot)]) -> Bool {
  any (id, lot) in lots {
    lot.kind_id == kind_id and db.estimates.row((trainee_id, id)) is not none
  }
}

// Gives a sign-off on this kind to each trainee who estimated any of the lots, and has now earned
// one.
fn review_kind(edit db: State, user: User, lot_ids: [Text], kind_id: Str) {
  require user.role >= 1
  claim identical(db, State { ..old db, sign_offs: db.sign_offs })
  claim every key: (Text, Text) {
    if key.1 == kind_id
        and any lot_id in lot_ids { db.estimates.row((key.0, lot_id)) is not none } {
      is_outcome(db, key.0, kind_id, (old db).sign_offs.row(key), db.sign_offs.row(key))
    } else {
      db.sign_offs.row(key) == (old db).sign_offs.row(key)
    }
  }

  kind_lots = find_lots.waiting_or_weighed_of_kind(db.lots, kind_id)
  trainee_ids = estimators_of_any(db, user, lot_ids)
  for done, trainee_id in trainee_ids {
    invariant identical(db, State { ..old db, sign_offs: db.sign_offs })
    invariant every key: (Text, Text) {
      if key.1 == kind_id and trainee_ids[..done].has(key.0) {
        is_outcome(db, key.0, kind_id, (old db).sign_offs.row(key), db.sign_offs.row(key))
      } else {
        db.sign_offs.row(key) == (old db).sign_offs.row(key)
      }
    }

    if earned(db, user, trainee_id, kind_id, kind_lots) is some(it) {
      db.sign_offs.put((trainee_id, kind_id), it)
    }
  }
}

// Gives each just once, since a trainee may have estimated thousands of them.
fn estimators_of_any(db: State, user: User, lot_ids: [Text]) -> List<Text> {
  require user.role >= 1
  claim every trainee_id: Text {
    result.has(trainee_id)
      == any lot_id in lot_ids { db.estimates.row((trainee_id, lot_id)) is not none }
  }

  var found = Set<Text>()
  for done, lot_id in lot_ids {
    invariant every trainee_id: Text {
      found.has(trainee_id)
        == any id in lot_ids[..done] { db.estimates.row((trainee_id, id)) is not none }
    }

    found.extend(access.estimators(db, user, lot_id))
  }

  found.keys()
}

// Either the row has rightly been left alone, or it has a sign-off that was just earned.
spec fn is_outcome(db: State, trainee_id: Str, kind_id: Str, was: SignOff?, now: SignOff?) -> Bool {
  if now == was {
    return sign_off_rules.stands(db, trainee_id, kind_id, was)
      or sign_off_rules.falls_short(db, trainee_id, kind_id)
  }

  now is some(it) and sign_off_rules.is_earned(db, trainee_id, kind_id, was, it)
}

// Returns a new sign-off if the trainee has none that stands, and their deciding ten pass.
pub fn earned(
  db: State,
  user: User,
  trainee_id: Str,
  kind_id: Str,
  kind_lots: [(Text, Lot)],
) -> SignOff? {
  spec was = db.sign_offs.row((trainee_id, kind_id))
  claim if user.role >= 1
      and find_lots.are_waiting_or_weighed_of_kind(db.lots, kind_id, kind_lots) {
    match result {
      some(it) => sign_off_rules.is_earned(db, trainee_id, kind_id, was, it)
      none => sign_off_rules.stands(db, trainee_id, kind_id, was)
        or sign_off_rules.falls_short(db, trainee_id, kind_id)
    }
  }

  saved = db.sign_offs.get((trainee_id, kind_id))
  if saved is some(it) and stands(db, user, trainee_id, kind_id, it) { return none }

  lot_ids = deciding_ten(db, trainee_id, kind_id, kind_lots)
  if lot_ids.size < run_length { return none }
  kind = db.kinds.get(kind_id) else panic("a lot's kind exists")
  proposed = SignOff { serial: (saved?.serial else 0) + 1, lot_ids, margin: kind.margin }
  if stands(db, user, trainee_id, kind_id, proposed) { proposed } else { none }
}

// They end at the newest lot that has been weighed. A short record has fewer than ten.
fn deciding_ten(db: State, trainee_id: Str, kind_id: Str, kind_lots: [(Text, Lot)]) -> List<Text> {
  claim if find_lots.are_waiting_or_weighed_of_kind(db.lots, kind_id, kind_lots) {
    sign_off_rules.are_deciding(db, trainee_id, kind_id, result)
  }

  record = kind_lots.filter(((id, _)) => db.estimates.has((trainee_id, id)))
  newest = record.find_last_where(((_, lot)) => lot.stage is :weighed(_)) else return []
  record[max(0, newest + 1 - run_length)..newest + 1].map(((id, _)) => id)
}
