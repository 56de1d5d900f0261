// Proves that these calls give no estimate away, whether by a count, an order or a refusal. Each
// proof asks the same thing of two yards that differ only in what the caller mustn't know. Nothing
// calls this code, so a new query isn't covered until it has a proof here.
import calls { Edit, Seen }
import server/backend { Staff, Tx, User }
import ../share/figures { WeightFigure }
import ./access
import ./board
import ./catalog
import ./estimates
import ./history
import ./kinds
import ./leftovers { Leftover }
import ./lots { Listing }
import ./progress
import ./roster
import ./sales
import ./sign_off
import ./state { Lot, State }

// The yards may differ in any estimates, apart from what `user` is meant to know. That's their own,
// and for an auctioneer, who has estimated each lot, and what they said if it has been weighed. For
// a trainee, they may differ in other people's sign-offs too.
spec fn look_alike(a: State, b: State, user: User) -> Bool {
  identical(b, State { ..a, estimates: b.estimates, sign_offs: b.sign_offs })
    and every trainee_id: Text {
      every lot_id: Text { agree_on(a, b, user, trainee_id, lot_id) }
    }
    and every key: (Text, Text) {
      if key.0 == user.id or user.role >= 1 {
        identical(a.sign_offs.row(key), b.sign_offs.row(key))
      }
    }
}

spec fn agree_on(a: State, b: State, user: User, trainee_id: Str, lot_id: Str) -> Bool {
  (in_a, in_b) = (a.estimates.row((trainee_id, lot_id)), b.estimates.row((trainee_id, lot_id)))
  if trainee_id == user.id { return identical(in_a, in_b) }
  if user.role < 1 { return true }
  if a.lots.row(lot_id)?.stage is some(:weighed(_)) { return identical(in_a, in_b) }
  (in_a is none) == (in_b is none)
}

pub fn check_lines(a: State, b: State, user: User, sale_id: Text) -> ProofOnly<Bool> fails nothing {
  proved require look_alike(a, b, user)
  claim result

  proof same_lines(a, b, user)
  answer_alike(a, b, db => board.lines(user, db, sale_id))
}

pub fn check_sheet(a: State, b: State, staff: Staff, lot_id: Text) -> ProofOnly<Bool>
    fails nothing {
  proved require look_alike(a, b, User.of_staff(staff))
  claim result

  proof same_estimates(a, b, User.of_staff(staff))
  answer_alike(a, b, db => board.sheet(staff, db, lot_id))
}

pub fn check_report(a: State, b: State, user: User, trainee_id: Text) -> ProofOnly<Bool>
    fails nothing {
  proved require look_alike(a, b, user)
  claim result

  proof same_history(a, b, user, trainee_id)
  proof same_sign_offs(a, b, user, trainee_id)
  answer_alike(a, b, db => progress.report(user, db, trainee_id))
}

pub fn check_record(
  a: State,
  b: State,
  user: User,
  trainee_id: Text,
  kind_id: Text,
) -> ProofOnly<Bool> fails nothing {
  proved require look_alike(a, b, user)
  claim result

  proof same_history(a, b, user, trainee_id)
  proof same_sign_offs(a, b, user, trainee_id)
  answer_alike(a, b, db => progress.record(user, db, trainee_id, kind_id))
}

pub fn check_earned_at(a: State, b: State, user: User, sale_id: Text) -> ProofOnly<Bool>
    fails nothing {
  proved require look_alike(a, b, user)
  claim result

  proof same_history(a, b, user, user.id)
  proof same_sign_offs(a, b, user, user.id)
  answer_alike(a, b, db => progress.earned_at(user, db, sale_id))
}

pub fn check_roster_row(a: State, b: State, staff: Staff, trainee_id: Text) -> ProofOnly<Bool>
    fails nothing {
  proved require look_alike(a, b, User.of_staff(staff))
  claim result

  proof same_history(a, b, User.of_staff(staff), trainee_id)
  proof same_sign_offs(a, b, User.of_staff(staff), trainee_id)
  answer_alike(a, b, db => roster.trainee(db, User.of_staff(staff), trainee_id))
}

pub fn check_sale(a: State, b: State, user: User, sale_id: Text) -> ProofOnly<Bool> fails nothing {
  proved require look_alike(a, b, user)
  claim result

  answer_alike(a, b, db => sales.one(user, db, sale_id))
}

pub fn check_preview(a: State, b: State, staff: Staff, sale_id: Text, text: Text) -> ProofOnly<Bool>
    fails nothing {
  proved require look_alike(a, b, User.of_staff(staff))
  claim result

  answer_alike(a, b, db => catalog.preview(staff, db, sale_id, text))
}

pub fn check_leftovers(a: State, b: State, staff: Staff, sale_id: Text) -> ProofOnly<Bool>
    fails nothing {
  proved require look_alike(a, b, User.of_staff(staff))
  claim result

  answer_alike(a, b, db => leftovers.list(staff, db, sale_id))
}

// This is the only mutation of a trainee's that goes near an estimate.
pub fn check_save(
  a: State,
  b: State,
  user: User,
  tx: Tx,
  seen: Seen<Listing>,
  change: Edit<WeightFigure?>,
) -> ProofOnly<Bool> fails nothing {
  proved require look_alike(a, b, user)
  claim result

  proof same_estimates(a, b, user)
  answer_alike(a, b, db => {
    var draft = copy db, own_tx = copy tx

    // allow(lost-edit): Only the reply is compared.
    estimates.save(user, edit draft, edit own_tx, seen, change)
  })
}

// This is the mutation that recounts a lot.
pub fn check_update(
  a: State,
  b: State,
  staff: Staff,
  tx: Tx,
  id: Text,
  change: Edit<lots.Details>,
) -> ProofOnly<Bool> fails nothing {
  proved require look_alike(a, b, User.of_staff(staff)) and tx.user_id == User.of_staff(staff).id
  claim result

  answer_alike(a, b, db => {
    var draft = copy db, own_tx = copy tx

    // allow(lost-edit): Only the reply is compared.
    lots.update(staff, edit draft, edit own_tx, id, change)
  })
}

// This is the mutation that finishes a sale.
pub fn check_finish(
  a: State,
  b: State,
  staff: Staff,
  tx: Tx,
  sale_id: Text,
  seen: Seen<List<Leftover>>,
) -> ProofOnly<Bool> fails nothing {
  proved require look_alike(a, b, User.of_staff(staff)) and tx.user_id == User.of_staff(staff).id
  claim result

  proof same_right_to_finish(a, b, tx.user_id)
  answer_alike(a, b, db => {
    var draft = copy db, own_tx = copy tx

    // allow(lost-edit): Only the reply is compared.
    leftovers.withdraw(staff, edit draft, edit own_tx, sale_id, seen)
  })
}

// Whether a trainee earns a sign-off, and what it holds, depends on nobody else's estimates or
// sign-offs, and on none of their own estimates that's sealed.
pub proof fn check_earning(
  a: State,
  b: State,
  user: User,
  trainee_id: Str,
  kind_id: Str,
  kind_lots: [(Text, Lot)],
) {
  require user.role >= 1
    and identical(b, State { ..a, estimates: b.estimates, sign_offs: b.sign_offs })
  require identical(a.sign_offs.row((trainee_id, kind_id)), b.sign_offs.row((trainee_id, kind_id)))
  require every lot_id: Text { agree_on(a, b, user, trainee_id, lot_id) }
  claim identical(
    sign_off.earned(a, user, trainee_id, kind_id, kind_lots),
    sign_off.earned(b, user, trainee_id, kind_id, kind_lots),
  )

  prove every lot_id: Text {
    identical(
      access.estimate(a, user, trainee_id, lot_id),
      access.estimate(b, user, trainee_id, lot_id),
    )
  }

  prove identical(
    kind_lots.filter(((id, _)) => a.estimates.has((trainee_id, id))),
    kind_lots.filter(((id, _)) => b.estimates.has((trainee_id, id))),
  )

  prove every it: state.SignOff {
    sign_off.stands(a, user, trainee_id, kind_id, it)
      == sign_off.stands(b, user, trainee_id, kind_id, it)
  }
}

// These two never refuse.
pub proof fn check_lists(a: State, b: State, user: User, staff: Staff) {
  require look_alike(a, b, user)
  claim identical(sales.list(user, a), sales.list(user, b))
  claim identical(kinds.list(staff, a), kinds.list(staff, b))
}

type Outcome<T, E> = replied(T) | refused(E)

// Whether both yards give the same reply, or the same refusal.
fn answer_alike<T: Owned, E: Owned>(
  a: State,
  b: State,
  ask: fn(State) -> T fails E,
) -> ProofOnly<Bool> {
  (from_a, from_b) = (outcome(() => ask(a)), outcome(() => ask(b)))
  proof_only(identical(from_a, from_b))
}

fn outcome<T, E>(ask: fn() -> T fails E) -> Outcome<T, E> {
  :replied(ask() catch refusal { return :refused(refusal) })
}

// The lemmas below show that each helper gives the same answer in both yards.

proof fn same_lines(a: State, b: State, user: User) {
  require look_alike(a, b, user)
  claim every id: Text {
    every lot: Lot {
      identical(
        board.line(a, user, id, lot) catch _ { none },
        board.line(b, user, id, lot) catch _ { none },
      )
    }
  }

  claim every id: Text {
    every lot: Lot {
      if board.line(a, user, id, lot) fails first {
        board.line(b, user, id, lot) fails second and identical(first, second)
      }
    }
  }

  same_estimates(a, b, user)
}

proof fn same_history(a: State, b: State, user: User, id: Str) {
  require look_alike(a, b, user)
  claim identical(
    history.by_kind(a, user, id) catch _ { none },
    history.by_kind(b, user, id) catch _ { none },
  )
  claim if history.by_kind(a, user, id) fails first {
    history.by_kind(b, user, id) fails second and identical(first, second)
  }

  same_estimates(a, b, user)
  same_lots(a, b, user, id)
}

proof fn same_sign_offs(a: State, b: State, user: User, id: Str) {
  require look_alike(a, b, user)
  claim every kind_id: Text {
    identical(sign_off.held(a, user, id, kind_id), sign_off.held(b, user, id, kind_id))
  }

  same_estimates(a, b, user)
}

proof fn same_estimates(a: State, b: State, user: User) {
  require look_alike(a, b, user)
  claim every trainee_id: Text {
    every lot_id: Text {
      identical(
        access.estimate(a, user, trainee_id, lot_id),
        access.estimate(b, user, trainee_id, lot_id),
      )
    }
  }

  claim every lot_id: Text {
    identical(access.estimators(a, user, lot_id), access.estimators(b, user, lot_id))
  } by {
    same_members_sorted(
      access.estimators(a, user, lot_id),
      access.estimators(b, user, lot_id),
      (x, y) => x < y,
    )
  }
}

proof fn same_right_to_finish(a: State, b: State, id: Str) {
  require every lot_id: Text {
    a.estimates.has((id, lot_id)) == b.estimates.has((id, lot_id))
  }

  claim every left: List<(Text, Lot)> {
    if access.check_may_finish(a, id, left) fails first {
      access.check_may_finish(b, id, left) fails second and identical(first, second)
    } else {
      access.check_may_finish(b, id, left) succeeds
    }
  }
}

proof fn same_lots(a: State, b: State, user: User, id: Str) {
  require look_alike(a, b, user)
  claim identical(
    access.estimated_lots(a, user, id) catch _ { [] },
    access.estimated_lots(b, user, id) catch _ { [] },
  )

  same_members_sorted(
    access.estimated_lots(a, user, id) catch _ { [] },
    access.estimated_lots(b, user, id) catch _ { [] },
    (x, y) => x < y,
  )
}
