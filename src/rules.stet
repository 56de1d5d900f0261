// The rules that every change to the saved state has to follow, whichever mutation, job or sign-up
// makes it. If one is broken, nothing is saved. Each `proved require` has `stet prove` show that no
// mutation can break its rule.
//
// In each `all_changes`, `was` is none for a new row, and `now` is none for one that's removed.
part of state

pub State is saved_state.Stored {
  keeps_members = true
  keeps_jobs = true
  staff_role = Role.auctioneer.rank()  // The lowest rank for an export that takes `Staff`.

  fn rules(before: State, after: State, edit tx: saved_state.Tx) {
    // A new table won't compile until it's listed here.
    State { names, kinds, sales, lots, closings, estimates, sign_offs, has_carried_over } = after
    is_auctioneer = roles.is_auctioneer(tx.role)

    only_own_name = names.all_changes(before.names, (member_id, _, _) => member_id == tx.user_id)
    tx.guard_rule("only an auctioneer can set someone else's name", only_own_name or is_auctioneer)

    leaves_the_yard = kinds.all_changes(before.kinds, (_, _, _) => false)
      and sales.all_changes(before.sales, (_, _, _) => false)
      and lots.all_changes(before.lots, (_, _, _) => false)
      and closings == before.closings
    kept_yard =
      tx.keeps_rule("only an auctioneer can run the yard", is_auctioneer or leaves_the_yard)
    proved require kept_yard

    just_once = has_carried_over or not before.has_carried_over
    kept_once = tx.keeps_rule("old sign-offs are only carried over once", just_once)
    proved require kept_once

    is_carrying_over = has_carried_over and not before.has_carried_over
    leaves_sign_offs = sign_offs.all_changes(before.sign_offs, (_, _, _) => false)
    kept_signers = tx.keeps_rule(
      "only an auctioneer changes a sign-off",
      is_auctioneer or is_carrying_over or leaves_sign_offs,
    )
    proved require kept_signers

    on_record = is_carrying_over
      or sign_offs.all_changes(before.sign_offs, (_, was, now) => keeps_record(was, now))
    kept_records = tx.keeps_rule("a sign-off is only ever revoked or replaced", on_record)
    proved require kept_records

    none_revoked = sign_offs.all_changes(before.sign_offs, (_, _, now) => now?.is_revoked != true)
    kept_apart = tx.keeps_rule("running the yard revokes nothing", leaves_the_yard or none_revoked)
    proved require kept_apart

    same_units = sales.all_changes(before.sales, (_, was, now) => keeps_unit(was, now))
    kept_units = tx.keeps_rule("a sale keeps its unit", same_units)
    proved require kept_units

    same_numbers = lots.all_changes(before.lots, (_, was, now) => keeps_number(was, now))
    kept_numbers = tx.keeps_rule("a lot keeps its number and its sale", same_numbers)
    proved require kept_numbers

    in_order = lots.all_changes(before.lots, (_, was, now) => may_become(was?.stage, now?.stage))
    kept_stages = tx.keeps_rule("a lot closes before it's weighed, and never goes back", in_order)
    proved require kept_stages

    same_firsts =
      lots.all_changes(before.lots, (_, was, now) => keeps_first_typed(was?.stage, now?.stage))
    kept_firsts = tx.keeps_rule("a reading keeps what was first typed", same_firsts)
    proved require kept_firsts

    same_counts = lots.all_changes(before.lots, (_, was, now) => keeps_first_head(was, now))
    kept_counts = tx.keeps_rule("a reading keeps the count that it was taken with", same_counts)
    proved require kept_counts

    in_turn = closings >= before.closings
      and lots.all_changes(
        before.lots,
        (_, was, now) => keeps_turn(was, now, before.closings, closings),
      )
    kept_turns = tx.keeps_rule("lots keep the order that they closed in", in_turn)
    proved require kept_turns

    only_own = estimates.all_changes(before.estimates, ((trainee_id, _), _, now) => {
      not is_auctioneer and trainee_id == tx.user_id and (now is none or now?.owner == trainee_id)
    })

    kept_owners =
      tx.keeps_rule("only a trainee has estimates, and only they can change them", only_own)
    proved require kept_owners

    in_time = estimates.all_changes(before.estimates, ((_, lot_id), _, _) => {
      before.lots.get(lot_id)?.stage == :open and lots.get(lot_id)?.stage == :open
    })

    kept_closing = tx.keeps_rule("a lot's estimates only change while it's open", in_time)
    proved require kept_closing

    not_own_work = lots.all_changes(before.lots, (lot_id, was, now) => {
      keeps_marks(was, now) or not estimates.has((tx.user_id, lot_id))
    })

    kept_marks = tx.keeps_rule("nobody decides how their own estimate counts", not_own_work)
    proved require kept_marks

    // These two are proved but never run, since they would have to look inside estimates.
    if not tx.skips_proof {
      proved require is_carrying_over or sign_off_rules.gives_only_what_is_earned(before, after)
      proved require sign_off_rules.gives_all_that_is_earned(before, after)
    }
  }

  // A release also tests these on the rows that it starts with.
  fn invariants(before: State, after: State, edit checks: saved_state.Checks) {
    State { kinds, sales, lots, estimates, .. } = after

    have_homes = lots.all_new_values(before.lots, lot => lot.sale_id, id => sales.has(id))
      and lots.all_new_values(before.lots, lot => lot.kind_id, id => kinds.has(id))
      and sales.all_changes(before.sales, (id, _, _) => {
        sales.has(id) or lots.count_by(it => it.sale, id) == 0
      })
      and kinds.all_changes(before.kinds, (id, _, _) => {
        kinds.has(id) or lots.count_by(it => it.kind, id) == 0
      })

    kept_homes = checks.keeps_rule("a lot's sale and kind exist", have_homes)
    proved require kept_homes

    have_lots = estimates.all_changes(before.estimates, ((_, lot_id), _, _) => lots.has(lot_id))
      and lots.all_changes(before.lots, (id, _, _) => {
        lots.has(id) or estimates.count_by(it => it.lot, id) == 0
      })

    kept_lots = checks.keeps_rule("an estimate's lot exists", have_lots)
    proved require kept_lots

    weigh_enough = lots.all_changes(before.lots, (_, _, now) => averages_one_or_more(now))
    kept_averages = checks.keeps_rule("a lot's average weight is at least 1", weigh_enough)
    proved require kept_averages
  }
}

fn averages_one_or_more(now: Lot?) -> Bool {
  saved = now else return true
  :weighed(reading) = saved.stage else return true
  reading.weight.units >= saved.head * 10
}

// Its lots and percentage are fixed, revoking it is final, and a new one has a later serial.
fn keeps_record(was: SignOff?, now: SignOff?) -> Bool {
  earlier = was else return true
  later = now else return false
  later.serial > earlier.serial or later == SignOff { ..earlier, is_revoked: true }
}

fn keeps_unit(was: Sale?, now: Sale?) -> Bool {
  was is none or now is none or was?.unit == now?.unit
}

fn keeps_number(was: Lot?, now: Lot?) -> Bool {
  was is none or now is none or (was?.sale_id == now?.sale_id and was?.number == now?.number)
}

// A lot starts open, and only an open one can be removed. Withdrawing is final, since weighing a
// withdrawn lot would unseal its estimates.
fn may_become(was: Stage?, now: Stage?) -> Bool {
  match was {
    none => now == :open
    some(:open) => now is not some(:weighed(_))
    some(:closed) => now is some(:closed | :weighed(_) | :withdrawn)
    some(:weighed(_)) => now is some(:weighed(_) | :withdrawn)
    some(:withdrawn) => now == :withdrawn
  }
}

// However often a reading is corrected, everyone can tell what it was to begin with.
fn keeps_first_typed(was: Stage?, now: Stage?) -> Bool {
  some(:weighed(later)) = now else return true
  some(:weighed(earlier)) = was else return later.first_typed is none
  (later.first_typed else later.weight) == (earlier.first_typed else earlier.weight)
}

// A reading has the count that it was taken with just while the lot has another.
fn keeps_first_head(was: Lot?, now: Lot?) -> Bool {
  earlier = was else return true
  later = now else return true
  :weighed(reading) = later.stage else return true
  noted = if earlier.stage is :weighed(it) { it.first_head } else { none }
  if later.head == earlier.head { return reading.first_head == noted }
  first = noted else earlier.head
  reading.first_head == if later.head == first { none } else { some(first) }
}

// A lot that closes takes one of the turns that this change hands out, and no other lot's changes.
fn keeps_turn(was: Lot?, now: Lot?, turns_before: Int, turns_after: Int) -> Bool {
  earlier = was else return true
  later = now else return true
  is_closing = earlier.stage is :open and later.stage is :closed
  if is_closing { turns_before < later.turn <= turns_after } else { later.turn == earlier.turn }
}

// Someone who estimated a lot may close it or reword its description, and nothing more.
fn keeps_marks(was: Lot?, now: Lot?) -> Bool {
  earlier = was else return true
  later = now else return true
  is_closing = earlier.stage is :open and later.stage is :closed
  later.kind_id == earlier.kind_id
    and later.head == earlier.head
    and (is_closing or later.stage == earlier.stage)
}
