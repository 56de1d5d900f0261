// How an auctioneer finishes a sale, by withdrawing all of its lots that are open or waiting.
import calls { Seen }
import codec
import sha256
import server/backend { Staff, Tx }
import ./access
import ./find_lots { Lots }
import ./sales
import ./sign_off
import ./state { Lot, LotNumber, State }

// `digest` stands in for its kind, count and description. In full, those could make a large sale's
// confirmation several times the limit on a request.
pub data Leftover { key id: Text, number: LotNumber, is_waiting: Bool, digest: Text }

export query list(_: Staff, db: State, sale_id: Text) -> List<Leftover> {
  claim if succeeds { are_the_leftovers(db, sale_id, result) }
  claim fails == (db.sales.row(sale_id) is none or are_the_leftovers(db, sale_id, []))

  _ = sales.find(db, sale_id)
  left = find_lots.left_over(db.lots, sale_id)
  if left.is_empty() {
    fail calls.invalid("This sale has no lots left to withdraw.")
  }

  left.map(((id, lot)) => leftover(id, lot))
}

export mutation withdraw(
  staff: Staff,
  edit db: State,
  edit tx: Tx,
  sale_id: Text,
  seen: Seen<List<Leftover>>,
) {
  // It withdraws exactly the lots that were confirmed, which are all of the leftovers, or none.
  claim if fails { identical(db, old db) }
  claim if succeeds { are_the_leftovers(old db, sale_id, seen.value) }
  claim if succeeds { has_withdrawn(old db, db, seen.value.map(it => it.id)) }

  // Whatever was sent, no weighed lot changes, and nor does any lot in another sale.
  claim every id: Text {
    if (old db).lots.row(id) is some(was) and (was.stage is :weighed(_) or was.sale_id != sale_id) {
      db.lots.row(id) == was
    }
  }

  // If they'd be asked the same again, only an estimate of their own can stop it.
  claim if list(staff, old db, sale_id) succeeds {
    succeeds
      == (list(staff, old db, sale_id) == seen.value
        and every it in seen.value { (old db).estimates.row(((old tx).user_id, it.id)) is none })
  }

  left = find_lots.left_over(db.lots, sale_id)
  current = left.map(((id, lot)) => leftover(id, lot))
  why = what_changed(db.lots, seen.value, current)
  seen.check_unchanged(current, message: "{why} since you were asked, so nothing was changed.")
  access.check_may_finish(db, tx.user_id, left)

  for done, (id, lot) in left {
    invariant identical(db, State { ..old db, lots: db.lots })
    invariant has_withdrawn(old db, db, left[..done].map(it => it.0))

    db.lots.put(id, Lot { ..lot, stage: :withdrawn })
  }

  sign_off.review_withdrawn(edit db, staff, left)
}

// Whether `shown` has each of the sale's open and waiting lots just once, and says which it is.
spec fn are_the_leftovers(db: State, sale_id: Str, shown: [Leftover]) -> Bool {
  has_only_those = every it in shown {
    db.lots.row(it.id) is some(lot)
      and (lot.sale_id, lot.number) == (sale_id, it.number)
      and lot.stage == if it.is_waiting { :closed } else { :open }
  }

  has_them_all = every id: Text {
    if db.lots.row(id) is some(lot) and lot.sale_id == sale_id and lot.stage is :open | :closed {
      any it in shown { it.id == id }
    }
  }

  has_only_those and has_them_all and shown.all_distinct(it => it.id)
}

// Whether these lots are now withdrawn, and nothing else about any lot has changed.
spec fn has_withdrawn(before: State, after: State, ids: [Text]) -> Bool {
  every id: Text {
    if ids.has(id) {
      before.lots.row(id) is some(was) and after.lots.row(id) == Lot { ..was, stage: :withdrawn }
    } else {
      after.lots.row(id) == before.lots.row(id)
    }
  }
}

fn leftover(id: Str, lot: Lot) -> Leftover {
  digest = codec.base64(sha256.sha256("{lot.kind_id} {lot.head} {lot.note}"))
  Leftover { id, number: lot.number, is_waiting: lot.stage is :closed, digest }
}

// Names one lot that isn't as it was shown. This only words the refusal, and doesn't decide it.
fn what_changed(all: Lots, shown: [Leftover], current: [Leftover]) -> Text {
  for it in shown {
    if what_befell(it, all.get(it.id)) is some(fate) { return "Lot {it.number} has been {fate}" }
  }

  shown_ids = Set.of(shown.map(it => it.id))
  added = current.first_where(it => not shown_ids.has(it.id)) else return "The lots have changed"
  "Lot {added.number} has been listed"
}

fn what_befell(shown: Leftover, saved: Lot?) -> Text? {
  lot = saved else return "removed"
  match lot.stage {
    :weighed(_) => "weighed"
    :withdrawn => "withdrawn"
    :closed if not shown.is_waiting => "closed"
    else => if leftover(shown.id, lot) != shown { "edited" } else { none }
  }
}
