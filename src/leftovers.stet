// How an auctioneer finishes a sale, by withdrawing all of its lots that are open or waiting.
import calls { Seen }
import codec
import sha256
import server/backend { Staff, Tx }
import ./access
import ./sales
import ./sign_off
import ./state { Lot, LotNumber, State }

// `digest` stands in for its kind, count and description. In full, those could make a large sale's
// confirmation several times the limit on a request.
pub data Leftover { key id: Text, number: LotNumber, is_waiting: Bool, digest: Text }

export query list(_: Staff, db: State, sale_id: Text) -> List<Leftover> {
  _ = sales.find(db, sale_id)
  left = in_sale(db, sale_id)
  if left.is_empty() {
    fail calls.invalid("This sale has no lots left to withdraw.")
  }

  left.map(((id, lot)) => leftover(id, lot))
}

export mutation withdraw(
  staff: Staff,
  edit db: State,
  edit tx: Tx,
  sale_id: Text,
  seen: Seen<List<Leftover>>,
) {
  left = in_sale(db, sale_id)
  current = left.map(((id, lot)) => leftover(id, lot))
  why = what_changed(db, seen.value, current)
  seen.check_unchanged(current, message: "{why} since you were asked, so nothing was changed.")
  access.check_may_finish(db, tx.user_id, left)

  for (id, lot) in left { db.lots.put(id, Lot { ..lot, stage: :withdrawn }) }
  sign_off.review_withdrawn(edit db, staff, left.filter(((_, lot)) => lot.stage is :closed))
}

fn in_sale(db: State, sale_id: Str) -> List<(Text, Lot)> {
  all = db.lots.all_with_key(it => it.sale, sale_id).to_list()
  all.filter(((_, lot)) => lot.stage is :open | :closed)
}

fn leftover(id: Str, lot: Lot) -> Leftover {
  digest = codec.base64(sha256.sha256("{lot.kind_id} {lot.head} {lot.note}"))
  Leftover { id, number: lot.number, is_waiting: lot.stage is :closed, digest }
}

// Names one lot that isn't as it was shown. This only words the refusal, and doesn't decide it.
fn what_changed(db: State, shown: [Leftover], current: [Leftover]) -> Text {
  for it in shown {
    if what_befell(it, db.lots.get(it.id)) is some(fate) {
      return "Lot {it.number} has been {fate}"
    }
  }

  shown_ids = Set.of(shown.map(it => it.id))
  added = current.first_where(it => not shown_ids.has(it.id)) else return "The lots have changed"
  "Lot {added.number} has been listed"
}

fn what_befell(shown: Leftover, saved: Lot?) -> Text? {
  lot = saved else return "removed"
  match lot.stage {
    :weighed(_) => "weighed"
    :withdrawn => "withdrawn"
    :closed if not shown.is_waiting => "closed"
    else => if leftover(shown.id, lot) != shown { "edited" } else { none }
  }
}
