// What the server saves, and the rules that every change has to follow. access.stet says who may
// see it. Rows are held in memory, and each change is synced to disk before the reply is sent.
import time
import server/members
import server/private_rows { Private }
import server/saved_state
import server/store
import ../share/measures { Margin, Unit, Weight }
import ./roles { Role }

// A form shows the message that follows each `where`.
pub type UserName = Text
  where not it.is_blank() and it.char_count() <= 100, "Enter a name of up to 100 characters."

pub type KindName = Text
  where not it.is_blank() and it.char_count() <= 40, "Enter a name of up to 40 characters."

pub type SaleTitle = Text
  where not it.is_blank() and it.char_count() <= 80, "Enter a name of up to 80 characters."

pub type Note = Text where it.char_count() <= 120, "Keep the description to 120 characters."

pub type LotNumber = Int where 1 <= it <= 9_999, "Enter a lot number from 1 to 9999."

// A kind of animal, such as calves or ewes. Trainees are signed off on each kind separately.
pub data Kind { name: KindName, margin: Margin }

// One day's auction. All of its estimates and readings are in `unit`.
pub data Sale { title: SaleTitle, day: time.Date, unit: Unit }

// If the weight has been corrected, `first_typed` is what it was to begin with.
pub data Reading { weight: Weight, first_typed: Weight? = none }

// A lot takes estimates only while it's open. One that's closed is waiting for its reading, and
// one that's withdrawn counts for nothing.
pub type Stage = open | closed | weighed(Reading) | withdrawn

// One animal, or one pen of them that goes over the scale together.
pub data Lot {
  sale_id: Text,
  number: LotNumber,
  kind_id: Text,
  note: Note,
  stage: Stage = :open,
  turn: Int = 0,  // Its place in the order that the yard's lots closed, or 0 if it hasn't.
}

pub data LotIndexes {
  sale: store.Index<Text>,
  kind: store.Index<Text>,
  number: store.Index<(Text, Int)>,  // by sale and number
}

pub LotIndexes is store.Indexes<Text, Lot> {
  fn add_keys(edit self, _id: Text, lot: Lot) {
    @sale.add(lot.sale_id)
    @kind.add(lot.kind_id)
    @number.add_unique((lot.sale_id, lot.number))
  }
}

pub data Estimate { weight: Weight }
pub data EstimateIndexes { lot: store.Index<Text> }

pub EstimateIndexes is store.Indexes<(Text, Text), Private<Estimate>> {
  fn add_keys(edit self, key: (Text, Text), _estimate: Private<Estimate>) { @lot.add(key.1) }
}

pub type State {
  // By user id. Show these to others, and not email addresses.
  pub names: store.Table<Text, UserName> = store.Table(),
  pub kinds: store.Table<Text, Kind> = store.Table(),  // by id
  pub sales: store.Table<Text, Sale> = store.Table(),  // by id
  pub lots: store.Table<Text, Lot, store.InMemory, LotIndexes> = store.Table(),  // by id
  pub closings: Int = 0,  // The turn of the last lot to close.

  // By the ids of the trainee and the lot. Only access.estimate can look inside one.
  pub estimates: store.Table<(Text, Text), Private<Estimate>, store.InMemory, EstimateIndexes> =
    store.Table(),
}

pub State is store.Tables

pub const database = saved_state.Database<State>.new()

// Users sign in with an email address that they've shown is theirs. Their session is in a cookie.
pub const store_options: saved_state.Options = saved_state.Options {
  members: members.Options {
    token_transport: :cookie,
    names: :confirmed_emails,
    top_role: Role.admin.rank(),  // so that an admin who leaves can be removed by another
  },
}

pub State is saved_state.Stored {
  keeps_members = true
  keeps_jobs = true
  staff_role = Role.auctioneer.rank()  // The lowest rank for an export that takes `Staff`.

  // This runs after every change, whichever mutation, job or sign-up made it. If a rule is broken,
  // nothing is saved. Each `proved require` has `stet prove` show that no mutation breaks its rule.
  fn rules(before: State, after: State, edit tx: saved_state.Tx) {
    // A new table won't compile until it's listed here.
    State { names, kinds, sales, lots, closings, estimates } = after
    is_auctioneer = roles.is_auctioneer(tx.role)

    only_own_name = names.all_changes(before.names, (member_id, _, _) => member_id == tx.user_id)
    tx.guard_rule("only an auctioneer can set someone else's name", only_own_name or is_auctioneer)

    leaves_the_yard = kinds.all_changes(before.kinds, (_, _, _) => false)
      and sales.all_changes(before.sales, (_, _, _) => false)
      and lots.all_changes(before.lots, (_, _, _) => false)
      and closings == before.closings
    kept_yard =
      tx.keeps_rule("only an auctioneer can run the yard", is_auctioneer or leaves_the_yard)
    proved require kept_yard

    same_units = sales.all_changes(before.sales, (_, was, now) => {
      was is none or now is none or was?.unit == now?.unit
    })

    kept_units = tx.keeps_rule("a sale keeps its unit", same_units)
    proved require kept_units

    only_forward = lots.all_changes(before.lots, (_, was, now) => goes_forward(was, now))
    kept_stages =
      tx.keeps_rule("a lot closes before it's weighed, and never opens again", only_forward)
    proved require kept_stages

    same_lots = lots.all_changes(before.lots, (_, was, now) => {
      was is none or now is none or (was?.sale_id == now?.sale_id and was?.number == now?.number)
    })

    kept_numbers = tx.keeps_rule("a lot keeps its number and its sale", same_lots)
    proved require kept_numbers

    only_own = estimates.all_changes(before.estimates, ((trainee_id, _), _, now) => {
      trainee_id == tx.user_id and (now is none or now?.owner == trainee_id)
    })

    kept_owners = tx.keeps_rule("nobody touches another's estimate", only_own)
    proved require kept_owners

    in_time = estimates.all_changes(before.estimates, ((_, lot_id), _, _) => {
      before.lots.get(lot_id)?.stage == :open and lots.get(lot_id)?.stage == :open
    })

    kept_closing = tx.keeps_rule("a lot's estimates only change while it's open", in_time)
    proved require kept_closing

    not_own_work = lots.all_changes(before.lots, (lot_id, was, now) => {
      now?.stage is not some(:weighed(_))
        or now?.stage == was?.stage
        or not estimates.has((tx.user_id, lot_id))
    })

    kept_readings = tx.keeps_rule("nobody weighs a lot that they estimated", not_own_work)
    proved require kept_readings
  }

  // These are proved too, and a release tests them on the rows that it starts with.
  fn invariants(before: State, after: State, edit checks: saved_state.Checks) {
    State { kinds, sales, lots, estimates, .. } = after

    have_homes = lots.all_new_values(before.lots, lot => lot.sale_id, id => sales.has(id))
      and lots.all_new_values(before.lots, lot => lot.kind_id, id => kinds.has(id))
      and sales.all_changes(before.sales, (id, _, _) => {
        sales.has(id) or lots.count_by(it => it.sale, id) == 0
      })
      and kinds.all_changes(before.kinds, (id, _, _) => {
        kinds.has(id) or lots.count_by(it => it.kind, id) == 0
      })

    kept_homes = checks.keeps_rule("a lot's sale and kind exist", have_homes)
    proved require kept_homes

    have_lots = estimates.all_changes(before.estimates, ((_, lot_id), _, _) => lots.has(lot_id))
      and lots.all_changes(before.lots, (id, _, _) => {
        lots.has(id) or estimates.count_by(it => it.lot, id) == 0
      })

    kept_lots = checks.keeps_rule("an estimate's lot exists", have_lots)
    proved require kept_lots
  }
}

// Whether a lot may go from `was` to `now`, where none means that there's no such lot.
fn goes_forward(was: Lot?, now: Lot?) -> Bool {
  earlier = was else return now?.stage == :open
  later = now else return earlier.stage is :open
  if earlier.stage is :open { return later.stage is not :weighed(_) }
  later.stage is not :open and later.turn == earlier.turn
}
