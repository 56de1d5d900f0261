// What the server saves. rules.stet says how it may change, and access.stet who may see it. Rows
// are held in memory, and each change is synced to disk before the reply is sent.
part rules

import time
import server/members
import server/private_rows { Private }
import server/saved_state
import server/store
import ../share/measures { Head, Margin, Unit, Weight }
import ./roles { Role }
import ./sign_off_rules

// A form shows the message that follows each `where`.
pub type UserName = Text
  where not it.is_blank() and it.char_count() <= 100, "Enter a name of up to 100 characters."

pub type KindName = Text
  where not it.is_blank() and it.char_count() <= 40, "Enter a name of up to 40 characters."

pub type SaleTitle = Text
  where not it.is_blank() and it.char_count() <= 80, "Enter a name of up to 80 characters."

pub type Note = Text where it.char_count() <= 120, "Keep the description to 120 characters."

pub type LotNumber = Int where 1 <= it <= 9_999, "Enter a lot number from 1 to 9999."

// A kind of animal, such as calves or ewes. Trainees are signed off on each kind separately.
pub data Kind { name: KindName, margin: Margin }

// One day's auction. All of its estimates and readings are in `unit`.
pub data Sale { title: SaleTitle, day: time.Date, unit: Unit }

// The weight of a whole lot. If it has been corrected, `first_typed` is what it was to begin with.
// If the lot has been recounted since it was weighed, `first_head` is the count that it had then.
pub data Reading { weight: Weight, first_typed: Weight? = none, first_head: Head? = none }

// A lot takes estimates only while it's open. One that's closed is waiting for its reading, and
// one that's withdrawn counts for nothing.
pub type Stage = open | closed | weighed(Reading) | withdrawn

// One animal, or one pen of them that goes over the scale together.
pub data Lot {
  sale_id: Text,
  number: LotNumber,
  kind_id: Text,
  note: Note,
  stage: Stage = :open,
  turn: Int = 0,  // Its place in the order that the yard's lots closed, or 0 if it hasn't.
  head: Head = 1,
}

pub data LotIndexes {
  sale: store.Index<Text>,
  kind: store.Index<Text>,
  number: store.Index<(Text, Int)>,  // by sale and number
}

pub LotIndexes is store.Indexes<Text, Lot> {
  fn add_keys(edit self, _id: Text, lot: Lot) {
    @sale.add(lot.sale_id)
    @kind.add(lot.kind_id)
    @number.add_unique((lot.sale_id, lot.number))
  }
}

pub data Estimate { weight: Weight }  // per head
pub data EstimateIndexes { lot: store.Index<Text> }

pub EstimateIndexes is store.Indexes<(Text, Text), Private<Estimate>> {
  fn add_keys(edit self, key: (Text, Text), _estimate: Private<Estimate>) { @lot.add(key.1) }
}

// In the order that they closed.
pub type TenLots = List<Text>
  where it.size == 10 and every i in 0..10 {
    every j in 0..i { it[j] != it[i] }
  }

// The lots that earned a sign-off, and the kind's percentage at the time. It counts only while
// eight of them still stand, which sign_off.held works out.
pub data SignOff {
  // It's 1 for a trainee's first on a kind. A count for the whole yard would tell them of others'.
  serial: Int,
  lot_ids: TenLots,
  margin: Margin,
  is_revoked: Bool = false,  // The row stays, so that its serial is never used again.
}

pub type State {
  // By user id. Show these to others, and not email addresses.
  pub names: store.Table<Text, UserName> = store.Table(),
  pub kinds: store.Table<Text, Kind> = store.Table(),  // by id
  pub sales: store.Table<Text, Sale> = store.Table(),  // by id
  pub lots: store.Table<Text, Lot, store.InMemory, LotIndexes> = store.Table(),  // by id
  pub closings: Int = 0,  // The turn of the last lot to close.

  // By the ids of the trainee and the lot. Only access.stet can look inside one.
  pub estimates: store.Table<(Text, Text), Private<Estimate>, store.InMemory, EstimateIndexes> =
    store.Table(),

  // By the ids of the trainee and the kind.
  pub sign_offs: store.Table<(Text, Text), SignOff> = store.Table(),
  pub has_carried_over: Bool = false,  // Whether carry_over.stet has done its job.
}

pub State is store.Tables

pub const database = saved_state.Database<State>.new()

// Users sign in with an email address that they've shown is theirs. Their session is in a cookie.
pub const store_options: saved_state.Options = saved_state.Options {
  members: members.Options {
    token_transport: :cookie,
    names: :confirmed_emails,
    top_role: Role.admin.rank(),  // so that an admin who leaves can be removed by another
  },
}
