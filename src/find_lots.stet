// The ways to list lots. Each gives them beside their ids.
//
// They take the table of lots, and not the whole State. privacy.stet compares two yards whose
// estimates differ, and it has to look inside any function that's handed those. It can't follow a
// sort or a loop there, but it knows that these give the same answer for the same table.
import server/store
import ./state { Lot, LotIndexes }

// The type of `State.lots`.
pub type Lots = store.Table<Text, Lot, store.InMemory, LotIndexes>

// All of a sale's lots, in the order of their numbers.
pub fn in_sale(all: Lots, sale_id: Str) -> List<(Text, Lot)> {
  claim every i in 1..result.size { result[i - 1].1.number <= result[i].1.number }

  all.all_with_key(it => it.sale, sale_id).to_list().sorted_by(((_, lot)) => lot.number)
}

// A sale's lots that are open or waiting for the scale.
pub fn left_over(all: Lots, sale_id: Str) -> List<(Text, Lot)> {
  claim every (id, lot) in result {
    all.row(id) == lot and lot.sale_id == sale_id and lot.stage is :open | :closed
  }

  claim every id: Text {
    if all.row(id) is some(lot) and lot.sale_id == sale_id and lot.stage is :open | :closed {
      any it in result { it.0 == id }
    }
  }

  claim result.all_distinct(it => it.0)

  var left = all.get_all(all.all_with_key(it => it.sale, sale_id).keys())
  left.retain(((_, lot)) => lot.stage is :open | :closed)
  left
}

// Those of the lots that have closed and haven't been withdrawn, in the order that they closed.
pub fn waiting_or_weighed(all: Lots, ids: [Text]) -> List<(Text, Lot)> {
  claim every (id, lot) in result {
    all.row(id) == lot and ids.has(id) and lot.stage is :closed | :weighed(_)
  }

  claim every id in ids {
    if all.row(id)?.stage is some(:closed | :weighed(_)) {
      any it in result { it.0 == id }
    }
  }

  claim if ids.all_distinct(it => it) { result.all_distinct(it => it.0) }
  claim every i in 0..result.size {
    every j in 0..i { result[j].1.turn <= result[i].1.turn }
  }

  var found = all.get_all(ids)
  found.retain(((_, lot)) => lot.stage is :closed | :weighed(_))
  found.sort_by(((_, lot)) => lot.turn)
  found
}

// The same, of all the lots of one kind.
pub fn waiting_or_weighed_of_kind(all: Lots, kind_id: Str) -> List<(Text, Lot)> {
  claim are_waiting_or_weighed_of_kind(all, kind_id, result)

  waiting_or_weighed(all, all.all_with_key(it => it.kind, kind_id).keys())
}

pub spec fn are_waiting_or_weighed_of_kind(all: Lots, kind_id: Str, found: [(Text, Lot)]) -> Bool {
  has_only_those = every (id, lot) in found {
    all.row(id) == lot and lot.kind_id == kind_id and lot.stage is :closed | :weighed(_)
  }

  has_them_all = every id: Text {
    if all.row(id) is some(lot) and lot.kind_id == kind_id and lot.stage is :closed | :weighed(_) {
      any it in found { it.0 == id }
    }
  }

  has_only_those and has_them_all and every i in 0..found.size {
    every j in 0..i {
      found[j].0 != found[i].0 and found[j].1.turn <= found[i].1.turn
    }
  }
}
