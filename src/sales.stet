// Sale days. Everyone who is signed in may see them.
import calls { Edit, Seen }
import fields
import time
import server/backend { Staff, Tx, User }
import ../share/measures { Unit }
import ./state { SaleTitle, State }

pub data Details { title: SaleTitle, day: time.Date }
pub data Sale { key id: Text, details: Details, unit: Unit }

// A sale, and how many of its lots are at each stage.
pub data Summary { sale: Sale, open: Int = 0, closed: Int = 0, weighed: Int = 0 }

pub Details is fields.Fields
pub Sale is fields.Fields
pub Summary is fields.Fields

fn Sale.new(id: Str, saved: state.Sale) -> Sale {
  Sale { id, details: Details { title: saved.title, day: saved.day }, unit: saved.unit }
}

pub fn find(db: State, id: Str) -> Sale {
  Sale(id, db.sales.get(id) else fail calls.not_found("That sale has been removed."))
}

// Gives the latest day first.
export query list(_: User, db: State) -> List<Summary> {
  all = db.sales.all().map(row => summary(db, Sale(row.key(), row.value())))
  all.sorted_by(it => it.sale.details.day).reversed()
}

fn summary(db: State, sale: Sale) -> Summary {
  var counted = Summary { sale }
  for row in db.lots.all_with_key(it => it.sale, sale.id) {
    match row.value().stage {
      :open => counted.open += 1
      :closed => counted.closed += 1
      :weighed(_) => counted.weighed += 1
      :withdrawn => {}
    }
  }

  counted
}

export query one(_: User, db: State, id: Text) -> Sale { find(db, id) }

export mutation add(_: Staff, edit db: State, edit tx: Tx, details: Details, unit: Unit) -> Text {
  id = tx.new_id()
  db.sales.insert(id, state.Sale { title: details.title, day: details.day, unit })
  id
}

export mutation update(_: Staff, edit db: State, id: Text, change: Edit<Details>) -> Details {
  sale = find(db, id)
  details = change.over(sale.details)
  db.sales.put(id, state.Sale { title: details.title, day: details.day, unit: sale.unit })
  details
}

export mutation remove(_: Staff, edit db: State, seen: Seen<Sale>) {
  id = seen.value.id
  seen.check_unchanged(find(db, id))
  if db.lots.count_by(it => it.sale, id) > 0 {
    fail calls.invalid("This sale has lots, so it can't be removed.")
  }

  db.sales.remove(id)
}
