// The kinds of animal that the yard sells, and how close an estimate has to be for each.
import calls { Edit, Seen }
import server/backend { Staff, Tx }
import ../share/figures { MarginFigure, of_margin, to_margin }
import ../share/measures { Margin, usual_margin }
import ./names { as_read }
import ./state { KindName, State }

pub data Details { name: KindName, margin: MarginFigure }
pub data Kind { key id: Text, details: Details }

const usual_names: List<KindName> = ["Calves", "Heifers", "Steers", "Cows", "Lambs", "Ewes"]

fn Details.new(saved: state.Kind) -> Details {
  Details { name: saved.name, margin: of_margin(saved.margin) }
}

pub fn find(db: State, id: Str) -> state.Kind {
  db.kinds.get(id) else fail calls.not_found("That kind has been removed.")
}

// Gives them in the order that they were added.
export query list(_: Staff, db: State) -> List<Kind> {
  db.kinds.all().map(row => Kind { id: row.key(), details: Details(row.value()) })
}

export mutation add(_: Staff, edit db: State, edit tx: Tx, name: KindName, margin: Margin) {
  save(edit db, tx.new_id(), Details { name, margin: of_margin(margin) })
}

// Gives a new yard something to start from. It leaves alone any that the yard already has.
export mutation add_usual(_: Staff, edit db: State, edit tx: Tx) {
  for name in usual_names {
    if id_named(db, name) is none {
      db.kinds.insert(tx.new_id(), state.Kind { name, margin: usual_margin })
    }
  }
}

export mutation update(_: Staff, edit db: State, id: Text, change: Edit<Details>) -> Details {
  // Scores and new sign-offs go by the percentage, so the one that was sent is saved, and for this
  // kind alone.
  claim if succeeds {
    (old db).kinds.row(id) is some(was)
      and result == change.over(Details { name: was.name, margin: of_margin(was.margin) })
      and db.kinds.row(id) is some(now)
      and (now.name, now.margin.units) == (result.name, result.margin.units)
      and db.kinds.differs_only_at(old db.kinds, id)
  }

  details = change.over(Details(find(db, id)))
  save(edit db, id, details)
  details
}

export mutation remove(_: Staff, edit db: State, seen: Seen<Kind>) {
  id = seen.value.id
  seen.check_unchanged(Kind { id, details: Details(find(db, id)) })
  if db.lots.count_by(it => it.kind, id) > 0 {
    fail calls.invalid("There are lots of that kind, so it can't be removed.")
  }

  db.kinds.remove(id)
}

fn save(edit db: State, id: Str, details: Details) {
  if id_named(db, details.name) is some(other_id) and other_id != id {
    fail calls.invalid("There's already a kind with that name.", field: "name")
  }

  db.kinds.put(id, state.Kind { name: details.name, margin: to_margin(details.margin) })
}

pub fn id_named(db: State, name: Str) -> Text? {
  wanted = as_read(name)
  for row in db.kinds.all() {
    if as_read(row.value().name) == wanted { return row.key() }
  }

  none
}
