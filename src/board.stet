// A sale's lots, as the person who is asking may see them.
import server/backend { User }
import ./lots { Entry }
import ./state { State }

pub data Line { entry: Entry }

// Gives them in the order of their numbers.
export query lines(_: User, db: State, sale_id: Text) -> List<Line> {
  found = db.lots.all_with_key(it => it.sale, sale_id).to_list()
  all = found.map(((id, lot)) => Line { entry: lots.entry(db, id, lot) })
  all.sorted_by(line => line.entry.listing.number)
}
