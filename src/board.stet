// A sale's lots, as the person who is asking may see them.
import server/backend { User }
import ./lots { Listing }
import ./state { State }

pub data Line { listing: Listing }

// Gives them in the order of their numbers.
export query lines(_: User, db: State, sale_id: Text) -> List<Line> {
  found = db.lots.all_with_key(it => it.sale, sale_id).to_list()
  all = found.map(((id, lot)) => Line { listing: lots.listing(db, id, lot) })
  all.sorted_by(line => line.listing.number)
}
