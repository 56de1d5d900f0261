// A sale's lots, as the person who is asking may see them.
import server/backend { User }
import ../share/measures { Weight }
import ./access
import ./lots { Entry }
import ./state { Lot, State }

pub data Line {
  entry: Entry,
  my_estimate: Weight?,
  estimate_count: Int,  // This is always 0 for a trainee.
}

// Gives them in the order of their numbers.
export query lines(user: User, db: State, sale_id: Text) -> List<Line> {
  found = db.lots.all_with_key(it => it.sale, sale_id).to_list()
  found.map(((id, lot)) => line(db, user, id, lot)).sorted_by(it => it.entry.listing.number)
}

fn line(db: State, user: User, id: Str, lot: Lot) -> Line {
  Line {
    entry: lots.entry(db, id, lot),
    my_estimate: access.estimate(db, user, user.id, id),
    estimate_count: access.estimators(db, user, id).size,
  }
}
