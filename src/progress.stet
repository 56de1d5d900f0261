// Where a trainee stands on each kind. They may see their own, and an auctioneer may see anyone's.
import calls
import fields
import time
import server/backend { User }
import ../share/measures { Margin }
import ../share/standard { run_length }
import ./history { Trial }
import ./kinds
import ./lean { Lean }
import ./sign_off
import ./state { Kind, State }

// `made` is how many estimates it took, and the rest is about the last of those.
pub data SignOff { made: Size, sale_id: Text, day: time.Date }

pub data Standing {
  key kind_id: Text,
  kind: Text,
  margin: Margin,
  latest: List<Trial>,  // Up to ten, with the oldest first.
  close_count: Size,    // How many of `latest` are close.
  to_go: Int,
  lean: Lean?,  // Of `latest`.
  sign_off: SignOff?,
}

pub SignOff is fields.Fields
pub Standing is fields.Fields

pub data Report { name: Text, is_mine: Bool, standings: List<Standing> }

// All of a trainee's trials for one kind, with the oldest first.
pub data Record { name: Text, standing: Standing, trials: List<Trial> }

export query report(user: User, db: State, trainee_id: Text) -> Report {
  all = standings(db, user, trainee_id)
  Report { name: name_of(db, trainee_id), is_mine: trainee_id == user.id, standings: all }
}

export query record(user: User, db: State, trainee_id: Text, kind_id: Text) -> Record {
  trials = history.by_kind(db, user, trainee_id).get(kind_id) else []
  kind = kinds.find(db, kind_id)
  Record { name: name_of(db, trainee_id), standing: standing(kind_id, kind, trials), trials }
}

// Names the kinds that the caller was signed off on at this sale.
export query earned_at(user: User, db: State, sale_id: Text) -> List<Text> {
  standings(db, user, user.id).filter(it => it.sign_off?.sale_id == sale_id).map(it => it.kind)
}

fn name_of(db: State, trainee_id: Str) -> Text {
  db.names.get(trainee_id) else fail calls.not_found("There's no such trainee.")
}

// Gives one for every kind, even if the trainee hasn't tried it.
pub fn standings(db: State, user: User, trainee_id: Str) -> List<Standing> {
  trials = history.by_kind(db, user, trainee_id)
  db.kinds.all().map(row => standing(row.key(), row.value(), trials.get(row.key()) else []))
}

fn standing(kind_id: Str, kind: Kind, trials: [Trial]) -> Standing {
  marks = trials.map(trial => trial.mark)
  first_of_latest = max(0, trials.size - run_length)
  Standing {
    kind_id,
    kind: kind.name,
    margin: kind.margin,
    latest: trials[first_of_latest..],
    close_count: sign_off.count_close(marks[first_of_latest..]),
    to_go: sign_off.close_ones_to_go(marks),
    lean: lean.of(marks[first_of_latest..].filter_map(mark => mark?.error)),
    sign_off: sign_off.earned_after(marks).map(made => {
      SignOff { made, sale_id: trials[made - 1].sale_id, day: trials[made - 1].day }
    }),
  }
}
