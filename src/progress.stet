// The queries about one trainee's progress. They may see their own, and an auctioneer may see
// anyone's.
import calls
import server/backend { User }
import ./history { Trial }
import ./kinds
import ./sign_off
import ./standings { Standing }
import ./state { State }

pub data Report { name: Text, is_mine: Bool, standings: List<Standing> }

// All of a trainee's trials for one kind, with the oldest first.
pub data Record { name: Text, standing: Standing, trials: List<Trial> }

export query report(user: User, db: State, trainee_id: Text) -> Report {
  claim if succeeds { standings.are_true(db, trainee_id, result.standings) }
  claim if history.has_homes(db) and db.names.row(trainee_id) is not none {
    succeeds == (trainee_id == user.id or user.role >= 1)
  }

  all = standings.of_trainee(db, user, trainee_id)
  Report { name: name_of(db, trainee_id), is_mine: trainee_id == user.id, standings: all }
}

export query record(user: User, db: State, trainee_id: Text, kind_id: Text) -> Record {
  claim if succeeds {
    result.standing.kind_id == kind_id
      and standings.rests_on(db, trainee_id, result.standing, result.trials)
  }

  trials = history.by_kind(db, user, trainee_id).get(kind_id) else []
  kind = kinds.find(db, kind_id)
  held = sign_off.held(db, user, trainee_id, kind_id)
  standing = standings.on_kind(kind_id, kind, trials, held)
  Record { name: name_of(db, trainee_id), standing, trials }
}

// Names the kinds that the caller was signed off on at this sale.
export query earned_at(user: User, db: State, sale_id: Text) -> List<Text> {
  claim if succeeds {
    any all: List<Standing> {
      standings.are_true(db, user.id, all)
        and result
          == all
            .filter(it => it.sign_off is some(earned) and earned.sale_id == sale_id)
            .map(it => it.kind)
    }
  }

  standings.of_trainee(db, user, user.id)
    .filter(it => it.sign_off?.sale_id == sale_id)
    .map(it => it.kind)
}

fn name_of(db: State, trainee_id: Str) -> Text {
  db.names.get(trainee_id) else fail calls.not_found("There's no such trainee.")
}
