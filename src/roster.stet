// Every trainee's standing on every kind, for an auctioneer.
import fields
import server/backend { Staff, User }
import server/http
import ./account
import ./names
import ./roles
import ./standings { Standing }
import ./state { database, State }

// `standings` has one for each of the yard's kinds, in the same order for everyone.
pub data Trainee {
  key id: Text,
  name: Text,
  email: Text? = none,  // Only if another trainee's name reads the same.
  sign_off_count: Int,
  standings: List<Standing>,
}

pub Trainee is fields.Fields

// Leaves out anyone who has been promoted or disabled, or has yet to accept an invitation.
export query list(staff: Staff, request: http.Request) -> List<Trainee> {
  members = database.members().list().items
  current = members.filter(it => not (roles.is_auctioneer(it.role) or it.disabled or it.invited))
  database.read(request, db => {
    var name_counts = Map<Text, Int>()
    for member in current {
      name_counts.get_or_insert(names.as_read(account.name_of(db, member.id)), 0) += 1
    }

    current.map(member => {
      var row = trainee(db, User.of_staff(staff), member.id)
      if name_counts.get(names.as_read(row.name)) != 1 { row.email = member.name }
      row
    })
  })
}

pub fn trainee(db: State, user: User, id: Str) -> Trainee {
  claim if succeeds {
    result.id == id
      and standings.are_true(db, id, result.standings)
      and result.sign_off_count == result.standings.count(it => it.sign_off is not none)
  }

  all = standings.of_trainee(db, user, id)
  sign_off_count = all.count(standing => standing.sign_off is not none)
  Trainee { id, name: account.name_of(db, id), sign_off_count, standings: all }
}
