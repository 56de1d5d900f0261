// Each account has one role, which is saved as its rank (`user.role`). An export that takes `Staff`
// in place of `User` is for auctioneers and admins, and refuses a trainee.
import calls

pub type Role = trainee | auctioneer | admin

// The gap is for roles that are added later, since a saved rank can't change its meaning.
pub table Role.rank(self) -> Int {
  :trainee    => 0
  :auctioneer => 1
  :admin      => 5
}

pub fn with_rank(rank: Int) -> Role {
  Role.all.filter(role => role.rank() <= rank).max_by(role => role.rank()) else :trainee
}

// An admin is an auctioneer too.
pub fn is_auctioneer(rank: Int) -> Bool { rank >= Role.auctioneer.rank() }

pub fn check_at_least(rank: Int, least: Role) {
  if rank < least.rank() { fail calls.forbidden("Only an {least.name} can do that.") }
}
