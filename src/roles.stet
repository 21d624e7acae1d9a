// Each account has one role, which is saved as its rank (`user.role`). An export that takes `Staff`
// in place of `User` refuses farmers. An admin is a trimmer who also gives out roles.
import calls

pub type Role = farmer | trimmer | admin

// The gap is for roles that are added later, since a saved rank can't change its meaning.
pub table Role.rank(self) -> Int {
  :farmer  => 0
  :trimmer => 1
  :admin   => 5
}

pub fn with_rank(rank: Int) -> Role {
  Role.all.filter(role => role.rank() <= rank).max_by(role => role.rank()) else :farmer
}

pub fn is_trimmer(rank: Int) -> Bool {
  // The rules and the mutations both call this, so only this claim would notice a mistake in it.
  claim result == (rank >= 1)

  rank >= Role.trimmer.rank()
}

pub fn check_at_least(rank: Int, least: Role) {
  if rank < least.rank() { fail calls.forbidden("You aren't allowed to do that.") }
}
