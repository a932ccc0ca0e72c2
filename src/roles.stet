// Each account has one role, which is saved as its rank (`user.role`). An export that takes `Staff`
// in place of `User` refuses anyone whose rank is below a steward's.
import calls

pub type Role = hiker | steward | admin

// The gap is for roles that you add later, since a saved rank can't change its meaning.
pub table Role.rank(self) -> Int {
  :hiker   => 0
  :steward => 1
  :admin   => 5
}

// An admin may do all that a steward may. Claims and `State.rules` don't call this, since they'd
// then share a mistake in it.
pub fn is_steward(rank: Int) -> Bool { rank >= Role.steward.rank() }

pub fn with_rank(rank: Int) -> Role {
  Role.all.filter(role => role.rank() <= rank).max_by(role => role.rank()) else :hiker
}

pub fn check_at_least(rank: Int, least: Role) {
  if rank < least.rank() { fail calls.forbidden("You aren't allowed to do that.") }
}
