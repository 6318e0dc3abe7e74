// Each account has one role, which is saved as its rank (`user.role`). An export that takes `Staff`
// in place of `User` refuses anyone whose rank is below a manager's.
import calls

pub type Role = freelancer | manager | admin

// The gap is for roles that you add later, since a saved rank can't change its meaning.
pub table Role.rank(self) -> Int {
  :freelancer => 0
  :manager    => 1
  :admin      => 5
}

pub fn with_rank(rank: Int) -> Role {
  // A saved rank keeps its meaning, and reads back as the role that it was saved for.
  claim result == if rank >= 5 { Role.admin } else if rank >= 1 { :manager } else { :freelancer }
  claim every role: Role {
    if rank == role.rank() { result == role }
  }

  Role.all.filter(role => role.rank() <= rank).max_by(role => role.rank()) else :freelancer
}

pub fn check_at_least(rank: Int, least: Role) {
  if rank < least.rank() { fail calls.forbidden("You aren't allowed to do that.") }
}
