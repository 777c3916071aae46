// Each account has one role, which is saved as its rank. An export that takes `Staff` refuses
// anyone below a planner. Being a manager isn't a role: it comes from being named as someone's.
import calls

pub type Role = employee | planner | admin

// The gap is for roles that are added later, since a saved rank can't change its meaning.
pub table Role.rank(self) -> Int {
  :employee => 0
  :planner  => 1
  :admin    => 5
}

pub fn with_rank(rank: Int) -> Role {
  claim (result is :employee) == (rank < Role.planner.rank())

  Role.all.filter(role => role.rank() <= rank).max_by(role => role.rank()) else :employee
}

pub fn check_admin(rank: Int) {
  if rank < Role.admin.rank() { fail calls.forbidden("Only an admin can give out roles.") }
}
