// Each account has one role, which is saved as its rank (`user.role`). An export that takes `Staff`
// in place of `User` lets in only technicians and the owner.

pub type Role = client | technician | owner

// These are saved with each account, so none can change.
pub table Role.rank(self) -> Int {
  :client     => 0
  :technician => 1
  :owner      => 5
}

pub fn with_rank(rank: Int) -> Role {
  Role.all.filter(role => role.rank() <= rank).max_by(role => role.rank()) else :client
}
