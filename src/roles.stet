// Each account has one role, which is saved as its rank (`user.role`). An export that takes `Staff`
// in place of `User` refuses anyone whose rank is below the staff's.

pub type Role = sender | staff | manager | admin

// Accounts are saved with these numbers, so none can change. The gaps leave room for another role.
pub table Role.rank(self) -> Int {
  :sender  => 0
  :staff   => 1
  :manager => 3
  :admin   => 5
}

pub fn with_rank(rank: Int) -> Role {
  Role.all.filter(role => role.rank() <= rank).max_by(role => role.rank()) else :sender
}
