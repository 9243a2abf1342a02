// Each account has one role, which is saved as its rank (`user.role`).

pub type Role = supporter | crew | engineer

// The gaps are for roles that are added later, since a saved rank can't change its meaning.
pub table Role.rank(self) -> Int {
  :supporter => 0
  :crew      => 2
  :engineer  => 5
}

pub fn with_rank(rank: Int) -> Role {
  Role.all.filter(role => role.rank() <= rank).max_by(role => role.rank()) else :supporter
}
