// Each account has one role, which is saved as its rank (`user.role`). Everyone who joins by
// themselves starts out waiting, since a stranger's rough report could close a level to the lab.

pub table Role | label: Str {
  waiting      | "Waiting"
  engineer     | "Engineer"
  leader       | "Leader"
}

// The gap is for roles that are added later, since a saved rank can't change its meaning.
pub table Role.rank(self) -> Int {
  :waiting  => 0
  :engineer => 1
  :leader   => 5
}

pub fn with_rank(rank: Int) -> Role {
  Role.all.filter(role => role.rank() <= rank).max_by(role => role.rank()) else :waiting
}
