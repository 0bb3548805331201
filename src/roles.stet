// Each account has one role, which is saved as its rank (`user.role`). Everyone who joins by
// themselves starts out waiting, since a stranger's rough report could close a level to the lab.

pub table Role | label: Str {
  waiting      | "Waiting"
  engineer     | "Engineer"
  leader       | "Leader"
}

// The gap is for roles that are added later, since a saved rank can't change its meaning.
pub table Role.rank(self) -> Int {
  :waiting  => 0
  :engineer => 1
  :leader   => 5
}

// Every claim about who may do what compares with these ranks, so none would notice a slip in them.
// A new account has rank 0, which mustn't let it in.
claim 0 == Role.waiting.rank() < Role.engineer.rank() < Role.leader.rank()

pub fn with_rank(rank: Int) -> Role {
  Role.all.filter(role => role.rank() <= rank).max_by(role => role.rank()) else :waiting
}
