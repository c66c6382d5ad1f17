// Each account has one role, which is saved as its rank (`user.role`).

// The gap between the ranks is for later roles, since a saved rank can't change its meaning.
pub table Role | rank: Int | label: Str {
  observer     | 0         | "Observer"
  developer    | 1         | "Developer"
  owner        | 5         | "Product owner"
}

// Every claim about who may do what compares ranks, so it would mean little if two were the same.
claim Role.observer.rank < Role.developer.rank < Role.owner.rank

pub fn with_rank(rank: Int) -> Role {
  Role.all.last_where(role => role.rank <= rank) else :observer
}
