// Each account has one role, which is saved as its rank (`user.role`). A higher role doesn't
// include a lower one, so src/access.stet says what each may do.

// The gap is for roles that are added later, since a saved rank can't change its meaning.
pub table Role | rank: Int | label: Str {
  officer      | 0         | "Officer"
  clerk        | 1         | "Registry clerk"
  director     | 5         | "Director"
}

pub fn with_rank(rank: Int) -> Role {
  Role.all.filter(role => role.rank <= rank).max_by(role => role.rank) else :officer
}
