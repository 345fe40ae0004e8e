// Each account has one role, which is saved as its rank (`user.role`). An export that takes `Staff`
// in place of `User` refuses anyone who isn't a secretary.

// The gap is for roles that are added later, since a saved rank can't change its meaning.
pub table Role | rank: Int | label: Str {
  member       | 0         | "Member"
  secretary    | 5         | "Secretary"
}

pub fn with_rank(rank: Int) -> Role {
  if rank >= Role.secretary.rank { :secretary } else { :member }
}
