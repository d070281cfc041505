// Each account has one role, which is saved as its rank (`user.role`). An export that takes `Staff`
// in place of `User` refuses everyone but the owners.

pub table Role | label: Str {
  estimator    | "Estimator"
  owner        | "Owner"
}

// The gap is for roles that are added later, since a saved rank can't change its meaning.
pub table Role.rank(self) -> Int {
  :estimator => 0
  :owner     => 5
}

// Every other claim knows an owner by their rank, and would hold if estimators had it too.
claim every role: Role { (role.rank() >= Role.owner.rank()) == (role is :owner) }

// The code asks this. The claims and the store's rules check that code, so they compare the ranks
// for themselves.
pub fn is_owner(rank: Int) -> Bool { rank >= Role.owner.rank() }

pub fn with_rank(rank: Int) -> Role {
  if is_owner(rank) { :owner } else { :estimator }
}
