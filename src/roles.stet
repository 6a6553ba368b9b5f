// Each account has one role, which is saved as its rank. A higher rank doesn't include a lower one:
// access.stet says what each may do. Only admins can call an export that takes `Staff`.

pub type Role = reader | developer | curator | admin

// The gap is for roles that are added later, since a saved rank can't change its meaning.
pub table Role.rank(self) -> Int {
  :reader    => 0
  :developer => 1
  :curator   => 2
  :admin     => 5
}

pub table with_rank(rank: Int) -> Role {
  1    => :developer
  2    => :curator
  5    => :admin
  else => :reader
}

claim every role: Role { with_rank(role.rank()) == role }
