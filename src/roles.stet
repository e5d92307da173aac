// Each account has one role, which is saved as its rank (`user.role`). An export that takes `Staff`
// in place of `User` is only for coordinators.

pub type Role = volunteer | coordinator

// The gap is for roles that are added later, since a saved rank can't change its meaning.
pub table Role.rank(self) -> Int {
  :volunteer   => 0
  :coordinator => 5
}

pub fn is_coordinator(rank: Int) -> Bool { rank >= Role.coordinator.rank() }

pub fn with_rank(rank: Int) -> Role {
  if is_coordinator(rank) { :coordinator } else { :volunteer }
}
