// Each account has one role, which is saved as its rank (`user.role`). A higher role doesn't
// include a lower one, since a researcher mustn't act for the panel. access.stet says what each may
// do.

// A coordinator is a researcher who also looks after the accounts.
pub type Role = panel | researcher | coordinator

// The gap is for roles that are added later, since a saved rank can't change its meaning.
pub table Role.rank(self) -> Int {
  :panel       => 0
  :researcher  => 1
  :coordinator => 5
}

expect Role.all.map(role => role.rank()) == [0, 1, 5]  // as saved accounts have them

pub fn with_rank(rank: Int) -> Role {
  claim every role: Role {
    if rank == role.rank() { result == role }
  }

  if rank >= Role.coordinator.rank() { return :coordinator }
  if rank >= Role.researcher.rank() { :researcher } else { :panel }
}

pub table Role.title(self) -> Str {
  :panel       => "Panel member"
  :researcher  => "Researcher"
  :coordinator => "Coordinator"
}
