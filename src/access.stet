// Who may do what.
import json { Json }

// A higher rank includes the lower ones. The head curator is named in the server's settings.
pub table Role | rank: Int {
  member       | 0
  curator      | 1
  head_curator | 2
}

pub Role is Json

pub fn Role.of_rank(rank: Int) -> Role {
  Role.all.first_where(role => role.rank == rank) else panic("every saved rank is a role's")
}

pub fn is_curator(rank: Int) -> Bool { rank >= Role.curator.rank }
