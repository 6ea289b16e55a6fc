// Who may do what.
import json { Json }
import server/http { SignedIn }
import server/private_rows { Private }
import server/saved_state { Tx }
import ./state { Loan }

// A higher rank includes the lower ones. The head curator is named in the server's settings.
pub table Role | rank: Int {
  member       | 0
  curator      | 1
  head_curator | 2
}

pub Role is Json

pub fn Role.of_rank(rank: Int) -> Role {
  Role.all.first_where(role => role.rank == rank) else panic("every saved rank is a role's")
}

pub fn is_curator(rank: Int) -> Bool {
  // Every rule that says "only a curator" rests on this. A member who joins has rank 0.
  claim result == (rank > 0)

  rank >= Role.curator.rank
}

pub fn is_suspended(tx: Tx, member_id: Str) -> Bool {
  tx.members.get(member_id) is some(member) and member.disabled
}

// Whoever makes a reset code can use it, so it mustn't open an account that's a match for their
// own.
pub fn may_give_back(maker_rank: Int, member_rank: Int) -> Bool {
  is_curator(maker_rank) and member_rank < maker_rank
}

// Returns none if the caller may not see this loan.
pub fn read_loan(caller: SignedIn<Text>, stored: Private<Loan>) -> Loan? {
  claim (result is not none) == (caller.id == stored.owner or caller.role >= Role.curator.rank)

  stored.read(private_rows.read_as(if is_curator(caller.role) { stored.owner } else { caller.id }))
}

// Returns none unless the change is made for the borrower. Only they can report how it was grown.
pub fn own_loan(tx: Tx, stored: Private<Loan>) -> Loan? {
  claim (result is not none) == (tx.user_id == stored.owner)

  stored.read(private_rows.read_as(tx.user_id))
}

// Returns none unless the change is made for a curator.
pub fn curated_loan(tx: Tx, stored: Private<Loan>) -> Loan? {
  claim (result is not none) == (tx.role >= Role.curator.rank)

  if not is_curator(tx.role) { return none }
  stored.read(private_rows.read_as(stored.owner))
}
