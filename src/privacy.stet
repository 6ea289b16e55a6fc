// Proves that a member who asks for a loan by its id, to see it or to return it, learns nothing of
// anyone else's, even from a refusal. Nothing calls this code.
import error
import server/http { SignedIn }
import server/saved_state { Tx }
import ./access { Role }
import ./loans
import ./returns
import ./state { State }

type Outcome<T> = replied(T) | refused(error.Error)

fn outcome<T>(ask: fn() -> T fails error.Error) -> Outcome<T> {
  :replied(ask() catch refusal { return :refused(refusal) })
}

pub fn showing_ignores_others_loans(
  edit state: State,
  caller: SignedIn<Text>,
  asked: Str,
  hidden: Str,
) -> ProofOnly<Bool> fails nothing {
  claim result

  stored = state.loans.get(hidden) else return proof_only(true)
  if stored.owner == caller.id or caller.role >= Role.curator.rank { return proof_only(true) }

  before = outcome(() => loans.find_for(state, caller, asked))
  state.loans.remove(hidden)
  after = outcome(() => loans.find_for(state, caller, asked))
  proof_only(identical(before, after))
}

pub fn returning_ignores_others_loans(
  edit state: State,
  tx: Tx,
  asked: Str,
  hidden: Str,
) -> ProofOnly<Bool> fails nothing {
  claim result

  stored = state.loans.get(hidden) else return proof_only(true)
  if stored.owner == tx.user_id { return proof_only(true) }

  before = outcome(() => returns.loan_to_return(state, tx, asked))
  state.loans.remove(hidden)
  after = outcome(() => returns.loan_to_return(state, tx, asked))
  proof_only(identical(before, after))
}
