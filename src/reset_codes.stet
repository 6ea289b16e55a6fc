// A reset code's life, and everything that ends it:
// - It expires. `is_good` checks that, and what else may keep it from working for a while.
// - A newer one is made for its account, in `make`.
// - Its account or its maker gets a new password, in `end_at_new_password`. Using a code does that.
// - Its maker is suspended, in `end_at_suspension`.
import codec
import sha256
import server/members { Members }
import server/saved_state { Tx }
import ./access
import ./state { ResetCode, State }

// Returns the code and when it expires. An account has one row, so this ends the code before.
pub fn make(edit state: State, tx: Tx, member_id: Str) -> (Text, Moment) {
  code = codec.hex(Random.bytes(16))
  expires_at = (tx.now + 24h).round_down(1s)
  stored = ResetCode { hash: sha256.sha256(code), expires_at, by: tx.user_id }
  state.reset_codes.put(member_id, stored)
  (code, expires_at)
}

// A code is only as good as its maker's right to make it now.
pub fn is_good(state: State, everyone: Members, id: Str, code_hash: [u8; 32], now: Moment) -> Bool {
  code = state.reset_codes.get(id) else return false
  member = everyone.get(id) else return false
  maker = everyone.get(code.by) else return false
  code.hash == code_hash
    and now < code.expires_at
    and not member.disabled
    and not maker.disabled
    and access.may_give_back(maker.role, member.role)
}

// Ends the member's own code, and those that they made.
pub fn end_at_new_password(edit state: State, member_id: Str) {
  claim state.reset_codes.row(member_id) is none and has_none_by(state, member_id)

  state.reset_codes.remove(member_id)
  end_all_by(edit state, member_id)
}

// The member's own code stays, and works again if the suspension is lifted in time.
pub fn end_at_suspension(edit state: State, member_id: Str) { end_all_by(edit state, member_id) }

// An older version kept a suspended curator's codes, and lifting mustn't bring those back. Call
// this before the suspension is lifted.
pub fn end_before_lifting(edit state: State, tx: Tx, member_id: Str) {
  if access.is_suspended(tx, member_id) { end_all_by(edit state, member_id) }
}

fn end_all_by(edit state: State, maker: Str) {
  claim has_none_by(state, maker)
  claim every id: Text {
    if state.reset_codes.row(id) is some(code) { (old state).reset_codes.row(id) == some(code) }
  }

  made = state.reset_codes.all_with_key(it => it.maker, maker).keys()
  for id in made { state.reset_codes.remove(id) }
}

pub spec fn has_none_by(state: State, maker: Str) -> Bool {
  every id: Text {
    if state.reset_codes.row(id) is some(code) { code.by != maker }
  }
}
