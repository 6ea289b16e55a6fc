// The stored reset codes, and the rule on making one. What ends one is in src/reset_codes.stet.
part of state

// What's kept of a code that gives an account back: its SHA-256, and never the code itself. `by` is
// the curator's id.
pub data ResetCode { hash: [u8; 32], expires_at: Moment, by: Text }

pub data ResetCodeIndexes { maker: store.Index<Text> }

pub ResetCodeIndexes is store.Indexes<Text, ResetCode> {
  fn add_keys(edit self, _id: Text, code: ResetCode) { @maker.add(code.by) }
}

// By the member's id.
pub type ResetCodes = store.Table<Text, ResetCode, store.InMemory, ResetCodeIndexes>

fn keep_reset_code_rules(before: State, after: State, edit tx: Tx) {
  reset_codes = after.reset_codes
  by_curator = access.is_curator(tx.role)

  // Whoever makes a code can use it. This doesn't ask access.stet either.
  made_by_superior = reset_codes.all_changes(before.reset_codes, (id, _, now) => {
    code = now else return true
    member = tx.members.get(id) else return false
    by_curator
      and code.by == tx.user_id
      and member.role < tx.role
      and code.expires_at <= tx.now + 24h
  })

  kept_made_by_superior = tx.keeps_rule(
    "only a curator makes a reset code, for a lower role and at most 24 hours",
    made_by_superior,
  )
  proved require kept_made_by_superior
}
