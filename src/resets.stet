// Giving an account back to someone who has forgotten their password, by a code from a curator.
import codec
import error
import json { Json }
import sha256
import time
import server/http { Created, Request, Response, Staff }
import server/verbs { Verbs }
import ./access
import ./state { database, ResetCode }

pub fn add_routes(edit router: http.Router<Text>) {
  router.write("POST /members/:id/reset-code", make_code)
}

data CodeView is Json { code: Text, expires_at: time.Timestamp }

// An account has one row, so a new code ends the one before.
fn make_code(caller: Staff<Text>, request: Request, id: Str) -> Response {
  database.write(request, caller, (state, tx) => {
    member = error.found(tx.members.get(id))
    if not access.may_give_back(tx.role, member.role) {
      fail error.forbidden(
        "A code can only be made for someone of a lower role.",
        code: "outranked",
      )
    }

    code = codec.hex(Random.bytes(16))
    expires_at = (tx.now + 24h).round_down(1s)
    state.reset_codes.put(id, ResetCode { hash: sha256.sha256(code), expires_at, by: tx.user_id })
    tx.mark_response_secret()
    Created(CodeView { code, expires_at: time.Timestamp.of(expires_at) }).respond()
  })
}
