// The routes for giving an account back to someone who has forgotten their password, by a code from
// a curator. reset_codes.stet says how long a code is good for.
import error
import json { Json }
import sha256
import time
import server/account { Password }
import server/http { Anyone, Created, NoLimit, Request, Response, Staff }
import server/members { PasswordHash }
import server/rules
import server/saved_state { Tx }
import server/verbs { Verbs }
import ./access
import ./accounts
import ./reset_codes
import ./state { database, State }

pub fn add_routes(edit router: http.Router<Text>) {
  router.write("POST /members/:id/reset-code", make_code)
  router.with(members.slow, group => group.write("POST /reset", reset))
}

data CodeView is Json { code: Text, expires_at: time.Timestamp }

fn make_code(caller: Staff<Text>, request: Request, id: Str) -> Response {
  database.write(request, caller, (state, tx) => {
    member = error.found(tx.members.get(id))
    if not access.may_give_back(tx.role, member.role) {
      fail error.forbidden(
        "A code can only be made for someone of a lower role.",
        code: "outranked",
      )
    }

    (code, expires_at) = reset_codes.make(edit state, tx, id)
    tx.mark_response_secret()
    Created(CodeView { code, expires_at: time.Timestamp.of(expires_at) }).respond()
  })
}

data Reset is Json { name: Text, code: Text, new_password: Text }

// This needs no limit of its own. A code has 128 random bits, and only a good one gets as far as
// hashing a password.
fn reset(_: Anyone<NoLimit>, request: Request, sent: Reset) -> Response {
  // Once the change is saved, nothing that follows can turn it into a refusal.
  claim if saved_state.Database.change returned _ { succeeds and result.status == 200 }

  // Unlike `by_name`, this finds a name that looks like an email address, as a login does.
  member = database.members().any_by_name(sent.name) else fail bad_code()
  code_hash = sha256.sha256(sent.code)
  is_good =
    reset_codes.is_good(database.state(), database.members(), member.id, code_hash, Clock.now())
  if not is_good { fail bad_code() }

  accounts.check_is_not_name(sent.new_password, member.name)
  password = members.hash_password(sent.new_password, database)
  database.change(
    rules.no_caller(),
    (state, tx) => redeem(edit state, edit tx, member.id, code_hash, password),
  )

  reply_to_reset(request, member, sent.new_password)
}

// Always a 200, with a token if the member can be logged in. server/members only begins a session
// at a login, which is a change of its own and may be refused, as after too many wrong passwords.
fn reply_to_reset(request: Request, member: members.Member, password: Str) -> Response {
  reply = accounts.begin_session(request, members.Login(member.name, Password(password))) catch e {
    Log.line("a reset couldn't sign its member in: {e}")
    return reply_without_token(member.id)
  }

  if reply.status == 200 { reply } else { reply_without_token(member.id) }
}

// The account is read again, since a suspension may be what stopped the login.
fn reply_without_token(id: Str) -> Response { accounts.login_reply(accounts.stored_member(id)) }

fn bad_code() -> error.Error {
  error.forbidden("That code can't be used. Ask a curator for a new one.", code: "bad_code")
}

// Spends the code, sets the password and ends the member's tokens and the codes that they made. The
// code is checked again here, since anything may have happened to it while the password was hashed.
pub fn redeem(
  edit state: State,
  edit tx: Tx,
  id: Str,
  code_hash: [u8; 32],
  password: PasswordHash,
) {
  claim never uses members.set_role
  claim before members.set_password(_, whose, _, _, _) { whose == id }

  // It takes the account's own code, in time, and leaves that account none to use again.
  claim if succeeds {
    (old state).reset_codes.row(id) is some(code)
      and code.hash == code_hash
      and (old tx).now < code.expires_at
      and state.reset_codes.row(id) is none
  }

  // Nobody gets back in while they're suspended, or rises by a code that they made.
  claim if succeeds {
    (old state).reset_codes.row(id) is some(code)
      and (old tx).members.get(id) is some(member)
      and (old tx).members.get(code.by) is some(maker)
      and not member.disabled
      and not maker.disabled
      and member.role < maker.role
  }

  claim if succeeds { reset_codes.has_none_by(state, id) }

  if not reset_codes.is_good(state, tx.members, id, code_hash, tx.now) { fail bad_code() }
  reset_codes.end_at_new_password(edit state, id)
  members.set_password(edit tx, id, password, members.allowed_by_app(), database)
}
