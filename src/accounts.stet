// Signing up, logging in and out, changing a password, appointing curators and suspending members.
import error
import json { Json }
import unicode
import server/account { Password }
import server/http { Anyone, NoLimit, Request, Response, SignedIn, Staff }
import server/members
import server/verbs { Verbs }
import ./access { Role }
import ./paging { Page, Wanted }
import ./reset_codes
import ./state { database }

pub fn add_routes(edit router: http.Router<Text>) {
  router.write("POST /logout", log_out)
  router.read("GET /members", list)
  router.write("PUT /members/:id/role", set_role)
  router.write("PUT /members/:id/suspension", set_suspension)

  // These hash a password, so they get a longer time limit.
  router.with(members.slow, group => {
    group.write("POST /join", join)
    group.write("POST /login", log_in)
    group.write("POST /password", change_password)
  })
}

// If no account has the name in the settings, adds it as the only head curator. The earlier ones
// become members in the same change, so a crash can't leave two, or none.
pub fn install_head_curator() {
  head = Role.head_curator.rank
  members.add_admin_from_env_with(
    "CURATOR_NAME",
    "CURATOR_PASSWORD",
    database,
    head,
    (draft, new) => {
      for earlier in draft.tx.members.list().items {
        if earlier.role == head and earlier.id != new.id {
          members.set_role(
            edit draft.tx,
            earlier.id,
            Role.member.rank,
            members.allowed_by_app(),
            database,
          )
        }
      }
    },
  )
}

// server/members limits these two itself.
fn join(_: Anyone<NoLimit>, request: Request) -> Response {
  login = members.login_in(request, "name")
  members.sign_up_and_log_in(request, login, database, (_, new) => login_reply(new.to_member()))
}

fn log_in(_: Anyone<NoLimit>, request: Request) -> Response {
  begin_session(request, members.login_in(request, "name"))
}

pub fn begin_session(request: Request, login: members.Login) -> Response {
  members.log_in(request, login, database, (_, member) => login_reply(member))
}

// For an id that's known to have been an account's.
pub fn stored_member(id: Str) -> members.Member {
  database.members().get(id) else panic("an account is never removed")
}

data PasswordChange is Json { old_password: Password, new_password: Text }

// This ends all of the caller's tokens, and any reset code for or by them. It replies with a new
// token.
fn change_password(caller: SignedIn<Text>, request: Request, change: PasswordChange) -> Response {
  check_is_not_name(change.new_password, stored_member(caller.id).name)
  members.new_password(
    request,
    caller,
    change.old_password,
    Password(change.new_password),
    database,
    (draft, member) => {
      claim if succeeds { reset_codes.has_none_by(draft.state, member.id) }

      reset_codes.end_at_new_password(edit draft.state, member.id)
      login_reply(member)
    },
  )
}

// server/members has this one rule for passwords that it only applies at joining.
pub fn check_is_not_name(password: Str, name: Str) {
  error.check(
    unicode.name_key(password) != unicode.name_key(name),
    "The password can't be the name that you sign in with.",
    code: "bad_password",
  )
}

// An account as its holder sees it on signing in. It has the fields that server/members shows, with
// `role` as a rank, and `suspended`, which that calls `disabled`.
data LoginView is Json {
  id: Text,
  name: Text,
  role: Int,
  disabled: Bool,
  invited: Bool,
  guest: Bool,
  unconfirmed: Bool,
  suspended: Bool,
}

// The reply that begins a session. server/members adds its `token`.
pub fn login_reply(member: members.Member) -> Response {
  members.Member { id, name, role, disabled, invited, guest, unconfirmed } = member
  http.json_of(200, LoginView {
    id,
    name,
    role,
    disabled,
    invited,
    guest,
    unconfirmed,
    suspended: disabled,
  })
}

fn log_out(caller: SignedIn<Text>, request: Request) -> Response {
  members.log_out(request, caller, database)
}

// An account as a curator sees it in the list of members, and on changing its role or suspension.
data RosterView is Json { id: Text, name: Text, role: Role, suspended: Bool }

fn roster_view(member: members.Member) -> RosterView {
  RosterView {
    id: member.id,
    name: member.name,
    role: Role.of_rank(member.role),
    suspended: member.disabled,
  }
}

fn list(_: Staff<Text>, wanted: Wanted) -> Page<RosterView> {
  page = database.members().list(wanted.from, wanted.limit)
  Page { items: page.items.map(member => roster_view(member)), next: page.next }
}

// The roles that a request can give. Only the server's settings name a head curator.
table GivenRole | rank: Int {
  member        | Role.member.rank
  curator       | Role.curator.rank
}

data NewRole is Json { role: GivenRole }

// `as_staff` covers only those of a lower rank, so it takes the head curator to dismiss a curator.
fn set_role(caller: Staff<Text>, request: Request, id: Str, new: NewRole) -> Response {
  database.write(request, caller, (_, tx) => {
    members.set_role(edit tx, id, new.role.rank, members.as_staff(caller), database)
    http.json_of(200, roster_view(error.found(tx.members.get(id))))
  })
}

data Suspension is Json { suspended: Bool }

// `disable` ends the member's tokens, and fails any write of theirs that's under way.
fn set_suspension(caller: Staff<Text>, request: Request, id: Str, new: Suspension) -> Response {
  database.write(request, caller, (state, tx) => {
    claim if succeeds and new.suspended { reset_codes.has_none_by(state, id) }

    if new.suspended {
      reset_codes.end_at_suspension(edit state, id)
      members.disable(edit tx, id, members.as_staff(caller), database)
    } else {
      reset_codes.end_before_lifting(edit state, tx, id)
      members.enable(edit tx, id, members.as_staff(caller), database)
    }

    http.json_of(200, roster_view(error.found(tx.members.get(id))))
  })
}
