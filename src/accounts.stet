// Signing up, logging in and out, and appointing curators.
import error
import json { Json }
import server/http { Anyone, NoLimit, Request, Response, SignedIn, Staff }
import server/members
import server/verbs { Verbs }
import ./access { Role }
import ./paging { Page, Wanted }
import ./state { database }

pub fn add_routes(edit router: http.Router<Text>) {
  router.write("POST /logout", log_out)
  router.read("GET /members", list)
  router.write("PUT /members/:id/role", set_role)

  // These hash a password, so they get a longer time limit.
  router.with(members.slow, group => {
    group.write("POST /join", join)
    group.write("POST /login", log_in)
  })
}

// server/members limits these two itself.
fn join(_: Anyone<NoLimit>, request: Request) -> Response {
  members.sign_up_by_name(request, database)
}

fn log_in(_: Anyone<NoLimit>, request: Request) -> Response {
  members.log_in_by_name(request, database)
}

fn log_out(caller: SignedIn<Text>, request: Request) -> Response {
  members.log_out(request, caller, database)
}

data MemberView is Json { id: Text, name: Text, role: Role }

fn view(member: members.Member) -> MemberView {
  MemberView { id: member.id, name: member.name, role: Role.of_rank(member.role) }
}

fn list(_: Staff<Text>, wanted: Wanted) -> Page<MemberView> {
  page = database.members().list(wanted.from, wanted.limit)
  Page { items: page.items.map(member => view(member)), next: page.next }
}

data NewRole is Json { role: Role }

// `as_staff` covers only those of a lower rank, so it takes the head curator to dismiss a curator.
fn set_role(caller: Staff<Text>, request: Request, id: Str, new: NewRole) -> Response {
  database.write(request, caller, (_, tx) => {
    members.set_role(edit tx, id, new.role.rank, members.as_staff(caller), database)
    http.json_of(200, view(error.found(tx.members.get(id))))
  })
}
