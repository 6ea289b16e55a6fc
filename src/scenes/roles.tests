// Curators, the head curator and suspensions.
import tasks
import server/scenarios { TestClient, as_user, start, wait }
import /src/access { Role }
import /src/main { with_server }
import ./helpers/replies { all_ids, has_stock, is_refused, loans_in, names_with }
import ./helpers/requests {
  Variety, add_lot, borrow, bring_back, change_password, count, log_in, member_id, new_loan,
  release, send_login, send_variety, set_role, sign_up, suspend, waiting_loan,
}
import ./helpers/set_up { Cast, kill_and_restart, restart_with_head, with_cast }

// --- Curators ---

test "curators appoint curators, and only the head curator dismisses one" with scenarios {
  with_server(() => {
    (head, ann, bo) = (log_in("head"), sign_up("ann"), sign_up("bo"))
    ann_role = "/members/{member_id(head, "ann")}/role"
    bo_role = "/members/{member_id(head, "bo")}/role"
    expect ann.get("/members").status() == 403
    expect ann.put(ann_role, `{"role":"curator"}`).status() == 403
    expect head.put("/members/missing/role", `{"role":"curator"}`).status() == 404

    expect head.put(ann_role, `{"role":"curator"}`).text_at("role") == "curator"
    expect ann.put(bo_role, `{"role":"head_curator"}`).status() == 400
    expect ann.put(bo_role, `{"role":"curator"}`).status() == 200
    expect send_variety(bo).status() == 201

    expect ann.put(bo_role, `{"role":"member"}`).status() == 403
    expect head.put(bo_role, `{"role":"member"}`).status() == 200
    expect send_variety(bo, Variety { name: "Leek" }).status() == 403
  })
}

test "a curator pages through every member" with scenarios {
  with_server(() => {
    head = log_in("head")
    for name in ["ann", "bo"] { _ = sign_up(name) }
    everyone = ["head", "ann", "bo"].map(name => member_id(head, name))
    expect all_ids(head, "/members", 2).sorted() == everyone.sorted()
  })
}

// --- The head curator ---

test "the head curator can't appoint another, or be dismissed" with scenarios {
  with_cast((Cast { head, cora, .. }) => {
    expect set_role(head, member_id(head, "cora"), "head_curator").status() == 400
    for caller in [head, cora] {
      expect set_role(caller, member_id(head, "head"), "member").status() == 403
    }

    expect names_with(head, "head_curator") == ["head"] and names_with(head, "curator") == ["cora"]
  })
}

test "starting with a name that no account has replaces the head curator" with scenarios {
  with_cast((Cast { head, cora, .. }) => {
    before = cora.get("/members").body
    for name in ["bo", "cora", "HEAD"] {
      restart_with_head(name)
      expect cora.get("/members").body == before
    }

    for name in ["warden", "head"] {
      restart_with_head(name)
      expect names_with(log_in("warden"), "head_curator") == ["warden"]
      expect names_with(cora, "curator") == ["cora"]
      expect names_with(cora, "member") == ["head", "ann", "bo"]
      expect head.get("/members").status() == 403
    }
  })
}

test "a start that can't create its head curator keeps the last one" with scenarios {
  with_cast((Cast { cora, .. }) => {
    before = cora.get("/members").body
    for password in ["CURATOR_PASSWORD=short", "CURATOR_PASSWORD="] {
      start(["CURATOR_NAME=warden", password])
      expect cora.get("/members").body == before
    }

    start(["CURATOR_NAME="])
    expect cora.get("/members").body == before
    restart_with_head("warden")
    expect names_with(cora, "head_curator") == ["warden"]
  })
}

test "whatever fails as a head curator is replaced, there's just one" with scenarios {
  set_time_limit(5m)
  with_cast((Cast { cora, .. }) => {
    simulate(() => restart_with_head("warden"))
    restart_with_head("head")
    has_warden = cora.get("/members").contains("warden")
    expect names_with(cora, "head_curator") == [if has_warden { "warden" } else { "head" }]
  })
}

type Name = head | cora | ann | warden | keeper

type AccountStep =
  | give_role(by: Name, to: Name, role: Role)
  | suspend(by: Name, member: Name, suspended: Bool)
  | join(Name)
  | start_with(Name)

// Returns none if they can't log in.
fn client_of(name: Name) -> TestClient? {
  reply = send_login(name.name, "{name.name} password")
  if reply.status() == 200 { as_user(name.name).with_login(reply) } else { none }
}

test "the only head curator is always the last whom a start created" (steps: List<AccountStep>)
    with scenarios {
  set_time_limit(5m)
  with_cast(_ => {
    var taken: List<Name> = [:head, :cora, :ann], head = Name.head
    for step in steps {
      match step {
        :give_role(by, to, role) => if taken.has(to) and client_of(by) is some(caller) {
          _ = set_role(caller, member_id(log_in(head.name), to.name), role.name)
        }
        :suspend(by, member, suspended) => if taken.has(member) and client_of(by) is some(caller) {
          _ = suspend(caller, member_id(log_in(head.name), member.name), suspended)
        }
        :join(name) => if not taken.has(name) {
          _ = sign_up(name.name)
          taken.push(name)
        }
        :start_with(name) => {
          curators = names_with(log_in(head.name), "curator")
          restart_with_head(name.name)
          if not taken.has(name) {
            head = name
            taken.push(name)
          }

          expect names_with(log_in(head.name), "curator") == curators
        }
      }

      expect names_with(log_in(head.name), "head_curator") == [head.name]
    }
  })
}

// --- Suspensions ---

test "a suspended member is shut out and lent nothing, and their tokens never work again"
    with scenarios {
  with_cast(packets: 6, (Cast { cora, ann, kale, .. }) => {
    (loan, ann_id, spare) = (waiting_loan(ann, kale), member_id(cora, "ann"), log_in("ann"))
    suspended = suspend(cora, ann_id)
    expect suspended.status() == 200 and suspended.json_at("suspended") == "true"
    expect cora.get("/members").body.contains(suspended.body)
    for _ in 0..2 {
      expect ann.get(loan).status() == 401 and borrow(spare, kale, 1).status() == 401
      expect send_login("ann", "ann password").status() == 403
      kill_and_restart()
    }

    expect is_refused(release(cora, kale, ann_id, 1), 409, "suspended")
    expect has_stock(cora, kale, lots: 1, viable: 5)
    expect count(cora, loan, 5).text_at("status") == "accepted"

    expect suspend(cora, ann_id, false).json_at("suspended") == "false"
    expect log_in("ann").get(loan).text_at("status") == "accepted"
    expect ann.get(loan).status() == 401 and spare.get(loan).status() == 401
    expect release(cora, kale, ann_id, 1).status() == 201
  })
}

test "only a higher role suspends or lifts, and gets 200 even if nothing changes" with scenarios {
  with_cast((Cast { head, cora, bo, .. }) => {
    _ = sign_up("di")
    _ = head.put("/members/{member_id(head, "di")}/role", `{"role":"curator"}`)
    for suspended in [false, true, true, false] {
      for (caller, name) in [
        (bo, "ann"),
        (cora, "cora"),
        (cora, "di"),
        (cora, "head"),
        (head, "head"),
      ] {
        expect suspend(caller, member_id(head, name), suspended).status() == 403
      }

      for (caller, name) in [(cora, "ann"), (head, "di")] {
        expect suspend(caller, member_id(head, name), suspended).json_at("suspended")
          == "{suspended}"
      }
    }

    expect suspend(cora, "missing").status() == 404
    expect cora.put("/members/{member_id(head, "bo")}/suspension", `{}`).status() == 400

    // Lifting a suspension that was never made leaves the member signed in.
    expect suspend(cora, member_id(head, "bo"), false).status() == 200
    expect bo.get("/loans").status() == 200
  })
}

test "a request that's under way when its member is suspended changes nothing" with scenarios {
  // The first is refused inside its change. The server drops the slower one before its handler
  // starts, and asks for a retry.
  (delay, refusal) = each((1500ms, 401), (5s, 503))
  with_cast((Cast { cora, ann, kale, .. }) => {
    (loan, ann_id, slow) = (new_loan(ann, kale), member_id(cora, "ann"), ann.with_slow_body(delay))
    _ = add_lot(cora, kale, 9)
    statuses = tasks.map_index(3, i => match i {
      0 => borrow(slow, kale, 1).status()
      1 => bring_back(slow, loan).status()
      else => {
        wait(1s)
        suspend(cora, ann_id).status()
      }
    })

    expect statuses == [refusal, refusal, 200] and borrow(slow, kale, 1).status() == 401
    expect loans_in(cora.get("/loans")) == [loan] and cora.get(loan).text_at("status") == "out"
  })
}

test "a login that races a suspension leaves no token that works" with scenarios {
  with_cast((Cast { cora, .. }) => {
    ann_id = member_id(cora, "ann")
    replies = simulate(only: [], () => tasks.map_index(2, i => {
      if i == 0 { send_login("ann", "ann password") } else { suspend(cora, ann_id) }
    }))

    expect replies[1].status() == 200 and suspend(cora, ann_id, false).status() == 200
    if replies[0].status() == 200 {
      expect as_user("ann").with_login(replies[0]).get("/loans").status() == 401
    } else {
      expect replies[0].status() == 403
    }
  })
}

test "a change of password that races a suspension leaves no token that works" with scenarios {
  with_cast((Cast { cora, ann, .. }) => {
    ann_id = member_id(cora, "ann")
    replies = simulate(only: [], () => tasks.map_index(2, i => {
      if i == 0 {
        change_password(ann, "ann password", "a better one")
      } else {
        suspend(cora, ann_id)
      }
    }))

    expect replies[1].status() == 200 and suspend(cora, ann_id, false).status() == 200
    if replies[0].status() == 200 {
      expect as_user("ann").with_login(replies[0]).get("/loans").status() == 401
    } else {
      expect replies[0].status() == 401 and send_login("ann", "ann password").status() == 200
    }
  })
}
