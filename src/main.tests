// These tests run the real server on a simulated network, disk and clock. Each starts on
// 2027-03-01, just after 09:00 UTC.
import json
import tasks
import time
import server/access_test { Customer }
import server/request_search
import server/scenarios { Reply, TestClient, anonymous, as_user, move_clock, start, wait }
import server/two_worlds
import ./model as plain { Crop, Growing, Model, Outcome, Person, Step, pick }
import ./scenes/helpers/replies {
  all_ids, expires, has_no_tests, has_open_loans, has_stock, ids_in, is_bad_code, is_name_taken,
  is_refused, loans_in, names_in, names_with,
}
import ./scenes/helpers/requests {
  Report, Variety, add_lot, add_variety, ask_for_code, borrow, bring_back, can_log_in,
  change_password, code_for, count, date_of, fresh_password, grow, log_in, member_id, new_loan,
  new_test, record_test, release, rename, reset, reset_json, send_join, send_login, send_variety,
  set_role, sign_up, suspend, void_test, waiting_loan,
}
import ./scenes/helpers/set_up {
  Cast, kill_and_restart, restart_with_head, with_cast, with_two_lots,
}
import ./scenes/helpers/spelling { Spelling }

pub fn with_server(scene: fn()) {
  scenarios.run(main, settings: ["CURATOR_NAME=head", "CURATOR_PASSWORD=head password"], scene)
}

// Runs the scene on a data folder that an older version wrote.
pub fn with_data(saved: [(Str, [u8])], scene: fn()) {
  files = saved.map(((name, bytes)) => ("data/{name}", bytes))
  scenarios.run(main, files: files.map(((path, bytes)) => (path[..], bytes)), scene)
}

test "curators appoint curators, and only the head curator dismisses one" with scenarios {
  with_server(() => {
    (head, ann, bo) = (log_in("head"), sign_up("ann"), sign_up("bo"))
    ann_role = "/members/{member_id(head, "ann")}/role"
    bo_role = "/members/{member_id(head, "bo")}/role"
    expect ann.get("/members").status() == 403
    expect ann.put(ann_role, `{"role":"curator"}`).status() == 403
    expect head.put("/members/missing/role", `{"role":"curator"}`).status() == 404

    expect head.put(ann_role, `{"role":"curator"}`).text_at("role") == "curator"
    expect ann.put(bo_role, `{"role":"head_curator"}`).status() == 400
    expect ann.put(bo_role, `{"role":"curator"}`).status() == 200
    expect send_variety(bo).status() == 201

    expect ann.put(bo_role, `{"role":"member"}`).status() == 403
    expect head.put(bo_role, `{"role":"member"}`).status() == 200
    expect send_variety(bo, Variety { name: "Leek" }).status() == 403
  })
}

test "a curator pages through every member" with scenarios {
  with_server(() => {
    head = log_in("head")
    for name in ["ann", "bo"] { _ = sign_up(name) }
    everyone = ["head", "ann", "bo"].map(name => member_id(head, name))
    expect all_ids(head, "/members", 2).sorted() == everyone.sorted()
  })
}

test "a token lasts 30 days, even if it's in use" with scenarios {
  with_server(() => {
    ann = sign_up("ann")
    move_clock(24h * 30 - 1m)
    expect ann.get("/loans").status() == 200
    move_clock(2m)
    expect ann.get("/loans").status() == 401
  })
}

// The last version without germination tests wrote these files. They have the head curator, Kale
// with lots A and B, and a loan of one packet from B.
const before_germination = embed "../test/before_germination/"

test "data from before germination tests opens with the defaults, and expires as it did"
    with scenarios {
  with_data(before_germination, () => {
    restart_with_head("warden")  // A simulation can't check a password that was really hashed.
    head = log_in("warden")
    shown = head.get("/varieties")
    expect shown.int_at("items.0.min_germination_percent") == 70
    expect shown.int_at("items.0.retest_days") == 365

    kale = "/varieties/{shown.text_at("items.0.id")}"
    [a, b] = ids_in(head.get("{kale}/lots")) else panic("Kale has two lots")
    expect expires(head, a, 900) and expires(head, b, 100)
    expect has_no_tests(head, a) and has_no_tests(head, b)
    expect has_open_loans(head.get("/grow-outs?within=900"), 0, out: 1, waiting: 0)

    expect record_test(head, b, 69).status() == 201
      and borrow(sign_up("ann"), kale, 1).text_at("lot") == a
  })
}

// The last version without voiding wrote these files, in a scene that began as `with_cast`
// does. Kale's lot has a pass dated day 0, and Ann's good return was counted as 0. "Red Kale" and
// "Red  Kale" have no lots. Cora made a code for Ann, and the curator Di made one for Bo and was
// then suspended.
const before_voiding = embed "../test/before_voiding/"

test "a test from before voiding has a lasting id, and can be voided" with scenarios {
  with_data(before_voiding, () => {
    cora = log_in("cora")
    lot = cora.get("/loans").text_at("items.0.lot")
    id = cora.get("/lots/{lot}/tests").text_at("items.0.id")
    kill_and_restart()
    expect expires(cora, lot, 365)
    expect void_test(cora, lot, id).text_at("id") == id and expires(cora, lot, 10)
  })
}

test "a return that an older version counted as 0 can be counted again" with scenarios {
  with_data(before_voiding, () => {
    cora = log_in("cora")
    [loan] = loans_in(cora.get("/loans?status=rejected")) else panic("Ann has one loan")
    expect count(cora, loan, 4).text_at("status") == "accepted"
  })
}

test "twins in older data stay in every list, and each may keep its name or take a free one"
    with scenarios {
  with_data(before_voiding, () => {
    cora = log_in("cora")
    catalog = cora.get("/varieties")
    (ids, names) = (ids_in(catalog), names_in(catalog))
    expect names == ["Kale", "Red  Kale", "Red Kale"]
    expect all_ids(cora, "/varieties", 1) == ids
    expect all_ids(cora, "/grow-outs", 1) == [ids[1], ids[2], ids[0]]
    for at in [1, 2] {
      twin = "/varieties/{ids[at]}"
      amendment = json.object().put("name", names[at]).put("reserve_packets", 6).finish()
      expect cora.patch(twin, amendment).int_at("reserve_packets") == 6
      expect cora.patch(twin, `{"min_plants":30}`).status() == 200
      for name in [names[3 - at][..], "Red   Kale"] {
        expect is_name_taken(rename(cora, twin, name))
      }
    }

    expect rename(cora, "/varieties/{ids[1]}", "Red Russian").status() == 200
    expect is_name_taken(rename(cora, "/varieties/{ids[1]}", names[1]))
  })
}

test "a suspended member is shut out and lent nothing, and their tokens never work again"
    with scenarios {
  with_cast(packets: 6, (Cast { cora, ann, kale, .. }) => {
    (loan, ann_id, spare) = (waiting_loan(ann, kale), member_id(cora, "ann"), log_in("ann"))
    suspended = suspend(cora, ann_id)
    expect suspended.status() == 200 and suspended.json_at("suspended") == "true"
    expect cora.get("/members").body.contains(suspended.body)
    for _ in 0..2 {
      expect ann.get(loan).status() == 401 and borrow(spare, kale, 1).status() == 401
      expect send_login("ann", "ann password").status() == 403
      kill_and_restart()
    }

    expect is_refused(release(cora, kale, ann_id, 1), 409, "suspended")
    expect has_stock(cora, kale, lots: 1, viable: 5)
    expect count(cora, loan, 5).text_at("status") == "accepted"

    expect suspend(cora, ann_id, false).json_at("suspended") == "false"
    expect log_in("ann").get(loan).text_at("status") == "accepted"
    expect ann.get(loan).status() == 401 and spare.get(loan).status() == 401
    expect release(cora, kale, ann_id, 1).status() == 201
  })
}

test "only a higher role suspends or lifts, and gets 200 even if nothing changes" with scenarios {
  with_cast((Cast { head, cora, bo, .. }) => {
    _ = sign_up("di")
    _ = head.put("/members/{member_id(head, "di")}/role", `{"role":"curator"}`)
    for suspended in [false, true, true, false] {
      for (caller, name) in [
        (bo, "ann"),
        (cora, "cora"),
        (cora, "di"),
        (cora, "head"),
        (head, "head"),
      ] {
        expect suspend(caller, member_id(head, name), suspended).status() == 403
      }

      for (caller, name) in [(cora, "ann"), (head, "di")] {
        expect suspend(caller, member_id(head, name), suspended).json_at("suspended")
          == "{suspended}"
      }
    }

    expect suspend(cora, "missing").status() == 404
    expect cora.put("/members/{member_id(head, "bo")}/suspension", `{}`).status() == 400

    // Lifting a suspension that was never made leaves the member signed in.
    expect suspend(cora, member_id(head, "bo"), false).status() == 200
    expect bo.get("/loans").status() == 200
  })
}

test "joining, by JSON or by a form, and logging in show the member too" with scenarios {
  is_form = each(false, true)
  with_server(() => {
    joined = if is_form {
      anonymous().post("/join", "name=ann&password=ann+password", :form)
    } else {
      send_join("ann", "ann password")
    }

    logged_in = send_login("ann", "ann password")
    expect joined.status() == 200 and logged_in.status() == 200
    for reply in [joined, logged_in] {
      expect reply.text_at("name") == "ann" and reply.json_at("suspended") == "false"
      expect as_user("ann").with_login(reply).get("/loans").status() == 200
    }
  })
}

test "a request that's under way when its member is suspended changes nothing" with scenarios {
  // The first is refused inside its change. The server drops the slower one before its handler
  // starts, and asks for a retry.
  (delay, refusal) = each((1500ms, 401), (5s, 503))
  with_cast((Cast { cora, ann, kale, .. }) => {
    (loan, ann_id, slow) = (new_loan(ann, kale), member_id(cora, "ann"), ann.with_slow_body(delay))
    _ = add_lot(cora, kale, 9)
    statuses = tasks.map_index(3, i => match i {
      0 => borrow(slow, kale, 1).status()
      1 => bring_back(slow, loan).status()
      else => {
        wait(1s)
        suspend(cora, ann_id).status()
      }
    })

    expect statuses == [refusal, refusal, 200] and borrow(slow, kale, 1).status() == 401
    expect loans_in(cora.get("/loans")) == [loan] and cora.get(loan).text_at("status") == "out"
  })
}

test "a login that races a suspension leaves no token that works" with scenarios {
  with_cast((Cast { cora, .. }) => {
    ann_id = member_id(cora, "ann")
    replies = simulate(only: [], () => tasks.map_index(2, i => {
      if i == 0 { send_login("ann", "ann password") } else { suspend(cora, ann_id) }
    }))

    expect replies[1].status() == 200 and suspend(cora, ann_id, false).status() == 200
    if replies[0].status() == 200 {
      expect as_user("ann").with_login(replies[0]).get("/loans").status() == 401
    } else {
      expect replies[0].status() == 403
    }
  })
}

test "a new password ends every earlier token, and only it logs the member in" with scenarios {
  with_cast((Cast { ann, bo, .. }) => {
    spare = log_in("ann")
    expect change_password(anonymous(), "ann password", "a better one").status() == 401
    for wrong in ["bo password", ""] {
      expect change_password(ann, wrong, "a better one").status() == 403
    }

    expect change_password(ann, "ann password", "short").status() == 400
    expect ann.post("/password", `{"new_password":"a better one"}`).status() == 400
    expect ann.get("/loans").status() == 200 and spare.get("/loans").status() == 200

    changed = change_password(ann, "ann password", "a better one")
    expect changed.status() == 200 and changed.json_at("suspended") == "false"
    renewed = as_user("ann").with_login(changed)
    for _ in 0..2 {
      expect renewed.get("/loans").status() == 200 and bo.get("/loans").status() == 200
      expect ann.get("/loans").status() == 401 and spare.get("/loans").status() == 401
      expect send_login("ann", "ann password").status() == 401
      expect send_login("ann", "a better one").status() == 200
      kill_and_restart()
    }
  })
}

test "a new password is refused just if joining would refuse it" with scenarios {
  (password, is_allowed) = each(
    ("", false),
    ("🌱".repeat(7), false),
    ("password", false),
    ("kale".repeat(1_024) + "!", false),
    ("🌱🌻".repeat(513), false),
    ("kale 123", true),
    ("kale\u{0}123", true),
    ("kale".repeat(1_024), true),
  )
  with_server(() => {
    joined = send_join("bo", password)
    changed = change_password(sign_up("ann"), "ann password", password)
    expect (joined.status(), changed.status()) == if is_allowed { (200, 200) } else { (400, 400) }
  })
}

test "a member's name can't be their password" with scenarios {
  name = each("gardener", "GARDENER")
  with_server(() => {
    expect anonymous().post("/join", "name=gardener&password={name}", :form).status() == 400
    expect change_password(sign_up("gardener"), "gardener password", name).status() == 400
  })
}

test "joining and changing a password agree on any password, for the same name" (spelling: Spelling)
    with scenarios {
  set_time_limit(5m)
  name = each("gardener", "Jardinière", "Straßenkohl")
  password = spelling.of(name)
  with_server(() => {
    joined = send_join(name, password)
    if joined.status() == 200 {
      expect change_password(as_user("ann").with_login(joined), password, password).status() == 200
    } else {
      member = as_user("ann").with_login(send_join(name, "a good one"))
      expect joined.status() == 400
        and change_password(member, "a good one", password).status() == 400
    }
  })
}

test "a start doesn't undo the head curator's new password" with scenarios {
  with_server(() => {
    expect change_password(log_in("head"), "head password", "a better one").status() == 200
    restart_with_head("head")
    expect send_login("head", "head password").status() == 401
    head = as_user("head").with_login(send_login("head", "a better one"))
    expect names_with(head, "head_curator") == ["head"]
  })
}

test "a thief who races a change of password is left with nothing, unless theirs comes first"
    with scenarios {
  with_server(() => {
    (ann, thief) = (sign_up("ann"), log_in("ann"))
    passwords = ["a better one", "the thief's own"]
    replies = simulate(only: [], () => tasks.map_index(3, i => match i {
      0 => change_password(ann, "ann password", passwords[0])
      1 => change_password(thief, "ann password", passwords[1])
      else => send_login("ann", "ann password")
    }))

    winner = replies.find_where(reply => reply.status() == 200) else panic("one change is saved")
    expect winner < 2 and replies[1 - winner].status() == 401
    expect send_login("ann", passwords[winner]).status() == 200
    expect send_login("ann", passwords[1 - winner]).status() == 401
    for at, reply in replies {
      if reply.status() != 200 { continue }
      expect as_user("ann").with_login(reply).get("/loans").status()
        == if at == winner { 200 } else { 401 }
    }
  })
}

test "a change of password that races a suspension leaves no token that works" with scenarios {
  with_cast((Cast { cora, ann, .. }) => {
    ann_id = member_id(cora, "ann")
    replies = simulate(only: [], () => tasks.map_index(2, i => {
      if i == 0 {
        change_password(ann, "ann password", "a better one")
      } else {
        suspend(cora, ann_id)
      }
    }))

    expect replies[1].status() == 200 and suspend(cora, ann_id, false).status() == 200
    if replies[0].status() == 200 {
      expect as_user("ann").with_login(replies[0]).get("/loans").status() == 401
    } else {
      expect replies[0].status() == 401 and send_login("ann", "ann password").status() == 200
    }
  })
}

test "the head curator can't appoint another, or be dismissed" with scenarios {
  with_cast((Cast { head, cora, .. }) => {
    expect set_role(head, member_id(head, "cora"), "head_curator").status() == 400
    for caller in [head, cora] {
      expect set_role(caller, member_id(head, "head"), "member").status() == 403
    }

    expect names_with(head, "head_curator") == ["head"] and names_with(head, "curator") == ["cora"]
  })
}

test "starting with a name that no account has replaces the head curator" with scenarios {
  with_cast((Cast { head, cora, .. }) => {
    before = cora.get("/members").body
    for name in ["bo", "cora", "HEAD"] {
      restart_with_head(name)
      expect cora.get("/members").body == before
    }

    for name in ["warden", "head"] {
      restart_with_head(name)
      expect names_with(log_in("warden"), "head_curator") == ["warden"]
      expect names_with(cora, "curator") == ["cora"]
      expect names_with(cora, "member") == ["head", "ann", "bo"]
      expect head.get("/members").status() == 403
    }
  })
}

test "a start that can't create its head curator keeps the last one" with scenarios {
  with_cast((Cast { cora, .. }) => {
    before = cora.get("/members").body
    for password in ["CURATOR_PASSWORD=short", "CURATOR_PASSWORD="] {
      start(["CURATOR_NAME=warden", password])
      expect cora.get("/members").body == before
    }

    start(["CURATOR_NAME="])
    expect cora.get("/members").body == before
    restart_with_head("warden")
    expect names_with(cora, "head_curator") == ["warden"]
  })
}

test "whatever fails as a head curator is replaced, there's just one" with scenarios {
  set_time_limit(5m)
  with_cast((Cast { cora, .. }) => {
    simulate(() => restart_with_head("warden"))
    restart_with_head("head")
    has_warden = cora.get("/members").contains("warden")
    expect names_with(cora, "head_curator") == [if has_warden { "warden" } else { "head" }]
  })
}

type Name = head | cora | ann | warden | keeper

type AccountStep =
  | give_role(by: Name, to: Name, role: Role)
  | suspend(by: Name, member: Name, suspended: Bool)
  | join(Name)
  | start_with(Name)

test "the only head curator is always the last whom a start created" (steps: List<AccountStep>)
    with scenarios {
  set_time_limit(5m)
  with_cast(_ => {
    var taken: List<Name> = [:head, :cora, :ann], head = Name.head
    for step in steps {
      match step {
        :give_role(by, to, role) => if taken.has(to) and client_of(by) is some(caller) {
          _ = set_role(caller, member_id(log_in(head.name), to.name), role.name)
        }
        :suspend(by, member, suspended) => if taken.has(member) and client_of(by) is some(caller) {
          _ = suspend(caller, member_id(log_in(head.name), member.name), suspended)
        }
        :join(name) => if not taken.has(name) {
          _ = sign_up(name.name)
          taken.push(name)
        }
        :start_with(name) => {
          curators = names_with(log_in(head.name), "curator")
          restart_with_head(name.name)
          if not taken.has(name) {
            head = name
            taken.push(name)
          }

          expect names_with(log_in(head.name), "curator") == curators
        }
      }

      expect names_with(log_in(head.name), "head_curator") == [head.name]
    }
  })
}

// Returns none if they can't log in.
fn client_of(name: Name) -> TestClient? {
  reply = send_login(name.name, "{name.name} password")
  if reply.status() == 200 { as_user(name.name).with_login(reply) } else { none }
}

test "a curator makes a code for a lower role, which shuts nobody out" with scenarios {
  with_cast((Cast { head, cora, ann, bo, .. }) => {
    _ = sign_up("di")
    _ = set_role(head, member_id(head, "di"), "curator")
    expect ask_for_code(bo, member_id(head, "ann")).status() == 403
    expect ask_for_code(anonymous(), member_id(head, "ann")).status() == 401
    expect ask_for_code(cora, "missing").status() == 404
    for (caller, name) in [(cora, "cora"), (cora, "di"), (cora, "head"), (head, "head")] {
      expect is_refused(ask_for_code(caller, member_id(head, name)), 403, "outranked")
    }

    for (caller, name) in [(cora, "ann"), (head, "ann"), (head, "cora")] {
      made = ask_for_code(caller, member_id(head, name))
      expect made.status() == 201 and made.text_at("code").size == 32
    }

    expect ann.get("/loans").status() == 200 and send_login("ann", "ann password").status() == 200
  })
}

test "a code is shown once, and is never stored" with scenarios {
  with_cast((Cast { cora, .. }) => {
    (repeater, ann_id) = (cora.with_header("idempotency-key", "once"), member_id(cora, "ann"))
    made = ask_for_code(repeater, ann_id)
    expect made.header("cache-control").contains("no-store")
    expect is_refused(ask_for_code(repeater, ann_id), 409, "already_done")
    expect scenarios.count_writes_containing(made.text_at("code")) == 0
  })
}

test "a member who resets their password keeps their loan, and loses their old tokens"
    with scenarios {
  with_cast((Cast { cora, ann, bo, kale, .. }) => {
    (loan, code) = (new_loan(ann, kale), code_for(cora, "ann"))
    spare = log_in("ann")
    expect ann.get(loan).status() == 200 and spare.get(loan).status() == 200

    reply = reset("ANN", code)
    expect reply.status() == 200 and reply.text_at("id") == member_id(cora, "ann")
    expect reply.json_at("suspended") == "false"
    expect ann.get(loan).status() == 401 and spare.get(loan).status() == 401
    expect send_login("ann", "ann password").status() == 401
    login = send_login("ann", fresh_password)
    expect login.body.replace(login.text_at("token"), reply.text_at("token")) == reply.body

    returned = bring_back(as_user("ann").with_login(reply), loan)
    expect returned.text_at("status") == "awaiting_count" and bo.get("/loans").status() == 200
  })
}

test "a code works once, even if eight resets race" with scenarios {
  set_time_limit(5m)
  with_cast((Cast { cora, .. }) => {
    first = code_for(cora, "ann")
    ann = as_user("ann").with_login(reset("ann", first))
    expect is_bad_code(reset("ann", first, "yet another password"))
    expect can_log_in("ann", fresh_password) and ann.get("/loans").status() == 200

    code = code_for(cora, "ann")
    replies =
      simulate(only: [], () => tasks.map_index(8, i => reset("ann", code, "racing bean {i}")))
    expect replies.count(reply => reply.status() == 200) == 1
    for i, reply in replies {
      expect reply.status() == 200 or is_bad_code(reply)
      expect can_log_in("ann", "racing bean {i}") == (reply.status() == 200)
    }
  })
}

// This is short enough to be tried in many more orders.
test "of two resets that race, just one works" with scenarios {
  with_server(() => {
    _ = sign_up("ann")
    code = code_for(log_in("head"), "ann")
    replies = simulate(only: [], () => tasks.map_index(2, _ => reset("ann", code)))
    expect replies.count(reply => reply.status() == 200) == 1 and replies.any(is_bad_code)
  })
}

test "a wrong name or code always gets the same reply, and spoils nothing" with scenarios {
  with_cast((Cast { cora, .. }) => {
    code = code_for(cora, "ann")
    refusal = reset("bo", code)
    expect is_bad_code(refusal)
    _ = code_for(cora, "bo")
    for password in [fresh_password, "short"] {
      for name in ["bo", "nobody", "", "ann\u{0}", "n".repeat(60_000)] {
        expect reset(name, code, password).body == refusal.body
      }

      for guess in ["wrong", "", "{code}0", "\u{0}", "c".repeat(60_000)] {
        expect reset("ann", guess, password).body == refusal.body
      }
    }

    expect can_log_in("ann", "ann password") and can_log_in("bo", "bo password")
    expect reset("ann", code).status() == 200
  })
}

test "an account's newest code outlasts a restart, and no code is logged or listed" with scenarios {
  with_cast((Cast { cora, .. }) => {
    since = scenarios.checkpoint()
    (first, second, bos) = (code_for(cora, "ann"), code_for(cora, "ann"), code_for(cora, "bo"))
    listed = cora.get("/members")
    kill_and_restart()
    expect is_bad_code(reset("ann", first)) and reset("ann", second, "short").status() == 400
    expect anonymous().post("/reset", "\{\"code\":\"{second}\",\"name\":").status() == 400
    expect reset("ann", second).status() == 200 and reset("bo", bos).status() == 200
    expect since.was_logged("/reset")
    for code in [first, second, bos] {
      expect since.places_reached(code).is_empty() and not listed.contains(code)
      expect scenarios.count_writes_containing(code) == 0
    }
  })
}

test "a code is no good from the very second that it expires" with scenarios {
  with_cast(_ => {
    set_clock("2027-01-06T11:30:00.400Z")
    cora = log_in("cora")  // Her first token is from a later day.
    [anns, bos] = ["ann", "bo"].map(name => ask_for_code(cora, member_id(cora, name))) else return
    for made in [anns, bos] { expect made.text_at("expires_at") == "2027-01-07T11:30:00Z" }

    set_clock("2027-01-07T11:29:59Z")
    expect reset("ann", anns.text_at("code")).status() == 200
    set_clock("2027-01-07T11:30:00Z")
    expect is_bad_code(reset("bo", bos.text_at("code"))) and can_log_in("bo", "bo password")
  })
}

// `move_clock` drops any fraction of a millisecond, which could leave the clock just short.
fn set_clock(to: Str) {
  moment = time.parse(to) else panic("that's a time")
  move_clock(moment - Clock.now().round_down(1ms))
  expect moment <= Clock.now() < moment + 1ms
}

test "a change of password ends the member's code, unless it's refused" with scenarios {
  with_cast((Cast { cora, ann, bo, .. }) => {
    (anns, bos) = (code_for(cora, "ann"), code_for(cora, "bo"))
    expect change_password(ann, "ann password", "a better one").status() == 200
    expect is_bad_code(reset("ann", anns)) and can_log_in("ann", "a better one")
    expect change_password(bo, "a wrong one", "a better one").status() == 403
    expect reset("bo", bos).status() == 200
  })
}

test "a code that was made with a stolen token ends with the curator's password" with scenarios {
  with_cast((Cast { head, cora, .. }) => {
    (anns, bos) = (code_for(cora, "ann"), code_for(head, "bo"))
    renewed = as_user("cora").with_login(change_password(cora, "cora password", "a better one"))
    kill_and_restart()
    expect is_bad_code(reset("ann", anns)) and can_log_in("ann", "ann password")
    expect reset("bo", bos).status() == 200
    expect reset("ann", code_for(renewed, "ann")).status() == 200
  })
}

// What may happen after Cora has made a code for Ann.
table Event                 | ends_code: Bool {
  new_password              | true
  same_password             | true
  given_back                | true
  suspended_for_a_while     | true
  logged_out                | false
  wrong_old_password        | false
  weak_new_password         | false
  offered_a_code            | false
  lifted_unsuspended        | false
  dismissed_for_a_while     | false
  ann_suspended_for_a_while | false
  restarted                 | false
}

// Cora is a curator again afterward, with her usual password.
fn Event.happen(self, head: TestClient) {
  (cora, cora_id, usual) = (log_in("cora"), member_id(head, "cora"), "cora password")
  match self {
    :new_password => {
      renewed = as_user("cora").with_login(change_password(cora, usual, "a better one"))
      expect change_password(renewed, "a better one", usual).status() == 200
    }
    :same_password => expect change_password(cora, usual, usual).status() == 200
    :given_back => expect reset("cora", code_for(head, "cora"), usual).status() == 200
    :suspended_for_a_while => for it in [true, false] { _ = suspend(head, cora_id, it) }
    :logged_out => expect cora.post("/logout", "").status() == 204
    :wrong_old_password => expect change_password(cora, "a wrong one", usual).status() == 403
    :weak_new_password => expect change_password(cora, usual, "short").status() == 400
    :offered_a_code => _ = code_for(head, "cora")
    :lifted_unsuspended => _ = suspend(head, cora_id, false)
    :dismissed_for_a_while => for role in ["member", "curator"] {
      _ = set_role(head, cora_id, role)
    }
    :ann_suspended_for_a_while => for it in [true, false] {
      _ = suspend(head, member_id(head, "ann"), it)
    }
    :restarted => kill_and_restart()
  }
}

test "a curator's codes end just if they get a new password or are suspended" with scenarios {
  set_time_limit(5m)
  events = [each(Event.all), each(Event.all)]
  with_cast((Cast { head, cora, .. }) => {
    _ = sign_up("di")
    (anns, dis, _) = (code_for(cora, "ann"), code_for(cora, "di"), code_for(cora, "bo"))
    bos = code_for(head, "bo")
    for event in events { event.happen(head) }
    for reply in [reset("ann", anns), reset("di", dis)] {
      expect if events.any(event => event.ends_code) {
        is_bad_code(reply)
      } else {
        reply.status() == 200
      }
    }

    expect reset("bo", bos).status() == 200
    expect reset("ann", code_for(log_in("cora"), "ann")).status() == 200
  })
}

test "a code that races its maker's new password or suspension doesn't outlast it" with scenarios {
  set_time_limit(5m)
  event = each(Event.same_password, Event.given_back, Event.suspended_for_a_while)
  with_cast((Cast { head, cora, .. }) => {
    ann_id = member_id(head, "ann")
    replies = simulate(only: [], () => tasks.map_index(2, i => {
      if i == 0 { return some(ask_for_code(cora, ann_id)) }
      event.happen(head)
      none
    }))

    made = replies[0] else panic("the first task asks")
    expect made.status() == 401 or is_bad_code(reset("ann", made.text_at("code")))
  })
}

test "codes from older data end with their maker's password or suspension too" with scenarios {
  is_changed = each(false, true)
  (by_cora, by_di) = ("a59b933d6872461efdb2850edbd9bc45", "bf49f8234eea0694be9de842122279b1")
  with_data(before_voiding, () => {
    cora = log_in("cora")
    expect suspend(log_in("head"), member_id(cora, "di"), false).status() == 200
    expect is_bad_code(reset("bo", by_di))
    if is_changed { _ = change_password(cora, "cora password", "a better one") }
    expect reset("ann", by_cora).status() == if is_changed { 403 } else { 200 }
  })
}

test "a bad password or a missing field leaves the code usable" with scenarios {
  with_cast((Cast { cora, .. }) => {
    (marigold, code) = (sign_up("marigold"), code_for(cora, "marigold"))
    for bad in ["short", "Marigold"] { expect reset("marigold", code, bad).status() == 400 }
    fields = [`"name":"marigold"`, "\"code\":\"{code}\"", `"new_password":"a fresh password"`]
    for missing in fields {
      sent = fields.filter(field => field != missing).join(",")
      expect anonymous().post("/reset", "\{{sent}}").status() == 400
    }

    expect marigold.get("/loans").status() == 200 and reset("marigold", code).status() == 200
  })
}

test "a curator who resets their password is still a curator" with scenarios {
  with_cast((Cast { head, .. }) => {
    cora = as_user("cora").with_login(reset("cora", code_for(head, "cora")))
    expect names_with(cora, "curator") == ["cora"]
  })
}

test "a code is no good while its member is suspended, or its maker couldn't make it"
    with scenarios {
  with_cast((Cast { head, cora, .. }) => {
    (code, ann_id, cora_id) =
      (code_for(cora, "ann"), member_id(head, "ann"), member_id(head, "cora"))
    _ = suspend(head, ann_id)
    expect is_bad_code(reset("ann", code))
    _ = suspend(head, ann_id, false)

    for (id, role, usual) in [(ann_id, "curator", "member"), (cora_id, "member", "curator")] {
      _ = set_role(head, id, role)
      expect is_bad_code(reset("ann", code))
      _ = set_role(head, id, usual)
    }

    expect can_log_in("ann", "ann password") and reset("ann", code).status() == 200

    // A head curator who has been replaced can't come back as a curator.
    coras = code_for(head, "cora")
    restart_with_head("warden")
    expect is_bad_code(reset("cora", coras))
  })
}

test "a reset takes a name as a login does, and a password as joining does" (spelling: Spelling)
    with scenarios {
  set_time_limit(5m)
  name = each("gardener", "Jardinière", "Straßenkohl", "ann@example.com")
  typed = spelling.of(name)
  var is_allowed = false
  with_server(() => { is_allowed = send_join(name, typed).status() == 200 })
  with_server(() => {
    (head, id) = (log_in("head"), send_join(name, "a good one").text_at("id"))
    login = json.object().put("name", typed).put("password", "a good one").finish()
    logged_in = anonymous().post("/login", login)
    is_theirs = logged_in.status() == 200 and logged_in.text_at("id") == id
    expect reset(typed, ask_for_code(head, id).text_at("code")).status()
      == if is_theirs { 200 } else { 403 }
    expect reset(name, ask_for_code(head, id).text_at("code"), typed).status()
      == if is_allowed { 200 } else { 400 }
  })
}

test "a member who has tried many wrong passwords still gets a token by a reset" with scenarios {
  with_cast((Cast { cora, .. }) => {
    for guess in 0..40 { expect send_login("ann", "guess {guess}").status() == 401 }
    reply = reset("ann", code_for(cora, "ann"))
    expect reply.status() == 200 and has_token(reply)
  })
}

fn has_token(reply: Reply) -> Bool { reply.body.contains(`"token":`) }

// Sends the reset a second after so many wrong logins for Ann were sent at once.
fn reset_amid_guesses(client: TestClient, code: Str, guesses: Int) -> Reply {
  replies = tasks.map_index(guesses + 1, guesses + 1, i => {
    if i > 0 { return send_login("ann", "guess {i}") }
    wait(1s)
    client.post("/reset", reset_json("ann", code))
  })

  replies[0]
}

test "a reset gets 200 just after too many wrong logins" with scenarios {
  with_cast((Cast { cora, ann, .. }) => {
    code = code_for(cora, "ann")
    reply = reset_amid_guesses(anonymous(), code, 60)
    expect reply.status() == 200 and reply.text_at("id") == member_id(cora, "ann")
    expect not has_token(reply)
    expect ann.get("/loans").status() == 401 and is_bad_code(reset("ann", code))

    wait(1h)
    expect can_log_in("ann", fresh_password) and send_login("ann", "ann password").status() == 401
  })
}

type Obstacle = guesses(Int) | header(Text, Text) | slow_disk(Duration)

test "whatever is in its way, a reset gets 200 just if it has changed anything" with scenarios {
  set_time_limit(5m)
  obstacle = each(
    Obstacle.guesses(10),
    Obstacle.guesses(30),
    Obstacle.guesses(31),
    Obstacle.guesses(200),
    Obstacle.header("idempotency-key", "used"),
    Obstacle.header("idempotency-key", "k".repeat(2_000)),
    Obstacle.header("authorization", "Bearer nonsense"),
    Obstacle.header("origin", "https://elsewhere.example"),
    Obstacle.slow_disk(10s),
    Obstacle.slow_disk(25s),
    Obstacle.slow_disk(70s),
  )
  with_cast((Cast { cora, ann, .. }) => {
    (code, patient) = (code_for(cora, "ann"), anonymous().with_timeout(1h))
    _ = patient.with_header("idempotency-key", "used")
      .post("/login", "name=ann&password=ann+password", :form)
    reply = match obstacle {
      :guesses(guesses) => reset_amid_guesses(patient, code, guesses)
      :header(name, value) =>
        patient.with_header(name, value).post("/reset", reset_json("ann", code))
      :slow_disk(delay) => {
        scenarios.set_disk_fault(:slow(delay))
        slow = patient.post("/reset", reset_json("ann", code))
        scenarios.set_disk_fault(:ok)
        slow
      }
    }

    wait(1h)
    has_worked = reply.status() == 200
    if has_worked and has_token(reply) {
      expect as_user("ann").with_login(reply).get("/loans").status() == 200
    }

    expect can_log_in("ann", fresh_password) == has_worked
    expect ann.get("/loans").status() == if has_worked { 401 } else { 200 }
    expect reset("ann", code).status() == if has_worked { 403 } else { 200 }
  })
}

test "an idempotency key doesn't make a code work twice, or stop the next one" with scenarios {
  with_cast((Cast { cora, .. }) => {
    repeater = anonymous().with_header("idempotency-key", "once")
    for _ in 0..2 {
      body = reset_json("ann", code_for(cora, "ann"))
      expect repeater.post("/reset", body).status() == 200
      expect is_bad_code(repeater.post("/reset", body))
    }
  })
}

test "of a reset and a change of password that race, just one works" with scenarios {
  with_cast((Cast { cora, ann, .. }) => {
    code = code_for(cora, "ann")
    replies = simulate(only: [], () => tasks.map_index(2, i => {
      if i == 0 { reset("ann", code) } else { change_password(ann, "ann password", "a better one") }
    }))

    was_reset = replies[0].status() == 200
    if was_reset {
      // The reset ends both the token and the old password, and either may be found out first.
      expect replies[1].status() == 401 or is_refused(replies[1], 403, "bad_password")
    } else {
      expect is_bad_code(replies[0]) and replies[1].status() == 200
    }

    expect can_log_in("ann", fresh_password) == was_reset
    expect can_log_in("ann", "a better one") == not was_reset
  })
}

test "a reset that races a suspension leaves no token that works" with scenarios {
  with_cast((Cast { cora, .. }) => {
    (code, ann_id) = (code_for(cora, "ann"), member_id(cora, "ann"))
    replies = simulate(only: [], () => tasks.map_index(2, i => {
      if i == 0 { reset("ann", code) } else { suspend(cora, ann_id) }
    }))

    expect replies[1].status() == 200 and suspend(cora, ann_id, false).status() == 200
    expect can_log_in("ann", fresh_password) == (replies[0].status() == 200)
    if replies[0].status() != 200 {
      expect is_bad_code(replies[0])
    } else if has_token(replies[0]) {
      expect as_user("ann").with_login(replies[0]).get("/loans").status() == 401
    } else {
      // The suspension came between the new password and its login.
      expect replies[0].json_at("suspended") == "true"
    }
  })
}

test "whatever fails, a code is spent just if the password and the old tokens have gone"
    with scenarios {
  set_time_limit(5m)
  with_cast((Cast { cora, ann, .. }) => {
    code = code_for(cora, "ann")
    reply = simulate(() => reset("ann", code))
    was_saved = can_log_in("ann", fresh_password)
    if reply.end is :status(200) {
      expect was_saved
      if has_token(reply) {
        expect as_user("ann").with_login(reply).get("/loans").status() == 200
      }
    }

    expect can_log_in("ann", "ann password") == not was_saved
    expect ann.get("/loans").status() == if was_saved { 401 } else { 200 }
    expect reset("ann", code, "yet another password").status() == if was_saved { 403 } else { 200 }
  })
}

test "an account from before reset codes can be given back" with scenarios {
  with_data(before_germination, () => {
    restart_with_head("warden")
    expect reset("head", code_for(log_in("warden"), "head")).status() == 200
  })
}

// This runs many times, each with a crash, a power loss, a full disk or a failed sync at another
// step.
test "whatever fails, what was acknowledged is kept, and a retry does nothing twice"
    with scenarios {
  set_time_limit(5m)
  with_cast(packets: 9, (Cast { head, ann, kale, .. }) => {
    loan = new_loan(ann, kale)
    replies = simulate(() => tasks.map_index(3, i => borrow_or_return(ann, kale, loan, i)))
    saved = ann.get("/loans")
    for reply in replies {
      if reply.end is :status(200 | 201) { expect saved.body.contains(reply.body) }
    }

    expect tasks.map_index(3, i => borrow_or_return(ann, kale, loan, i).status()) == [200, 201, 201]
    expect ann.get("/loans").int_at("items.size") == 3
    expect ann.get(kale).int_at("viable_packets") == 8 - 2
    expect count(head, loan, 4).status() == 200
    expect ann.get(kale).int_at("viable_packets") == 8 + 4 - 2
  })
}

test "whatever fails, a count and its lot are saved together, and just once" with scenarios {
  set_time_limit(5m)
  with_cast(packets: 9, (Cast { head, ann, kale, .. }) => {
    loan = new_loan(ann, kale)
    _ = bring_back(ann, loan)
    repeater = head.with_header("idempotency-key", "once")
    reply = simulate(() => count(repeater, loan, 3))
    saved = ann.get(loan)
    if reply.end is :status(200) { expect saved.body == reply.body }
    if saved.text_at("status") == "awaiting_count" {
      expect has_stock(ann, kale, lots: 1, viable: 8)
    }

    expect count(repeater, loan, 3).text_at("status") == "accepted"
    expect has_stock(ann, kale, lots: 2, viable: 11)
  })
}

test "whatever fails, a test and its effect on the lot are saved together, and just once"
    with scenarios {
  set_time_limit(5m)
  with_two_lots((Cast { cora, ann, .. }, a, _) => {
    repeater = cora.with_header("idempotency-key", "once")
    reply = simulate(() => record_test(repeater, a, 69))
    if reply.end is :status(201) { expect not has_no_tests(ann, a) }
    expect expires(ann, a, if has_no_tests(ann, a) { 900 } else { 0 })

    retried = record_test(repeater, a, 69)
    expect ann.get("/lots/{a}/tests").json_at("items") == "[{retried.body}]" and expires(ann, a, 0)
  })
}

test "whatever fails, a voiding and its effect on the lot are saved together" with scenarios {
  set_time_limit(5m)
  with_cast((Cast { cora, ann, lot, .. }) => {
    (repeater, id) = (cora.with_header("idempotency-key", "once"), new_test(cora, lot, 9))
    reply = simulate(() => void_test(repeater, lot, id))
    is_void = ann.get("/lots/{lot}/tests").contains("voided")
    if reply.end is :status(200) { expect is_void }
    expect expires(ann, lot, if is_void { 10 } else { 365 })
    expect void_test(repeater, lot, id).status() == 200 and expires(ann, lot, 10)
  })
}

fn borrow_or_return(member: TestClient, variety: Str, loan: Str, i: Int) -> Reply {
  client = member.with_header("idempotency-key", "key-{i}")
  if i == 0 { bring_back(client, loan) } else { borrow(client, variety, 1) }
}

// The server's side of a comparison with the model. Each list is in the model's order.
data Library {
  clients: List<TestClient>,
  members: List<Text>,
  varieties: List<Text>,
  lots: List<Text> = [],
  tests: List<Text> = [],
  loans: List<Text> = [],
  codes: List<Text> = [],
}

fn open_library() -> Library {
  (ann, bo, head) = (sign_up("ann"), sign_up("bo"), log_in("head"))
  varieties = Crop.all.map(crop => {
    add_variety(head, Variety {
      name: crop.name,
      viable_days: 10,
      reserve_packets: 3,
      retest_days: 8,
    })
  })

  members = Person.all.map(person => member_id(head, person.name))
  Library { clients: [ann, bo, head], members, varieties }
}

fn Library.client(self, person: Person) -> TestClient { @clients[Int(person)] }

fn Library.loan_path(self, back: Int) -> Text { "/loans/{@loans[pick(back, @loans.size)]}" }

fn Library.amend(self, crop: Crop, fields: Str) -> Outcome {
  refusal_in(@client(:head).patch(@varieties[Int(crop)], "\{{fields}}"), 200) else :done
}

// A member whose suspension is lifted has to log in again.
fn Library.set_suspension(edit self, model: Model, member: Person, suspended: Bool) -> Reply {
  reply = suspend(@client(:head), @members[Int(member)], suspended)
  if model.suspended.has(member) and not suspended {
    expect @client(member).get("/loans").status() == 401
    @clients[Int(member)] = log_in(member.name)
  }

  reply
}

// If the reply has a new token for them, their old one has ended, and otherwise it hasn't.
fn Library.renew(edit self, model: Model, person: Person, reply: Reply) {
  has_ended = reply.status() == 200 or model.suspended.has(person)
  expect @client(person).get("/loans").status() == if has_ended { 401 } else { 200 }
  if reply.status() == 200 {
    @clients[Int(person)] = as_user(person.name).with_login(reply)
  }
}

// A record that's short misses its minimum by as little as it can.
fn report_json(model: Model, loan: plain.Loan, growing: Growing) -> Text {
  standards = model.standards_of(model.lots[loan.lot].crop)
  plants = match growing.plants {
    :enough => "{standards.plants}"
    :short => "{standards.plants - 1}"
    :missing => "null"
  }

  meters = match growing.isolation {
    :enough => "{standards.meters}"
    :short => "{standards.meters - 1}.99"
    :missing => "null"
  }

  harvested_on = date_of(model.day_of(growing.harvest, loan))
  "\{\"packets\":{growing.packets},\"harvested_on\":\"{harvested_on}\",\"plants\":{plants},\"isolation_meters\":{meters}}"
}

fn expect_recorded(returned: Reply, report: Str, day: Int) {
  (sent, kept) = (json.parse(report), json.parse(returned.json_at("returned.report")))
  expect returned.text_at("returned.on") == date_of(day)
  expect kept.at("harvested_on").text() == sent.at("harvested_on").text()
  for field in ["packets", "plants", "isolation_meters"] {
    expect kept.at(field).opt_float() == sent.at(field).opt_float()
  }
}

// Returns none if the request worked, and then expects it to have had this status.
fn refusal_in(reply: Reply, success: Int) -> Outcome? {
  if reply.status() >= 400 { return :refused(reply.status(), reply.text_at("error")) }
  expect reply.status() == success
  none
}

// Each of these three reads the reply to a step that worked, and keeps the id of anything new.
fn Library.read_test(edit self, recorded: Reply) -> Outcome {
  @tests.push(recorded.text_at("id"))
  :tested(recorded.json_at("passed") == "true")
}

fn Library.read_loan(edit self, lent: Reply) -> Outcome {
  @loans.push(lent.text_at("id"))
  :lent(@lots.find(lent.text_at("lot")) else panic("an unknown lot was lent"))
}

fn Library.read_verdict(edit self, loan: Reply) -> Outcome {
  if loan.text_at("status") == "awaiting_count" { return :awaiting_count }
  if loan.text_at("status") == "accepted" {
    @lots.push(loan.text_at("returned.new_lot"))
    return :accepted
  }

  reasons = loan.int_at("returned.reasons.size")
  :rejected(List.filled_by(reasons, at => loan.text_at("returned.reasons.{at}.code")))
}

// Takes the step on the server. `model` is as it was before the step.
fn Library.apply(edit self, model: Model, step: Step) -> Outcome {
  head = @client(:head)
  match step {
    :bring_in(crop, packets, age) => {
      @lots.push(add_lot(head, @varieties[Int(crop)], packets, model.today - age))
      :done
    }
    :write_off(back, packets) => {
      lost = json.object().put("packets", packets).finish()
      reply = head.post("/lots/{@lots[pick(back, @lots.size)]}/write-offs", lost)
      refusal_in(reply, 200) else :done
    }
    :sow(by, back, sprouted, days_ago) => {
      lot = @lots[pick(back, @lots.size)]
      reply = record_test(@client(by), lot, sprouted, 10, model.today - days_ago)
      refusal_in(reply, 201) else @read_test(reply)
    }
    :void(by, back) => {
      at = pick(back, @tests.size)
      reply = void_test(@client(by), @lots[model.tested_lots[at]], @tests[at])
      refusal_in(reply, 200) else :voided
    }
    :void_under_another_lot(back) => {
      at = pick(back, @tests.size)
      reply = void_test(head, @lots[(model.tested_lots[at] + 1) % @lots.size], @tests[at])
      refusal_in(reply, 200) else :voided
    }
    :borrow(by, crop, packets) => {
      reply = borrow(@client(by), @varieties[Int(crop)], packets)
      refusal_in(reply, 201) else @read_loan(reply)
    }
    :release(to, crop, packets) => {
      reply = release(head, @varieties[Int(crop)], @members[Int(to)], packets)
      refusal_in(reply, 201) else @read_loan(reply)
    }
    :bring_back(back, growing) => {
      loan = model.loans[pick(back, @loans.size)]
      report = report_json(model, loan, growing)
      reply = @client(loan.borrower).post("{@loan_path(back)}/return", report)
      if refusal_in(reply, 200) is some(refusal) { return refusal }
      expect_recorded(reply, report, model.today)
      @read_verdict(reply)
    }
    :bring_back_for_another(back) => {
      reply = bring_back(@client(model.sender(step)), @loan_path(back))
      refusal_in(reply, 200) else @read_verdict(reply)
    }
    :count(by, back, packets) => {
      reply = count(@client(by), @loan_path(back), packets)
      if refusal_in(reply, 200) is some(refusal) { return refusal }
      expect reply.int_at("returned.count.packets") == packets
      expect reply.text_at("returned.count.on") == date_of(model.today)
      @read_verdict(reply)
    }
    :set_suspension(member, suspended) =>
      refusal_in(@set_suspension(model, member, suspended), 200) else :done
    :make_code(by, to) => {
      reply = ask_for_code(@client(by), @members[Int(to)])
      if refusal_in(reply, 201) is some(refusal) { return refusal }
      @codes.push(reply.text_at("code"))
      :done
    }
    :reset(member, back) => {
      reply = reset(member.name, @codes[pick(back, @codes.size)], "{member.name} password")
      @renew(model, member, reply)
      refusal_in(reply, 200) else :given_back
    }
    :change_password(member) => {
      password = "{member.name} password"
      reply = change_password(@client(member), password, password)
      @renew(model, member, reply)
      refusal_in(reply, 200) else :done
    }
    :set_reserve(crop, packets) => @amend(crop, "\"reserve_packets\":{packets}")
    :set_viability(crop, days) => @amend(crop, "\"viable_days\":{days}")
    :set_minimums(crop, plants, meters) =>
      @amend(crop, "\"min_plants\":{plants},\"min_isolation_meters\":{meters}")
    :set_germination(crop, minimum, days) =>
      @amend(crop, "\"min_germination_percent\":{minimum * 10},\"retest_days\":{days}")
    :pass_days(days) => {
      move_clock(24h * days)
      for at, person in Person.all {  // A session lasts 30 days.
        if not model.suspended.has(person) { @clients[at] = log_in(person.name) }
      }

      :done
    }
    :restart => {
      kill_and_restart()
      :done
    }
  }
}

fn Library.expect_stock(self, model: Model) {
  shown = @client(if model.suspended.has(:ann) { :head } else { :ann }).get("/varieties")
  for at, crop in Crop.all {
    viable = model.viable(crop, model.today)
    left = model.lots.sum(lot => if lot.crop == crop { lot.left } else { 0 })
    expect shown.int_at("items.{at}.viable_packets") == viable
    expect shown.int_at("items.{at}.expired_packets") == left - viable
    expect shown.text_at("items.{at}.lost_on") == date_of(model.lost_on(crop))
    expect json.parse(shown.json_at("items.{at}")).at("short_on").opt_text()
      == model.short_on(crop).map(day => date_of(day))
  }
}

fn Library.expect_grow_outs(self, model: Model, days: Int) {
  shown = @client(:head).get("/grow-outs?within={days}")
  expect names_in(shown) == model.grow_outs(days).map(crop => copy crop.name)
  for at, crop in model.grow_outs(days) {
    expect has_open_loans(
      shown,
      at,
      model.loans_with(crop, "out"),
      model.loans_with(crop, "awaiting_count"),
    )
  }
}

fn Library.expect_lots(self, model: Model) {
  for crop in Crop.all {
    var ids = List<Text>()
    for at, lot in model.lots {
      if lot.crop == crop { ids.push(@lots[at]) }
    }

    expect all_ids(@client(:bo), "{@varieties[Int(crop)]}/lots", 3) == ids
  }

  for at, lot in model.lots {
    lineage = @client(:bo).get("/lots/{@lots[at]}/lineage")
    lent = model.loans.sum(loan => if loan.lot == at { loan.packets } else { 0 })
    expect "/varieties/{lineage.text_at("items.0.variety")}" == @varieties[Int(lot.crop)]
    expect lineage.int_at("items.0.packets_received") == lot.left + lent + lot.written_off
    expect lineage.int_at("items.0.packets_left") == lot.left
    expect lineage.int_at("items.0.packets_lent") == lent
    expect lineage.int_at("items.0.packets_written_off") == lot.written_off
    expect lineage.text_at("items.0.harvested_on") == date_of(lot.harvested)
    expect lineage.json_at("items.0.is_viable") == "{model.sprouts(lot, model.today)}"
    expect lineage.text_at("items.0.expires_on") == date_of(model.expiry(lot))

    tests = @client(:bo).get("/lots/{@lots[at]}/tests?limit=200")
    expect tests.int_at("items.size") == lot.sowings.size
    for place, sowing in lot.tests() {
      expect tests.text_at("items.{place}.tested_on") == date_of(sowing.day)
      expect tests.int_at("items.{place}.sprouted") == sowing.sprouted
      expect tests.json_at("items.{place}.passed") == "{sowing.passed}"
      expect tests.text_at("items.{place}.id") == @tests[sowing.number]
      expect json.parse(tests.json_at("items.{place}")).at("voided").at("on").opt_text()
        == sowing.voided_on.map(day => date_of(day))
    }

    var ancestors: List<Text> = [@lots[at]], oldest = at
    while model.lots[oldest].parent is some(parent) {
      ancestors.push(@lots[parent])
      oldest = parent
    }

    expect ids_in(lineage) == ancestors
    expect all_ids(@client(:bo), "/lots/{@lots[at]}/lineage", 1) == ancestors
  }
}

fn Library.expect_loans(self, model: Model) {
  for person in Person.all {
    var visible = List<Text>()
    for at, loan in reverse model.loans {
      if person is :head or loan.borrower == person { visible.push(@loans[at]) }
    }

    expect ids_in(@client(person).get("/loans?limit=200")) == visible
    expect all_ids(@client(person), "/loans", 3) == visible
    for status in ["out", "awaiting_count", "accepted", "rejected"] {
      expect all_ids(@client(person), "/loans?status={status}", 3) == visible.filter(id => {
        @loans.find(id) is some(at) and model.loans[at].status == status
      })
    }
  }

  for at, loan in model.loans {
    shown = @client(loan.borrower).get("/loans/{@loans[at]}")
    expect shown.text_at("member") == @members[Int(loan.borrower)]
    expect "/varieties/{shown.text_at("variety")}" == @varieties[Int(model.lots[loan.lot].crop)]
    expect shown.text_at("lot") == @lots[loan.lot]
    expect shown.int_at("packets") == loan.packets and shown.text_at("status") == loan.status
    expect shown.text_at("lent_on") == date_of(loan.day)
    expect shown.contains("released_by") == loan.is_release
  }
}

// Returns how each step ended.
fn compare_with_model(steps: [Step]) -> List<Outcome> {
  var library = open_library(), model = Model {}, outcomes = List<Outcome>()
  for step in plain.opening + steps {
    outcome = library.apply(model, step)
    expect outcome == model.apply(step)
    library.expect_stock(model)
    library.expect_grow_outs(model, outcomes.size % 13)
    outcomes.push(outcome)
  }

  for member in model.suspended { _ = library.set_suspension(model, member, false) }
  library.expect_lots(model)
  library.expect_loans(model)
  outcomes
}

test "the server agrees with a plain model" (steps: List<Step>) with scenarios {
  set_time_limit(5m)
  with_server(() => { _ = compare_with_model(steps) })
}

test "the server agrees with the model through a long run that has every outcome" with scenarios {
  set_time_limit(5m)
  steps = plain.busy_steps(each(1, 2, 3), 830)
  with_server(() => {
    seen = compare_with_model(steps).flat_map(outcome => match outcome {
      :rejected(codes) => codes
      :refused(_, code) => [code]
      :accepted => ["accepted"]
      :given_back => ["given_back"]
      :tested(true) => ["passed"]
      :tested(false) => ["failed"]
      :voided => ["voided"]
      :done | :lent(_) | :awaiting_count => []
    })

    for code in [
      "accepted", "already_returned", "bad_harvest_date", "not_found", "not_enough_seed", "reserve",
      "no_single_lot", "no_seed", "plants_not_recorded", "too_few_plants", "isolation_not_recorded",
      "too_little_isolation", "no_seed_received", "not_awaiting_count", "suspended", "bad_key",
      "passed", "failed", "bad_test_date", "bad_sprouted", "given_back", "bad_code", "voided",
      "already_void",
    ] {
      expect seen.has(code)
    }
  })
}

// Members may know how much has been lent from a lot, but not to whom.
test "Bo can't tell who has borrowed" with scenarios {
  set_time_limit(5m)
  two_worlds.run(with_server, worlds => {
    (head, ann, bo, _) = (log_in("head"), sign_up("ann"), sign_up("bo"), sign_up("cy"))
    kale = add_variety(head)
    _ = add_lot(head, kale, 20)
    _ = new_loan(bo, kale)
    loan = worlds.secretly_either(
      owner: ann,
      outsiders: [bo, anonymous()],
      () => borrow(ann, kale, 1),
      () => release(head, kale, member_id(head, "cy"), 1),
    )
    _ = bring_back(bo, "/loans/{loan.text_at("id")}")
    worlds.also_get(["/loans?limit=1", "/loans?status=out&limit=1"])
  })
}

test "Bo can't tell that Ann's return was rejected" with scenarios {
  set_time_limit(5m)
  two_worlds.run(with_server, worlds => {
    (head, ann, bo) = (log_in("head"), sign_up("ann"), sign_up("bo"))
    kale = add_variety(head)
    _ = add_lot(head, kale, 20)
    _ = new_loan(bo, kale)
    loan = new_loan(ann, kale)
    _ = worlds.secretly(
      owner: ann,
      outsiders: [bo, anonymous()],
      () => bring_back(ann, loan, Report { plants: 19 }),
    )
    _ = bring_back(bo, loan)
    worlds.also_get(["/loans?status=rejected", "/loans?status=out&limit=1"])
  })
}

// An accepted return's packets and harvest date are its lot's, which every member sees.
test "Bo can't tell how Ann grew an accepted return" with scenarios {
  set_time_limit(5m)
  two_worlds.run(with_server, worlds => {
    (head, ann, bo) = (log_in("head"), sign_up("ann"), sign_up("bo"))
    kale = add_variety(head)
    _ = add_lot(head, kale, 20)
    _ = new_loan(bo, kale)
    loan = new_loan(ann, kale)
    _ = worlds.secretly_either(
      owner: ann,
      outsiders: [bo, anonymous()],
      () => bring_back(ann, loan),
      () => bring_back(ann, loan, Report { plants: 30, meters: 270.0 }),
    )
    _ = count(head, loan, 4)
  })
}

// The next tests find each route by themselves. If one can't make a request work, send it here.
fn set_up_customer(name: Str) -> Customer {
  _ = change_password(sign_up(name), "{name} password", "{name} password")
  _ = reset(name, code_for(log_in("head"), name), "{name} password")
  (member, spare, head) = (log_in(name), log_in(name), log_in("head"))
  number = access_test.names.find(name) else panic("unknown customer")
  variety =
    add_variety(head, Variety { name: "Kale {number}", viable_days: 365, reserve_packets: 1 })
  lot = add_lot(head, variety, 8, -181)
  _ = head.post("/lots/{lot}/write-offs", `{"packets":1}`)
  _ = record_test(head, lot, 70)
  _ = void_test(head, lot, new_test(head, lot, 0))
  _ = grow(member, head, new_loan(member, variety))
  _ = bring_back(member, new_loan(member, variety))
  _ = new_loan(member, variety)
  _ = release(head, variety, member_id(head, name), 1)
  Customer {
    people: [member],
    staff: [head],
    staff_only: [
      "POST /varieties",
      "PATCH /varieties/:id",
      "POST /varieties/:id/lots",
      "POST /varieties/:id/releases",
      "POST /lots/:id/write-offs",
      "POST /lots/:id/tests",
      "POST /lots/:id/tests/:test_id/void",
      "POST /loans/:id/count",
      "GET /grow-outs",
      "/members/*",
    ],
    leavers: [
      (spare, spare.new_request("POST", "/logout", "")),
      (
        member,
        head.new_request(
          "PUT",
          "/members/{member_id(head, name)}/suspension",
          `{"suspended":true}`,
        ),
      ),
    ],
  }
}

test "each route keeps members apart" with scenarios {
  set_time_limit(5m)
  catalog: List<access_test.Exception> = [
    :shared("GET /varieties"),
    :shared("GET /varieties/:id"),
    :shared("GET /varieties/:id/lots"),
    :shared("GET /lots/*"),
    :shared_input("POST /varieties/:id/loans", "id"),
    :shared_input("POST /reset", "code"),
    :shared_table("lots"),
  ]
  access_test.run(with_server, set_up_customer, catalog)
}

// This fails if a generated request breaks a rule in state.stet, causes a panic or gets a 500.
test "no sequence of requests breaks a rule" (seed: request_search.Seed) with scenarios {
  request_search.run(with_server, seed, set_up_customer)
}

test "a member keeps 20 tokens, so another login ends the first" with scenarios {
  with_server(() => {
    joined = sign_up("ann")
    logins = List.filled_by(20, _ => log_in("ann"))
    expect joined.get("/loans").status() == 401
    for client in logins { expect client.get("/loans").status() == 200 }
  })
}

test "a login and the list of members each show just their own fields" with scenarios {
  with_cast((Cast { head, .. }) => {
    (login, id) = (send_login("ann", "ann password"), member_id(head, "ann"))
    expect login.body
      == json.object()
        .put("id", id)
        .put("name", "ann")
        .put("role", 0)
        .put("disabled", false)
        .put("invited", false)
        .put("guest", false)
        .put("unconfirmed", false)
        .put("suspended", false)
        .put("token", login.text_at("token"))
        .finish()

    listed = head.get("/members")
    at = ids_in(listed).find(id) else panic("Ann is a member")
    expect listed.json_at("items.{at}")
      == json.object()
        .put("id", id)
        .put("name", "ann")
        .put("role", "member")
        .put("suspended", false)
        .finish()
  })
}
