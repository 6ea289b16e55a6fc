// Making a reset code, and what ends one.
import tasks
import time
import server/scenarios { TestClient, anonymous, as_user, move_clock }
import ./helpers/replies { is_bad_code, is_refused }
import ./helpers/requests {
  ask_for_code, can_log_in, change_password, code_for, log_in, member_id, reset, send_login,
  set_role, sign_up, suspend,
}
import ./helpers/set_up { Cast, kill_and_restart, restart_with_head, with_cast }

// --- Making a code ---

test "a curator makes a code for a lower role, which shuts nobody out" with scenarios {
  with_cast((Cast { head, cora, ann, bo, .. }) => {
    _ = sign_up("di")
    _ = set_role(head, member_id(head, "di"), "curator")
    expect ask_for_code(bo, member_id(head, "ann")).status() == 403
    expect ask_for_code(anonymous(), member_id(head, "ann")).status() == 401
    expect ask_for_code(cora, "missing").status() == 404
    for (caller, name) in [(cora, "cora"), (cora, "di"), (cora, "head"), (head, "head")] {
      expect is_refused(ask_for_code(caller, member_id(head, name)), 403, "outranked")
    }

    for (caller, name) in [(cora, "ann"), (head, "ann"), (head, "cora")] {
      made = ask_for_code(caller, member_id(head, name))
      expect made.status() == 201 and made.text_at("code").size == 32
    }

    expect ann.get("/loans").status() == 200 and send_login("ann", "ann password").status() == 200
  })
}

test "a code is shown once, and is never stored" with scenarios {
  with_cast((Cast { cora, .. }) => {
    (repeater, ann_id) = (cora.with_header("idempotency-key", "once"), member_id(cora, "ann"))
    made = ask_for_code(repeater, ann_id)
    expect made.header("cache-control").contains("no-store")
    expect is_refused(ask_for_code(repeater, ann_id), 409, "already_done")
    expect scenarios.count_writes_containing(made.text_at("code")) == 0
  })
}

test "an account's newest code outlasts a restart, and no code is logged or listed" with scenarios {
  with_cast((Cast { cora, .. }) => {
    since = scenarios.checkpoint()
    (first, second, bos) = (code_for(cora, "ann"), code_for(cora, "ann"), code_for(cora, "bo"))
    listed = cora.get("/members")
    kill_and_restart()
    expect is_bad_code(reset("ann", first)) and reset("ann", second, "short").status() == 400
    expect anonymous().post("/reset", "\{\"code\":\"{second}\",\"name\":").status() == 400
    expect reset("ann", second).status() == 200 and reset("bo", bos).status() == 200
    expect since.was_logged("/reset")
    for code in [first, second, bos] {
      expect since.places_reached(code).is_empty() and not listed.contains(code)
      expect scenarios.count_writes_containing(code) == 0
    }
  })
}

// --- What ends a code ---

// `move_clock` drops any fraction of a millisecond, which could leave the clock just short.
fn set_clock(to: Str) {
  moment = time.parse(to) else panic("that's a time")
  move_clock(moment - Clock.now().round_down(1ms))
  expect moment <= Clock.now() < moment + 1ms
}

test "a code is no good from the very second that it expires" with scenarios {
  with_cast(_ => {
    set_clock("2027-01-06T11:30:00.400Z")
    cora = log_in("cora")  // Her first token is from a later day.
    [anns, bos] = ["ann", "bo"].map(name => ask_for_code(cora, member_id(cora, name))) else return
    for made in [anns, bos] { expect made.text_at("expires_at") == "2027-01-07T11:30:00Z" }

    set_clock("2027-01-07T11:29:59Z")
    expect reset("ann", anns.text_at("code")).status() == 200
    set_clock("2027-01-07T11:30:00Z")
    expect is_bad_code(reset("bo", bos.text_at("code"))) and can_log_in("bo", "bo password")
  })
}

test "a change of password ends the member's code, unless it's refused" with scenarios {
  with_cast((Cast { cora, ann, bo, .. }) => {
    (anns, bos) = (code_for(cora, "ann"), code_for(cora, "bo"))
    expect change_password(ann, "ann password", "a better one").status() == 200
    expect is_bad_code(reset("ann", anns)) and can_log_in("ann", "a better one")
    expect change_password(bo, "a wrong one", "a better one").status() == 403
    expect reset("bo", bos).status() == 200
  })
}

test "a code that was made with a stolen token ends with the curator's password" with scenarios {
  with_cast((Cast { head, cora, .. }) => {
    (anns, bos) = (code_for(cora, "ann"), code_for(head, "bo"))
    renewed = as_user("cora").with_login(change_password(cora, "cora password", "a better one"))
    kill_and_restart()
    expect is_bad_code(reset("ann", anns)) and can_log_in("ann", "ann password")
    expect reset("bo", bos).status() == 200
    expect reset("ann", code_for(renewed, "ann")).status() == 200
  })
}

test "a code is no good while its member is suspended, or its maker couldn't make it"
    with scenarios {
  with_cast((Cast { head, cora, .. }) => {
    (code, ann_id, cora_id) =
      (code_for(cora, "ann"), member_id(head, "ann"), member_id(head, "cora"))
    _ = suspend(head, ann_id)
    expect is_bad_code(reset("ann", code))
    _ = suspend(head, ann_id, false)

    for (id, role, usual) in [(ann_id, "curator", "member"), (cora_id, "member", "curator")] {
      _ = set_role(head, id, role)
      expect is_bad_code(reset("ann", code))
      _ = set_role(head, id, usual)
    }

    expect can_log_in("ann", "ann password") and reset("ann", code).status() == 200

    // A head curator who has been replaced can't come back as a curator.
    coras = code_for(head, "cora")
    restart_with_head("warden")
    expect is_bad_code(reset("cora", coras))
  })
}

// What may happen after Cora has made a code for Ann.
table Event                 | ends_code: Bool {
  new_password              | true
  same_password             | true
  given_back                | true
  suspended_for_a_while     | true
  logged_out                | false
  wrong_old_password        | false
  weak_new_password         | false
  offered_a_code            | false
  lifted_unsuspended        | false
  dismissed_for_a_while     | false
  ann_suspended_for_a_while | false
  restarted                 | false
}

// Cora is a curator again afterward, with her usual password.
fn Event.happen(self, head: TestClient) {
  (cora, cora_id, usual) = (log_in("cora"), member_id(head, "cora"), "cora password")
  match self {
    :new_password => {
      renewed = as_user("cora").with_login(change_password(cora, usual, "a better one"))
      expect change_password(renewed, "a better one", usual).status() == 200
    }
    :same_password => expect change_password(cora, usual, usual).status() == 200
    :given_back => expect reset("cora", code_for(head, "cora"), usual).status() == 200
    :suspended_for_a_while => for it in [true, false] { _ = suspend(head, cora_id, it) }
    :logged_out => expect cora.post("/logout", "").status() == 204
    :wrong_old_password => expect change_password(cora, "a wrong one", usual).status() == 403
    :weak_new_password => expect change_password(cora, usual, "short").status() == 400
    :offered_a_code => _ = code_for(head, "cora")
    :lifted_unsuspended => _ = suspend(head, cora_id, false)
    :dismissed_for_a_while => for role in ["member", "curator"] {
      _ = set_role(head, cora_id, role)
    }
    :ann_suspended_for_a_while => for it in [true, false] {
      _ = suspend(head, member_id(head, "ann"), it)
    }
    :restarted => kill_and_restart()
  }
}

test "a curator's codes end just if they get a new password or are suspended" with scenarios {
  set_time_limit(5m)
  events = [each(Event.all), each(Event.all)]
  with_cast((Cast { head, cora, .. }) => {
    _ = sign_up("di")
    (anns, dis, _) = (code_for(cora, "ann"), code_for(cora, "di"), code_for(cora, "bo"))
    bos = code_for(head, "bo")
    for event in events { event.happen(head) }
    for reply in [reset("ann", anns), reset("di", dis)] {
      expect if events.any(event => event.ends_code) {
        is_bad_code(reply)
      } else {
        reply.status() == 200
      }
    }

    expect reset("bo", bos).status() == 200
    expect reset("ann", code_for(log_in("cora"), "ann")).status() == 200
  })
}

test "a code that races its maker's new password or suspension doesn't outlast it" with scenarios {
  set_time_limit(5m)
  event = each(Event.same_password, Event.given_back, Event.suspended_for_a_while)
  with_cast((Cast { head, cora, .. }) => {
    ann_id = member_id(head, "ann")
    replies = simulate(only: [], () => tasks.map_index(2, i => {
      if i == 0 { return some(ask_for_code(cora, ann_id)) }
      event.happen(head)
      none
    }))

    made = replies[0] else panic("the first task asks")
    expect made.status() == 401 or is_bad_code(reset("ann", made.text_at("code")))
  })
}
