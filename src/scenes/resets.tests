// Resetting a password with a code.
import json
import tasks
import server/scenarios { Reply, TestClient, anonymous, as_user, wait }
import /src/main { with_server }
import ./helpers/replies { is_bad_code, is_refused, names_with }
import ./helpers/requests {
  ask_for_code, bring_back, can_log_in, change_password, code_for, fresh_password, log_in,
  member_id, new_loan, reset, reset_json, send_join, send_login, sign_up, suspend,
}
import ./helpers/set_up { Cast, with_cast }
import ./helpers/spelling { Spelling }

test "a member who resets their password keeps their loan, and loses their old tokens"
    with scenarios {
  with_cast((Cast { cora, ann, bo, kale, .. }) => {
    (loan, code) = (new_loan(ann, kale), code_for(cora, "ann"))
    spare = log_in("ann")
    expect ann.get(loan).status() == 200 and spare.get(loan).status() == 200

    reply = reset("ANN", code)
    expect reply.status() == 200 and reply.text_at("id") == member_id(cora, "ann")
    expect reply.json_at("suspended") == "false"
    expect ann.get(loan).status() == 401 and spare.get(loan).status() == 401
    expect send_login("ann", "ann password").status() == 401
    login = send_login("ann", fresh_password)
    expect login.body.replace(login.text_at("token"), reply.text_at("token")) == reply.body

    returned = bring_back(as_user("ann").with_login(reply), loan)
    expect returned.text_at("status") == "awaiting_count" and bo.get("/loans").status() == 200
  })
}

test "a curator who resets their password is still a curator" with scenarios {
  with_cast((Cast { head, .. }) => {
    cora = as_user("cora").with_login(reset("cora", code_for(head, "cora")))
    expect names_with(cora, "curator") == ["cora"]
  })
}

test "a wrong name or code always gets the same reply, and spoils nothing" with scenarios {
  with_cast((Cast { cora, .. }) => {
    code = code_for(cora, "ann")
    refusal = reset("bo", code)
    expect is_bad_code(refusal)
    _ = code_for(cora, "bo")
    for password in [fresh_password, "short"] {
      for name in ["bo", "nobody", "", "ann\u{0}", "n".repeat(60_000)] {
        expect reset(name, code, password).body == refusal.body
      }

      for guess in ["wrong", "", "{code}0", "\u{0}", "c".repeat(60_000)] {
        expect reset("ann", guess, password).body == refusal.body
      }
    }

    expect can_log_in("ann", "ann password") and can_log_in("bo", "bo password")
    expect reset("ann", code).status() == 200
  })
}

test "a bad password or a missing field leaves the code usable" with scenarios {
  with_cast((Cast { cora, .. }) => {
    (marigold, code) = (sign_up("marigold"), code_for(cora, "marigold"))
    for bad in ["short", "Marigold"] { expect reset("marigold", code, bad).status() == 400 }
    fields = [`"name":"marigold"`, "\"code\":\"{code}\"", `"new_password":"a fresh password"`]
    for missing in fields {
      sent = fields.filter(field => field != missing).join(",")
      expect anonymous().post("/reset", "\{{sent}}").status() == 400
    }

    expect marigold.get("/loans").status() == 200 and reset("marigold", code).status() == 200
  })
}

test "a reset takes a name as a login does, and a password as joining does" (spelling: Spelling)
    with scenarios {
  set_time_limit(5m)
  name = each("gardener", "Jardinière", "Straßenkohl", "ann@example.com")
  typed = spelling.of(name)
  var is_allowed = false
  with_server(() => { is_allowed = send_join(name, typed).status() == 200 })
  with_server(() => {
    (head, id) = (log_in("head"), send_join(name, "a good one").text_at("id"))
    login = json.object().put("name", typed).put("password", "a good one").finish()
    logged_in = anonymous().post("/login", login)
    is_theirs = logged_in.status() == 200 and logged_in.text_at("id") == id
    expect reset(typed, ask_for_code(head, id).text_at("code")).status()
      == if is_theirs { 200 } else { 403 }
    expect reset(name, ask_for_code(head, id).text_at("code"), typed).status()
      == if is_allowed { 200 } else { 400 }
  })
}

test "an idempotency key doesn't make a code work twice, or stop the next one" with scenarios {
  with_cast((Cast { cora, .. }) => {
    repeater = anonymous().with_header("idempotency-key", "once")
    for _ in 0..2 {
      body = reset_json("ann", code_for(cora, "ann"))
      expect repeater.post("/reset", body).status() == 200
      expect is_bad_code(repeater.post("/reset", body))
    }
  })
}

// --- When the login that follows may be refused ---

fn has_token(reply: Reply) -> Bool { reply.body.contains(`"token":`) }

test "a member who has tried many wrong passwords still gets a token by a reset" with scenarios {
  with_cast((Cast { cora, .. }) => {
    for guess in 0..40 { expect send_login("ann", "guess {guess}").status() == 401 }
    reply = reset("ann", code_for(cora, "ann"))
    expect reply.status() == 200 and has_token(reply)
  })
}

// Sends the reset a second after so many wrong logins for Ann were sent at once.
fn reset_amid_guesses(client: TestClient, code: Str, guesses: Int) -> Reply {
  replies = tasks.map_index(guesses + 1, guesses + 1, i => {
    if i > 0 { return send_login("ann", "guess {i}") }
    wait(1s)
    client.post("/reset", reset_json("ann", code))
  })

  replies[0]
}

test "a reset gets 200 just after too many wrong logins" with scenarios {
  with_cast((Cast { cora, ann, .. }) => {
    code = code_for(cora, "ann")
    reply = reset_amid_guesses(anonymous(), code, 60)
    expect reply.status() == 200 and reply.text_at("id") == member_id(cora, "ann")
    expect not has_token(reply)
    expect ann.get("/loans").status() == 401 and is_bad_code(reset("ann", code))

    wait(1h)
    expect can_log_in("ann", fresh_password) and send_login("ann", "ann password").status() == 401
  })
}

type Obstacle = guesses(Int) | header(Text, Text) | slow_disk(Duration)

test "whatever is in its way, a reset gets 200 just if it has changed anything" with scenarios {
  set_time_limit(5m)
  obstacle = each(
    Obstacle.guesses(10),
    Obstacle.guesses(30),
    Obstacle.guesses(31),
    Obstacle.guesses(200),
    Obstacle.header("idempotency-key", "used"),
    Obstacle.header("idempotency-key", "k".repeat(2_000)),
    Obstacle.header("authorization", "Bearer nonsense"),
    Obstacle.header("origin", "https://elsewhere.example"),
    Obstacle.slow_disk(10s),
    Obstacle.slow_disk(25s),
    Obstacle.slow_disk(70s),
  )
  with_cast((Cast { cora, ann, .. }) => {
    (code, patient) = (code_for(cora, "ann"), anonymous().with_timeout(1h))
    _ = patient.with_header("idempotency-key", "used")
      .post("/login", "name=ann&password=ann+password", :form)
    reply = match obstacle {
      :guesses(guesses) => reset_amid_guesses(patient, code, guesses)
      :header(name, value) =>
        patient.with_header(name, value).post("/reset", reset_json("ann", code))
      :slow_disk(delay) => {
        scenarios.set_disk_fault(:slow(delay))
        slow = patient.post("/reset", reset_json("ann", code))
        scenarios.set_disk_fault(:ok)
        slow
      }
    }

    wait(1h)
    has_worked = reply.status() == 200
    if has_worked and has_token(reply) {
      expect as_user("ann").with_login(reply).get("/loans").status() == 200
    }

    expect can_log_in("ann", fresh_password) == has_worked
    expect ann.get("/loans").status() == if has_worked { 401 } else { 200 }
    expect reset("ann", code).status() == if has_worked { 403 } else { 200 }
  })
}

// --- Races and faults ---

test "a code works once, even if eight resets race" with scenarios {
  set_time_limit(5m)
  with_cast((Cast { cora, .. }) => {
    first = code_for(cora, "ann")
    ann = as_user("ann").with_login(reset("ann", first))
    expect is_bad_code(reset("ann", first, "yet another password"))
    expect can_log_in("ann", fresh_password) and ann.get("/loans").status() == 200

    code = code_for(cora, "ann")
    replies =
      simulate(only: [], () => tasks.map_index(8, i => reset("ann", code, "racing bean {i}")))
    expect replies.count(reply => reply.status() == 200) == 1
    for i, reply in replies {
      expect reply.status() == 200 or is_bad_code(reply)
      expect can_log_in("ann", "racing bean {i}") == (reply.status() == 200)
    }
  })
}

// This is short enough to be tried in many more orders.
test "of two resets that race, just one works" with scenarios {
  with_server(() => {
    _ = sign_up("ann")
    code = code_for(log_in("head"), "ann")
    replies = simulate(only: [], () => tasks.map_index(2, _ => reset("ann", code)))
    expect replies.count(reply => reply.status() == 200) == 1 and replies.any(is_bad_code)
  })
}

test "of a reset and a change of password that race, just one works" with scenarios {
  with_cast((Cast { cora, ann, .. }) => {
    code = code_for(cora, "ann")
    replies = simulate(only: [], () => tasks.map_index(2, i => {
      if i == 0 { reset("ann", code) } else { change_password(ann, "ann password", "a better one") }
    }))

    was_reset = replies[0].status() == 200
    if was_reset {
      // The reset ends both the token and the old password, and either may be found out first.
      expect replies[1].status() == 401 or is_refused(replies[1], 403, "bad_password")
    } else {
      expect is_bad_code(replies[0]) and replies[1].status() == 200
    }

    expect can_log_in("ann", fresh_password) == was_reset
    expect can_log_in("ann", "a better one") == not was_reset
  })
}

test "a reset that races a suspension leaves no token that works" with scenarios {
  with_cast((Cast { cora, .. }) => {
    (code, ann_id) = (code_for(cora, "ann"), member_id(cora, "ann"))
    replies = simulate(only: [], () => tasks.map_index(2, i => {
      if i == 0 { reset("ann", code) } else { suspend(cora, ann_id) }
    }))

    expect replies[1].status() == 200 and suspend(cora, ann_id, false).status() == 200
    expect can_log_in("ann", fresh_password) == (replies[0].status() == 200)
    if replies[0].status() != 200 {
      expect is_bad_code(replies[0])
    } else if has_token(replies[0]) {
      expect as_user("ann").with_login(replies[0]).get("/loans").status() == 401
    } else {
      // The suspension came between the new password and its login.
      expect replies[0].json_at("suspended") == "true"
    }
  })
}

test "whatever fails, a code is spent just if the password and the old tokens have gone"
    with scenarios {
  set_time_limit(5m)
  with_cast((Cast { cora, ann, .. }) => {
    code = code_for(cora, "ann")
    reply = simulate(() => reset("ann", code))
    was_saved = can_log_in("ann", fresh_password)
    if reply.end is :status(200) {
      expect was_saved
      if has_token(reply) {
        expect as_user("ann").with_login(reply).get("/loans").status() == 200
      }
    }

    expect can_log_in("ann", "ann password") == not was_saved
    expect ann.get("/loans").status() == if was_saved { 401 } else { 200 }
    expect reset("ann", code, "yet another password").status() == if was_saved { 403 } else { 200 }
  })
}
