// Joining, logging in and changing a password.
import json
import tasks
import server/scenarios { anonymous, as_user, move_clock }
import /src/main { with_server }
import ./helpers/replies { ids_in, names_with }
import ./helpers/requests { change_password, log_in, member_id, send_join, send_login, sign_up }
import ./helpers/set_up { Cast, kill_and_restart, restart_with_head, with_cast }
import ./helpers/spelling { Spelling }

// --- Logins and tokens ---

test "joining, by JSON or by a form, and logging in show the member too" with scenarios {
  is_form = each(false, true)
  with_server(() => {
    joined = if is_form {
      anonymous().post("/join", "name=ann&password=ann+password", :form)
    } else {
      send_join("ann", "ann password")
    }

    logged_in = send_login("ann", "ann password")
    expect joined.status() == 200 and logged_in.status() == 200
    for reply in [joined, logged_in] {
      expect reply.text_at("name") == "ann" and reply.json_at("suspended") == "false"
      expect as_user("ann").with_login(reply).get("/loans").status() == 200
    }
  })
}

test "a login and the list of members each show just their own fields" with scenarios {
  with_cast((Cast { head, .. }) => {
    (login, id) = (send_login("ann", "ann password"), member_id(head, "ann"))
    expect login.body
      == json.object()
        .put("id", id)
        .put("name", "ann")
        .put("role", 0)
        .put("disabled", false)
        .put("invited", false)
        .put("guest", false)
        .put("unconfirmed", false)
        .put("suspended", false)
        .put("token", login.text_at("token"))
        .finish()

    listed = head.get("/members")
    at = ids_in(listed).find(id) else panic("Ann is a member")
    expect listed.json_at("items.{at}")
      == json.object()
        .put("id", id)
        .put("name", "ann")
        .put("role", "member")
        .put("suspended", false)
        .finish()
  })
}

test "a token lasts 30 days, even if it's in use" with scenarios {
  with_server(() => {
    ann = sign_up("ann")
    move_clock(24h * 30 - 1m)
    expect ann.get("/loans").status() == 200
    move_clock(2m)
    expect ann.get("/loans").status() == 401
  })
}

test "a member keeps 20 tokens, so another login ends the first" with scenarios {
  with_server(() => {
    joined = sign_up("ann")
    logins = List.filled_by(20, _ => log_in("ann"))
    expect joined.get("/loans").status() == 401
    for client in logins { expect client.get("/loans").status() == 200 }
  })
}

// --- Passwords ---

test "a new password ends every earlier token, and only it logs the member in" with scenarios {
  with_cast((Cast { ann, bo, .. }) => {
    spare = log_in("ann")
    expect change_password(anonymous(), "ann password", "a better one").status() == 401
    for wrong in ["bo password", ""] {
      expect change_password(ann, wrong, "a better one").status() == 403
    }

    expect change_password(ann, "ann password", "short").status() == 400
    expect ann.post("/password", `{"new_password":"a better one"}`).status() == 400
    expect ann.get("/loans").status() == 200 and spare.get("/loans").status() == 200

    changed = change_password(ann, "ann password", "a better one")
    expect changed.status() == 200 and changed.json_at("suspended") == "false"
    renewed = as_user("ann").with_login(changed)
    for _ in 0..2 {
      expect renewed.get("/loans").status() == 200 and bo.get("/loans").status() == 200
      expect ann.get("/loans").status() == 401 and spare.get("/loans").status() == 401
      expect send_login("ann", "ann password").status() == 401
      expect send_login("ann", "a better one").status() == 200
      kill_and_restart()
    }
  })
}

test "a new password is refused just if joining would refuse it" with scenarios {
  (password, is_allowed) = each(
    ("", false),
    ("🌱".repeat(7), false),
    ("password", false),
    ("kale".repeat(1_024) + "!", false),
    ("🌱🌻".repeat(513), false),
    ("kale 123", true),
    ("kale\u{0}123", true),
    ("kale".repeat(1_024), true),
  )
  with_server(() => {
    joined = send_join("bo", password)
    changed = change_password(sign_up("ann"), "ann password", password)
    expect (joined.status(), changed.status()) == if is_allowed { (200, 200) } else { (400, 400) }
  })
}

test "a member's name can't be their password" with scenarios {
  name = each("gardener", "GARDENER")
  with_server(() => {
    expect anonymous().post("/join", "name=gardener&password={name}", :form).status() == 400
    expect change_password(sign_up("gardener"), "gardener password", name).status() == 400
  })
}

test "joining and changing a password agree on any password, for the same name" (spelling: Spelling)
    with scenarios {
  set_time_limit(5m)
  name = each("gardener", "Jardinière", "Straßenkohl")
  password = spelling.of(name)
  with_server(() => {
    joined = send_join(name, password)
    if joined.status() == 200 {
      expect change_password(as_user("ann").with_login(joined), password, password).status() == 200
    } else {
      member = as_user("ann").with_login(send_join(name, "a good one"))
      expect joined.status() == 400
        and change_password(member, "a good one", password).status() == 400
    }
  })
}

test "a start doesn't undo the head curator's new password" with scenarios {
  with_server(() => {
    expect change_password(log_in("head"), "head password", "a better one").status() == 200
    restart_with_head("head")
    expect send_login("head", "head password").status() == 401
    head = as_user("head").with_login(send_login("head", "a better one"))
    expect names_with(head, "head_curator") == ["head"]
  })
}

test "a thief who races a change of password is left with nothing, unless theirs comes first"
    with scenarios {
  with_server(() => {
    (ann, thief) = (sign_up("ann"), log_in("ann"))
    passwords = ["a better one", "the thief's own"]
    replies = simulate(only: [], () => tasks.map_index(3, i => match i {
      0 => change_password(ann, "ann password", passwords[0])
      1 => change_password(thief, "ann password", passwords[1])
      else => send_login("ann", "ann password")
    }))

    winner = replies.find_where(reply => reply.status() == 200) else panic("one change is saved")
    expect winner < 2 and replies[1 - winner].status() == 401
    expect send_login("ann", passwords[winner]).status() == 200
    expect send_login("ann", passwords[1 - winner]).status() == 401
    for at, reply in replies {
      if reply.status() != 200 { continue }
      expect as_user("ann").with_login(reply).get("/loans").status()
        == if at == winner { 200 } else { 401 }
    }
  })
}
