// Adding, changing and listing varieties, and their names.
import json
import random
import unicode
import server/scenarios { anonymous }
import /src/main { with_server }
import ./helpers/replies { is_name_taken, is_refused, runs_out }
import ./helpers/requests {
  Variety, add_variety, date_of, log_in, record_test, rename, send_lot, send_variety, sign_up,
}
import ./helpers/set_up { Cast, with_cast, with_two_lots }

test "only a curator adds a variety, under a name of its own" with scenarios {
  with_server(() => {
    head = log_in("head")
    expect send_variety(anonymous()).status() == 401
    expect send_variety(sign_up("ann")).status() == 403

    added = send_variety(head)
    expect added.status() == 201 and added.int_at("reserve_packets") == 5
    expect is_name_taken(send_variety(head, Variety { name: " KALE", reserve_packets: 1 }))
  })
}

test "a variety needs every standard, each within its range" with scenarios {
  with_server(() => {
    head = log_in("head")
    for bad in [
      Variety { name: " " },
      Variety { min_plants: 0 },
      Variety { min_isolation_meters: -1 },
      Variety { viable_days: 0 },
      Variety { reserve_packets: -1 },
    ] {
      expect send_variety(head, bad).status() == 400
    }

    no_reserve = `{"name":"Kale","min_plants":20,"min_isolation_meters":250,"viable_days":100}`
    expect head.post("/varieties", no_reserve).status() == 400
  })
}

test "a variety's standards for germination have defaults, and ranges" with scenarios {
  with_server(() => {
    head = log_in("head")
    kale = add_variety(head)
    for (field, usual, most) in [
      ("min_germination_percent", 70, 100),
      ("retest_days", 365, 1_000_000),
    ] {
      expect head.get(kale).int_at(field) == usual
      for (value, is_allowed) in [(0, false), (most + 1, false), (1, true), (most, true)] {
        amended = head.patch(kale, json.object().put(field, value).finish())
        var new = Variety { name: "{field} {value}" }
        if field == "retest_days" {
          new.retest_days = value
        } else {
          new.min_germination_percent = value
        }

        for reply in [amended, send_variety(head, new)] {
          expect if is_allowed { reply.int_at(field) == value } else { reply.status() == 400 }
        }
      }

      expect head.patch(kale, "\{\"{field}\":null}").status() == 400
      expect head.patch(kale, `{"min_plants":30}`).int_at(field) == most
    }
  })
}

test "a curator changes some standards, and the rest stay" with scenarios {
  with_server(() => {
    (head, ann) = (log_in("head"), sign_up("ann"))
    (kale, leek) = (add_variety(head), add_variety(head, Variety { name: "Leek" }))
    expect ann.patch(kale, `{"reserve_packets":0}`).status() == 403
    expect head.patch(kale, `{"min_plants":0}`).status() == 400
    expect is_refused(head.patch(leek, `{"name":"kale"}`), 409, "name_taken")
    expect head.patch(kale, `{"min_isolation_meters":2.5}`).status() == 200

    shown = ann.get(kale)
    expect shown.json_at("min_isolation_meters") == "2.50"
    expect shown.int_at("min_plants") == 20 and shown.int_at("reserve_packets") == 5
  })
}

test "members page through the varieties by name" with scenarios {
  with_server(() => {
    (head, ann) = (log_in("head"), sign_up("ann"))
    for name in ["Leek", "bean", "Kale"] { _ = add_variety(head, Variety { name }) }
    first = ann.get("/varieties?limit=2")
    expect first.text_at("items.0.name") == "bean" and first.text_at("items.1.name") == "Kale"
    last = ann.get("/varieties?limit=2&from={first.text_at("next")}")
    expect last.text_at("items.0.name") == "Leek" and last.json_at("next") == "null"
    expect ann.get("/varieties/missing").status() == 404
    expect anonymous().get("/varieties").status() == 401
  })
}

test "a list has 50 items to a page, unless it's asked for 1 to 200" with scenarios {
  with_cast((Cast { head, ann, .. }) => {
    for i in 0..50 { _ = add_variety(head, Variety { name: "Bean {i}" }) }
    first = ann.get("/varieties")
    last = ann.get("/varieties?from={first.text_at("next")}")
    expect first.int_at("items.size") == 50
    expect last.int_at("items.size") == 1 and last.json_at("next") == "null"
    expect ann.get("/varieties?limit=200").int_at("items.size") == 51
    for limit in [0, 201] { expect ann.get("/varieties?limit={limit}").status() == 400 }
  })
}

test "a variety is shown with its last days in every reply, however far off they are"
    with scenarios {
  with_two_lots((Cast { cora, ann, kale, .. }, a, _) => {
    okra = send_variety(cora, Variety { name: "Okra" })
    expect okra.text_at("short_on") == date_of(0) and okra.text_at("lost_on") == date_of(0)

    unreserved = cora.patch(kale, `{"reserve_packets":0}`)
    expect not unreserved.contains("short_on") and unreserved.text_at("lost_on") == date_of(900)
    expect ann.get("/varieties").json_at("items") == "[{unreserved.body},{okra.body}]"
    expect cora.patch(kale, `{"lost_on":"2040-01-01"}`).status() == 400

    _ = cora.patch(kale, `{"reserve_packets":7,"viable_days":1000000,"retest_days":1000000}`)
    _ = (record_test(cora, a, 70), send_lot(cora, kale, 9, "0001-01-01").text_at("id"))
    expect runs_out(ann, kale, short: 999_100, lost: 1_000_000)
  })
}

test "a name or a source has 1 to 200 characters, however many bytes they take" with scenarios {
  with_cast((Cast { head, kale, .. }) => {
    for (name, status) in [("🌱".repeat(201), 400), ("🌱".repeat(200), 201)] {
      expect send_variety(head, Variety { name }).status() == status
    }

    for (source, status) in [("\u{e9}".repeat(201), 400), (" ", 400), ("\u{e9}".repeat(200), 201)] {
      expect send_lot(head, kale, 1, date_of(0), source).status() == status
    }
  })
}

test "extra spaces and invisible characters don't make a second variety" with scenarios {
  with_server(() => {
    head = log_in("head")
    (kale, red) = (add_variety(head), add_variety(head, Variety { name: "Red Kale" }))
    for name in [
      "Red  Kale",
      "red\u{a0}kale",
      "Red Kale\u{200b}",
      "\u{feff} Red Kale",
      "Red Ka\u{ad}le",
    ] {
      expect is_name_taken(send_variety(head, Variety { name }))
      expect is_name_taken(rename(head, kale, name))
    }

    for name in ["RedKale", "Red K\u{430}le", "Red Ka\u{200d}le", "\u{ad}"] {
      expect send_variety(head, Variety { name }).status() == 201
    }

    expect rename(head, red, "Red  Kale").text_at("name") == "Red  Kale"
  })
}

// These have different keys in the `clash` index, and the same one in `name`.
test "a name is taken if it differs only in case, even around an invisible character"
    with scenarios {
  with_server(() => {
    head = log_in("head")
    _ = add_variety(head, Variety { name: "α\u{345}\u{ad}\u{301}" })
    expect is_name_taken(send_variety(head, Variety { name: "αι\u{ad}\u{301}" }))
  })
}

const invisibles: List<Text> = ["\u{ad}", "\u{200b}", "\u{2060}", "\u{feff}"]

const spaces: List<Text> = [
  " ",
  "\t",
  "\n",
  "\u{b}",
  "\u{85}",
  "\u{a0}",
  "\u{2003}",
  "\u{202f}",
  "\u{3000}",
]

// Another way to type or paste a name that's in lower case.
fn disguised(name: Str, edit rng: random.Rng) -> Text {
  padded = " ".repeat(rng.below(2))
    + name.replace(" ", " ".repeat(1 + rng.below(3)))
    + " ".repeat(rng.below(2))
  var typed = ""
  for letter in unicode.nfd(padded).char_list() {
    if rng.below(3) == 0 { typed.add(invisibles[rng.below(invisibles.size)]) }
    if letter == ' ' {
      typed.add(spaces[rng.below(spaces.size)])
    } else {
      typed.push_char(if rng.below(2) == 0 { letter } else { unicode.upper_char(letter) })
    }

    if rng.below(3) == 0 { typed.add(invisibles[rng.below(invisibles.size)]) }
  }

  if rng.below(2) == 0 { typed } else { unicode.nfc(typed) }
}

test "however a name is typed, it's taken just if another variety has it" with scenarios {
  names: List<Text> = [
    "red kale", "redkale", "re dkale", "red kal", "red kalé", "red ka le", "kale",
  ]
  seed: u64 = each(1, 2, 3, 4)
  with_server(() => {
    head = log_in("head")
    var rng = random.new(seed), held = Map<Text, Text>()  // Each variety's plain name, by its id.
    for _ in 0..100 {
      name = names[rng.below(names.size)]
      (typed, ids) = (disguised(name, edit rng), held.keys())
      renamed = ids.get(rng.below(4))
      reply = match renamed {
        some(id) => rename(head, "/varieties/{id}", typed)
        none => send_variety(head, Variety { name: typed })
      }

      if held.any((id, other) => other == name and renamed != id) {
        expect is_name_taken(reply)
      } else {
        expect reply.text_at("name") == typed
        held[reply.text_at("id")] = name
      }
    }
  })
}
