// The list of varieties that need growing out.
import server/scenarios { TestClient, move_clock }
import /src/main { with_server }
import ./helpers/replies { all_ids, all_pages, has_open_loans, ids_in, lists, names_in }
import ./helpers/requests {
  Variety, add_lot, add_variety, bring_back, count, log_in, member_id, record_test, release,
}
import ./helpers/set_up { Cast, with_two_lots }

// Adds a variety that lasts 1,000 days, and returns its path. Each lot is its packets and the day
// of its harvest.
fn stock_variety(curator: TestClient, name: Str, lots: [(Int, Int)], reserve: Int = 5) -> Text {
  variety = add_variety(curator, Variety { name, viable_days: 1_000, reserve_packets: reserve })
  for (packets, day) in lots { _ = add_lot(curator, variety, packets, day) }
  variety
}

test "a curator lists the varieties that will be short, the most urgent first" with scenarios {
  with_two_lots((Cast { cora, ann, .. }, a, _) => {
    _ = stock_variety(cora, "Bean", [(4, -100), (3, -700)])
    _ = stock_variety(cora, "Leek", [(2, -950)])
    _ = stock_variety(cora, "Okra", [])
    _ = stock_variety(cora, "Dill", [], reserve: 0)
    okra: (Str, Int, Int) = ("Okra", 0, 0)
    leek: (Str, Int, Int) = ("Leek", 0, 50)
    bean: (Str, Int, Int) = ("Bean", 300, 900)
    for query in ["", "?within=300"] {
      expect lists(cora.get("/grow-outs{query}"), [okra, leek, bean])
    }

    for days in [299, 0] {
      expect lists(cora.get("/grow-outs?within={days}"), [okra, leek])
    }

    expect all_pages(cora, "/grow-outs?within=1000000", 1).map(page => names_in(page))
      == [["Okra"], ["Leek"], ["Bean"], ["Kale"]]

    _ = record_test(cora, a, 69)
    expect lists(cora.get("/grow-outs"), [okra, leek, ("Kale", 100, 100), bean])
    expect ann.get("/grow-outs").status() == 403
    for bad in ["-1", "1000001", "1.5", "soon", ""] {
      expect cora.get("/grow-outs?within={bad}").status() == 400
    }
  })
}

test "the grow-out list looks 365 days ahead, unless it's asked otherwise" with scenarios {
  with_server(() => {
    head = log_in("head")
    _ = (stock_variety(head, "Bean", [(5, -635)]), stock_variety(head, "Leek", [(5, -634)]))
    expect lists(head.get("/grow-outs"), [("Bean", 365, 365)])
  })
}

test "a variety stays on the grow-out list until its returned seed is counted" with scenarios {
  with_two_lots((Cast { cora, ann, .. }, _, _) => {
    leek = stock_variety(cora, "Leek", [(2, -950)])
    loans = ["ann", "bo"].map(name => release(cora, leek, member_id(cora, name), 1).text_at("id"))
    expect cora.get("/grow-outs").json_at("items")
      == "[{cora.get(leek).body.trim_suffix("}")},\"loans_out\":2,\"returns_waiting\":0}]"
    expect lists(cora.get("/grow-outs"), [("Leek", 0, 0)])

    _ = bring_back(ann, "/loans/{loans[0]}")
    expect has_open_loans(cora.get("/grow-outs"), 0, out: 1, waiting: 1)

    _ = count(cora, "/loans/{loans[0]}", 5)
    expect cora.get("/grow-outs").body == `{"items":[],"next":null}`
    later = cora.get("/grow-outs?within=1000")
    expect lists(later, [("Kale", 900, 900), ("Leek", 1_000, 1_000)])
    expect has_open_loans(later, 0, out: 0, waiting: 0)
      and has_open_loans(later, 1, out: 1, waiting: 0)
  })
}

test "grow-outs that tie are in the catalog's order, whatever their names" with scenarios {
  with_server(() => {
    head = log_in("head")
    for name in [
      "Leek",
      " okra",
      "bean",
      "Bean 2",
      "Épinard",
      "a&b=c?\"",
      "ΐ".repeat(200),
      "🌱".repeat(200),
      "🌻",
    ] {
      _ = add_variety(head, Variety { name })
    }

    expect all_ids(head, "/grow-outs", each(1, 2, 9)) == ids_in(head.get("/varieties"))
    for from in ["nonsense", "%00", head.get("/varieties?limit=1").text_at("next")] {
      expect head.get("/grow-outs?from={from}").body == head.get("/grow-outs").body
    }
  })
}

test "a curator who restocks each page of grow-outs before the next misses none" with scenarios {
  with_server(() => {
    head = log_in("head")
    for name in ["Bean", "Kale", "Leek"] { _ = stock_variety(head, name, []) }
    first = head.get("/grow-outs?limit=1")
    _ = add_lot(head, "/varieties/{first.text_at("items.0.id")}", 5)
    next = "/grow-outs?from={first.text_at("next")}"
    expect names_in(head.get(next)) == ["Kale", "Leek"]

    move_clock(24h)
    expect names_in(head.get(next)) == ["Kale", "Leek"]
  })
}
