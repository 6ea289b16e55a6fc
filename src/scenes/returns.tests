// Judging a member's return, and a curator's count of it.
import tasks
import server/scenarios { move_clock }
import ./helpers/replies { has_stock, ids_in, is_refused }
import ./helpers/requests {
  Report, borrow, bring_back, count, date_of, member_id, new_loan, waiting_loan,
}
import ./helpers/set_up { Cast, kill_and_restart, with_cast }

// --- Returning ---

test "an accepted return becomes a new lot, which names its parent" with scenarios {
  with_cast(packets: 9, (Cast { head, ann, bo, kale, .. }) => {
    loan = new_loan(ann, kale)
    for other in [bo, head] { expect bring_back(other, loan).status() == 404 }

    move_clock(48h)
    _ = bring_back(ann, loan)
    returned = count(head, loan, 4)
    expect returned.text_at("status") == "accepted" and ann.get(loan).body == returned.body

    lot = ann.get("/lots/{returned.text_at("returned.new_lot")}")
    expect lot.text_at("origin.parent") == returned.text_at("lot")
    expect lot.text_at("harvested_on") == "2027-03-01" and lot.int_at("packets_left") == 4
    expect ann.get(kale).int_at("viable_packets") == 12
  })
}

test "a rejected return says why, adds nothing and can't be sent again" with scenarios {
  with_cast(packets: 9, (Cast { ann, kale, .. }) => {
    loan = new_loan(ann, kale)
    returned = bring_back(ann, loan, Report { plants: 19, meters: none })
    expect returned.status() == 200 and returned.text_at("status") == "rejected"
    expect returned.int_at("returned.reasons.size") == 2
    expect returned.text_at("returned.reasons.0.message").contains("at least 20 parent plants")
    expect returned.text_at("returned.reasons.1.code") == "isolation_not_recorded"

    expect is_refused(bring_back(ann, loan), 409, "already_returned")
    expect ann.get(loan).body == returned.body and ann.get("{kale}/lots").int_at("items.size") == 1
  })
}

test "a return is judged by the minimums in force on its day" with scenarios {
  with_cast(packets: 9, (Cast { head, ann, kale, .. }) => {
    loan = new_loan(ann, kale)
    _ = head.patch(kale, `{"min_isolation_meters":250.5}`)
    expect bring_back(ann, loan).text_at("returned.reasons.0.message").contains("250.5 m")
  })
}

test "a distance is never rounded up to the minimum" with scenarios {
  with_cast((Cast { ann, kale, .. }) => {
    loan = new_loan(ann, kale)
    expect bring_back(ann, loan, Report { meters: 249.999 }).status() == 400
    expect ann.get(loan).text_at("status") == "out"

    returned = bring_back(ann, loan, Report { meters: 249.99 })
    expect returned.status() == 200 and returned.text_at("status") == "rejected"
    expect returned.int_at("returned.reasons.size") == 1
    expect returned.text_at("returned.reasons.0.code") == "too_little_isolation"
  })
}

test "a mistyped return leaves the loan open" with scenarios {
  with_cast(packets: 9, (Cast { ann, kale, .. }) => {
    loan = new_loan(ann, kale)
    for bad in [Report { harvested: 1 }, Report { harvested: -1 }, Report { plants: -20 }] {
      expect bring_back(ann, loan, bad).status() == 400
    }

    misspelled = `{"packets":4,"harvested_on":"2027-03-01","plant":20,"isolation_meters":250}`
    expect ann.post("{loan}/return", misspelled).status() == 400
    expect ann.get(loan).text_at("status") == "out"
  })
}

test "a return that's sent twice at once makes one lot" with scenarios {
  with_cast(packets: 9, (Cast { head, ann, kale, .. }) => {
    loan = new_loan(ann, kale)
    statuses = simulate(only: [], () => tasks.map_index(2, _ => bring_back(ann, loan).status()))
    expect statuses.sorted() == [200, 409] and count(head, loan, 4).status() == 200
    expect ann.get(kale).int_at("viable_packets") == 12
  })
}

// --- Counting ---

test "a member can't borrow the reserve by reporting packets that don't exist" with scenarios {
  with_cast(packets: 6, (Cast { cora, ann, kale, .. }) => {
    loan = new_loan(ann, kale)
    returned = bring_back(ann, loan, Report { packets: 5 })
    expect returned.status() == 200 and returned.text_at("status") == "awaiting_count"
    expect not returned.contains("new_lot") and has_stock(ann, kale, lots: 1, viable: 5)
    for packets in [5, 1] {
      expect is_refused(borrow(ann, kale, packets), 409, "reserve")
    }

    expect is_refused(bring_back(ann, loan), 409, "already_returned")
    expect count(ann, loan, 5).status() == 403

    counted = count(cora, loan, 0)
    expect counted.text_at("status") == "rejected" and ann.get(loan).body == counted.body
    expect counted.int_at("returned.reasons.size") == 1
    expect counted.text_at("returned.reasons.0.code") == "no_seed_received"
    expect counted.text_at("returned.reasons.0.message").contains("no seed")
    expect has_stock(ann, kale, lots: 1, viable: 5)
  })
}

test "the counted packets join the stock, even if a minimum has since risen" with scenarios {
  with_cast(packets: 6, (Cast { cora, ann, bo, kale, .. }) => {
    loan = waiting_loan(ann, kale)
    _ = cora.patch(kale, `{"min_plants":30}`)
    move_clock(48h)
    counted = count(cora, loan, 3)
    expect counted.text_at("status") == "accepted"
      and counted.int_at("returned.report.packets") == 4
    expect counted.text_at("returned.on") == "2027-03-01"
    expect counted.int_at("returned.count.packets") == 3
    expect counted.text_at("returned.count.on") == "2027-03-03"
    expect counted.text_at("returned.count.by") == member_id(cora, "cora")

    (parent, child) = (counted.text_at("lot"), counted.text_at("returned.new_lot"))
    lineage = bo.get("/lots/{child}/lineage")
    expect ids_in(lineage) == [child, parent] and lineage.int_at("items.0.packets_left") == 3
    expect lineage.text_at("items.0.harvested_on") == "2027-03-01"
    expect has_stock(bo, kale, lots: 2, viable: 8)
    expect is_refused(borrow(bo, kale, 4), 409, "reserve")
    expect borrow(bo, kale, 3).text_at("lot") == parent
  })
}

test "a return that two curators count at once makes one lot" with scenarios {
  with_cast(packets: 6, (Cast { head, cora, ann, kale, .. }) => {
    loan = new_loan(ann, kale)
    expect is_refused(count(cora, loan, 7), 409, "not_awaiting_count")
    _ = bring_back(ann, loan)
    replies = simulate(only: [], () => tasks.map([head, cora], curator => count(curator, loan, 7)))
    expect replies.count(reply => reply.status() == 200) == 1
    expect replies.count(reply => is_refused(reply, 409, "not_awaiting_count")) == 1
    expect has_stock(ann, kale, lots: 2, viable: 12)

    kill_and_restart()
    expect has_stock(ann, kale, lots: 2, viable: 12)
  })
}

test "seed that expires while it waits still becomes a lot" with scenarios {
  with_cast(packets: 6, (Cast { cora, ann, kale, .. }) => {
    loan = waiting_loan(ann, kale)
    _ = cora.patch(kale, `{"viable_days":1}`)
    move_clock(24h)
    lot = count(cora, loan, 5).text_at("returned.new_lot")
    expect ann.get("/lots/{lot}").json_at("is_viable") == "false"
    expect has_stock(ann, kale, lots: 2, viable: 0)
      and ann.get(kale).int_at("expired_packets") == 10
  })
}

test "a count is 0 to 1,000,000, and a mistyped one leaves the return waiting" with scenarios {
  with_cast(packets: 6, (Cast { cora, ann, kale, .. }) => {
    loan = waiting_loan(ann, kale)
    for packets in [-1, 1_000_001] { expect count(cora, loan, packets).status() == 400 }
    expect cora.post("{loan}/count", `{}`).status() == 400
    expect count(cora, "/loans/missing", 1).status() == 404
    expect count(cora, loan, 1_000_000).text_at("status") == "accepted"
    expect has_stock(ann, kale, lots: 2, viable: 1_000_005)
  })
}

test "a return that was counted as 0 is counted again, once, and keeps its parent" with scenarios {
  with_cast((Cast { head, cora, ann, bo, kale, lot }) => {
    loan = new_loan(ann, kale)
    _ = bring_back(ann, loan, Report { packets: 40 })
    expect count(cora, loan, 0).text_at("returned.reasons.0.code") == "no_seed_received"
    expect is_refused(count(cora, loan, 0), 409, "not_awaiting_count")
    expect count(ann, loan, 40).status() == 403

    replies = simulate(only: [], () => tasks.map([head, cora], curator => count(curator, loan, 40)))
    expect replies.count(reply => is_refused(reply, 409, "not_awaiting_count")) == 1
    winner = replies.find_where(reply => reply.status() == 200) else panic("one count is saved")
    counted = ann.get(loan)
    expect counted.body == replies[winner].body and counted.text_at("status") == "accepted"
    expect counted.json_at("returned.reasons") == "[]"
    expect counted.int_at("returned.count.packets") == 40
    expect counted.text_at("returned.count.by") == member_id(head, ["head", "cora"][winner])
    expect has_stock(ann, kale, lots: 2, viable: 47)
    expect ann.get("/lots/{counted.text_at("returned.new_lot")}").text_at("origin.parent") == lot

    bos = new_loan(bo, kale)
    expect bring_back(bo, bos, Report { meters: none }).text_at("status") == "rejected"
    expect is_refused(count(cora, bos, 4), 409, "not_awaiting_count")
  })
}

test "only a well grown return joins the stock, at its first count above 0" with scenarios {
  set_time_limit(5m)
  counts = [each(0, 1), each(0, 2), each(0, 3)]
  report = each(Report {}, Report { plants: 19 }, Report { packets: 0 })
  with_cast(packets: 6, (Cast { cora, ann, kale, .. }) => {
    loan = new_loan(ann, kale)
    _ = bring_back(ann, loan, report)
    _ = cora.patch(kale, `{"min_plants":1,"min_isolation_meters":900}`)  // It isn't judged again.
    joins_at = if report == (Report {}) { counts.find_where(packets => packets > 0) } else { none }
    for day, packets in counts {
      counted = count(cora, loan, packets)
      if day == joins_at { expect counted.text_at("returned.count.on") == date_of(day) }
      move_clock(24h)
    }

    expect match joins_at {
      none => has_stock(ann, kale, lots: 1, viable: 5)
      some(at) => has_stock(ann, kale, lots: 2, viable: 5 + counts[at])
    }
  })
}
