// Germination tests, and what they do to a lot.
import json
import tasks
import server/scenarios { move_clock }
import ./helpers/replies {
  all_ids, all_pages, expires, has_no_tests, has_packets, ids_in, is_refused, lists, runs_out,
}
import ./helpers/requests {
  Variety, add_lot, add_variety, borrow, bring_back, count, date_of, log_in, member_id, new_loan,
  new_test, record_test, release, void_test,
}
import ./helpers/set_up { Cast, kill_and_restart, with_cast, with_two_lots }

// --- Recording a test ---

test "only a curator records a test, with a possible date and count" with scenarios {
  with_two_lots((Cast { cora, ann, .. }, a, _) => {
    expect record_test(ann, a, 70).status() == 403
    for (sprouted, sown, day) in [
      (11, 10, 0),
      (0, 0, 0),
      (-1, 10, 0),
      (1, 1_000_001, 0),
      (70, 100, 1),
      (70, 100, -101),
    ] {
      expect record_test(cora, a, sprouted, sown, day).status() == 400
    }

    expect record_test(cora, "missing", 70).status() == 404
    expect ann.get("/lots/missing/tests").status() == 404 and has_no_tests(ann, a)

    recorded = record_test(cora, a, 1_000_000, 1_000_000, -100)
    expect recorded.status() == 201
    expect recorded.body
      == json.object()
        .put("id", ann.get("/lots/{a}/tests").text_at("items.0.id"))
        .put("tested_on", date_of(-100))
        .put("sown", 1_000_000)
        .put("sprouted", 1_000_000)
        .put("by", member_id(cora, "cora"))
        .put("passed", true)
        .finish()
    expect record_test(cora, a, 0, 1).json_at("passed") == "false"
    expect ann.get("/lots/{a}").int_at("packets_left") == 6
  })
}

test "a lot's tests are paged from the latest, and on a tie the last recorded" with scenarios {
  with_two_lots((Cast { cora, ann, .. }, a, b) => {
    recorded = [(1, -5), (2, 0), (3, -5), (4, -9), (5, 0)].map(((sprouted, day)) => {
      _ = record_test(cora, b, 70)
      record_test(cora, a, sprouted, day: day).body
    })

    pages = all_pages(ann, "/lots/{a}/tests", 2)
    expect pages.map(page => page.json_at("items"))
      == ["[{recorded[4]},{recorded[1]}]", "[{recorded[2]},{recorded[0]}]", "[{recorded[3]}]"]

    for from in ["nonsense", ann.get("/lots/{b}/tests?limit=1").text_at("next")] {
      expect ann.get("/lots/{a}/tests?limit=2&from={from}").body == pages[0].body
    }
  })
}

test "a test is judged for good by the minimum when it's recorded" with scenarios {
  with_two_lots((Cast { cora, ann, kale, .. }, _, b) => {
    expect record_test(cora, b, 70).status() == 201 and expires(ann, b, 365)
    _ = cora.patch(kale, `{"min_germination_percent":80}`)
    expect ann.get("/lots/{b}/tests").json_at("items.0.passed") == "true" and expires(ann, b, 365)

    expect record_test(cora, b, 79).json_at("passed") == "false" and expires(ann, b, 0)
    expect cora.patch(kale, `{"viable_days":5000}`).status() == 200 and expires(ann, b, 0)
  })
}

// --- What a test decides ---

test "a lot that fails isn't lent or counted, until it passes" with scenarios {
  with_two_lots((Cast { cora, ann, kale, .. }, a, b) => {
    expect runs_out(ann, kale, short: 900, lost: 900)
    failed = record_test(cora, a, 699, 1_000)
    expect failed.status() == 201 and failed.json_at("passed") == "false"
    expect failed.text_at("by") == member_id(cora, "cora")
    expect expires(ann, a, 0) and has_packets(ann, kale, viable: 10, expired: 6)
    expect runs_out(ann, kale, short: 100, lost: 100)
    expect is_refused(borrow(ann, kale, 6), 409, "reserve")
    expect borrow(ann, kale, 5).text_at("lot") == b
    expect is_refused(release(cora, kale, member_id(cora, "ann"), 6), 409, "not_enough_seed")

    passed = record_test(cora, a, 7, 10)
    expect passed.json_at("passed") == "true"
    for _ in 0..2 {
      expect expires(ann, a, 900) and has_packets(ann, kale, viable: 11, expired: 0)
      expect ann.get("/lots/{a}/tests").json_at("items") == "[{passed.body},{failed.body}]"
      kill_and_restart()
    }
  })
}

test "expired seed that passes is viable for the retest period" with scenarios {
  with_two_lots((Cast { cora, ann, kale, .. }, _, b) => {
    c = add_lot(cora, kale, 8, -1_200)
    expect record_test(cora, c, 70, day: -365).status() == 201 and expires(ann, c, 0)
    expect record_test(cora, c, 70, day: -364).status() == 201 and expires(ann, c, 1)
    expect has_packets(ann, kale, viable: 24, expired: 0)

    outdated = record_test(cora, c, 69, day: -400)
    expect expires(ann, c, 1) and ann.get("/lots/{c}/tests").json_at("items.2") == outdated.body
    expect borrow(ann, kale, 1).text_at("lot") == c

    move_clock(24h)
    expect expires(ann, c, 1, today: 1) and borrow(ann, kale, 1).text_at("lot") == b
    _ = cora.patch(kale, `{"retest_days":400}`)
    expect expires(ann, c, 36, today: 1)
  })
}

test "the lot that expires first is lent, and the one that expires last is the reserve"
    with scenarios {
  with_two_lots((Cast { cora, ann, kale, .. }, a, b) => {
    _ = cora.patch(kale, `{"retest_days":900}`)
    _ = record_test(cora, b, 70)
    expect expires(ann, a, 900) and expires(ann, b, 900)
    expect borrow(ann, kale, 1).text_at("lot") == a

    _ = cora.patch(kale, `{"retest_days":1000}`)
    expect expires(ann, b, 1_000) and runs_out(ann, kale, short: 1_000, lost: 1_000)
    expect is_refused(borrow(ann, kale, 6), 409, "no_single_lot")
    expect borrow(ann, kale, 5).text_at("lot") == a
    expect is_refused(borrow(ann, kale, 6), 409, "reserve")
    expect borrow(ann, kale, 5).text_at("lot") == b
    expect runs_out(ann, kale, short: 1_000, lost: 1_000)
  })
}

test "a loan from a lot that has since failed becomes an untested lot" with scenarios {
  with_two_lots((Cast { cora, ann, kale, .. }, _, b) => {
    loan = new_loan(ann, kale)
    expect ann.get(loan).text_at("lot") == b and record_test(cora, b, 69).status() == 201
    _ = bring_back(ann, loan)
    counted = count(cora, loan, 4)
    expect counted.text_at("status") == "accepted"

    child = counted.text_at("returned.new_lot")
    expect has_no_tests(ann, child) and expires(ann, child, 1_000)
    lineage = ann.get("/lots/{child}/lineage")
    expect ids_in(lineage) == [child, b] and lineage.json_at("items.1.is_viable") == "false"
    expect has_packets(ann, kale, viable: 10, expired: 9)
    expect runs_out(ann, kale, short: 900, lost: 1_000)
  })
}

test "failed seed stays out of the stock if the clock is set back" with scenarios {
  with_two_lots((Cast { cora, ann, kale, .. }, _, b) => {
    move_clock(15h)
    _ = record_test(cora, b, 69, day: 1)
    move_clock(-1h)
    expect record_test(cora, b, 70, day: 1).status() == 400  // So it's day 0 again.
    expect has_packets(ann, kale, viable: 6, expired: 10)
    expect is_refused(release(cora, kale, member_id(cora, "ann"), 7), 409, "not_enough_seed")
  })
}

test "of two tests that race with a loan, the one that's listed first decides" with scenarios {
  with_two_lots((Cast { head, cora, ann, kale, .. }, a, b) => {
    replies = simulate(only: [], () => tasks.map_index(3, i => match i {
      0 => record_test(head, b, 70)
      1 => record_test(cora, b, 69)
      else => borrow(ann, kale, 1)
    }))

    tests = ann.get("/lots/{b}/tests")
    expect replies.all(reply => reply.status() == 201) and tests.int_at("items.size") == 2
    expect expires(ann, b, if tests.json_at("items.0.passed") == "true" { 365 } else { 0 })
    expect [a, b].sum(lot => ann.get("/lots/{lot}").int_at("packets_left")) == 15
  })
}

// --- Voiding a test ---

test "voiding a pass that was recorded on the wrong lot brings back the true date" with scenarios {
  with_cast((Cast { head, cora, ann, lot, .. }) => {
    leeks = add_lot(cora, add_variety(cora, Variety { name: "Leek", reserve_packets: 0 }), 1)
    recorded = record_test(cora, lot, 9, 10)
    expect expires(ann, lot, 365) and lists(cora.get("/grow-outs?within=30"), [])

    id = recorded.text_at("id")
    expect void_test(ann, lot, id).status() == 403
    expect void_test(cora, lot, "missing").status() == 404
    expect void_test(cora, leeks, id).status() == 404
    expect void_test(cora, "missing", id).status() == 404

    voided = void_test(head, lot, id)
    mark = json.object().put("on", date_of(0)).put("by", member_id(head, "head")).finish()
    expect voided.status() == 200 and not recorded.contains("voided")
    expect voided.body == "{recorded.body.trim_suffix("}")},\"voided\":{mark}}"
    for _ in 0..2 {
      expect expires(ann, lot, 10) and lists(cora.get("/grow-outs?within=30"), [("Kale", 10, 10)])
      expect is_refused(void_test(cora, lot, id), 409, "already_void")
      expect ann.get("/lots/{lot}/tests").json_at("items") == "[{voided.body}]"
      kill_and_restart()
    }
  })
}

test "the first test that isn't void decides, and a void one keeps its place" with scenarios {
  with_cast((Cast { cora, ann, kale, lot, .. }) => {
    (earliest, failure, latest) =
      (new_test(cora, lot, 9, -5), new_test(cora, lot, 0, -2), new_test(cora, lot, 9))
    expect void_test(cora, lot, latest).status() == 200 and expires(ann, lot, -2)
    expect is_refused(borrow(ann, kale, 1), 409, "not_enough_seed")
    expect void_test(cora, lot, failure).status() == 200 and expires(ann, lot, 360)

    (loan, between) = (new_loan(ann, kale), new_test(cora, lot, 9, -3))
    expect expires(ann, lot, 362)
    expect all_ids(ann, "/lots/{lot}/tests", 3) == [latest, failure, between, earliest]
    expect void_test(cora, lot, earliest).status() == 200 and expires(ann, lot, 362)

    // A test isn't judged again, and a loan stands even if its seed turns out to have expired.
    _ = cora.patch(kale, `{"min_germination_percent":100,"viable_days":1}`)
    expect void_test(cora, lot, between).json_at("passed") == "true" and expires(ann, lot, -89)
    expect bring_back(ann, loan).text_at("status") == "awaiting_count"
  })
}

test "a pass that was recorded while the clock was fast can be voided" with scenarios {
  with_cast((Cast { kale, lot, .. }) => {
    move_clock(24h * 365)
    early = new_test(log_in("cora"), lot, 9, 365)
    move_clock(-24h * 365)
    cora = log_in("cora")
    _ = new_test(cora, lot, 0)
    expect expires(cora, lot, 730)
    expect void_test(cora, lot, early).text_at("voided.on") == date_of(0) and expires(cora, lot, 0)
    expect is_refused(release(cora, kale, member_id(cora, "ann"), 1), 409, "not_enough_seed")
  })
}

test "a test that two curators void at once is voided once, as another is recorded" with scenarios {
  with_cast((Cast { head, cora, lot, .. }) => {
    id = new_test(cora, lot, 9)
    replies = simulate(only: [], () => tasks.map_index(3, i => match i {
      0 => void_test(head, lot, id)
      1 => void_test(cora, lot, id)
      else => record_test(cora, lot, 9, 10, -5)
    }))

    voided = replies.first_where(reply => reply.status() == 200) else panic("one voiding is saved")
    expect replies.count(reply => is_refused(reply, 409, "already_void")) == 1
    expect cora.get("/lots/{lot}/tests").json_at("items") == "[{voided.body},{replies[2].body}]"
    expect expires(cora, lot, 360)
  })
}

type DaysAgo = Int where 0 <= it <= 90
data Entry { passed: Bool, days_ago: DaysAgo, is_mistake: Bool }
type Entries = List<Entry> where it.size <= 8

test "once its mistaken tests are void, a lot is as if they'd never been recorded" (
  entries: Entries,
) with scenarios {
  set_time_limit(5m)
  with_cast((Cast { cora, kale, lot, .. }) => {
    control = add_lot(cora, kale, 8, -90)
    var mistakes = List<Text>()
    for Entry { passed, days_ago, is_mistake } in entries {
      sprouted = if passed { 9 } else { 0 }
      id = new_test(cora, lot, sprouted, -days_ago)
      if is_mistake { mistakes.push(id) } else { _ = new_test(cora, control, sprouted, -days_ago) }
    }

    for id in mistakes { expect void_test(cora, lot, id).status() == 200 }
    expect cora.get("/lots/{lot}").body == cora.get("/lots/{control}").body.replace(control, lot)
  })
}
