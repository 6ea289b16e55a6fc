// Each of these runs many times, with a crash, a power loss, a full disk or a failed sync at
// another step.
import tasks
import server/scenarios { Reply, TestClient }
import ./helpers/replies { expires, has_no_tests, has_stock }
import ./helpers/requests { borrow, bring_back, count, new_loan, new_test, record_test, void_test }
import ./helpers/set_up { Cast, with_cast, with_two_lots }

fn borrow_or_return(member: TestClient, variety: Str, loan: Str, i: Int) -> Reply {
  client = member.with_header("idempotency-key", "key-{i}")
  if i == 0 { bring_back(client, loan) } else { borrow(client, variety, 1) }
}

test "whatever fails, what was acknowledged is kept, and a retry does nothing twice"
    with scenarios {
  set_time_limit(5m)
  with_cast(packets: 9, (Cast { head, ann, kale, .. }) => {
    loan = new_loan(ann, kale)
    replies = simulate(() => tasks.map_index(3, i => borrow_or_return(ann, kale, loan, i)))
    saved = ann.get("/loans")
    for reply in replies {
      if reply.end is :status(200 | 201) { expect saved.body.contains(reply.body) }
    }

    expect tasks.map_index(3, i => borrow_or_return(ann, kale, loan, i).status()) == [200, 201, 201]
    expect ann.get("/loans").int_at("items.size") == 3
    expect ann.get(kale).int_at("viable_packets") == 8 - 2
    expect count(head, loan, 4).status() == 200
    expect ann.get(kale).int_at("viable_packets") == 8 + 4 - 2
  })
}

test "whatever fails, a count and its lot are saved together, and just once" with scenarios {
  set_time_limit(5m)
  with_cast(packets: 9, (Cast { head, ann, kale, .. }) => {
    loan = new_loan(ann, kale)
    _ = bring_back(ann, loan)
    repeater = head.with_header("idempotency-key", "once")
    reply = simulate(() => count(repeater, loan, 3))
    saved = ann.get(loan)
    if reply.end is :status(200) { expect saved.body == reply.body }
    if saved.text_at("status") == "awaiting_count" {
      expect has_stock(ann, kale, lots: 1, viable: 8)
    }

    expect count(repeater, loan, 3).text_at("status") == "accepted"
    expect has_stock(ann, kale, lots: 2, viable: 11)
  })
}

test "whatever fails, a test and its effect on the lot are saved together, and just once"
    with scenarios {
  set_time_limit(5m)
  with_two_lots((Cast { cora, ann, .. }, a, _) => {
    repeater = cora.with_header("idempotency-key", "once")
    reply = simulate(() => record_test(repeater, a, 69))
    if reply.end is :status(201) { expect not has_no_tests(ann, a) }
    expect expires(ann, a, if has_no_tests(ann, a) { 900 } else { 0 })

    retried = record_test(repeater, a, 69)
    expect ann.get("/lots/{a}/tests").json_at("items") == "[{retried.body}]" and expires(ann, a, 0)
  })
}

test "whatever fails, a voiding and its effect on the lot are saved together" with scenarios {
  set_time_limit(5m)
  with_cast((Cast { cora, ann, lot, .. }) => {
    (repeater, id) = (cora.with_header("idempotency-key", "once"), new_test(cora, lot, 9))
    reply = simulate(() => void_test(repeater, lot, id))
    is_void = ann.get("/lots/{lot}/tests").contains("voided")
    if reply.end is :status(200) { expect is_void }
    expect expires(ann, lot, if is_void { 10 } else { 365 })
    expect void_test(repeater, lot, id).status() == 200 and expires(ann, lot, 10)
  })
}
