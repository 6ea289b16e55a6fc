// Borrowing, releasing the reserve, and who sees a loan.
import tasks
import server/scenarios
import /src/main { with_server }
import ./helpers/replies { is_refused, loans_in }
import ./helpers/requests {
  Report, add_lot, add_variety, borrow, bring_back, count, log_in, member_id, new_loan, release,
  sign_up, suspend,
}
import ./helpers/set_up { Cast, with_cast }

test "a member borrows the viable seed that expires first, down to the reserve" with scenarios {
  with_server(() => {
    (head, ann) = (log_in("head"), sign_up("ann"))
    kale = add_variety(head)
    _ = add_lot(head, kale, 100, -100)  // It expired today.
    (later, sooner) = (add_lot(head, kale, 7, -30), add_lot(head, kale, 2, -90))
    expect borrow(ann, kale, 0).status() == 400
      and borrow(ann, "/varieties/missing", 1).status() == 404
    expect is_refused(borrow(ann, kale, 10), 409, "not_enough_seed")
    expect is_refused(borrow(ann, kale, 5), 409, "reserve")
    expect is_refused(borrow(ann, kale, 4), 409, "no_single_lot")

    expect borrow(ann, kale, 2).text_at("lot") == sooner
      and borrow(ann, kale, 2).text_at("lot") == later
    expect is_refused(borrow(ann, kale, 1), 409, "reserve")
    expect is_refused(borrow(head, kale, 1), 409, "reserve")
    expect ann.get(kale).int_at("viable_packets") == 5
    expect ann.get("/lots/{later}").int_at("packets_left") == 5
  })
}

test "members who borrow at the same moment can't dip into the reserve between them"
    with scenarios {
  with_server(() => {
    head = log_in("head")
    kale = add_variety(head)
    for packets in [2, 8] { _ = add_lot(head, kale, packets) }
    gardeners = ["ann", "bo", "cy", "di"].map(name => sign_up(name))
    replies = simulate(only: [], () => tasks.map_index(4, i => borrow(gardeners[i], kale, 2)))
    expect replies.count(reply => reply.status() == 201) == 2
    expect replies.count(reply => is_refused(reply, 409, "reserve")) == 2
    expect head.get(kale).int_at("viable_packets") == 6
  })
}

test "an idempotency key repeats one member's loan, and serves for no other request"
    with scenarios {
  with_cast((Cast { head, ann, bo, kale, .. }) => {
    repeater = ann.with_header("idempotency-key", "once")
    (anns, repeat) = (borrow(repeater, kale, 1), borrow(repeater, kale, 1))
    expect anns.status() == 201 and repeat.status() == 201 and repeat.body == anns.body
    expect is_refused(borrow(repeater, kale, 2), 409, "key_reused")

    bos = borrow(bo.with_header("idempotency-key", "once"), kale, 1)
    expect bos.status() == 201 and bos.text_at("member") == member_id(head, "bo")
    expect ann.get(kale).int_at("viable_packets") == 6
  })
}

test "only a curator releases the reserve, and the loan says who did" with scenarios {
  with_server(() => {
    (head, ann) = (log_in("head"), sign_up("ann"))
    (kale, ann_id) = (add_variety(head), member_id(head, "ann"))
    _ = add_lot(head, kale, 100, -100)
    for packets in [4, 1] { _ = add_lot(head, kale, packets) }
    expect release(ann, kale, ann_id, 1).status() == 403
    expect is_refused(release(head, kale, "missing", 1), 400, "unknown_member")
    expect is_refused(release(head, kale, ann_id, 6), 409, "not_enough_seed")
    expect is_refused(release(head, kale, ann_id, 5), 409, "no_single_lot")

    for packets in [4, 1] { expect release(head, kale, ann_id, packets).status() == 201 }
    expect ann.get("/loans").text_at("items.0.released_by") == member_id(head, "head")
    expect ann.get(kale).int_at("viable_packets") == 0
  })
}

test "a release is refused for its member, its variety, a suspension and the stock, in that order"
    with scenarios {
  with_cast((Cast { head, kale, .. }) => {
    (ann_id, bo_id) = (member_id(head, "ann"), member_id(head, "bo"))
    _ = suspend(head, bo_id)
    expect is_refused(release(head, "/varieties/missing", "missing", 9), 400, "unknown_member")
    expect release(head, "/varieties/missing", bo_id, 9).status() == 404
    expect is_refused(release(head, kale, bo_id, 9), 409, "suspended")
    expect is_refused(release(head, kale, ann_id, 9), 409, "not_enough_seed")
  })
}

test "a dismissed curator can't release the reserve, or see a release again by repeating it"
    with scenarios {
  with_server(() => {
    (head, bo, _) = (log_in("head"), sign_up("bo"), sign_up("ann"))
    (kale, ann_id) = (add_variety(head), member_id(head, "ann"))
    _ = add_lot(head, kale, 5)
    bo_role = "/members/{member_id(head, "bo")}/role"
    _ = head.put(bo_role, `{"role":"curator"}`)
    repeater = bo.with_header("idempotency-key", "once")
    loan = release(repeater, kale, ann_id, 1).text_at("id")

    _ = head.put(bo_role, `{"role":"member"}`)
    for client in [bo, repeater] { expect release(client, kale, ann_id, 1).status() == 403 }
    expect bo.get("/loans/{loan}").status() == 404 and bo.get("/loans").int_at("items.size") == 0
    expect bo.get(kale).int_at("viable_packets") == 4
  })
}

test "a loan is shown to its borrower and to curators, and to nobody else" with scenarios {
  with_server(() => {
    (head, ann, bo) = (log_in("head"), sign_up("ann"), sign_up("bo"))
    kale = add_variety(head)
    _ = add_lot(head, kale, 9)
    (anns, bos) = (borrow(ann, kale, 1), borrow(bo, kale, 2))
    path = "/loans/{anns.text_at("id")}"
    expect ann.get(path).body == anns.body and head.get(path).body == anns.body
    expect bo.get(path).status() == 404
    expect bo.get("/loans").json_at("items") == "[{bos.body}]"
    expect head.get("/loans").json_at("items") == "[{bos.body},{anns.body}]"
  })
}

test "loans are listed by status, and a member still sees only their own" with scenarios {
  with_cast((Cast { cora, ann, bo, kale, .. }) => {
    _ = cora.patch(kale, `{"reserve_packets":0}`)
    (first, second, third) = (new_loan(ann, kale), new_loan(ann, kale), new_loan(ann, kale))
    bos = new_loan(bo, kale)
    _ = bring_back(ann, first)
    expect bring_back(ann, second, Report { plants: 19 }).text_at("status") == "rejected"
    _ = bring_back(bo, bos)

    waiting = "/loans?status=awaiting_count"
    page = cora.get("{waiting}&limit=1")
    next = "{waiting}&limit=1&from={page.text_at("next")}"
    expect loans_in(page) == [bos] and loans_in(cora.get(next)) == [first]
    expect cora.get(next).json_at("next") == "null"
    expect loans_in(ann.get(waiting)) == [first]
      and loans_in(ann.get("/loans?status=out")) == [third]
    expect ann.get("/loans?status=lost").status() == 400
    expect ann.get("/loans?status=").body == ann.get("/loans").body
    expect is_refused(count(cora, second, 5), 409, "not_awaiting_count")

    // A curator who counts each page before asking for the next misses nothing.
    _ = count(cora, bos, 5)
    expect loans_in(cora.get(next)) == [first]
  })
}
