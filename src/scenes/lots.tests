// Bringing in seed, its expiry, write-offs and lineage.
import server/scenarios { move_clock }
import /src/main { with_server }
import ./helpers/replies { ids_in, is_refused }
import ./helpers/requests {
  Variety, add_lot, add_variety, borrow, grow, log_in, member_id, new_loan, release, send_lot,
  sign_up,
}
import ./helpers/set_up { Cast, with_cast }

test "only a curator brings in a lot, and not from a future harvest" with scenarios {
  with_server(() => {
    (head, ann) = (log_in("head"), sign_up("ann"))
    kale = add_variety(head, Variety { viable_days: 365 })
    expect send_lot(ann, kale, 8, "2027-03-01").status() == 403
    expect send_lot(head, kale, 0, "2027-03-01").status() == 400
    expect is_refused(send_lot(head, kale, 8, "2027-03-02"), 400, "bad_harvest_date")
    expect send_lot(head, "/varieties/missing", 8, "2027-03-01").status() == 404

    added = send_lot(head, kale, 8, "2027-03-01")
    expect added.status() == 201 and added.text_at("expires_on") == "2028-02-29"
    expect added.json_at("origin") == `{"type":"outside","source":"a gift"}`
    expect ann.get("/lots/{added.text_at("id")}").body == added.body
    expect ann.get("{kale}/lots").json_at("items") == "[{added.body}]"
  })
}

test "a lot expires at midnight, by the variety's current viability" with scenarios {
  with_server(() => {
    head = log_in("head")
    kale = add_variety(head)
    lot = add_lot(head, kale, 8, -99)
    _ = add_lot(head, add_variety(head, Variety { name: "Leek" }), 100)
    move_clock(14h + 58m)
    expect head.get(kale).int_at("viable_packets") == 8

    move_clock(2m)
    expect head.get(kale).int_at("viable_packets") == 0
      and head.get(kale).int_at("expired_packets") == 8
    expect head.get("/lots/{lot}").json_at("is_viable") == "false"
    expect head.patch(kale, `{"viable_days":101}`).int_at("viable_packets") == 8
  })
}

test "packets that a curator writes off stop counting toward the reserve" with scenarios {
  with_cast(packets: 9, (Cast { head, ann, kale, .. }) => {
    loan = new_loan(ann, kale)
    write_offs = "/lots/{ann.get(loan).text_at("lot")}/write-offs"
    expect ann.post(write_offs, `{"packets":1}`).status() == 403
    expect is_refused(head.post(write_offs, `{"packets":9}`), 409, "not_enough_seed")
    expect head.post(write_offs, `{"packets":3}`).int_at("packets_left") == 5
    expect is_refused(borrow(ann, kale, 1), 409, "reserve")
    expect head.post(write_offs, `{"packets":5}`).int_at("packets_written_off") == 8
  })
}

test "a lot is traced back through each generation to its source" with scenarios {
  with_cast(packets: 9, (Cast { head, ann, kale, .. }) => {
    loan = new_loan(ann, kale)
    child = grow(ann, head, loan)
    _ = borrow(ann, kale, 7)
    _ = release(head, kale, member_id(head, "ann"), 1)  // That's the last of the first lot.
    from_child = release(head, kale, member_id(head, "ann"), 1).text_at("id")
    grandchild = grow(ann, head, "/loans/{from_child}")

    path = "/lots/{grandchild}/lineage"
    first = ann.get("{path}?limit=2")
    expect first.text_at("items.0.id") == grandchild and first.text_at("items.1.id") == child
    last = ann.get("{path}?from={first.text_at("next")}")
    expect last.text_at("items.0.origin.source") == "a gift" and last.json_at("next") == "null"
    expect ann.get(path).int_at("items.size") == 3
    expect ann.get("/lots/missing/lineage").status() == 404
    expect ann.get("{path}?from=missing").status() == 404
  })
}

test "a lot's lineage never shows a lot that isn't its ancestor" with scenarios {
  with_cast(packets: 9, (Cast { head, ann, kale, .. }) => {
    loan = new_loan(ann, kale)
    (parent, child) = (ann.get(loan).text_at("lot"), grow(ann, head, loan))
    sibling = grow(ann, head, new_loan(ann, kale))
    leeks = add_lot(head, add_variety(head, Variety { name: "Leek" }), 9)
    for (lot, from) in [(child, leeks), (child, sibling), (parent, child)] {
      expect ann.get("/lots/{lot}/lineage?from={from}").status() == 404
    }

    expect ids_in(ann.get("/lots/{child}/lineage?from={child}")) == [child, parent]
  })
}
