// Each of these runs the server in two worlds that differ in one secret, and compares what Bo sees.
import server/scenarios { anonymous }
import server/two_worlds
import /src/main { with_server }
import ./helpers/requests {
  Report, add_lot, add_variety, borrow, bring_back, count, log_in, member_id, new_loan, release,
  sign_up,
}

// Members may know how much has been lent from a lot, but not to whom.
test "Bo can't tell who has borrowed" with scenarios {
  set_time_limit(5m)
  two_worlds.run(with_server, worlds => {
    (head, ann, bo, _) = (log_in("head"), sign_up("ann"), sign_up("bo"), sign_up("cy"))
    kale = add_variety(head)
    _ = add_lot(head, kale, 20)
    _ = new_loan(bo, kale)
    loan = worlds.secretly_either(
      owner: ann,
      outsiders: [bo, anonymous()],
      () => borrow(ann, kale, 1),
      () => release(head, kale, member_id(head, "cy"), 1),
    )
    _ = bring_back(bo, "/loans/{loan.text_at("id")}")
    worlds.also_get(["/loans?limit=1", "/loans?status=out&limit=1"])
  })
}

test "Bo can't tell that Ann's return was rejected" with scenarios {
  set_time_limit(5m)
  two_worlds.run(with_server, worlds => {
    (head, ann, bo) = (log_in("head"), sign_up("ann"), sign_up("bo"))
    kale = add_variety(head)
    _ = add_lot(head, kale, 20)
    _ = new_loan(bo, kale)
    loan = new_loan(ann, kale)
    _ = worlds.secretly(
      owner: ann,
      outsiders: [bo, anonymous()],
      () => bring_back(ann, loan, Report { plants: 19 }),
    )
    _ = bring_back(bo, loan)
    worlds.also_get(["/loans?status=rejected", "/loans?status=out&limit=1"])
  })
}

// An accepted return's packets and harvest date are its lot's, which every member sees.
test "Bo can't tell how Ann grew an accepted return" with scenarios {
  set_time_limit(5m)
  two_worlds.run(with_server, worlds => {
    (head, ann, bo) = (log_in("head"), sign_up("ann"), sign_up("bo"))
    kale = add_variety(head)
    _ = add_lot(head, kale, 20)
    _ = new_loan(bo, kale)
    loan = new_loan(ann, kale)
    _ = worlds.secretly_either(
      owner: ann,
      outsiders: [bo, anonymous()],
      () => bring_back(ann, loan),
      () => bring_back(ann, loan, Report { plants: 30, meters: 270.0 }),
    )
    _ = count(head, loan, 4)
  })
}
