// Opening data that older versions wrote.
import json
import server/scenarios
import /src/main { with_data }
import ./helpers/replies {
  all_ids, expires, has_no_tests, has_open_loans, ids_in, is_bad_code, is_name_taken, loans_in,
  names_in,
}
import ./helpers/requests {
  borrow, change_password, code_for, count, log_in, member_id, record_test, rename, reset, sign_up,
  suspend, void_test,
}
import ./helpers/set_up { kill_and_restart, restart_with_head }

// The last version without germination tests wrote these files. They have the head curator, Kale
// with lots A and B, and a loan of one packet from B.
const before_germination = embed "../../test/before_germination/"

test "data from before germination tests opens with the defaults, and expires as it did"
    with scenarios {
  with_data(before_germination, () => {
    restart_with_head("warden")  // A simulation can't check a password that was really hashed.
    head = log_in("warden")
    shown = head.get("/varieties")
    expect shown.int_at("items.0.min_germination_percent") == 70
    expect shown.int_at("items.0.retest_days") == 365

    kale = "/varieties/{shown.text_at("items.0.id")}"
    [a, b] = ids_in(head.get("{kale}/lots")) else panic("Kale has two lots")
    expect expires(head, a, 900) and expires(head, b, 100)
    expect has_no_tests(head, a) and has_no_tests(head, b)
    expect has_open_loans(head.get("/grow-outs?within=900"), 0, out: 1, waiting: 0)

    expect record_test(head, b, 69).status() == 201
      and borrow(sign_up("ann"), kale, 1).text_at("lot") == a
  })
}

test "an account from before reset codes can be given back" with scenarios {
  with_data(before_germination, () => {
    restart_with_head("warden")
    expect reset("head", code_for(log_in("warden"), "head")).status() == 200
  })
}

// The last version without voiding wrote these files, in a scene that began as `with_cast`
// does. Kale's lot has a pass dated day 0, and Ann's good return was counted as 0. "Red Kale" and
// "Red  Kale" have no lots. Cora made a code for Ann, and the curator Di made one for Bo and was
// then suspended.
const before_voiding = embed "../../test/before_voiding/"

test "a test from before voiding has a lasting id, and can be voided" with scenarios {
  with_data(before_voiding, () => {
    cora = log_in("cora")
    lot = cora.get("/loans").text_at("items.0.lot")
    id = cora.get("/lots/{lot}/tests").text_at("items.0.id")
    kill_and_restart()
    expect expires(cora, lot, 365)
    expect void_test(cora, lot, id).text_at("id") == id and expires(cora, lot, 10)
  })
}

test "a return that an older version counted as 0 can be counted again" with scenarios {
  with_data(before_voiding, () => {
    cora = log_in("cora")
    [loan] = loans_in(cora.get("/loans?status=rejected")) else panic("Ann has one loan")
    expect count(cora, loan, 4).text_at("status") == "accepted"
  })
}

test "twins in older data stay in every list, and each may keep its name or take a free one"
    with scenarios {
  with_data(before_voiding, () => {
    cora = log_in("cora")
    catalog = cora.get("/varieties")
    (ids, names) = (ids_in(catalog), names_in(catalog))
    expect names == ["Kale", "Red  Kale", "Red Kale"]
    expect all_ids(cora, "/varieties", 1) == ids
    expect all_ids(cora, "/grow-outs", 1) == [ids[1], ids[2], ids[0]]
    for at in [1, 2] {
      twin = "/varieties/{ids[at]}"
      amendment = json.object().put("name", names[at]).put("reserve_packets", 6).finish()
      expect cora.patch(twin, amendment).int_at("reserve_packets") == 6
      expect cora.patch(twin, `{"min_plants":30}`).status() == 200
      for name in [names[3 - at][..], "Red   Kale"] {
        expect is_name_taken(rename(cora, twin, name))
      }
    }

    expect rename(cora, "/varieties/{ids[1]}", "Red Russian").status() == 200
    expect is_name_taken(rename(cora, "/varieties/{ids[1]}", names[1]))
  })
}

test "codes from older data end with their maker's password or suspension too" with scenarios {
  is_changed = each(false, true)
  (by_cora, by_di) = ("a59b933d6872461efdb2850edbd9bc45", "bf49f8234eea0694be9de842122279b1")
  with_data(before_voiding, () => {
    cora = log_in("cora")
    expect suspend(log_in("head"), member_id(cora, "di"), false).status() == 200
    expect is_bad_code(reset("bo", by_di))
    if is_changed { _ = change_password(cora, "cora password", "a better one") }
    expect reset("ann", by_cora).status() == if is_changed { 403 } else { 200 }
  })
}
