// The scenes run the real server on a simulated network, disk and clock. Each starts on day 0,
// which is 2027-03-01, just after 09:00 UTC. This file starts the server, and has the two tests
// that try every route. The other scenes are in scenes/, by subject:
//
// - varieties, lots, loans, returns, germination and grow_outs follow the seed.
// - accounts, roles, reset_codes and resets follow the people.
// - faults crashes the server as it saves seed, and older_data opens what earlier versions wrote.
// - privacy checks that one member learns nothing of another's loans.
// - against_model compares the whole server with the plain model in model.tests.
//
// A helper stays with its scenes until a second file needs it, and then goes in scenes/helpers/.
// There, set_up has the cast that most scenes begin with, requests sends, and replies reads.
//
// growing.tests, stock.tests and state.tests test their modules with no server, and test/run.stet
// tests the built program.
import server/access_test { Customer }
import server/request_search
import server/scenarios
import ./scenes/helpers/requests {
  Variety, add_lot, add_variety, bring_back, change_password, code_for, grow, log_in, member_id,
  new_loan, new_test, record_test, release, reset, sign_up, void_test,
}

pub fn with_server(scene: fn()) {
  scenarios.run(main, settings: ["CURATOR_NAME=head", "CURATOR_PASSWORD=head password"], scene)
}

// Runs the scene on a data folder that an older version wrote.
pub fn with_data(saved: [(Str, [u8])], scene: fn()) {
  files = saved.map(((name, bytes)) => ("data/{name}", bytes))
  scenarios.run(main, files: files.map(((path, bytes)) => (path[..], bytes)), scene)
}

// The next tests find each route by themselves. If one can't make a request work, send it here.
fn set_up_customer(name: Str) -> Customer {
  _ = change_password(sign_up(name), "{name} password", "{name} password")
  _ = reset(name, code_for(log_in("head"), name), "{name} password")
  (member, spare, head) = (log_in(name), log_in(name), log_in("head"))
  number = access_test.names.find(name) else panic("unknown customer")
  variety =
    add_variety(head, Variety { name: "Kale {number}", viable_days: 365, reserve_packets: 1 })
  lot = add_lot(head, variety, 8, -181)
  _ = head.post("/lots/{lot}/write-offs", `{"packets":1}`)
  _ = record_test(head, lot, 70)
  _ = void_test(head, lot, new_test(head, lot, 0))
  _ = grow(member, head, new_loan(member, variety))
  _ = bring_back(member, new_loan(member, variety))
  _ = new_loan(member, variety)
  _ = release(head, variety, member_id(head, name), 1)
  Customer {
    people: [member],
    staff: [head],
    staff_only: [
      "POST /varieties",
      "PATCH /varieties/:id",
      "POST /varieties/:id/lots",
      "POST /varieties/:id/releases",
      "POST /lots/:id/write-offs",
      "POST /lots/:id/tests",
      "POST /lots/:id/tests/:test_id/void",
      "POST /loans/:id/count",
      "GET /grow-outs",
      "/members/*",
    ],
    leavers: [
      (spare, spare.new_request("POST", "/logout", "")),
      (
        member,
        head.new_request(
          "PUT",
          "/members/{member_id(head, name)}/suspension",
          `{"suspended":true}`,
        ),
      ),
    ],
  }
}

test "each route keeps members apart" with scenarios {
  set_time_limit(5m)
  catalog: List<access_test.Exception> = [
    :shared("GET /varieties"),
    :shared("GET /varieties/:id"),
    :shared("GET /varieties/:id/lots"),
    :shared("GET /lots/*"),
    :shared_input("POST /varieties/:id/loans", "id"),
    :shared_input("POST /reset", "code"),
    :shared_table("lots"),
  ]
  access_test.run(with_server, set_up_customer, catalog)
}

// This fails if a generated request breaks a rule in state.stet, causes a panic or gets a 500.
test "no sequence of requests breaks a rule" (seed: request_search.Seed) with scenarios {
  request_search.run(with_server, seed, set_up_customer)
}
