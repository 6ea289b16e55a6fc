// The requests that scenes send. A variety or a loan is passed as its path, and anything else as
// its id.
import json { Json }
import time
import server/scenarios { Reply, TestClient, anonymous, as_user }

pub fn date_of(day: Int) -> Text {
  "{time.Date.of(2027, 3, 1)?.plus_days(day) else panic("that's a date")}"
}

// --- Accounts ---

pub fn send_join(name: Str, password: Str) -> Reply {
  anonymous().post("/join", json.object().put("name", name).put("password", password).finish())
}

pub fn sign_up(name: Str) -> TestClient {
  as_user(name).with_login(send_join(name, "{name} password"))
}

pub fn send_login(name: Str, password: Str) -> Reply {
  anonymous().post("/login", "name={name}&password={password.percent_encode()}", :form)
}

pub fn log_in(name: Str) -> TestClient {
  as_user(name).with_login(send_login(name, "{name} password"))
}

pub fn can_log_in(name: Str, password: Str) -> Bool { send_login(name, password).status() == 200 }

pub fn change_password(member: TestClient, old_password: Str, new_password: Str) -> Reply {
  member.post(
    "/password",
    json.object().put("old_password", old_password).put("new_password", new_password).finish(),
  )
}

pub fn member_id(curator: TestClient, name: Str) -> Text {
  list = curator.get("/members")
  for at in 0..list.int_at("items.size") {
    if list.text_at("items.{at}.name") == name { return list.text_at("items.{at}.id") }
  }

  panic("nobody has that name")
}

pub fn set_role(curator: TestClient, member: Str, role: Str) -> Reply {
  curator.put("/members/{member}/role", json.object().put("role", role).finish())
}

pub fn suspend(curator: TestClient, member: Str, suspended: Bool = true) -> Reply {
  curator.put("/members/{member}/suspension", json.object().put("suspended", suspended).finish())
}

// --- Reset codes ---

pub fn ask_for_code(curator: TestClient, member: Str) -> Reply {
  curator.post("/members/{member}/reset-code", "")
}

pub fn code_for(curator: TestClient, name: Str) -> Text {
  ask_for_code(curator, member_id(curator, name)).text_at("code")
}

pub const fresh_password = "a fresh password"

pub fn reset_json(name: Str, code: Str, password: Str = fresh_password) -> Text {
  json.object().put("name", name).put("code", code).put("new_password", password).finish()
}

pub fn reset(name: Str, code: Str, password: Str = fresh_password) -> Reply {
  anonymous().post("/reset", reset_json(name, code, password))
}

// --- Varieties and lots ---

// The defaults are the Kale that every scene uses, unless it says otherwise. A none is left out.
pub data Variety {
  name: Text = "Kale",
  min_plants: Int = 20,
  min_isolation_meters: Int = 250,
  viable_days: Int = 100,
  reserve_packets: Int = 5,
  min_germination_percent: Int? = none,
  retest_days: Int? = none,
}

Variety is Json

pub fn send_variety(curator: TestClient, variety: Variety = Variety {}) -> Reply {
  curator.post("/varieties", json.encode(variety))
}

// Returns the variety's path.
pub fn add_variety(curator: TestClient, variety: Variety = Variety {}) -> Text {
  "/varieties/{send_variety(curator, variety).text_at("id")}"
}

pub fn rename(curator: TestClient, variety: Str, name: Str) -> Reply {
  curator.patch(variety, json.object().put("name", name).finish())
}

pub fn send_lot(
  curator: TestClient,
  variety: Str,
  packets: Int,
  harvested_on: Str,
  source: Str = "a gift",
) -> Reply {
  lot = json.object()
    .put("packets", packets)
    .put("harvested_on", harvested_on)
    .put("source", source)
  curator.post("{variety}/lots", lot.finish())
}

// Returns the lot's id. Kale that was harvested on day -90 expires on day 10.
pub fn add_lot(curator: TestClient, variety: Str, packets: Int, harvested: Int = -90) -> Text {
  send_lot(curator, variety, packets, date_of(harvested)).text_at("id")
}

// --- Germination tests ---

pub fn record_test(
  curator: TestClient,
  lot: Str,
  sprouted: Int,
  sown: Int = 100,
  day: Int = 0,
) -> Reply {
  fields = json.object().put("tested_on", date_of(day)).put("sown", sown).put("sprouted", sprouted)
  curator.post("/lots/{lot}/tests", fields.finish())
}

// Records that so many of 10 seeds sprouted, and returns the test's id.
pub fn new_test(curator: TestClient, lot: Str, sprouted: Int, day: Int = 0) -> Text {
  record_test(curator, lot, sprouted, 10, day).text_at("id")
}

pub fn void_test(curator: TestClient, lot: Str, id: Str) -> Reply {
  curator.post("/lots/{lot}/tests/{id}/void", "")
}

// --- Loans and returns ---

pub fn borrow(member: TestClient, variety: Str, packets: Int) -> Reply {
  member.post("{variety}/loans", json.object().put("packets", packets).finish())
}

pub fn release(curator: TestClient, variety: Str, member: Str, packets: Int) -> Reply {
  curator.post(
    "{variety}/releases",
    json.object().put("member", member).put("packets", packets).finish(),
  )
}

// Borrows one packet, and returns the loan's path.
pub fn new_loan(member: TestClient, variety: Str) -> Text {
  "/loans/{borrow(member, variety, 1).text_at("id")}"
}

// What a member says of a return. The defaults just meet the minimums, and a none is left out.
pub data Report { packets: Int = 4, harvested: Int = 0, plants: Int? = 20, meters: F64? = 250.0 }

pub fn bring_back(member: TestClient, loan: Str, report: Report = Report {}) -> Reply {
  var fields =
    json.object().put("packets", report.packets).put("harvested_on", date_of(report.harvested))
  if report.plants is some(plants) { fields = fields.put("plants", plants) }
  if report.meters is some(meters) { fields = fields.put("isolation_meters", meters) }
  member.post("{loan}/return", fields.finish())
}

// Borrows one packet, sends a good return, and gives the loan's path.
pub fn waiting_loan(member: TestClient, variety: Str) -> Text {
  loan = new_loan(member, variety)
  expect bring_back(member, loan).text_at("status") == "awaiting_count"
  loan
}

pub fn count(curator: TestClient, loan: Str, packets: Int) -> Reply {
  curator.post("{loan}/count", json.object().put("packets", packets).finish())
}

// Returns the loan well grown, and has its 4 packets counted. The result is the new lot's id.
pub fn grow(member: TestClient, curator: TestClient, loan: Str) -> Text {
  _ = bring_back(member, loan)
  count(curator, loan, 4).text_at("returned.new_lot")
}
