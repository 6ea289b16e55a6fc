// The routes for germination tests.
import error
import json { Json }
import time { Date }
import server/http { Created, Request, Response, SignedIn, Staff }
import server/verbs { Verbs }
import ./paging { Page, Wanted }
import ./seed { Seeds, SomeSeeds }
import ./state { database, first_finding, GerminationTest, State, TestKey, Voiding }
import ./stock { Finding }

pub fn add_routes(edit router: http.Router<Text>) {
  router.read("GET /lots/:id/tests", list)
  router.write("POST /lots/:id/tests", record)
  router.write("POST /lots/:id/tests/:test_id/void", void)
}

data TestView is Json {
  id: Text,
  tested_on: Date,
  sown: Int,
  sprouted: Int,
  by: Text,
  passed: Bool,
  voided: Voiding?,
}

fn view(key: TestKey, stored: GerminationTest) -> TestView {
  (_, tested_on, id) = key
  GerminationTest { sown, sprouted, by, passed, voided } = stored
  TestView { id, tested_on, sown, sprouted, by, passed, voided }
}

// The deciding test is the first that isn't void.
fn list(_: SignedIn<Text>, request: Request, id: Str, wanted: Wanted) -> Page<TestView> {
  database.read(request, state => {
    _ = error.found(state.lots.get(id))
    tests = state.tests.all().under(id).reversed()
    page = tests.page(wanted.from, wanted.limit, (key, stored) => view(key, stored))
    Page { items: page.items, next: page.next }
  })
}

data NewTest is Json { tested_on: Date, sown: SomeSeeds, sprouted: Seeds }

fn record(caller: Staff<Text>, request: Request, id: Str, new: NewTest) -> Response {
  database.write(request, caller, (state, tx) => {
    NewTest { tested_on, sown, sprouted } = new
    lot = error.found(state.lots.get(id))
    error.check(
      lot.harvested_on <= tested_on <= time.date(tx.now),
      "The test has to be between the harvest and today, in UTC.",
      code: "bad_test_date",
    )
    error.check(sprouted <= sown, "More seeds can't sprout than were sown.", code: "bad_sprouted")

    variety = state.varieties.get(lot.variety) else panic("a lot's variety is never removed")
    passed = sprouted * 100 >= variety.min_germination_percent * sown
    recorded = GerminationTest { sown, sprouted, by: tx.user_id, passed }
    key: TestKey = (id, tested_on, tx.new_id())
    state.tests.insert(key, recorded)
    decide_after_new_test(edit state, id, Finding { tested_on, passed })
    Created(view(key, recorded)).respond()
  })
}

fn void(caller: Staff<Text>, request: Request, id: Str, test_id: Str) -> Response {
  database.write(request, caller, (state, tx) => {
    (key, stored) = error.found(state.tests.find(it => it.id, test_id))
    (lot_id, _, _) = key
    if lot_id != id { fail error.not_found() }
    if stored.voided is not none {
      fail error.conflict("This test is already void.", code: "already_void")
    }

    voided = GerminationTest { ..stored, voided: Voiding { on: time.date(tx.now), by: tx.user_id } }
    state.tests.put(key, voided)
    decide_after_voiding(edit state, lot_id)
    http.json_of(200, view(key, voided))
  })
}

// A lot's deciding test is the first in its list that isn't void, and these two keep the lot's copy
// up to date. A new test can only displace the one that decides, so comparing their dates is
// enough. Asking `first_finding` would give the same answer, but has to look past every void test
// with a later date, and there may be thousands.
fn decide_after_new_test(edit state: State, lot_id: Text, new: Finding) {
  var lot = state.lots.get(lot_id) else panic("a test's lot is never removed")
  if lot.deciding_test is some(deciding) and new.tested_on < deciding.tested_on { return }
  lot.deciding_test = new
  state.lots.put(lot_id, lot)
}

// The lot doesn't know which test is next in line, so here the list has to be searched.
fn decide_after_voiding(edit state: State, lot_id: Text) {
  var lot = state.lots.get(lot_id) else panic("a test's lot is never removed")
  lot.deciding_test = first_finding(state.tests, lot_id)
  state.lots.put(lot_id, lot)
}
