// The routes for germination tests.
import error
import json { Json }
import time { Date }
import server/http { Created, Request, Response, SignedIn, Staff }
import server/verbs { Verbs }
import ./paging { Page, Wanted }
import ./seed { Seeds, SomeSeeds }
import ./state { database, GerminationTest }
import ./stock { Finding }

pub fn add_routes(edit router: http.Router<Text>) {
  router.read("GET /lots/:id/tests", list)
  router.write("POST /lots/:id/tests", record)
}

data TestView is Json { tested_on: Date, sown: Int, sprouted: Int, by: Text, passed: Bool }

fn view(tested_on: Date, stored: GerminationTest) -> TestView {
  GerminationTest { sown, sprouted, by, passed } = stored
  TestView { tested_on, sown, sprouted, by, passed }
}

// The deciding test comes first.
fn list(_: SignedIn<Text>, request: Request, id: Str, wanted: Wanted) -> Page<TestView> {
  database.read(request, state => {
    _ = error.found(state.lots.get(id))
    tests = state.tests.all().under(id).reversed()
    page =
      tests.page(wanted.from, wanted.limit, ((_, tested_on, _), stored) => view(tested_on, stored))
    Page { items: page.items, next: page.next }
  })
}

data NewTest is Json { tested_on: Date, sown: SomeSeeds, sprouted: Seeds }

fn record(caller: Staff<Text>, request: Request, id: Str, new: NewTest) -> Response {
  database.write(request, caller, (state, tx) => {
    NewTest { tested_on, sown, sprouted } = new
    var lot = error.found(state.lots.get(id))
    error.check(
      lot.harvested_on <= tested_on <= time.date(tx.now),
      "The test has to be between the harvest and today, in UTC.",
      code: "bad_test_date",
    )
    error.check(sprouted <= sown, "More seeds can't sprout than were sown.", code: "bad_sprouted")

    variety = state.varieties.get(lot.variety) else panic("a lot's variety is never removed")
    passed = sprouted * 100 >= variety.min_germination_percent * sown
    recorded = GerminationTest { sown, sprouted, by: tx.user_id, passed }
    state.tests.insert((id, tested_on, tx.new_id()), recorded)
    is_outdated = lot.deciding_test is some(deciding) and tested_on < deciding.tested_on
    if not is_outdated {
      lot.deciding_test = Finding { tested_on, passed }
      state.lots.put(id, lot)
    }

    Created(view(tested_on, recorded)).respond()
  })
}
