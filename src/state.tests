// These tests break each rule in `State.rules` on purpose. The routes never do, so nothing else
// would notice if a rule were weakened or removed.
import server/members

const kale = Variety {
  name: "Kale",
  min_plants: 20,
  min_isolation_meters: 50,
  viable_days: 365,
  reserve_packets: 5,
}

const today = Date.of(2027, 3, 1) else panic("that's a date")

const gift = Lot {
  variety: "kale",
  origin: :outside(Outside { source: "a gift" }),
  harvested_on: today,
  received: 8,
}

// Ann has borrowed one packet, which leaves two to spare.
fn library() -> State {
  var state = State {}
  state.varieties.put("kale", kale)
  state.lots.put("gift", gift)
  state.lots.put("expired", Lot { ..gift, harvested_on: days_from_now(-365) })
  lend(edit state, "ann", 1)
  state
}

// Returns the name of the rule that this edit breaks, or "" if it's allowed. The
// user "cora" is a curator.
fn broken_by(user: Str, before: State = library(), make_edit: fn(edit State)) -> Text {
  role = if user == "cora" { access.Role.curator.rank } else { 0 }
  var after = copy before, tx = saved_state.fake_tx(user, today.start_of_day(), role)
  make_edit(edit after)
  saved_state.run_rules(before, after, edit tx)
  if tx.broken_rule is some(broken) { "{broken.text()}" } else { "" }
}

test "only a curator adds or changes a variety, and none is removed" {
  rule = "only a curator adds or changes a variety, and none is removed"
  lowered = Variety { ..kale, reserve_packets: 0 }
  expect broken_by("cora", state => state.varieties.put("kale", lowered)) == ""
  expect broken_by("ann", state => state.varieties.put("kale", lowered)) == rule
  expect broken_by("ann", state => state.varieties.put("leek", Variety { ..kale, name: "Leek" }))
    == rule
  expect broken_by("cora", state => state.varieties.remove("kale")) == rule
}

test "a variety's new name clashes with no other's" {
  rule = "a variety's new name clashes with no other's"
  twin = Variety { ..kale, name: "Kale\u{200b}" }
  expect broken_by("cora", state => state.varieties.put("twin", twin)) == rule
  expect broken_by("cora", state => state.varieties.put("kale", twin)) == ""

  var before = library()
  before.varieties.put("twin", twin)
  (amended, renamed) = (Variety { ..twin, min_plants: 1 }, Variety { ..twin, name: "Ka\u{ad}le" })
  expect broken_by("cora", before, state => state.varieties.put("twin", amended)) == ""
  expect broken_by("cora", before, state => state.varieties.put("twin", renamed)) == rule
}

fn days_from_now(days: Int) -> Date { today.plus_days(days) else panic("that's a date") }

test "a lot's history is never changed or removed" {
  rule = "a lot's history is never changed or removed"
  expect broken_by("cora", state => state.lots.remove("gift")) == rule
  expect broken_by("cora", state => state.lots.put("gift", Lot { ..gift, received: 9, lent: 1 }))
    == rule
  expect broken_by("cora", state => state.lots.put("gift", Lot { ..gift, lent: 0 })) == rule
}

test "only a curator brings in seed, of a known variety and a past harvest" {
  rule = "only approved seed joins the stock"
  expect broken_by("cora", state => state.lots.put("new", gift)) == ""
  expect broken_by("ann", state => state.lots.put("new", gift)) == rule
  for bad in [Lot { ..gift, variety: "leek" }, Lot { ..gift, harvested_on: days_from_now(1) }] {
    expect broken_by("cora", state => state.lots.put("new", bad)) == rule
  }
}

fn lend(
  edit state: State,
  member: Str,
  packets: SomePackets,
  lot: Str = "gift",
  released_by: Text? = none,
  lent_on: Date = today,
) {
  _ = state.lots.update(lot, row => { row.lent += packets })
  loan = Loan { variety: "kale", lot, packets, lent_on, released_by }
  state.loans.insert("loan {state.loans.size()}", Private(member, loan))
}

const reserve_rule = "only a release takes from the reserve"

test "only a release takes from the reserve, even if a curator borrows" {
  for user in ["ann", "cora"] {
    expect broken_by(user, state => lend(edit state, user, 2)) == ""
    expect broken_by(user, state => lend(edit state, user, 3)) == reserve_rule
  }

  expect broken_by("cora", state => lend(edit state, "ann", 7, released_by: "cora")) == ""
  expect broken_by("cora", state => {
    lend(edit state, "ann", 2, released_by: "cora")
    lend(edit state, "cora", 1)
  }) == reserve_rule
}

test "the reserve is the seed of the loan's own variety that expires last" {
  var before = library()
  before.lots.put("older", Lot { ..gift, harvested_on: days_from_now(-1) })
  before.varieties.put("leek", Variety { ..kale, name: "Leek" })
  before.lots.put("leeks", Lot { ..gift, variety: "leek" })
  expect broken_by("ann", before, state => lend(edit state, "ann", 3)) == reserve_rule
  expect broken_by("ann", before, state => lend(edit state, "ann", 8, "older")) == ""

  before.lots.put("twin", Lot { ..gift, written_off: 4 })
  expect broken_by("ann", before, state => lend(edit state, "ann", 6)) == ""
  expect broken_by("ann", before, state => lend(edit state, "ann", 7)) == reserve_rule
}

test "a reserve of 0 protects nothing" {
  var before = library()
  before.varieties.put("kale", Variety { ..kale, reserve_packets: 0 })
  expect broken_by("ann", before, state => lend(edit state, "ann", 7)) == ""
}

test "a loan is of viable seed, asked for or released by a curator" {
  rule = "a loan is of viable seed, asked for or released by a curator"
  expect broken_by("cora", state => lend(edit state, "cora", 1, "expired")) == rule
  expect broken_by("ann", state => lend(edit state, "bo", 1)) == rule
  expect broken_by("cora", state => lend(edit state, "bo", 1, released_by: "cora")) == ""
  expect broken_by("cora", state => lend(edit state, "bo", 1, released_by: "di")) == rule
  expect broken_by("ann", state => lend(edit state, "bo", 1, released_by: "ann")) == rule
}

test "a suspended member is lent nothing, even by a release" {
  var tx = saved_state.fake_tx("cora", today.start_of_day(), access.Role.curator.rank)
  bo = members.add_account(edit tx, "bo", members.no_password(), database).id
  var after = library()
  lend(edit after, bo, 1, released_by: "cora")
  saved_state.run_rules(library(), after, edit tx)
  expect tx.broken_rule is none

  members.disable(edit tx, bo, members.allowed_by_app(), database)
  saved_state.run_rules(library(), after, edit tx)
  expect tx.broken_rule is some(broken)
    and "{broken.text()}" == "a suspended member is lent nothing"
}

test "only a curator makes a reset code, for a lower role and at most 24 hours" {
  rule = "only a curator makes a reset code, for a lower role and at most 24 hours"
  (maker_rank, member_rank, by, lifetime, is_allowed) = each(
    (1, 0, "cora", 24h, true),
    (2, 1, "cora", 24h, true),
    (0, 0, "cora", 24h, false),
    (1, 1, "cora", 24h, false),
    (1, 2, "cora", 24h, false),
    (1, 0, "head", 24h, false),
    (1, 0, "cora", 24h + 1ms, false),
  )
  var tx = saved_state.fake_tx("cora", today.start_of_day(), maker_rank), after = library()
  bo = members.add_account(edit tx, "bo", members.no_password(), database).id
  members.set_role(edit tx, bo, member_rank, members.allowed_by_app(), database)
  code = ResetCode { hash: [0; 32], expires_at: today.start_of_day() + lifetime, by }
  after.reset_codes.put(bo, code)
  saved_state.run_rules(library(), after, edit tx)
  expect tx.broken_rule.map(broken => "{broken.text()}") == if is_allowed { none } else { rule }
  expect broken_by("cora", state => state.reset_codes.put("missing", code)) == rule
}

const good = Report { packets: 3, harvested_on: today, plants: 20, isolation_meters: 50 }
const child = Lot { ..gift, origin: :grown(Grown { parent: "gift", loan: "loan 0" }), received: 3 }

// Records the return of Ann's loan.
fn close(
  edit state: State,
  verdict: Verdict,
  report: Report = good,
  packets: SomePackets = 1,
  on: Date = today,
  count: Count? = none,
) {
  returned = Return { on, report, verdict, count }
  loan = Loan { variety: "kale", lot: "gift", packets, lent_on: today, returned }
  state.loans.put("loan 0", Private("ann", loan))
}

// Ann has sent a good return.
fn waiting() -> State {
  var state = library()
  close(edit state, :awaiting_count)
  state
}

const three = Count { packets: 3, on: today, by: "cora" }
const zero = Count { ..three, packets: 0 }

fn accept(edit state: State, count: Count? = three, lot: Lot = child, report: Report = good) {
  close(edit state, :accepted("child"), report, count: count)
  state.lots.put("child", lot)
}

test "a grown lot has to be what a curator counted of one return" {
  rule = "only approved seed joins the stock"
  expect broken_by("cora", waiting(), state => accept(edit state)) == ""
  expect broken_by("ann", waiting(), state => accept(edit state)) == rule
  expect broken_by("ann", state => accept(edit state, none)) == rule
  expect broken_by("cora", waiting(), state => accept(edit state, none)) == rule
  for bad in [
    Lot { ..child, received: 2 },
    Lot { ..child, harvested_on: days_from_now(-1) },
    Lot { ..child, variety: "leek" },
    Lot { ..child, origin: :grown(Grown { parent: "expired", loan: "loan 0" }) },
  ] {
    expect broken_by("cora", waiting(), state => accept(edit state, lot: bad)) == rule
  }

  expect broken_by("cora", waiting(), state => state.lots.put("child", child)) == rule
  expect broken_by("cora", waiting(), state => {
    accept(edit state)
    state.lots.put("twin", child)
  }) == rule
}

const verdict_rule =
  "a well grown return awaits its count, and any other is told just what was wrong"

test "only a well grown return awaits its count" {
  expect broken_by("ann", state => close(edit state, :awaiting_count)) == ""
  for bad in [
    Report { ..good, plants: 19 },
    Report { ..good, plants: none },
    Report { ..good, isolation_meters: 49.99 },
    Report { ..good, isolation_meters: none },
    Report { ..good, packets: 0 },
  ] {
    expect broken_by("ann", state => close(edit state, :awaiting_count, bad)) == verdict_rule
  }
}

test "an accepted return becomes a lot" {
  expect broken_by("cora", waiting(), state => close(edit state, :accepted("gift"), count: three))
    == "an accepted return becomes a lot"
}

fn find_nothing(edit state: State, count: Count = zero) {
  close(edit state, :rejected([:no_seed_received]), count: count)
}

test "a count names its curator, and rejects a return only if it's 0" {
  rule = "a count names its curator, and rejects a return only if it's 0"
  expect broken_by("cora", waiting(), state => find_nothing(edit state)) == ""
  for bad in [three, Count { ..zero, by: "di" }] {
    expect broken_by("cora", waiting(), state => find_nothing(edit state, bad)) == rule
  }

  for bad in [Verdict.awaiting_count, Verdict.rejected([]), Verdict.rejected([:no_seed])] {
    expect broken_by("cora", waiting(), state => close(edit state, bad, count: zero)) == rule
  }
}

const sparse = Report { ..good, plants: 19 }

fn reject(edit state: State, packets: SomePackets = 1) {
  close(edit state, :rejected([:too_few_plants(20)]), sparse, packets)
}

test "a rejection gives just the reasons that are true" {
  rule = verdict_rule
  (few, near) = (Shortfall.too_few_plants(20), Shortfall.too_little_isolation(50))
  fair: List<(Report, List<Shortfall>)> = [
    (Report { ..good, packets: 0 }, [:no_seed]),
    (Report { ..good, plants: none }, [:plants_not_recorded]),
    (sparse, [few]),
    (Report { ..good, isolation_meters: none }, [:isolation_not_recorded]),
    (Report { ..good, isolation_meters: 49.99 }, [near]),
    (Report { ..sparse, isolation_meters: 0 }, [few, near]),
  ]

  for (report, _) in fair + [(good, [])] {
    expect broken_by("ann", state => close(edit state, :rejected([]), report)) == rule
    for (deserving, reasons) in fair {
      expect broken_by("ann", state => close(edit state, :rejected(reasons), report))
        == if report == deserving { "" } else { rule }
    }
  }

  expect broken_by("ann", state => close(edit state, :rejected([few, few]), sparse)) == rule
  expect broken_by("ann", state => close(edit state, :rejected([:too_few_plants(21)]), sparse))
    == rule
}

test "a loan is returned once by its borrower, and a curator's count is final unless it's 0" {
  rule = "a loan is returned once by its borrower, and a curator's count is final unless it's 0"
  expect broken_by("ann", state => reject(edit state)) == ""
  expect broken_by("cora", state => reject(edit state)) == rule
  expect broken_by("ann", state => reject(edit state, packets: 2)) == rule
  expect broken_by("cora", state => state.loans.remove("loan 0")) == rule

  expect broken_by("ann", state => find_nothing(edit state)) == rule
  expect broken_by("ann", waiting(), state => find_nothing(edit state)) == rule
  expect broken_by("cora", state => accept(edit state)) == rule
  expect broken_by("cora", waiting(), state => accept(edit state, report: sparse)) == rule

  var rejected = library(), empty = waiting(), accepted = waiting(), accepted_uncounted = library()
  reject(edit rejected)
  find_nothing(edit empty, Count { ..zero, by: "di" })
  accept(edit accepted, Count { ..three, by: "di" })
  accept(edit accepted_uncounted, none)
  expect broken_by("cora", rejected, state => accept(edit state, report: sparse)) == rule
  for (before, may_recount) in [
    (rejected, false),
    (empty, true),
    (accepted, false),
    (accepted_uncounted, false),
  ] {
    expect broken_by("ann", before, state => close(edit state, :awaiting_count)) == rule
    expect broken_by("cora", before, state => find_nothing(edit state)) == rule
    expect broken_by("cora", before, state => accept(edit state))
      == if may_recount { "" } else { rule }
  }
}

test "each step of a loan is dated when made, and the harvest is during the loan" {
  rule = "each step of a loan is dated when made, and the harvest is during the loan"
  few = Verdict.rejected([:too_few_plants(20)])
  for day in [days_from_now(-1), days_from_now(1)] {
    expect broken_by("ann", state => lend(edit state, "ann", 1, lent_on: day)) == rule
    expect broken_by("ann", state => close(edit state, few, sparse, on: day)) == rule
    expect broken_by("ann", state => close(edit state, few, Report { ..sparse, harvested_on: day }))
      == rule
    expect broken_by("ann", state => close(edit state, :awaiting_count, Report {
      ..good,
      harvested_on: day,
    })) == rule

    expect broken_by("cora", waiting(), state => accept(edit state, Count { ..three, on: day }))
      == rule
  }
}

test "the packets lent from a lot are those of its loans" {
  rule = "the packets lent from a lot are those of its loans"
  expect broken_by("ann", state => state.lots.put("gift", Lot { ..gift, lent: 2 })) == rule
  loan = Private("ann", Loan { variety: "kale", lot: "gift", packets: 1, lent_on: today })
  expect broken_by("ann", state => state.loans.put("free", loan)) == rule
}

fn lend_many(edit state: State, loans: Int) {
  state.lots.put("big", Lot { ..gift, received: 20_000 })
  for _ in 0..loans { lend(edit state, "cora", 1, "big") }
}

test "a member has at most 10,000 loans" {
  expect broken_by("cora", state => lend_many(edit state, 10_000)) == ""
  expect broken_by("cora", state => lend_many(edit state, 10_001))
    == "A member can have at most 10,000 loans on record."
}

test "only a curator writes seed off, and that isn't undone" {
  spoiled = Lot { ..gift, lent: 1, written_off: 1 }
  expect broken_by("cora", state => state.lots.put("gift", spoiled)) == ""
  expect broken_by("ann", state => state.lots.put("gift", spoiled))
    == "only a curator writes seed off"

  var before = library()
  before.lots.put("gift", spoiled)
  restored = Lot { ..spoiled, written_off: 0 }
  expect broken_by("cora", before, state => state.lots.put("gift", restored))
    == "a lot's history is never changed or removed"
}

const pass = GerminationTest { sown: 100, sprouted: 70, by: "cora", passed: true }
const failure = GerminationTest { ..pass, sprouted: 69, passed: false }

fn file_test(edit state: State, found: GerminationTest, on: Date = today, lot: Str = "gift") {
  state.tests.insert((lot, on, "test {state.tests.size()}"), found)
}

fn decide(edit state: State, finding: Finding?, lot: Str = "gift") {
  _ = state.lots.update(lot, row => { row.deciding_test = finding })
}

fn record(edit state: State, found: GerminationTest, on: Date = today, lot: Str = "gift") {
  file_test(edit state, found, on, lot)
  decide(edit state, Finding { tested_on: on, passed: found.passed }, lot)
}

test "only a curator records or voids a test, and none is otherwise changed or removed" {
  rule = "only a curator records or voids a test, and none is otherwise changed or removed"
  expect broken_by("cora", state => record(edit state, pass)) == ""
  anns = GerminationTest { ..pass, by: "ann" }
  for user in ["ann", "cora"] {
    expect broken_by(user, state => record(edit state, anns)) == rule
  }

  var before = library()
  record(edit before, failure)
  expect broken_by("cora", before, state => state.tests.put(("gift", today, "test 0"), pass))
    == rule
  expect broken_by("cora", before, state => state.tests.remove(("gift", today, "test 0"))) == rule
}

test "a test is dated from the harvest to today, and judged by the variety's minimum" {
  rule = "a test is dated from the harvest to today, and judged by the variety's minimum"
  expect broken_by("cora", state => record(edit state, failure)) == ""
  expect broken_by("cora", state => record(edit state, pass, lot: "missing")) == rule
  for day in [days_from_now(-1), days_from_now(1)] {
    expect broken_by("cora", state => record(edit state, pass, day)) == rule
  }

  for misjudged in [
    GerminationTest { ..pass, passed: false },
    GerminationTest { ..pass, sown: 1_000, sprouted: 699 },
  ] {
    expect broken_by("cora", state => record(edit state, misjudged)) == rule
  }
}

test "a new test decides its lot, unless another has a later date" {
  rule = "a new test decides its lot, unless another has a later date"
  expect broken_by("cora", state => file_test(edit state, failure)) == rule

  var before = library()
  record(edit before, failure, lot: "expired")
  expect broken_by("cora", before, state => record(edit state, pass, today, "expired")) == ""
  expect broken_by("cora", before, state => file_test(edit state, pass, today, "expired")) == rule

  yesterday = days_from_now(-1)
  expect broken_by("cora", before, state => file_test(edit state, pass, yesterday, "expired")) == ""
  expect broken_by("cora", before, state => record(edit state, pass, yesterday, "expired")) == rule
}

const by_cora = Voiding { on: today, by: "cora" }
const void_pass = GerminationTest { ..pass, voided: by_cora }

test "a curator voids a test once, in their own name and on the day, and changes nothing else" {
  rule = "only a curator records or voids a test, and none is otherwise changed or removed"
  (user, was, now, is_allowed) = each(
    ("cora", pass, void_pass, true),
    ("ann", pass, GerminationTest { ..pass, voided: Voiding { ..by_cora, by: "ann" } }, false),
    ("cora", pass, GerminationTest { ..pass, voided: Voiding { ..by_cora, by: "di" } }, false),
    (
      "cora",
      pass,
      GerminationTest { ..pass, voided: Voiding { ..by_cora, on: days_from_now(1) } },
      false,
    ),
    ("cora", failure, void_pass, false),
    ("cora", void_pass, pass, false),
    ("cora", GerminationTest { ..pass, voided: Voiding { ..by_cora, by: "di" } }, void_pass, false),
  )
  var before = library()
  file_test(edit before, was)
  expect broken_by(user, before, state => state.tests.put(("gift", today, "test 0"), now))
    == if is_allowed { "" } else { rule }
  expect broken_by("cora", state => record(edit state, void_pass)) == rule
}

test "after a voiding, the first test that isn't void decides" {
  rule = "after a voiding, the first test that isn't void decides"
  var before = library()
  for found in [failure, pass] { record(edit before, found) }
  for passed in [none, some(true), some(false)] {
    expect broken_by("cora", before, state => {
      state.tests.put(("gift", today, "test 1"), void_pass)
      decide(edit state, passed.map(it => Finding { tested_on: today, passed: it }))
    }) == if passed == false { "" } else { rule }
  }
}

test "only its tests change what decides a lot" {
  rule = "only its tests change what decides a lot"
  passed = Finding { tested_on: today, passed: true }
  expect broken_by("cora", state => state.lots.put("new", Lot { ..gift, deciding_test: passed }))
    == rule

  var before = library()
  record(edit before, failure)
  for user in ["ann", "cora"] {
    for finding in [none, some(passed)] {
      expect broken_by(user, before, state => decide(edit state, finding)) == rule
    }
  }
}

test "failed seed isn't lent or counted toward the reserve, even before the day of its test" {
  for on in [today, days_from_now(1)] {
    var before = library()
    before.lots.put("failed", gift)
    record(edit before, failure, on, "failed")
    expect broken_by("ann", before, state => lend(edit state, "ann", 3)) == reserve_rule
    expect broken_by("cora", before, state => lend(edit state, "ann", 1, "failed", "cora"))
      == "a loan is of viable seed, asked for or released by a curator"
  }
}

test "old seed that has passed a test is the reserve, if it expires last" {
  var before = library()
  before.varieties.put("kale", Variety { ..kale, retest_days: 366 })
  record(edit before, pass, lot: "expired")
  expect broken_by("ann", before, state => lend(edit state, "ann", 7)) == ""
  expect broken_by("ann", before, state => lend(edit state, "ann", 3, "expired")) == ""
  expect broken_by("ann", before, state => lend(edit state, "ann", 4, "expired")) == reserve_rule
}
