// The stored data, and the rules that every change to it has to pass.
part state/varieties, state/lots
part ancestry, counting, deciding, lineage

import json { Json }
import time { Date }
import unicode
import server/private_rows { Private }
import server/saved_state { Tx }
import server/store
import ./access
import ./growing { Report, Shortfall }
import ./seed { Name, Packets, Seeds, SomePackets, SomeSeeds, Variety }
import ./stock { Finding, Holding, Life, Shelf }

// The lot's id, the day of the test, and the test's id, which sorts in the order that tests were
// recorded. So a lot's deciding test is the last one under its id that isn't void.
pub type TestKey = (Text, Date, Text)

// `by` is the curator's id. `passed` is saved, since the minimum may change.
pub data GerminationTest {
  sown: SomeSeeds,
  sprouted: Seeds,
  by: Text,
  passed: Bool,
  voided: Voiding? = none,
} where sprouted <= sown

// When a test was taken back. `by` is the curator's id.
pub data Voiding { on: Date, by: Text }

pub data TestIndexes { id: store.Index<Text> }

pub TestIndexes is store.Indexes<TestKey, GerminationTest> {
  fn add_keys(edit self, key: TestKey, _stored: GerminationTest) { @id.add_unique(key.2) }
}

pub type Tests = store.Table<TestKey, GerminationTest, store.InMemory, TestIndexes>

// It's stored as a Private row, whose owner is the borrower.
pub data Loan {
  variety: Text,
  lot: Text,
  packets: SomePackets,
  lent_on: Date,
  released_by: Text? = none,  // The curator who let it take from the reserve.
  returned: Return? = none,
}

// `count` is none until a curator has counted the seed, and if the report itself was rejected. It's
// also none for the returns that were accepted before the library began to count them.
pub data Return { on: Date, report: Report, verdict: Verdict, count: Count? = none }

pub type Verdict = accepted(lot: Text) | rejected(List<Shortfall>) | awaiting_count

// How many packets were really handed in. `by` is the curator's id.
pub data Count { packets: Packets, on: Date, by: Text }

pub data LoanIndexes { member: store.Index<Text> }

pub LoanIndexes is store.Indexes<Text, Private<Loan>> {
  fn add_keys(edit self, _id: Text, stored: Private<Loan>) { @member.add(stored.owner) }
}

// What's kept of a code that gives an account back: its SHA-256, and never the code itself. `by` is
// the curator's id.
pub data ResetCode { hash: [u8; 32], expires_at: Moment, by: Text }

pub data ResetCodeIndexes { maker: store.Index<Text> }

pub ResetCodeIndexes is store.Indexes<Text, ResetCode> {
  fn add_keys(edit self, _id: Text, code: ResetCode) { @maker.add(code.by) }
}

// By the member's id.
pub type ResetCodes = store.Table<Text, ResetCode, store.InMemory, ResetCodeIndexes>

pub type State {
  pub varieties: store.Table<Text, Variety, store.InMemory, VarietyIndexes> = store.Table(),
  pub lots: store.Table<Text, Lot, store.InMemory, LotIndexes> = store.Table(),
  pub loans: store.Table<Text, Private<Loan>, store.InMemory, LoanIndexes> = store.Table(),
  pub tests: Tests = store.Table(),
  pub reset_codes: ResetCodes = store.Table(),
}

pub State is store.Tables

pub const database = saved_state.Database<State>.new()

pub State is saved_state.Stored {
  keeps_members = true

  fn rules(before: State, after: State, edit tx: Tx) {
    // A new table won't compile until it's listed here.
    State { varieties, lots, loans, tests, reset_codes } = after
    (by_curator, today) = (access.is_curator(tx.role), time.date(tx.now))

    keep_variety_rules(before, after, edit tx)
    keep_lot_rules(before, after, edit tx)

    is_fair_loan = loans.all_changes(before.loans, (_, was, now) => {
      (none, some(stored)) = (was, now) else return true
      loan = loan_in(stored)
      is_allowed = if loan.released_by is some(curator) {
        by_curator and curator == tx.user_id
      } else {
        stored.owner == tx.user_id
      }

      is_allowed and loan.returned is none and after.is_of_viable_seed(loan, today)
    })

    kept_viable =
      tx.keeps_rule("a loan is of viable seed, asked for or released by a curator", is_fair_loan)
    proved require kept_viable

    // The reserve is the freshest seed, so all of it has to be left in lots that expire no sooner.
    leaves_reserve = loans.all_changes(before.loans, (_, was, now) => {
      (none, some(stored)) = (was, now) else return true
      loan = loan_in(stored)
      if loan.released_by is not none { return true }
      lot = lots.get(loan.lot) else return false
      after.has_reserve_as_fresh_as(lot, varieties.get(lot.variety) else return false)
    })

    kept_reserve = tx.keeps_rule("only a release takes from the reserve", leaves_reserve)
    proved require kept_reserve

    loans_follow = loans.all_changes(before.loans, (_, was, now) => {
      earlier = was else return true
      stored = now else return false
      is_return = earlier.owner == tx.user_id and loan_in(stored).is_return_of(loan_in(earlier))
      is_count = by_curator and loan_in(stored).is_count_of(loan_in(earlier))
      stored.owner == earlier.owner and (is_return or is_count)
    })

    kept_loans = tx.keeps_rule(
      "a loan is returned once by its borrower, and a curator's count is final unless it's 0",
      loans_follow,
    )
    proved require kept_loans

    // A harvest's date sets how long its seed counts toward the reserve.
    is_well_dated = loans.all_changes(before.loans, (_, _, now) => {
      loan = loan_in(now else return true)
      match loan.returned {
        none => loan.lent_on == today
        some(Return { count: some(count), .. }) => count.on == today
        some(returned) =>
          returned.on == today and loan.lent_on <= returned.report.harvested_on <= today
      }
    })

    kept_dates = tx.keeps_rule(
      "each step of a loan is dated when made, and the harvest is during the loan",
      is_well_dated,
    )
    proved require kept_dates

    makes_lot = loans.all_changes(before.loans, (id, _, now) => {
      some(:accepted(lot_id)) = loan_in(now else return true).returned?.verdict else return true
      lots.get(lot_id)?.origin is some(:grown(grown)) and grown.loan == id
    })

    kept_returns = tx.keeps_rule("an accepted return becomes a lot", makes_lot)
    proved require kept_returns

    // A report is judged on its own day, so a count doesn't look at the minimums again.
    is_well_judged = loans.all_changes(before.loans, (_, _, now) => {
      loan = loan_in(now else return true)
      Return { report, verdict, count, .. } = loan.returned else return true
      if count is not none { return true }
      variety = varieties.get(loan.variety) else return false
      match verdict {
        :awaiting_count => is_well_grown(variety, report)
        :rejected(reasons) => is_fair_rejection(reasons, variety, report)
        :accepted(_) => false
      }
    })

    kept_verdicts = tx.keeps_rule(
      "a well grown return awaits its count, and any other is told just what was wrong",
      is_well_judged,
    )
    proved require kept_verdicts

    follows_count = loans.all_changes(before.loans, (_, _, now) => {
      Return { verdict, count, .. } = loan_in(now else return true).returned else return true
      Count { packets, by, .. } = count else return true
      by == tx.user_id and match verdict {
        :awaiting_count => false
        :rejected(reasons) => packets == 0 and reasons is [:no_seed_received]
        :accepted(_) => packets > 0
      }
    })

    kept_counts =
      tx.keeps_rule("a count names its curator, and rejects a return only if it's 0", follows_count)
    proved require kept_counts

    // A proof about totals can't follow the `panic` in `loan_in`. An owner can always read their
    // own row, so these two defaults are never used.
    adds_up = loans.totals_match(
      before.loans,
      key: stored => stored.read(private_rows.read_as(stored.owner))?.lot else "",
      amount: stored => stored.read(private_rows.read_as(stored.owner))?.packets else 0,
      totals: lots,
      totals_before: before.lots,
      total: lot => lot.lent,
    )

    kept_books = tx.keeps_rule("the packets lent from a lot are those of its loans", adds_up)
    proved require kept_books

    // This doesn't ask access.stet, so that a slip there can't let a loan through. It comes after
    // the rule on the reserve, whose proof it would otherwise slow past the prover's limit.
    to_active_members = loans.all_new_values(
      before.loans,
      stored => stored.owner,
      member => tx.members.get(member)?.disabled != true,
    )

    kept_out = tx.keeps_rule("a suspended member is lent nothing", to_active_members)
    proved require kept_out

    tested_by_curator = tests.all_changes(before.tests, (_, was, now) => {
      stored = now else return false
      by_curator and match was {
        none => stored.by == tx.user_id and stored.voided is none
        some(earlier) => earlier.voided is none
          and stored == GerminationTest { ..earlier, voided: Voiding { on: today, by: tx.user_id } }
      }
    })

    kept_tests = tx.keeps_rule(
      "only a curator records or voids a test, and none is otherwise changed or removed",
      tested_by_curator,
    )
    proved require kept_tests

    is_fair_test = tests.all_changes(before.tests, ((lot_id, tested_on, _), was, now) => {
      (none, some(GerminationTest { sown, sprouted, passed, .. })) = (was, now) else return true
      lot = lots.get(lot_id) else return false
      variety = varieties.get(lot.variety) else return false

      // The minimum is a whole number, so rounding the percentage down can't change the verdict.
      lot.harvested_on <= tested_on <= today
        and passed == (sprouted * 100 / sown >= variety.min_germination_percent)
    })

    kept_fair_tests = tx.keeps_rule(
      "a test is dated from the harvest to today, and judged by the variety's minimum",
      is_fair_test,
    )
    proved require kept_fair_tests

    decides_lot = tests.all_changes(before.tests, ((lot_id, tested_on, _), was, now) => {
      (none, some(GerminationTest { passed, .. })) = (was, now) else return true
      earlier = before.lots.get(lot_id)?.deciding_test
      is_outdated = earlier is some(found) and found.tested_on > tested_on
      lots.get(lot_id)?.deciding_test
        == if is_outdated { earlier } else { some(Finding { tested_on, passed }) }
    })

    kept_deciding =
      tx.keeps_rule("a new test decides its lot, unless another has a later date", decides_lot)
    proved require kept_deciding

    passes_over_void = tests.all_changes(before.tests, ((lot_id, _, _), was, _) => {
      was is none or lots.get(lot_id)?.deciding_test == first_finding(tests, lot_id)
    })

    kept_void =
      tx.keeps_rule("after a voiding, the first test that isn't void decides", passes_over_void)
    proved require kept_void

    follows_tests = lots.all_changes(before.lots, (id, was, now) => {
      now?.deciding_test == was?.deciding_test
        or tests.count_under(id) > before.tests.count_under(id)
        or now?.deciding_test == first_finding(tests, id)
    })

    kept_findings = tx.keeps_rule("only its tests change what decides a lot", follows_tests)
    proved require kept_findings

    // Whoever makes a code can use it. This doesn't ask access.stet either.
    made_by_superior = reset_codes.all_changes(before.reset_codes, (id, _, now) => {
      code = now else return true
      member = tx.members.get(id) else return false
      by_curator
        and code.by == tx.user_id
        and member.role < tx.role
        and code.expires_at <= tx.now + 24h
    })

    kept_codes = tx.keeps_rule(
      "only a curator makes a reset code, for a lower role and at most 24 hours",
      made_by_superior,
    )
    proved require kept_codes

    // This bounds all that a member can store.
    within_quota = loans.all_new_values(
      before.loans,
      stored => stored.owner,
      member => loans.count_by(it => it.member, member) <= 10_000,
    )
    tx.guard_rule(
      "a member has at most 10,000 loans",
      within_quota,
      message: "A member can have at most 10,000 loans on record.",
    )

    // These are about the harm itself, whatever the rules above say. They're proved, and never run.
    // Keep at least one of them here. The rules above are proved of each route only because this
    // function has a `proved require` of its own, and so passes theirs on to its callers.
    if not tx.skips_proof {
      proved require by_curator or after.spares_the_reserves_of(before)
      proved require by_curator or after.has_no_more_seed_than(before)
      proved require if before.is_traceable() { after.is_traceable() }
      proved require if before.is_well_decided() { after.is_well_decided() }
    }
  }
}

// Whether each variety will have as much of its reserve on every day as it would have had before.
spec fn State.spares_the_reserves_of(self, before: State) -> Bool {
  every id: Text {
    if before.varieties.row(id) is some(variety) {
      every day: Int {
        @alive_on(id, variety, day)
          >= min(before.alive_on(id, variety, day), variety.reserve_packets)
      }
    }
  }
}

// Whether no lot is new, or has more packets left than it had before. If a member could add to the
// books, made-up seed could stand in for the reserve.
spec fn State.has_no_more_seed_than(self, before: State) -> Bool {
  every id: Text {
    if @lots.row(id) is some(lot) {
      before.lots.row(id) is some(earlier) and lot.left() <= earlier.left()
    }
  }
}

pub fn State.end_codes_by(edit self, maker: Str) {
  claim @has_no_code_by(maker)
  claim every id: Text {
    if @reset_codes.row(id) is some(code) { (old self).reset_codes.row(id) == some(code) }
  }

  for id in @reset_codes.all_with_key(it => it.maker, maker).keys() { @reset_codes.remove(id) }
}

pub spec fn State.has_no_code_by(self, maker: Str) -> Bool {
  every id: Text {
    if @reset_codes.row(id) is some(code) { code.by != maker }
  }
}

// Whether all that has happened to the loan since `earlier` is that it has been returned.
fn Loan.is_return_of(self, earlier: Loan) -> Bool {
  earlier.returned is none
    and @returned?.count is none
    and self == Loan { ..earlier, returned: @returned }
}

// Whether all that has happened to the loan since `earlier` is that its waiting return has been
// counted, or a count that found no seed has been replaced by one that found some.
fn Loan.is_count_of(self, earlier: Loan) -> Bool {
  was = earlier.returned else return false
  Return { verdict, count, .. } = @returned else return false
  Count { packets, .. } = count else return false
  is_recount = was.verdict is :rejected([:no_seed_received]) and packets > 0
  (was.verdict is :awaiting_count or is_recount)
    and self == Loan { ..earlier, returned: Return { ..was, verdict, count } }
}

// Whether the report has seed and meets both minimums. This doesn't ask growing.stet, so that a
// slip there can't let the seed in.
fn is_well_grown(variety: Variety, report: Report) -> Bool {
  report.packets > 0
    and report.plants is some(plants)
    and plants >= variety.min_plants
    and report.isolation_meters is some(meters)
    and meters >= variety.min_isolation_meters
}

// Whether the report has a fault, and the reasons name each of its faults once and nothing else.
// This doesn't ask growing.stet either.
fn is_fair_rejection(reasons: [Shortfall], variety: Variety, report: Report) -> Bool {
  Variety { min_plants, min_isolation_meters, .. } = variety
  too_few = report.plants is some(plants) and plants < min_plants
  too_close = report.isolation_meters is some(meters) and meters < min_isolation_meters
  faults = [
    (Shortfall.no_seed, report.packets == 0),
    (Shortfall.plants_not_recorded, report.plants is none),
    (Shortfall.too_few_plants(min_plants), too_few),
    (Shortfall.isolation_not_recorded, report.isolation_meters is none),
    (Shortfall.too_little_isolation(min_isolation_meters), too_close),
  ]

  not reasons.is_empty()
    and reasons.size == faults.count(((_, is_true)) => is_true)
    and faults.all(((reason, is_true)) => reasons.has(reason) == is_true)
}

fn State.is_of_viable_seed(self, loan: Loan, today: Date) -> Bool {
  lot = @lots.get(loan.lot) else return false
  variety = @varieties.get(loan.variety) else return false
  lot.variety == loan.variety and lot.life(variety).includes(today.day_number())
}

// The rules read every member's loans. A claim in main.stet keeps other code from calling this.
fn loan_in(stored: Private<Loan>) -> read Loan {
  stored.read(private_rows.read_as(stored.owner)) else panic("a row's owner can read it")
}
