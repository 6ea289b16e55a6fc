// The stored germination tests, and the rules on recording and voiding one. Which of them decides a
// lot is in deciding.stet.
part of state

// The lot's id, the day of the test, and the test's id, which sorts in the order that tests were
// recorded. So a lot's deciding test is the last one under its id that isn't void. It's a tuple,
// and not a record, because `under` can only take the first part of a tuple.
pub type TestKey = (Text, Date, Text)

// `by` is the curator's id. `passed` is saved, since the minimum may change.
pub data GerminationTest {
  sown: SomeSeeds,
  sprouted: Seeds,
  by: Text,
  passed: Bool,
  voided: Voiding? = none,
} where sprouted <= sown

// When a test was taken back. `by` is the curator's id.
pub data Voiding { on: Date, by: Text }

pub data TestIndexes { id: store.Index<Text> }

pub TestIndexes is store.Indexes<TestKey, GerminationTest> {
  fn add_keys(edit self, key: TestKey, _stored: GerminationTest) {
    (_, _, test_id) = key
    @id.add_unique(test_id)
  }
}

pub type Tests = store.Table<TestKey, GerminationTest, store.InMemory, TestIndexes>

fn keep_germination_rules(before: State, after: State, edit tx: Tx) {
  State { varieties, lots, tests, .. } = after
  (by_curator, today) = (access.is_curator(tx.role), time.date(tx.now))

  tested_by_curator = tests.all_changes(before.tests, (_, was, now) => {
    stored = now else return false
    by_curator and match was {
      none => stored.by == tx.user_id and stored.voided is none
      some(earlier) => earlier.voided is none
        and stored == GerminationTest { ..earlier, voided: Voiding { on: today, by: tx.user_id } }
    }
  })

  kept_tested_by_curator = tx.keeps_rule(
    "only a curator records or voids a test, and none is otherwise changed or removed",
    tested_by_curator,
  )
  proved require kept_tested_by_curator

  dated_and_judged = tests.all_changes(before.tests, ((lot_id, tested_on, _), was, now) => {
    (none, some(GerminationTest { sown, sprouted, passed, .. })) = (was, now) else return true
    lot = lots.get(lot_id) else return false
    variety = varieties.get(lot.variety) else return false

    // The minimum is a whole number, so rounding the percentage down can't change the verdict.
    lot.harvested_on <= tested_on <= today
      and passed == (sprouted * 100 / sown >= variety.min_germination_percent)
  })

  kept_dated_and_judged = tx.keeps_rule(
    "a test is dated from the harvest to today, and judged by the variety's minimum",
    dated_and_judged,
  )
  proved require kept_dated_and_judged
}
