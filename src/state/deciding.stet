// Which of a lot's germination tests decides it. The lot keeps a copy of what that test found, so
// that adding up the stock never has to read the tests, and the rules here keep the copy right.
part of state

// What the first test in the lot's list that isn't void found.
pub fn first_finding(tests: Tests, lot_id: Text) -> Finding? {
  claim is_latest_finding(tests, lot_id, result)

  for row in tests.all().under(lot_id).reversed() {
    invariant every key: TestKey {
      if stands(tests, lot_id, key) { _rest.rows_left().has(key) }
    }

    ((_, tested_on, _), stored) = (row.key(), row.value())
    if stored.voided is none { return Finding { tested_on, passed: stored.passed } }
  }

  none
}

// A rule sees only the rows that a change touches, so this takes three: one for each thing that
// can happen to a test, and one for the lot. They're run as well as proved. `is_well_decided` is
// what they add up to, and is only proved.
fn keep_deciding_rules(before: State, after: State, edit tx: Tx) {
  State { lots, tests, .. } = after

  // A test is added. Only this rule says that a tie goes to the last recorded.
  in_step_with_new_test = tests.all_changes(before.tests, ((lot_id, tested_on, _), was, now) => {
    (none, some(GerminationTest { passed, .. })) = (was, now) else return true
    earlier = before.lots.get(lot_id)?.deciding_test
    is_outdated = earlier is some(found) and found.tested_on > tested_on
    lots.get(lot_id)?.deciding_test
      == if is_outdated { earlier } else { some(Finding { tested_on, passed }) }
  })

  kept_in_step_with_new_test = tx.keeps_rule(
    "a new test decides its lot, unless another has a later date",
    in_step_with_new_test,
  )
  proved require kept_in_step_with_new_test

  // A test is voided. This catches a lot that's left as it was, which the next rule never sees.
  in_step_with_voiding = tests.all_changes(before.tests, ((lot_id, _, _), was, _) => {
    was is none or lots.get(lot_id)?.deciding_test == first_finding(tests, lot_id)
  })

  kept_in_step_with_voiding =
    tx.keeps_rule("after a voiding, the first test that isn't void decides", in_step_with_voiding)
  proved require kept_in_step_with_voiding

  // A lot is added or edited. This catches a change with no test, which the others never see.
  changed_only_by_tests = lots.all_changes(before.lots, (id, was, now) => {
    now?.deciding_test == was?.deciding_test
      or tests.count_under(id) > before.tests.count_under(id)
      or now?.deciding_test == first_finding(tests, id)
  })

  kept_changed_only_by_tests =
    tx.keeps_rule("only its tests change what decides a lot", changed_only_by_tests)
  proved require kept_changed_only_by_tests
}

// Whether this is the key of one of the lot's tests that isn't void.
spec fn stands(tests: Tests, lot_id: Text, key: TestKey) -> Bool {
  (tested_lot, _, _) = key
  tested_lot == lot_id and tests.row(key) is some(stored) and stored.voided is none
}

// Whether the finding is that of a test which stands, and none that stands has a later date. It's
// none just if no test stands.
spec fn is_latest_finding(tests: Tests, lot_id: Text, finding: Finding?) -> Bool {
  (every key: TestKey {
    (_, tested_on, _) = key
    if stands(tests, lot_id, key) { finding is some(found) and tested_on <= found.tested_on }
  })
    and if finding is some(found) {
      any key: TestKey {
        (_, tested_on, _) = key
        stands(tests, lot_id, key)
          and tested_on == found.tested_on
          and tests.row(key)?.passed == found.passed
      }
    }
}

// Whether every test has its lot, and every lot goes by the latest of its tests that aren't void.
// Unlike the rules, this is about all of the rows at once, and doesn't call `first_finding`.
spec fn State.is_well_decided(self) -> Bool {
  (every key: TestKey {
    (lot_id, _, _) = key
    if @tests.row(key) is not none { @lots.row(lot_id) is not none }
  })
    and every id: Text {
      if @lots.row(id) is some(lot) { is_latest_finding(@tests, id, lot.deciding_test) }
    }
}

pub proof fn new_library_is_well_decided() { claim State {}.is_well_decided() }
