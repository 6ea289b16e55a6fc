// Which of a lot's germination tests decides it.
part of state

// What the first test in the lot's list that isn't void found.
pub fn first_finding(tests: Tests, lot_id: Text) -> Finding? {
  claim is_latest_finding(tests, lot_id, result)

  for row in tests.all().under(lot_id).reversed() {
    invariant every key: TestKey {
      if stands(tests, lot_id, key) { _rest.rows_left().has(key) }
    }

    ((_, tested_on, _), stored) = (row.key(), row.value())
    if stored.voided is none { return Finding { tested_on, passed: stored.passed } }
  }

  none
}

// Whether this is the key of one of the lot's tests that isn't void.
spec fn stands(tests: Tests, lot_id: Text, key: TestKey) -> Bool {
  key.0 == lot_id and tests.row(key) is some(stored) and stored.voided is none
}

// Whether the finding is that of a test which stands, and none that stands has a later date. It's
// none just if no test stands.
spec fn is_latest_finding(tests: Tests, lot_id: Text, finding: Finding?) -> Bool {
  (every key: TestKey {
    if stands(tests, lot_id, key) { finding is some(found) and key.1 <= found.tested_on }
  })
    and if finding is some(found) {
      any key: TestKey {
        stands(tests, lot_id, key)
          and key.1 == found.tested_on
          and tests.row(key)?.passed == found.passed
      }
    }
}

// Whether every test has its lot, and every lot goes by the latest of its tests that aren't void.
spec fn State.is_well_decided(self) -> Bool {
  (every key: TestKey {
    if @tests.row(key) is not none { @lots.row(key.0) is not none }
  })
    and every id: Text {
      if @lots.row(id) is some(lot) { is_latest_finding(@tests, id, lot.deciding_test) }
    }
}

pub proof fn new_library_is_well_decided() { claim State {}.is_well_decided() }
