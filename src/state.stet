// The stored data, and the rules that every change to it has to pass. Each subject has a part in
// state/, with its rows, its rules and their helpers.
part state/varieties
part state/lots
part state/loans
part state/returns
part state/germination
part state/deciding
part state/reset_codes
part state/lineage
part state/traceability
part state/viable_stock

import json { Json }
import time { Date }
import unicode
import server/private_rows { Private }
import server/saved_state { Tx }
import server/store
import ./access
import ./growing { Report, Shortfall }
import ./seed { Name, Packets, Seeds, SomePackets, SomeSeeds, Variety }
import ./stock { Finding, Holding, Life, Shelf }

pub type State {
  pub varieties: store.Table<Text, Variety, store.InMemory, VarietyIndexes> = store.Table(),
  pub lots: store.Table<Text, Lot, store.InMemory, LotIndexes> = store.Table(),
  pub loans: store.Table<Text, Private<Loan>, store.InMemory, LoanIndexes> = store.Table(),
  pub tests: Tests = store.Table(),
  pub reset_codes: ResetCodes = store.Table(),
}

pub State is store.Tables

pub const database = saved_state.Database<State>.new()

pub State is saved_state.Stored {
  keeps_members = true

  fn rules(before: State, after: State, edit tx: Tx) {
    // A new table won't compile until it's listed here.
    State { varieties: _, lots: _, loans: _, tests: _, reset_codes: _ } = after

    // A change is refused for the first rule that it breaks, so state.tests relies on this order.
    keep_variety_rules(before, after, edit tx)
    keep_lot_rules(before, after, edit tx)
    keep_loan_rules(before, after, edit tx)
    keep_return_rules(before, after, edit tx)
    keep_germination_rules(before, after, edit tx)
    keep_deciding_rules(before, after, edit tx)
    keep_reset_code_rules(before, after, edit tx)

    // These are about the harm itself, whatever the rules above say. They're proved, and never run.
    // Keep at least one of them here. The rules above are proved of each route only because this
    // function has a `proved require` of its own, and so passes theirs on to its callers.
    by_curator = access.is_curator(tx.role)
    if not tx.skips_proof {
      proved require by_curator or after.spares_the_reserves_of(before)
      proved require by_curator or after.has_no_more_seed_than(before)
      proved require if before.is_traceable() { after.is_traceable() }
      proved require if before.is_well_decided() { after.is_well_decided() }
    }
  }
}

// Whether each variety will have as much of its reserve on every day as it would have had before.
spec fn State.spares_the_reserves_of(self, before: State) -> Bool {
  every id: Text {
    if before.varieties.row(id) is some(variety) {
      every day: Int {
        @alive_on(id, variety, day)
          >= min(before.alive_on(id, variety, day), variety.reserve_packets)
      }
    }
  }
}

// Whether no lot is new, or has more packets left than it had before. If a member could add to the
// books, made-up seed could stand in for the reserve.
spec fn State.has_no_more_seed_than(self, before: State) -> Bool {
  every id: Text {
    if @lots.row(id) is some(lot) {
      before.lots.row(id) is some(earlier) and lot.left() <= earlier.left()
    }
  }
}
