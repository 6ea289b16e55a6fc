// The stored data, and the rules that every change to it has to pass.
import json { Json }
import time { Date }
import unicode
import server/saved_state { Tx }
import server/store
import ./access
import ./seed { Name, Packets, SomePackets, Variety }
import ./stock { Holding, Shelf }

pub data VarietyIndexes { name: store.Index<Text> }

pub VarietyIndexes is store.Indexes<Text, Variety> {
  // Two entries for one variety would each keep a reserve and a standard of their own.
  fn add_keys(edit self, _id: Text, variety: Variety) {
    @name.add_unique(unicode.name_key(variety.name))
  }
}

pub type Origin = outside(Outside)
pub data Outside { source: Name }
pub Origin is Json { tag = :member("type") }

// Seed of one variety, from one harvest.
pub data Lot { variety: Text, origin: Origin, harvested_on: Date, received: SomePackets }

pub fn Lot.left(self) -> Packets { @received }

// Both are by the variety's id. `on_shelf` leaves out the lots that are used up.
pub data LotIndexes { variety: store.Index<Text>, on_shelf: store.Index<Text> }

pub LotIndexes is store.Indexes<Text, Lot> {
  fn add_keys(edit self, _id: Text, lot: Lot) {
    @variety.add(lot.variety)
    if lot.left() > 0 { @on_shelf.add(lot.variety) }
  }
}

pub type State {
  pub varieties: store.Table<Text, Variety, store.InMemory, VarietyIndexes> = store.Table(),
  pub lots: store.Table<Text, Lot, store.InMemory, LotIndexes> = store.Table(),
}

pub State is store.Tables

pub const database = saved_state.Database<State>.new()

// The holdings are in the order that their lots arrived.
pub fn State.shelf(self, variety_id: Str, variety: Variety, today: Date) -> Shelf {
  var holdings = List<Holding>()
  for row in @lots.all_with_key(it => it.on_shelf, variety_id) {
    lot = row.value()
    holdings.push(Holding { lot: row.key(), harvested_on: lot.harvested_on, packets: lot.left() })
  }

  Shelf { variety, today, holdings }
}

pub State is saved_state.Stored {
  keeps_members = true

  fn rules(before: State, after: State, edit tx: Tx) {
    // A new table won't compile until it's listed here.
    State { varieties, lots } = after
    by_curator = access.is_curator(tx.role)

    set_by_curator =
      varieties.all_changes(before.varieties, (_, _, now) => by_curator and now is not none)
    kept_standards =
      tx.keeps_rule("only a curator adds or changes a variety, and none is removed", set_by_curator)
    proved require kept_standards

    is_fixed = lots.all_old_rows(before.lots, _ => false)
    kept_history = tx.keeps_rule("a lot's history is never changed or removed", is_fixed)
    proved require kept_history

    may_join = lots.all_changes(before.lots, (_, was, now) => {
      (none, some(lot)) = (was, now) else return true
      varieties.has(lot.variety) and lot.harvested_on <= time.date(tx.now) and by_curator
    })

    kept_stock_pure = tx.keeps_rule("only approved seed joins the stock", may_join)
    proved require kept_stock_pure
  }
}
