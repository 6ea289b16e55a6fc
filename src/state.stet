// The stored data, and the rules that every change to it has to pass.
import unicode
import server/saved_state { Tx }
import server/store
import ./access
import ./seed { Variety }

pub data VarietyIndexes { name: store.Index<Text> }

pub VarietyIndexes is store.Indexes<Text, Variety> {
  // Two entries for one variety would each keep a reserve and a standard of their own.
  fn add_keys(edit self, _id: Text, variety: Variety) {
    @name.add_unique(unicode.name_key(variety.name))
  }
}

pub type State {
  pub varieties: store.Table<Text, Variety, store.InMemory, VarietyIndexes> = store.Table(),
}

pub State is store.Tables

pub const database = saved_state.Database<State>.new()

pub State is saved_state.Stored {
  keeps_members = true

  fn rules(before: State, after: State, edit tx: Tx) {
    // A new table won't compile until it's listed here.
    State { varieties } = after
    by_curator = access.is_curator(tx.role)

    set_by_curator =
      varieties.all_changes(before.varieties, (_, _, now) => by_curator and now is not none)
    kept_standards =
      tx.keeps_rule("only a curator adds or changes a variety, and none is removed", set_by_curator)
    proved require kept_standards
  }
}
