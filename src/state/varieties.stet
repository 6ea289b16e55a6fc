// How varieties are found, and the rules on changing them. A Variety itself is in seed.stet.
part of state

// `name` is the catalog's order. `clash` can't be unique, since older data may have twins.
pub data VarietyIndexes { name: store.Index<Text>, clash: store.Index<Text> }

pub VarietyIndexes is store.Indexes<Text, Variety> {
  // Two entries for one variety would each keep a reserve and a standard of their own.
  fn add_keys(edit self, _id: Text, variety: Variety) {
    @name.add_unique(unicode.name_key(variety.name))
    @clash.add(seed.clash_key(variety.name))
  }
}

fn keep_variety_rules(before: State, after: State, edit tx: Tx) {
  varieties = after.varieties
  by_curator = access.is_curator(tx.role)

  set_by_curator =
    varieties.all_changes(before.varieties, (_, _, now) => by_curator and now is not none)
  kept_set_by_curator =
    tx.keeps_rule("only a curator adds or changes a variety, and none is removed", set_by_curator)
  proved require kept_set_by_curator

  has_own_name = varieties.all_new_values(
    before.varieties,
    variety => variety.name,
    name => varieties.count_by(it => it.clash, seed.clash_key(name)) == 1,
  )
  tx.guard_rule("a variety's new name clashes with no other's", has_own_name)
}
