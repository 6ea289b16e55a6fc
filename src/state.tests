// These tests break each rule in `State.rules` on purpose. The routes never do, so nothing else
// would notice if a rule were weakened or removed.

const kale = Variety {
  name: "Kale",
  min_plants: 20,
  min_isolation_meters: 50,
  viable_days: 365,
  reserve_packets: 5,
}

fn library() -> State {
  var state = State {}
  state.varieties.put("kale", kale)
  state
}

// Returns the name of the rule that this edit of `library()` breaks, or "" if it's allowed. The
// user "cora" is a curator.
fn broken_by(user: Str, make_edit: fn(edit State)) -> Text {
  before = library()
  role = if user == "cora" { access.Role.curator.rank } else { 0 }
  var after = copy before, tx = saved_state.fake_tx(user, Moment.epoch(), role)
  make_edit(edit after)
  saved_state.run_rules(before, after, edit tx)
  if tx.broken_rule is some(broken) { "{broken.text()}" } else { "" }
}

test "only a curator adds or changes a variety, and none is removed" {
  rule = "only a curator adds or changes a variety, and none is removed"
  lowered = Variety { ..kale, reserve_packets: 0 }
  expect broken_by("cora", state => state.varieties.put("kale", lowered)) == ""
  expect broken_by("ann", state => state.varieties.put("kale", lowered)) == rule
  expect broken_by("ann", state => state.varieties.put("leek", Variety { ..kale, name: "Leek" }))
    == rule
  expect broken_by("cora", state => state.varieties.remove("kale")) == rule
}
