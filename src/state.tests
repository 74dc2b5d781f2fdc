// These tests break each rule in `State.rules` on purpose. The routes never do, so nothing else
// would notice if a rule were weakened or removed.

fn example_trap() -> Trap {
  Trap {
    restaurant: "restaurant",
    name: "Diner",
    segment: "main",
    depth_mm: 1_000,
    standard_days: 30,
  }
}

// Each role has one account, whose id is the role's name.
fn example() -> State {
  var state = State {}
  for role in Role.all { state.roles.insert(role.name, role) }
  state.segments.insert("main", sewer.Segment { drains_to: none })
  state.traps.insert("trap", example_trap())
  state
}

// Returns the accounts that the rules allow to make this edit.
fn who_may(make_edit: fn(edit State)) -> List<Text> {
  before = example()
  var after = copy before, allowed = List<Text>()
  make_edit(edit after)
  for id in before.roles.all().keys() + ["admin"] {
    var tx = saved_state.fake_tx(id, Moment.epoch(), if id == "admin" { admin_role } else { 0 })
    saved_state.run_rules(before, after, edit tx)
    if tx.broken_rule is none { allowed.push(id) }
  }

  allowed
}

test "only the administrator gives a role, and only once" {
  expect who_may(state => state.roles.insert("new", :plant)) == ["admin"]
  expect who_may(state => state.roles.put("inspector", :supervisor)) == []
  expect who_may(state => state.roles.remove("inspector")) == []
}

fn link(edit state: State, id: Str, take below: sewer.SegmentId) {
  state.segments.put(id, sewer.Segment { drains_to: below })
}

test "only an engineer changes the map, which has no gap or circle" {
  expect who_may(state => link(edit state, "elm", "main")) == ["engineer"]
  expect who_may(state => link(edit state, "elm", "nowhere")) == []
  expect who_may(state => link(edit state, "main", "main")) == []
  expect who_may(state => state.segments.remove("main")) == []
}

test "an inspector adds a trap, and then only an engineer can reconnect it" {
  trap = example_trap()
  expect who_may(state => state.traps.insert("new", trap)) == ["inspector"]
  expect who_may(state => state.traps.put("trap", Trap { ..trap, segment: "elm" })) == ["engineer"]
  expect who_may(state => state.traps.put("trap", Trap { ..trap, depth_mm: 2_000 })) == []
  expect who_may(state => state.traps.remove("trap")) == []
}
