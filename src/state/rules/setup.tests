test "only the administrator gives a role, and only once" {
  expect who_may(state => state.roles.insert("new", :plant)) == ["admin"]
  expect who_may(state => state.roles.put("inspector", :supervisor)) == []
  expect who_may(state => state.roles.remove("inspector")) == []
}

test "only an engineer changes the map, which has no gap or circle" {
  expect who_may(state => link(edit state, "elm", "main")) == ["engineer"]
  expect who_may(state => link(edit state, "elm", "nowhere")) == []
  expect who_may(state => link(edit state, "main", "main")) == []
  expect who_may(state => state.segments.remove("main")) == []
}

test "an inspector or an engineer reports a blockage, and it stays" {
  expect who_may(state => state.blockages.insert("new", blockage_on(0)))
    == ["engineer", "inspector"]
  expect who_may(state => state.blockages.put("old", blockage_on(0))) == []
  expect who_may(state => state.blockages.remove("old")) == []
}

test "an inspector adds a trap, and then only an engineer can reconnect it" {
  trap = example_trap()
  expect who_may(state => state.traps.insert("new", trap)) == ["inspector"]
  var mapped = example()
  link(edit mapped, "elm", "main")
  expect who_may_after(mapped, state => state.traps.put("trap", Trap { ..trap, segment: "elm" }))
    == ["engineer"]
  expect who_may(state => state.traps.put("trap", Trap { ..trap, depth_mm: 2_000 })) == []
  expect who_may(state => state.traps.remove("trap")) == []
}

test "each trap and each blockage is on the map" {
  lost = Trap { ..example_trap(), segment: "nowhere" }
  for id in ["trap", "new"] { expect who_may(state => state.traps.put(id, lost)) == [] }

  blockage = sewer.Blockage { ..blockage_on(0), segment: "nowhere" }
  expect who_may(state => state.blockages.insert("new", blockage)) == []
}

test "a blockage's day has come" {
  expect who_may(state => state.blockages.insert("new", blockage_on(400)))
    == ["engineer", "inspector"]
  expect who_may(state => state.blockages.insert("new", blockage_on(401))) == []
}
