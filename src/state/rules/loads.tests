test "only the plant gives a receipt, and then the load never changes" {
  expect who_may(state => receive(edit state, "pending")) == ["plant"]
  expect who_may(state => receive(edit state, "received", 2_000)) == []
  expect who_may(state => remove_load(edit state, "received")) == []
  expect who_may(state => {
    add_load(edit state, "new", 300)
    receive(edit state, "new")
  }) == []
}

test "only its hauler adds or withdraws a load" {
  expect who_may(state => add_load(edit state, "new", 300)) == ["hauler"]
  expect who_may(state => remove_load(edit state, "pending")) == ["hauler"]
  expect who_may(state => {
    add_load(edit state, "new", 300)
    _ = state.loads.update("new", load => { load.hauler = "another" })
  }) == []
}

test "a record comes and goes only with its load, whose volume is their total" {
  extra = Record { load: "pending", grease_mm: 0, solids_mm: 0, liters: 0 }
  expect who_may(state => state.records.insert(key_on(300), extra)) == []
  expect who_may(state => state.records.put(key_on(200), Record { ..extra, liters: 1_000 })) == []

  expect who_may(state => state.loads.remove("pending")) == []
  expect who_may(state => {
    add_load(edit state, "new", 300)
    _ = state.loads.update("new", load => { load.declared_liters = 900 })
  }) == []
}

test "the records on a load with a receipt never change" {
  key = key_on(0)
  expect who_may(state => {
    expect state.records.update(key, row => { row.grease_mm = 0 })
  }) == []

  expect who_may(state => {
    state.records.insert(key_on(1), state.records.get(key) else panic("it's there"))
    state.records.remove(key)
  }) == []
}

test "a record's day has come, and its layers fit its trap" {
  expect who_may(state => add_load(edit state, "new", 400)) == ["hauler"]
  expect who_may(state => add_load(edit state, "new", 401)) == []
  for (grease_mm, allowed) in [(960, "hauler"), (961, "")] {
    found = who_may(state => {
      add_load(edit state, "new", 300)
      expect state.records.update(key_on(300), row => { row.grease_mm = grease_mm })
    })

    expect found.join(" ") == allowed
  }
}

test "a load has one record of each of its traps" {
  var before = example()
  before.traps.insert("second", example_trap())
  on_day = each(300, 330)
  for (trap_id, allowed) in [("second", "hauler"), ("trap", "")] {
    found = who_may_after(before, state => {
      add_load(edit state, "new", 300)
      extra = Record { load: "new", grease_mm: 0, solids_mm: 0, liters: 0 }
      state.records.insert((trap_id, day(on_day), "extra"), extra)
    })

    expect found.join(" ") == allowed
  }
}

test "a hauler's records of a trap for a day have the same layers, whatever another has recorded" {
  var before = example()
  before.roles.insert("rival", :hauler)
  on_day = each(0, 200)
  for (hauler, grease_mm, solids_mm, allowed) in [
    ("rival", 0, 0, "rival"),
    ("hauler", 60, 40, "hauler"),
    ("hauler", 0, 0, ""),
    ("hauler", 59, 40, ""),
    ("hauler", 60, 41, ""),
    ("hauler", 59, 41, ""),
  ] {
    found = who_may_after(before, state => {
      state.loads.insert("new", Load { hauler, recorded_at: Moment.epoch(), declared_liters: 0 })
      extra = Record { load: "new", grease_mm, solids_mm, liters: 0 }
      state.records.insert(("trap", day(on_day), "new"), extra)
    })

    expect found.join(" ") == allowed
  }
}

test "a receipt that shows faster buildup has to revoke the exception" {
  var before = on_trial()
  add_load(edit before, "fast", 40)
  expect who_may_after(before, state => receive(edit state, "fast")) == []
  expect who_may_after(before, state => {
    receive(edit state, "fast")
    set_status(edit state, :revoked(:faster_buildup))
  }) == ["plant"]
}

test "a receipt has to confirm a trial that it completes" {
  var before = late_in_trial()
  add_received_load(edit before, "test", 275)
  add_load(edit before, "last", 350)
  expect_due(before, "plant", :confirmed, state => receive(edit state, "last"))
  expect_due(before, "plant", :trial, state => receive(edit state, "last", 500))
}

test "a withdrawal has to confirm a trial that the load was holding up" {
  var before = late_in_trial()
  for on_day in [275, 350] { add_received_load(edit before, "test {on_day}", on_day) }
  add_load(edit before, "mistake", 300)
  expect_due(before, "hauler", :confirmed, state => remove_load(edit state, "mistake"))
}

test "a receipt has to revoke an exception if the trap was over the limit" {
  var before = late_in_trial()
  add_load(edit before, "late", 390)
  expect before.records.update(key_on(390), record => { record.grease_mm = 211 })
  expect_due(before, "plant", :revoked(:over_limit), state => receive(edit state, "late"))
}

test "a receipt has to revoke a confirmed exception that it shows to be untested" {
  var before = late_in_trial()
  for on_day in [275, 360] { add_received_load(edit before, "test {on_day}", on_day) }
  set_status(edit before, :confirmed)
  add_load(edit before, "late", 320)
  expect_due(before, "plant", :revoked(:untested), state => receive(edit state, "late"))
  expect_due(before, "plant", :confirmed, state => receive(edit state, "late", 500))
}

test "a receipt has to save a lapse" {
  var before = ready_to_grant()
  grant_as(edit before, Exception { ..trial_of(75), granted_on: day(174) })
  expect_due(before, "plant", :lapsed, state => receive(edit state, "pending"))
}

test "a receipt answers a notice just if that's open and the trap is then current" {
  for (served_day, cleaned_day, is_due) in [
    (370, 370, true),
    (369, 370, false),
    (370, 369, false),
  ] {
    var before = example()
    serve(edit before, served_day)
    add_load(edit before, "new", cleaned_day)
    for is_answered in [true, false] {
      found = who_may_after(before, state => {
        receive(edit state, "new")
        if is_answered { answer(edit state, served_day) }
      })

      expect found.join(" ") == if is_answered == is_due { "plant" } else { "" }
    }
  }
}
