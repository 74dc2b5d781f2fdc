test "a supervisor grants an exception, after the inspector and the engineer" {
  var before = ready_to_grant()
  expect who_may_after(before, state => grant(edit state, 75)) == ["supervisor"]
  expect who_may(state => grant(edit state, 75)) == []

  before.blockages.insert("recent", blockage_on(399))
  expect who_may_after(before, state => grant(edit state, 75)) == []
  expect before.requests.update("open", request => request.cleared.push("recent"))
  expect who_may_after(before, state => grant(edit state, 75)) == ["supervisor"]

  expect before.requests.update("open", request => {
    request.recommended_days = each(some(74), none)
  })

  expect who_may_after(before, state => grant(edit state, 75)) == []
}

test "a grant needs two clear periods" {
  var before = ready_to_grant()
  add_load(edit before, "doubtful", 15)
  expect who_may_after(before, state => grant(edit state, 75)) == []
}

test "a grant is longer than the interval in force" {
  var before = ready_to_grant()
  expect who_may_after(before, state => grant(edit state, 30)) == []
  expect who_may_after(before, state => grant(edit state, 31)) == ["supervisor"]

  before.exceptions.put("trap", Exception { ..trial_of(60), request: "closed", status: :confirmed })
  expect who_may_after(before, state => grant_as(edit state, trial_of(60, 60))) == []
  expect who_may_after(before, state => grant_as(edit state, trial_of(61, 60))) == ["supervisor"]
  expect who_may_after(before, state => grant_as(edit state, trial_of(61, 30))) == []
}

test "nothing is granted to a trap that's overdue by the interval that it had" {
  var before = recommended()
  add_received_load(edit before, "latest", 369)
  add_load(edit before, "unconfirmed", 400)
  expect who_may_after(before, state => grant(edit state, 75)) == []

  before.exceptions.put("trap", Exception { ..trial_of(31), request: "closed", status: :confirmed })
  expect who_may_after(before, state => grant_as(edit state, trial_of(75, 31))) == ["supervisor"]
}

test "a grant closes its request and starts a trial today, both or neither" {
  before = ready_to_grant()
  expect who_may_after(before, state => close_as_granted(edit state)) == []
  expect who_may_after(before, state => state.exceptions.put("trap", trial_of(75))) == []
  for wrong in [
    Exception { ..trial_of(75), status: :confirmed },
    Exception { ..trial_of(75), granted_on: day(399) },
    Exception { ..trial_of(75), request: "closed" },
    Exception { ..trial_of(75), previous_days: none },
  ] {
    expect who_may_after(before, state => grant_as(edit state, wrong)) == []
  }
}

test "no exception is granted for longer than the days to the limit" {
  expect who_may_after(ready_to_grant(), state => grant(edit state, 76)) == []
}

test "nobody confirms a trial by hand, and only a supervisor revokes one" {
  expect who_may_after(on_trial(), state => set_status(edit state, :confirmed)) == []
  expect who_may_after(on_trial(), state => set_status(edit state, :revoked(:over_limit))) == []
  expect who_may_after(on_trial(), state => set_status(edit state, :revoked(:by_supervisor)))
    == ["supervisor"]
  expect who_may_after(on_trial(), state => state.exceptions.remove("trap")) == []
}

test "an exception that has ended stays as it ended" {
  var before = on_trial()
  set_status(edit before, each(:lapsed, :revoked(:over_limit)))
  for status in [Status.trial, :confirmed, :revoked(:by_supervisor)] {
    expect who_may_after(before, state => set_status(edit state, status)) == []
  }
}
