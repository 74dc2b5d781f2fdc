fn who_may_edit(id: Str, make_edit: fn(edit ExceptionRequest)) -> List<Text> {
  who_may(state => { expect state.requests.update(id, make_edit) })
}

fn who_may_edit_after(before: State, make_edit: fn(edit ExceptionRequest)) -> List<Text> {
  who_may_after(before, state => { expect state.requests.update("open", make_edit) })
}

fn who_may_deny(before: State) -> List<Text> {
  who_may_edit_after(before, request => { request.outcome = :denied })
}

test "only its restaurant withdraws a request, and a closed one never changes" {
  expect who_may_edit("open", request => { request.outcome = :withdrawn }) == ["restaurant"]
  expect who_may_edit("open", request => { request.asked_days = 120 }) == []
  expect who_may_edit("closed", request => { request.asked_days = 120 }) == []
  expect who_may(state => state.requests.remove("closed")) == []
}

test "an inspector recommends once, and no more than was asked" {
  for (id, days, allowed) in [("open", 90, "inspector"), ("open", 91, ""), ("closed", 60, "")] {
    found = who_may_after(with_evidence(), state => {
      expect state.requests.update(id, request => { request.recommended_days = days })
    })

    expect found.join(" ") == allowed
  }

  days: Interval? = each(some(60), none)
  expect who_may_edit_after(awaiting_review(), request => { request.recommended_days = days }) == []
}

test "an engineer clears only the blockages that a request is waiting on" {
  var before = awaiting_review()
  expect who_may_edit_after(before, request => request.cleared.push("recent")) == ["engineer"]
  for wrong in ["old", "elsewhere", "not yet reported"] {
    expect who_may_edit_after(before, request => { request.cleared = ["recent", wrong] }) == []
  }

  expect before.requests.update("open", request => request.cleared.push("old"))
  expect who_may_edit_after(before, request => { request.cleared = ["recent"] }) == []

  expect before.requests.update("open", request => { request.recommended_days = none })
  expect who_may_edit_after(before, request => request.cleared.push("recent")) == []
}

test "a request is denied by whoever it's waiting for, or by a supervisor" {
  expect who_may_deny(example()) == ["inspector", "supervisor"]
  expect who_may_deny(awaiting_review()) == ["engineer", "supervisor"]
  expect who_may_deny(ready_to_grant()) == ["supervisor"]
}

test "a recommendation and a grant need two periods that began in the last 730 days" {
  expect who_may_after(with_evidence(-330), state => recommend(edit state)) == ["inspector"]
  expect who_may_after(with_evidence(-331), state => recommend(edit state)) == []
  expect who_may_after(ready_to_grant(-330), state => grant(edit state, 75)) == ["supervisor"]
  expect who_may_after(ready_to_grant(-331), state => grant(edit state, 75)) == []
}

test "a request is made only once the last trial's end is saved" {
  var before = on_trial()
  expect who_may_after(before, state => ask(edit state)) == []

  before.exceptions.put("trap", Exception { ..trial_of(75), granted_on: day(174) })
  expect_due(before, "restaurant", :lapsed, state => ask(edit state))
}
