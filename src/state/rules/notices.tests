test "only an inspector serves a notice, in their own name, today, on a trap that isn't current" {
  expect who_may(state => serve(edit state)) == ["inspector"]
  expect who_may_after(ready_to_grant(), state => serve(edit state)) == []
  for (trap_id, notice) in [
    ("trap", notice_on(399)),
    ("trap", notice_on(401)),
    ("trap", Notice { ..notice_on(400), by: "supervisor" }),
    ("trap", Notice { ..notice_on(400), is_answered: true }),
    ("trap", Notice { ..notice_on(400), cancellation: cancellation_on(400) }),
    ("unknown", notice_on(400)),
  ] {
    expect who_may(state => state.notices.insert((trap_id, "new"), notice)) == []
  }
}

test "a trap is served again only once its notice has closed, and a notice stays" {
  for (on_day, allowed) in [(369, "inspector"), (370, "")] {
    var before = example()
    serve(edit before, on_day)
    expect who_may_after(before, state => serve(edit state)).join(" ") == allowed

    key = ("trap", "{on_day}")
    expect who_may_after(before, state => state.notices.put(key, notice_on(400))) == []
    expect who_may_after(before, state => state.notices.remove(key)) == []
  }
}

test "an answer is final" {
  var before = ready_to_grant()
  serve(edit before, 390)
  answer(edit before, 390)
  expect who_may_after(before, state => state.notices.put(("trap", "390"), notice_on(390))) == []
}

test "only a supervisor cancels a notice, in their own name, today, and changes nothing else" {
  served_day = each(100, 390)
  var before = example()
  serve(edit before, served_day)
  expect who_may_as(before, (state, account) => cancel(edit state, served_day, by: account))
    == ["supervisor"]

  right = Notice { ..notice_on(served_day), cancellation: cancellation_on(400) }
  for wrong in [
    Notice { ..right, cancellation: cancellation_on(399) },
    Notice { ..right, cancellation: cancellation_on(401) },
    Notice { ..right, cancellation: Cancellation { ..cancellation_on(400), by: "inspector" } },
    Notice { ..right, served_on: day(400) },
    Notice { ..right, note: "Never mind." },
    Notice { ..right, is_answered: true },
  ] {
    expect who_may_after(before, state => state.notices.put(("trap", "{served_day}"), wrong)) == []
  }
}

test "an answered notice isn't canceled, and a canceled one never changes" {
  var before = ready_to_grant()
  for served_day in [380, 390] { serve(edit before, served_day) }
  answer(edit before, 380)
  cancel(edit before, 390, on_day: 395)

  expect who_may_after(before, state => cancel(edit state, 380)) == []
  expect who_may_after(before, state => cancel(edit state, 390)) == []
  expect who_may_after(before, state => answer(edit state, 390)) == []
  expect who_may_after(before, state => state.notices.put(("trap", "390"), notice_on(390))) == []
  expect who_may_after(before, state => state.notices.remove(("trap", "390"))) == []
}

test "a notice has to save a lapse" {
  var before = recommended()
  grant_as(edit before, Exception { ..trial_of(75), granted_on: day(174) })
  expect_due(before, "inspector", :lapsed, state => serve(edit state))
}

test "a missed notice's revocation has to be saved, and comes before any other" {
  var before = confirmed_and_served(369)
  add_load(edit before, "fast", 246)
  due = Status.revoked(:overdue)
  expect_due(before, "plant", due, state => receive(edit state, "fast"))
  expect_due(before, "hauler", due, state => remove_load(edit state, "fast"))
  expect_due(before, "restaurant", due, state => ask(edit state))
  expect_due(before, "inspector", due, state => serve(edit state))
  expect who_may_after(before, state => set_status(edit state, :revoked(:by_supervisor))) == []
}

test "nothing revokes an exception for lateness while its notice is open, or once it's answered" {
  var before = confirmed_and_served(370)
  expect_due(before, "hauler", :confirmed, state => remove_load(edit state, "pending"))

  before = confirmed_and_served(369)
  answer(edit before, 369)
  expect_due(before, "hauler", :confirmed, state => remove_load(edit state, "pending"))
}

test "a canceled notice's revocation is still due, but only if the notice had been missed" {
  for (canceled_day, due) in [(360, Status.confirmed), (361, :revoked(:overdue))] {
    var before = confirmed_and_served(330)
    cancel(edit before, 330, on_day: canceled_day)
    expect_due(before, "hauler", due, state => remove_load(edit state, "pending"))
  }
}
