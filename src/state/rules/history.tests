// Returns who may make the edit while adding just these entries to the trap's history.
fn who_may_enter(before: State, entries: [Entry], make_edit: fn(edit State)) -> List<Text> {
  who_may_as(before, (state, account) => {
    make_edit(edit state)
    for at, entry in entries {
      state.history.insert(("trap", "new {at}"), event_by(account, entry))
    }
  })
}

test "history is never rewritten" {
  expect who_may(state => state.history.remove(("trap", "1"))) == []
}

test "a step is saved with its own entry in the history, and no other" {
  before = with_evidence()
  right = Entry { step: :recommended, days: 60, note: "It fills slowly." }
  expect who_may_enter(before, [right], state => recommend(edit state)) == ["inspector"]
  expect who_may_enter(before, [], state => recommend(edit state)) == []
  expect who_may_enter(before, [right], _ => {}) == []
  expect who_may_enter(before, [right, right], state => recommend(edit state)) == []
  for wrong in [Entry { ..right, days: 90 }, Entry { step: :denied }, Entry { step: :confirmed }] {
    expect who_may_enter(before, [wrong], state => recommend(edit state)) == []
    expect who_may_enter(before, [right, wrong], state => recommend(edit state)) == []
  }
}

test "an entry says who took the step, when, and on which trap's request" {
  right = event_by("inspector", Entry { step: :recommended, days: 60 })
  for (trap_id, event, allowed) in [
    ("trap", right, "inspector"),
    ("another", right, ""),
    ("trap", Event { ..right, by: "supervisor" }, ""),
    ("trap", Event { ..right, by: "" }, ""),
    ("trap", Event { ..right, at: day(399).start_of_day() }, ""),
    ("trap", Event { ..right, request: "closed" }, ""),
  ] {
    found = who_may_as(with_evidence(), (state, _) => {
      recommend(edit state)
      state.history.insert((trap_id, "new"), event)
    })

    expect found.join(" ") == allowed
  }
}

test "a revocation is saved with its reason in the history" {
  for (entered, allowed) in [
    (some(Entry { step: :revoked, reason: :by_supervisor }), "supervisor"),
    (some(Entry { step: :revoked, reason: :over_limit }), ""),
    (none, ""),
  ] {
    found = who_may_as(on_trial(), (state, account) => {
      set_status(edit state, :revoked(:by_supervisor))
      if entered is some(entry) {
        state.history.insert(("trap", "new"), event_by(account, entry))
      }
    })

    expect found.join(" ") == allowed
  }
}

test "an ending that time brought about names nobody, and is dated when it happened" {
  status = each(Status.lapsed, :revoked(:overdue))
  var before = confirmed_and_served(330)
  if status == :lapsed {
    before.exceptions.put("trap", Exception { ..trial_of(75), granted_on: day(135) })
  }

  ending_time = day(361).start_of_day()
  for (by, at, allowed) in [
    ("", ending_time, "hauler"),
    ("hauler", ending_time, ""),
    ("", ending_time - 24h, ""),
    ("", ending_time + 1s, ""),
    ("", ending_time + 24h, ""),
    ("hauler", day(400).start_of_day(), ""),
  ] {
    found = who_may_as(before, (state, _) => {
      remove_load(edit state, "pending")
      set_status(edit state, status)
      event = Event { at, by, request: "open", entry: history.entry_for(status) }
      state.history.insert(("trap", "new"), event)
    })

    expect found.join(" ") == allowed
  }
}
