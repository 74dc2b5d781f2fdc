// These tests break each rule in `State.rules` on purpose. The routes never do, so nothing else
// would notice if a rule were weakened or removed.

fn example_trap() -> Trap {
  Trap {
    restaurant: "restaurant",
    name: "Diner",
    segment: "main",
    depth_mm: 1_000,
    standard_days: 30,
  }
}

fn day(number: Int) -> Date { Date.from_day_number(20_000 + number) }

fn key_on(on_day: Int) -> CleaningKey { ("trap", day(on_day), "") }

fn blockage_on(on_day: Int) -> sewer.Blockage {
  sewer.Blockage { segment: "main", date: day(on_day), note: "", reported_by: "engineer" }
}

// Adds a load with one cleaning, which found 100 mm and removed 1,000 liters.
fn add_load(edit state: State, id: Str, on_day: Int) {
  state.loads.insert(id, Load {
    hauler: "hauler",
    recorded_at: Moment.epoch(),
    declared_liters: 1_000,
  })

  state.cleanings.insert(key_on(on_day), Cleaning {
    load: id,
    grease_mm: 60,
    solids_mm: 40,
    liters: 1_000,
  })
}

fn receive(edit state: State, id: Str, liters: units.Liters = 1_000) {
  receipt = hauling.Receipt { liters, by: "plant", at: Moment.epoch() }
  expect state.loads.update(id, load => { load.receipt = receipt })
}

fn remove_load(edit state: State, id: Str) {
  for key in state.cleanings_on(id) { state.cleanings.remove(key) }
  state.loads.remove(id)
}

// Each role has one account, whose id is the role's name.
fn example() -> State {
  var state = State {}
  for role in Role.all { state.roles.insert(role.name, role) }
  state.segments.insert("main", sewer.Segment { drains_to: none })
  state.blockages.insert("old", blockage_on(-1_000))
  state.traps.insert("trap", example_trap())
  add_load(edit state, "pending", 200)
  add_load(edit state, "received", 0)
  receive(edit state, "received")
  state.requests.insert("open", ExceptionRequest { trap: "trap", asked_days: 90 })
  state.requests.insert("closed", ExceptionRequest {
    trap: "trap",
    asked_days: 90,
    outcome: :withdrawn,
  })

  state.history.insert(("trap", "1"), Event {
    at: Moment.epoch(),
    by: "",
    request: "open",
    entry: Entry { step: :requested },
  })

  state
}

// Returns the accounts that the rules allow to make this edit.
fn who_may(make_edit: fn(edit State)) -> List<Text> { who_may_after(example(), make_edit) }

// The edit goes with the entries that the history needs for it.
fn who_may_after(before: State, make_edit: fn(edit State)) -> List<Text> {
  who_may_as(before, (state, account) => {
    make_edit(edit state)
    fill_in_history(before, edit state, account)
  })
}

// The edit is given the account that's making it, on day 400.
fn who_may_as(before: State, make_edit: fn(edit State, Str)) -> List<Text> {
  var allowed = List<Text>()
  for id in before.roles.all().keys() + ["admin"] {
    var after = copy before
    make_edit(edit after, id)
    var tx =
      saved_state.fake_tx(id, day(400).start_of_day(), if id == "admin" { admin_role } else { 0 })
    saved_state.run_rules(before, after, edit tx)
    if tx.broken_rule is none { allowed.push(id) }
  }

  allowed
}

fn event_by(account: Str, entry: Entry, request: Str = "open") -> Event {
  Event { at: day(400).start_of_day(), by: account, request, entry }
}

fn fill_in_history(before: State, edit after: State, account: Str) {
  for (id, request) in after.requests.all().to_list() {
    if before.requests.get(id) == request { continue }
    entry = after.entry_for_step(before.requests.get(id), request)
    after.history.insert((request.trap, "step on {id}"), event_by(account, entry, id))
  }

  for (trap_id, exception) in after.exceptions.all().to_list() {
    if before.exceptions.get(trap_id) == exception or exception.status == :trial { continue }
    var event = event_by(account, history.entry_for(exception.status), exception.request)
    if exception.status is :lapsed | :revoked(:overdue)
        and before.exceptions.get(trap_id) is some(was) {
      ended_on = List.filled_by(401, day)
        .first_where(date => not before.status_of(trap_id, was, date).is_in_force())
      event = Event { ..event, by: "", at: (ended_on else day(400)).start_of_day() }
    }

    after.history.insert((trap_id, "status"), event)
  }
}

test "only the administrator gives a role, and only once" {
  expect who_may(state => state.roles.insert("new", :plant)) == ["admin"]
  expect who_may(state => state.roles.put("inspector", :supervisor)) == []
  expect who_may(state => state.roles.remove("inspector")) == []
}

fn link(edit state: State, id: Str, take below: sewer.SegmentId) {
  state.segments.put(id, sewer.Segment { drains_to: below })
}

test "only an engineer changes the map, which has no gap or circle" {
  expect who_may(state => link(edit state, "elm", "main")) == ["engineer"]
  expect who_may(state => link(edit state, "elm", "nowhere")) == []
  expect who_may(state => link(edit state, "main", "main")) == []
  expect who_may(state => state.segments.remove("main")) == []
}

test "an inspector adds a trap, and then only an engineer can reconnect it" {
  trap = example_trap()
  expect who_may(state => state.traps.insert("new", trap)) == ["inspector"]
  var mapped = example()
  link(edit mapped, "elm", "main")
  expect who_may_after(mapped, state => state.traps.put("trap", Trap { ..trap, segment: "elm" }))
    == ["engineer"]
  expect who_may(state => state.traps.put("trap", Trap { ..trap, depth_mm: 2_000 })) == []
  expect who_may(state => state.traps.remove("trap")) == []
}

test "each trap and each blockage is on the map" {
  lost = Trap { ..example_trap(), segment: "nowhere" }
  for id in ["trap", "new"] { expect who_may(state => state.traps.put(id, lost)) == [] }

  blockage = sewer.Blockage { ..blockage_on(0), segment: "nowhere" }
  expect who_may(state => state.blockages.insert("new", blockage)) == []
}

test "a blockage's day has come" {
  expect who_may(state => state.blockages.insert("new", blockage_on(400)))
    == ["engineer", "inspector"]
  expect who_may(state => state.blockages.insert("new", blockage_on(401))) == []
}

test "only its hauler adds or withdraws a load" {
  expect who_may(state => add_load(edit state, "new", 300)) == ["hauler"]
  expect who_may(state => remove_load(edit state, "pending")) == ["hauler"]
  expect who_may(state => {
    add_load(edit state, "new", 300)
    _ = state.loads.update("new", load => { load.hauler = "another" })
  }) == []
}

test "a cleaning comes and goes only with its load, whose volume is their total" {
  extra = Cleaning { load: "pending", grease_mm: 0, solids_mm: 0, liters: 0 }
  expect who_may(state => state.cleanings.insert(key_on(300), extra)) == []
  expect who_may(state => state.cleanings.put(key_on(200), Cleaning { ..extra, liters: 1_000 }))
    == []

  expect who_may(state => state.loads.remove("pending")) == []
  expect who_may(state => {
    add_load(edit state, "new", 300)
    _ = state.loads.update("new", load => { load.declared_liters = 900 })
  }) == []
}

test "a load has one cleaning of each of its traps" {
  var before = example()
  before.traps.insert("second", example_trap())
  on_day = each(300, 330)
  for (trap_id, allowed) in [("second", "hauler"), ("trap", "")] {
    found = who_may_after(before, state => {
      add_load(edit state, "new", 300)
      extra = Cleaning { load: "new", grease_mm: 0, solids_mm: 0, liters: 0 }
      state.cleanings.insert((trap_id, day(on_day), "extra"), extra)
    })

    expect found.join(" ") == allowed
  }
}

test "a hauler's records of a trap for a day have the same layers, whatever another has recorded" {
  var before = example()
  before.roles.insert("rival", :hauler)
  on_day = each(0, 200)
  for (hauler, grease_mm, solids_mm, allowed) in [
    ("rival", 0, 0, "rival"),
    ("hauler", 60, 40, "hauler"),
    ("hauler", 0, 0, ""),
    ("hauler", 59, 40, ""),
    ("hauler", 60, 41, ""),
    ("hauler", 59, 41, ""),
  ] {
    found = who_may_after(before, state => {
      state.loads.insert("new", Load { hauler, recorded_at: Moment.epoch(), declared_liters: 0 })
      extra = Cleaning { load: "new", grease_mm, solids_mm, liters: 0 }
      state.cleanings.insert(("trap", day(on_day), "new"), extra)
    })

    expect found.join(" ") == allowed
  }
}

test "a cleaning's day has come, and its layers fit its trap" {
  expect who_may(state => add_load(edit state, "new", 400)) == ["hauler"]
  expect who_may(state => add_load(edit state, "new", 401)) == []
  for (grease_mm, allowed) in [(960, "hauler"), (961, "")] {
    found = who_may(state => {
      add_load(edit state, "new", 300)
      expect state.cleanings.update(key_on(300), row => { row.grease_mm = grease_mm })
    })

    expect found.join(" ") == allowed
  }
}

test "the cleanings on a load with a receipt never change" {
  key = key_on(0)
  expect who_may(state => {
    expect state.cleanings.update(key, row => { row.grease_mm = 0 })
  }) == []

  expect who_may(state => {
    state.cleanings.insert(key_on(1), state.cleanings.get(key) else panic("it's there"))
    state.cleanings.remove(key)
  }) == []
}

test "only the plant gives a receipt, and then the load never changes" {
  expect who_may(state => receive(edit state, "pending")) == ["plant"]
  expect who_may(state => receive(edit state, "received", 2_000)) == []
  expect who_may(state => remove_load(edit state, "received")) == []
  expect who_may(state => {
    add_load(edit state, "new", 300)
    receive(edit state, "new")
  }) == []
}

test "an inspector or an engineer reports a blockage, and it stays" {
  expect who_may(state => state.blockages.insert("new", blockage_on(0)))
    == ["engineer", "inspector"]
  expect who_may(state => state.blockages.put("old", blockage_on(0))) == []
  expect who_may(state => state.blockages.remove("old")) == []
}

fn who_may_edit(id: Str, make_edit: fn(edit ExceptionRequest)) -> List<Text> {
  who_may(state => { expect state.requests.update(id, make_edit) })
}

test "only its restaurant withdraws a request, and a closed one never changes" {
  expect who_may_edit("open", request => { request.outcome = :withdrawn }) == ["restaurant"]
  expect who_may_edit("open", request => { request.asked_days = 120 }) == []
  expect who_may_edit("closed", request => { request.asked_days = 120 }) == []
  expect who_may(state => state.requests.remove("closed")) == []
}

// The open request is recommended, and waits on the blockage "recent". "elsewhere" is on a branch.
fn awaiting_review() -> State {
  var state = ready_to_grant()
  link(edit state, "branch", "main")
  state.blockages.insert("recent", blockage_on(399))
  state.blockages.insert("elsewhere", sewer.Blockage { ..blockage_on(399), segment: "branch" })
  state
}

fn who_may_edit_after(before: State, make_edit: fn(edit ExceptionRequest)) -> List<Text> {
  who_may_after(before, state => { expect state.requests.update("open", make_edit) })
}

test "an inspector recommends once, and no more than was asked" {
  for (id, days, allowed) in [("open", 90, "inspector"), ("open", 91, ""), ("closed", 60, "")] {
    found = who_may_after(with_evidence(), state => {
      expect state.requests.update(id, request => { request.recommended_days = days })
    })

    expect found.join(" ") == allowed
  }

  days: Interval? = each(some(60), none)
  expect who_may_edit_after(awaiting_review(), request => { request.recommended_days = days }) == []
}

test "an engineer clears only the blockages that a request is waiting on" {
  var before = awaiting_review()
  expect who_may_edit_after(before, request => request.cleared.push("recent")) == ["engineer"]
  for wrong in ["old", "elsewhere", "not yet reported"] {
    expect who_may_edit_after(before, request => { request.cleared = ["recent", wrong] }) == []
  }

  expect before.requests.update("open", request => request.cleared.push("old"))
  expect who_may_edit_after(before, request => { request.cleared = ["recent"] }) == []

  expect before.requests.update("open", request => { request.recommended_days = none })
  expect who_may_edit_after(before, request => request.cleared.push("recent")) == []
}

fn who_may_deny(before: State) -> List<Text> {
  who_may_edit_after(before, request => { request.outcome = :denied })
}

test "a request is denied by whoever it's waiting for, or by a supervisor" {
  expect who_may_deny(example()) == ["inspector", "supervisor"]
  expect who_may_deny(awaiting_review()) == ["engineer", "supervisor"]
  expect who_may_deny(ready_to_grant()) == ["supervisor"]
}

test "history is never rewritten" {
  expect who_may(state => state.history.remove(("trap", "1"))) == []
}

fn add_received_load(edit state: State, id: Str, on_day: Int) {
  add_load(edit state, id, on_day)
  receive(edit state, id)
}

// The trap has two clear periods, of which the first began on `first_day`. It reaches its limit in
// 75 days.
fn with_evidence(first_day: Int = -30) -> State {
  var state = example()
  add_received_load(edit state, "first", first_day)
  add_received_load(edit state, "third", 30)
  state
}

// The open request is also recommended for 90 days.
fn recommended(first_day: Int = -30) -> State {
  var state = with_evidence(first_day)
  expect state.requests.update("open", request => { request.recommended_days = 90 })
  state
}

// The trap is also current, and due today. Its last period isn't clear.
fn ready_to_grant(first_day: Int = -30) -> State {
  var state = recommended(first_day)
  add_received_load(edit state, "latest", 370)
  state
}

fn close_as_granted(edit state: State) {
  expect state.requests.update("open", request => { request.outcome = :granted })
}

fn trial_of(days: Interval, previous_days: Interval = 30) -> Exception {
  Exception { request: "open", days, granted_on: day(400), previous_days }
}

fn grant_as(edit state: State, exception: Exception) {
  close_as_granted(edit state)
  state.exceptions.put("trap", exception)
}

fn grant(edit state: State, days: Interval) { grant_as(edit state, trial_of(days)) }

test "a supervisor grants an exception, after the inspector and the engineer" {
  var before = ready_to_grant()
  expect who_may_after(before, state => grant(edit state, 75)) == ["supervisor"]
  expect who_may(state => grant(edit state, 75)) == []

  before.blockages.insert("recent", blockage_on(399))
  expect who_may_after(before, state => grant(edit state, 75)) == []
  expect before.requests.update("open", request => request.cleared.push("recent"))
  expect who_may_after(before, state => grant(edit state, 75)) == ["supervisor"]

  expect before.requests.update("open", request => {
    request.recommended_days = each(some(74), none)
  })

  expect who_may_after(before, state => grant(edit state, 75)) == []
}

test "a grant needs two clear periods" {
  var before = ready_to_grant()
  add_load(edit before, "doubtful", 15)
  expect who_may_after(before, state => grant(edit state, 75)) == []
}

test "a recommendation and a grant need two periods that began in the last 730 days" {
  expect who_may_after(with_evidence(-330), state => recommend(edit state)) == ["inspector"]
  expect who_may_after(with_evidence(-331), state => recommend(edit state)) == []
  expect who_may_after(ready_to_grant(-330), state => grant(edit state, 75)) == ["supervisor"]
  expect who_may_after(ready_to_grant(-331), state => grant(edit state, 75)) == []
}

test "a grant is longer than the interval in force" {
  var before = ready_to_grant()
  expect who_may_after(before, state => grant(edit state, 30)) == []
  expect who_may_after(before, state => grant(edit state, 31)) == ["supervisor"]

  before.exceptions.put("trap", Exception { ..trial_of(60), request: "closed", status: :confirmed })
  expect who_may_after(before, state => grant_as(edit state, trial_of(60, 60))) == []
  expect who_may_after(before, state => grant_as(edit state, trial_of(61, 60))) == ["supervisor"]
  expect who_may_after(before, state => grant_as(edit state, trial_of(61, 30))) == []
}

test "nothing is granted to a trap that's overdue by the interval that it had" {
  var before = recommended()
  add_received_load(edit before, "latest", 369)
  add_load(edit before, "unconfirmed", 400)
  expect who_may_after(before, state => grant(edit state, 75)) == []

  before.exceptions.put("trap", Exception { ..trial_of(31), request: "closed", status: :confirmed })
  expect who_may_after(before, state => grant_as(edit state, trial_of(75, 31))) == ["supervisor"]
}

test "a grant closes its request and starts a trial today, both or neither" {
  before = ready_to_grant()
  expect who_may_after(before, state => close_as_granted(edit state)) == []
  expect who_may_after(before, state => state.exceptions.put("trap", trial_of(75))) == []
  for wrong in [
    Exception { ..trial_of(75), status: :confirmed },
    Exception { ..trial_of(75), granted_on: day(399) },
    Exception { ..trial_of(75), request: "closed" },
    Exception { ..trial_of(75), previous_days: none },
  ] {
    expect who_may_after(before, state => grant_as(edit state, wrong)) == []
  }
}

test "no exception is granted for longer than the days to the limit" {
  expect who_may_after(ready_to_grant(), state => grant(edit state, 76)) == []
}

fn on_trial() -> State {
  var state = ready_to_grant()
  grant(edit state, 75)
  state
}

fn set_status(edit state: State, status: Status) {
  expect state.exceptions.update("trap", exception => { exception.status = status })
}

test "a receipt that shows faster buildup has to revoke the exception" {
  var before = on_trial()
  add_load(edit before, "fast", 40)
  expect who_may_after(before, state => receive(edit state, "fast")) == []
  expect who_may_after(before, state => {
    receive(edit state, "fast")
    set_status(edit state, :revoked(:faster_buildup))
  }) == ["plant"]
}

// The trial was granted on day 200, so today it has 25 days left. The last cleaning was on day 200.
fn late_in_trial() -> State {
  var state = recommended()
  receive(edit state, "pending")
  grant_as(edit state, Exception { ..trial_of(75), granted_on: day(200) })
  state
}

// Expects that only `account` may make the edit, and only if it gives the exception this status.
fn expect_due(before: State, account: Str, due: Status, make_edit: fn(edit State)) {
  for status in [
    Status.trial,
    :confirmed,
    :lapsed,
    :revoked(:faster_buildup),
    :revoked(:over_limit),
    :revoked(:untested),
    :revoked(:overdue),
  ] {
    allowed = who_may_after(before, state => {
      make_edit(edit state)
      set_status(edit state, status)
    })

    expect allowed.join(" ") == if status == due { account } else { "" }
  }
}

test "a receipt has to confirm a trial that it completes" {
  var before = late_in_trial()
  add_received_load(edit before, "test", 275)
  add_load(edit before, "last", 350)
  expect_due(before, "plant", :confirmed, state => receive(edit state, "last"))
  expect_due(before, "plant", :trial, state => receive(edit state, "last", 500))
}

test "a withdrawal has to confirm a trial that the load was holding up" {
  var before = late_in_trial()
  for on_day in [275, 350] { add_received_load(edit before, "test {on_day}", on_day) }
  add_load(edit before, "mistake", 300)
  expect_due(before, "hauler", :confirmed, state => remove_load(edit state, "mistake"))
}

test "a receipt has to revoke an exception if the trap was over the limit" {
  var before = late_in_trial()
  add_load(edit before, "late", 390)
  expect before.cleanings.update(key_on(390), cleaning => { cleaning.grease_mm = 211 })
  expect_due(before, "plant", :revoked(:over_limit), state => receive(edit state, "late"))
}

test "a receipt has to revoke a confirmed exception that it shows to be untested" {
  var before = late_in_trial()
  for on_day in [275, 360] { add_received_load(edit before, "test {on_day}", on_day) }
  set_status(edit before, :confirmed)
  add_load(edit before, "late", 320)
  expect_due(before, "plant", :revoked(:untested), state => receive(edit state, "late"))
  expect_due(before, "plant", :confirmed, state => receive(edit state, "late", 500))
}

test "a receipt has to save a lapse" {
  var before = ready_to_grant()
  grant_as(edit before, Exception { ..trial_of(75), granted_on: day(174) })
  expect_due(before, "plant", :lapsed, state => receive(edit state, "pending"))
}

fn ask(edit state: State) {
  state.requests.insert("new", ExceptionRequest { trap: "trap", asked_days: 90 })
}

test "a request is made only once the last trial's end is saved" {
  var before = on_trial()
  expect who_may_after(before, state => ask(edit state)) == []

  before.exceptions.put("trap", Exception { ..trial_of(75), granted_on: day(174) })
  expect_due(before, "restaurant", :lapsed, state => ask(edit state))
}

test "nobody confirms a trial by hand, and only a supervisor revokes one" {
  expect who_may_after(on_trial(), state => set_status(edit state, :confirmed)) == []
  expect who_may_after(on_trial(), state => set_status(edit state, :revoked(:over_limit))) == []
  expect who_may_after(on_trial(), state => set_status(edit state, :revoked(:by_supervisor)))
    == ["supervisor"]
  expect who_may_after(on_trial(), state => state.exceptions.remove("trap")) == []
}

test "an exception that has ended stays as it ended" {
  var before = on_trial()
  set_status(edit before, each(:lapsed, :revoked(:over_limit)))
  for status in [Status.trial, :confirmed, :revoked(:by_supervisor)] {
    expect who_may_after(before, state => set_status(edit state, status)) == []
  }
}

// Returns who may make the edit while adding just these entries to the trap's history.
fn who_may_record(before: State, entries: [Entry], make_edit: fn(edit State)) -> List<Text> {
  who_may_as(before, (state, account) => {
    make_edit(edit state)
    for at, entry in entries {
      state.history.insert(("trap", "new {at}"), event_by(account, entry))
    }
  })
}

fn recommend(edit state: State) {
  expect state.requests.update("open", request => { request.recommended_days = 60 })
}

test "a step is saved with its own entry in the history, and no other" {
  before = with_evidence()
  right = Entry { step: :recommended, days: 60, note: "It fills slowly." }
  expect who_may_record(before, [right], state => recommend(edit state)) == ["inspector"]
  expect who_may_record(before, [], state => recommend(edit state)) == []
  expect who_may_record(before, [right], _ => {}) == []
  expect who_may_record(before, [right, right], state => recommend(edit state)) == []
  for wrong in [Entry { ..right, days: 90 }, Entry { step: :denied }, Entry { step: :confirmed }] {
    expect who_may_record(before, [wrong], state => recommend(edit state)) == []
    expect who_may_record(before, [right, wrong], state => recommend(edit state)) == []
  }
}

test "an entry says who took the step, when, and on which trap's request" {
  right = event_by("inspector", Entry { step: :recommended, days: 60 })
  for (trap_id, event, allowed) in [
    ("trap", right, "inspector"),
    ("another", right, ""),
    ("trap", Event { ..right, by: "supervisor" }, ""),
    ("trap", Event { ..right, by: "" }, ""),
    ("trap", Event { ..right, at: day(399).start_of_day() }, ""),
    ("trap", Event { ..right, request: "closed" }, ""),
  ] {
    found = who_may_as(with_evidence(), (state, _) => {
      recommend(edit state)
      state.history.insert((trap_id, "new"), event)
    })

    expect found.join(" ") == allowed
  }
}

test "a revocation is saved with its reason in the history" {
  for (recorded, allowed) in [
    (some(Entry { step: :revoked, reason: :by_supervisor }), "supervisor"),
    (some(Entry { step: :revoked, reason: :over_limit }), ""),
    (none, ""),
  ] {
    found = who_may_as(on_trial(), (state, account) => {
      set_status(edit state, :revoked(:by_supervisor))
      if recorded is some(entry) {
        state.history.insert(("trap", "new"), event_by(account, entry))
      }
    })

    expect found.join(" ") == allowed
  }
}

fn notice_on(on_day: Int) -> Notice { Notice { by: "inspector", served_on: day(on_day), note: "" } }

fn cancellation_on(on_day: Int) -> Cancellation {
  Cancellation { by: "supervisor", on: day(on_day), note: "" }
}

fn serve(edit state: State, on_day: Int = 400) {
  state.notices.insert(("trap", "{on_day}"), notice_on(on_day))
}

test "only an inspector serves a notice, in their own name, today, on a trap that isn't current" {
  expect who_may(state => serve(edit state)) == ["inspector"]
  expect who_may_after(ready_to_grant(), state => serve(edit state)) == []
  for (trap_id, notice) in [
    ("trap", notice_on(399)),
    ("trap", notice_on(401)),
    ("trap", Notice { ..notice_on(400), by: "supervisor" }),
    ("trap", Notice { ..notice_on(400), is_answered: true }),
    ("trap", Notice { ..notice_on(400), cancellation: cancellation_on(400) }),
    ("unknown", notice_on(400)),
  ] {
    expect who_may(state => state.notices.insert((trap_id, "new"), notice)) == []
  }
}

test "a trap is served again only once its notice has closed, and a notice stays" {
  for (on_day, allowed) in [(369, "inspector"), (370, "")] {
    var before = example()
    serve(edit before, on_day)
    expect who_may_after(before, state => serve(edit state)).join(" ") == allowed

    key = ("trap", "{on_day}")
    expect who_may_after(before, state => state.notices.put(key, notice_on(400))) == []
    expect who_may_after(before, state => state.notices.remove(key)) == []
  }
}

test "a notice has to save a lapse" {
  var before = recommended()
  grant_as(edit before, Exception { ..trial_of(75), granted_on: day(174) })
  expect_due(before, "inspector", :lapsed, state => serve(edit state))
}

fn answer(edit state: State, served_day: Int) {
  expect state.notices.update(("trap", "{served_day}"), notice => { notice.is_answered = true })
}

test "a receipt answers a notice just if that's open and the trap is then current" {
  for (served_day, cleaned_day, is_due) in [
    (370, 370, true),
    (369, 370, false),
    (370, 369, false),
  ] {
    var before = example()
    serve(edit before, served_day)
    add_load(edit before, "new", cleaned_day)
    for is_answered in [true, false] {
      found = who_may_after(before, state => {
        receive(edit state, "new")
        if is_answered { answer(edit state, served_day) }
      })

      expect found.join(" ") == if is_answered == is_due { "plant" } else { "" }
    }
  }
}

test "an answer is final" {
  var before = ready_to_grant()
  serve(edit before, 390)
  answer(edit before, 390)
  expect who_may_after(before, state => state.notices.put(("trap", "390"), notice_on(390))) == []
}

fn cancel(edit state: State, served_day: Int, on_day: Int = 400, by: Str = "supervisor") {
  cancellation = Cancellation { ..cancellation_on(on_day), by }
  expect state.notices.update(("trap", "{served_day}"), notice => {
    notice.cancellation = cancellation
  })
}

test "only a supervisor cancels a notice, in their own name, today, and changes nothing else" {
  served_day = each(100, 390)
  var before = example()
  serve(edit before, served_day)
  expect who_may_as(before, (state, account) => cancel(edit state, served_day, by: account))
    == ["supervisor"]

  right = Notice { ..notice_on(served_day), cancellation: cancellation_on(400) }
  for wrong in [
    Notice { ..right, cancellation: cancellation_on(399) },
    Notice { ..right, cancellation: cancellation_on(401) },
    Notice { ..right, cancellation: Cancellation { ..cancellation_on(400), by: "inspector" } },
    Notice { ..right, served_on: day(400) },
    Notice { ..right, note: "Never mind." },
    Notice { ..right, is_answered: true },
  ] {
    expect who_may_after(before, state => state.notices.put(("trap", "{served_day}"), wrong)) == []
  }
}

test "an answered notice isn't canceled, and a canceled one never changes" {
  var before = ready_to_grant()
  for served_day in [380, 390] { serve(edit before, served_day) }
  answer(edit before, 380)
  cancel(edit before, 390, on_day: 395)

  expect who_may_after(before, state => cancel(edit state, 380)) == []
  expect who_may_after(before, state => cancel(edit state, 390)) == []
  expect who_may_after(before, state => answer(edit state, 390)) == []
  expect who_may_after(before, state => state.notices.put(("trap", "390"), notice_on(390))) == []
  expect who_may_after(before, state => state.notices.remove(("trap", "390"))) == []
}

// The exception is confirmed, and the trap has been overdue since day 321.
fn confirmed_and_served(served_day: Int) -> State {
  var state = recommended()
  for on_day in [110, 245] { add_received_load(edit state, "test {on_day}", on_day) }
  grant_as(edit state, Exception { ..trial_of(75), granted_on: day(30), status: :confirmed })
  serve(edit state, served_day)
  state
}

test "a missed notice's revocation has to be saved, and comes before any other" {
  var before = confirmed_and_served(369)
  add_load(edit before, "fast", 246)
  due = Status.revoked(:overdue)
  expect_due(before, "plant", due, state => receive(edit state, "fast"))
  expect_due(before, "hauler", due, state => remove_load(edit state, "fast"))
  expect_due(before, "restaurant", due, state => ask(edit state))
  expect_due(before, "inspector", due, state => serve(edit state))
  expect who_may_after(before, state => set_status(edit state, :revoked(:by_supervisor))) == []
}

test "nothing revokes an exception for lateness while its notice is open, or once it's answered" {
  var before = confirmed_and_served(370)
  expect_due(before, "hauler", :confirmed, state => remove_load(edit state, "pending"))

  before = confirmed_and_served(369)
  answer(edit before, 369)
  expect_due(before, "hauler", :confirmed, state => remove_load(edit state, "pending"))
}

test "a canceled notice's revocation is still due, but only if the notice had been missed" {
  for (canceled_day, due) in [(360, Status.confirmed), (361, :revoked(:overdue))] {
    var before = confirmed_and_served(330)
    cancel(edit before, 330, on_day: canceled_day)
    expect_due(before, "hauler", due, state => remove_load(edit state, "pending"))
  }
}

test "an ending that time brought about names nobody, and is dated when it happened" {
  status = each(Status.lapsed, :revoked(:overdue))
  var before = confirmed_and_served(330)
  if status == :lapsed {
    before.exceptions.put("trap", Exception { ..trial_of(75), granted_on: day(135) })
  }

  ended_at = day(361).start_of_day()
  for (by, at, allowed) in [
    ("", ended_at, "hauler"),
    ("hauler", ended_at, ""),
    ("", ended_at - 24h, ""),
    ("", ended_at + 1s, ""),
    ("", ended_at + 24h, ""),
    ("hauler", day(400).start_of_day(), ""),
  ] {
    found = who_may_as(before, (state, _) => {
      remove_load(edit state, "pending")
      set_status(edit state, status)
      event = Event { at, by, request: "open", entry: history.entry_for(status) }
      state.history.insert(("trap", "new"), event)
    })

    expect found.join(" ") == allowed
  }
}
