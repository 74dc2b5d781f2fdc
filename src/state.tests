// What the tests in state/rules/ share. Those break each rule of the store on purpose. The routes
// never do, so nothing else would notice if a rule were weakened or removed. Today is day 400.

// Asking the rules who may make an edit.

// Returns the accounts that the rules allow to make this edit.
fn who_may(make_edit: fn(edit State)) -> List<Text> { who_may_after(example(), make_edit) }

// The edit goes with the entries that the history needs for it.
fn who_may_after(before: State, make_edit: fn(edit State)) -> List<Text> {
  who_may_as(before, (state, account) => {
    make_edit(edit state)
    fill_in_history(before, edit state, account)
  })
}

// The edit is given the account that's making it, on day 400.
fn who_may_as(before: State, make_edit: fn(edit State, Str)) -> List<Text> {
  var allowed = List<Text>()
  for id in before.roles.all().keys() + ["admin"] {
    var after = copy before
    make_edit(edit after, id)
    var tx =
      saved_state.fake_tx(id, day(400).start_of_day(), if id == "admin" { admin_role } else { 0 })
    saved_state.run_rules(before, after, edit tx)
    if tx.broken_rule is none { allowed.push(id) }
  }

  allowed
}

fn fill_in_history(before: State, edit after: State, account: Str) {
  for (id, request) in after.requests.all().to_list() {
    if before.requests.get(id) == request { continue }
    entry = after.entry_for_step(before.requests.get(id), request)
    after.history.insert((request.trap, "step on {id}"), event_by(account, entry, id))
  }

  for (trap_id, exception) in after.exceptions.all().to_list() {
    if before.exceptions.get(trap_id) == exception or exception.status == :trial { continue }
    var event = event_by(account, history.entry_for(exception.status), exception.request)
    if exception.status is :lapsed | :revoked(:overdue)
        and before.exceptions.get(trap_id) is some(was) {
      first_day_without = List.filled_by(401, day)
        .first_where(date => not before.status_by_time(trap_id, was, date).is_in_force())
      event = Event { ..event, by: "", at: (first_day_without else day(400)).start_of_day() }
    }

    after.history.insert((trap_id, "status"), event)
  }
}

// Expects that only `account` may make the edit, and only if it gives the exception this status.
fn expect_due(before: State, account: Str, due: Status, make_edit: fn(edit State)) {
  for status in [
    Status.trial,
    :confirmed,
    :lapsed,
    :revoked(:faster_buildup),
    :revoked(:over_limit),
    :revoked(:untested),
    :revoked(:overdue),
  ] {
    allowed = who_may_after(before, state => {
      make_edit(edit state)
      set_status(edit state, status)
    })

    expect allowed.join(" ") == if status == due { account } else { "" }
  }
}

// States to start from. Each builds on one that comes before it.

// Each role has one account, whose id is the role's name.
fn example() -> State {
  var state = State {}
  for role in Role.all { state.roles.insert(role.name, role) }
  state.segments.insert("main", sewer.Segment { drains_to: none })
  state.blockages.insert("old", blockage_on(-1_000))
  state.traps.insert("trap", example_trap())
  add_load(edit state, "pending", 200)
  add_load(edit state, "received", 0)
  receive(edit state, "received")
  state.requests.insert("open", ExceptionRequest { trap: "trap", asked_days: 90 })
  state.requests.insert("closed", ExceptionRequest {
    trap: "trap",
    asked_days: 90,
    outcome: :withdrawn,
  })

  state.history.insert(("trap", "1"), Event {
    at: Moment.epoch(),
    by: "",
    request: "open",
    entry: Entry { step: :requested },
  })

  state
}

// The trap has two clear periods, of which the first began on `first_day`. It reaches its limit in
// 75 days.
fn with_evidence(first_day: Int = -30) -> State {
  var state = example()
  add_received_load(edit state, "first", first_day)
  add_received_load(edit state, "third", 30)
  state
}

// The open request is also recommended for 90 days.
fn recommended(first_day: Int = -30) -> State {
  var state = with_evidence(first_day)
  expect state.requests.update("open", request => { request.recommended_days = 90 })
  state
}

// The trap is also current, and due today. Its last period isn't clear.
fn ready_to_grant(first_day: Int = -30) -> State {
  var state = recommended(first_day)
  add_received_load(edit state, "latest", 370)
  state
}

// The open request is recommended, and waits on the blockage "recent". "elsewhere" is on a branch.
fn awaiting_review() -> State {
  var state = ready_to_grant()
  link(edit state, "branch", "main")
  state.blockages.insert("recent", blockage_on(399))
  state.blockages.insert("elsewhere", sewer.Blockage { ..blockage_on(399), segment: "branch" })
  state
}

fn on_trial() -> State {
  var state = ready_to_grant()
  grant(edit state, 75)
  state
}

// The trial was granted on day 200, so today it has 25 days left. The last cleaning was on day 200.
fn late_in_trial() -> State {
  var state = recommended()
  receive(edit state, "pending")
  grant_as(edit state, Exception { ..trial_of(75), granted_on: day(200) })
  state
}

// The exception is confirmed, and the trap has been overdue since day 321.
fn confirmed_and_served(served_day: Int) -> State {
  var state = recommended()
  for on_day in [110, 245] { add_received_load(edit state, "test {on_day}", on_day) }
  grant_as(edit state, Exception { ..trial_of(75), granted_on: day(30), status: :confirmed })
  serve(edit state, served_day)
  state
}

// Edits, which go straight to the tables.

fn link(edit state: State, id: Str, take below: sewer.SegmentId) {
  state.segments.put(id, sewer.Segment { drains_to: below })
}

// Adds a load with one record, which found 100 mm and removed 1,000 liters.
fn add_load(edit state: State, id: Str, on_day: Int) {
  state.loads.insert(id, Load {
    hauler: "hauler",
    recorded_at: Moment.epoch(),
    declared_liters: 1_000,
  })

  state.records.insert(key_on(on_day), Record {
    load: id,
    grease_mm: 60,
    solids_mm: 40,
    liters: 1_000,
  })
}

fn receive(edit state: State, id: Str, liters: units.Liters = 1_000) {
  receipt = hauling.Receipt { liters, by: "plant", at: Moment.epoch() }
  expect state.loads.update(id, load => { load.receipt = receipt })
}

fn add_received_load(edit state: State, id: Str, on_day: Int) {
  add_load(edit state, id, on_day)
  receive(edit state, id)
}

fn remove_load(edit state: State, id: Str) {
  for key in state.records_on(id) { state.records.remove(key) }
  state.loads.remove(id)
}

fn ask(edit state: State) {
  state.requests.insert("new", ExceptionRequest { trap: "trap", asked_days: 90 })
}

fn recommend(edit state: State) {
  expect state.requests.update("open", request => { request.recommended_days = 60 })
}

fn close_as_granted(edit state: State) {
  expect state.requests.update("open", request => { request.outcome = :granted })
}

fn grant_as(edit state: State, exception: Exception) {
  close_as_granted(edit state)
  state.exceptions.put("trap", exception)
}

fn grant(edit state: State, days: Interval) { grant_as(edit state, trial_of(days)) }

fn set_status(edit state: State, status: Status) {
  expect state.exceptions.update("trap", exception => { exception.status = status })
}

fn serve(edit state: State, on_day: Int = 400) {
  state.notices.insert(("trap", "{on_day}"), notice_on(on_day))
}

fn answer(edit state: State, served_day: Int) {
  expect state.notices.update(("trap", "{served_day}"), notice => { notice.is_answered = true })
}

fn cancel(edit state: State, served_day: Int, on_day: Int = 400, by: Str = "supervisor") {
  cancellation = Cancellation { ..cancellation_on(on_day), by }
  expect state.notices.update(("trap", "{served_day}"), notice => {
    notice.cancellation = cancellation
  })
}

// Keys and rows.

fn day(number: Int) -> Date { Date.from_day_number(20_000 + number) }

fn key_on(on_day: Int) -> RecordKey { ("trap", day(on_day), "") }

fn example_trap() -> Trap {
  Trap {
    restaurant: "restaurant",
    name: "Diner",
    segment: "main",
    depth_mm: 1_000,
    standard_days: 30,
  }
}

fn blockage_on(on_day: Int) -> sewer.Blockage {
  sewer.Blockage { segment: "main", date: day(on_day), note: "", reported_by: "engineer" }
}

fn trial_of(days: Interval, previous_days: Interval = 30) -> Exception {
  Exception { request: "open", days, granted_on: day(400), previous_days }
}

fn notice_on(on_day: Int) -> Notice { Notice { by: "inspector", served_on: day(on_day), note: "" } }

fn cancellation_on(on_day: Int) -> Cancellation {
  Cancellation { by: "supervisor", on: day(on_day), note: "" }
}

fn event_by(account: Str, entry: Entry, request: Str = "open") -> Event {
  Event { at: day(400).start_of_day(), by: account, request, entry }
}
