// Runs generated actions on the server and on a plain model of NOTES.md, which shares no code with
// it. So it also notices a fair request that's refused, which no rule of the store would.
import json
import server/scenarios { TestClient }
import ./helpers { Town, days_ago, haul, in_town, log_in }

with scenarios

type Hauler = usual | rival

// Days are counted from the start of the scene. Each trap's limit is 250 mm.
data Record { hauler: Hauler, load: Text, day: Int, layers_mm: Int, is_confirmed: Bool = false }
data Period { to: Int, days: Int, layers_mm: Int, is_clear: Bool }

data Trial {
  days: Int,
  previous_days: Int,
  granted_on: Int,
  status: Text = "trial",
  is_forfeited: Bool = false,
  ran_out_on: Int? = none,
}

data Notice { id: Text, answer_by: Int, status: Text = "open" }
data Case { id: Text, asked: Int, recommended: Int? = none, cleared: List<Text> = [] }
data Blockage { id: Text, day: Int }

// `blockages` are those that the trap drains through, and `steps` is its history. `endings` has
// the step and the day of each entry there that time brought about.
data Trap {
  id: Text,
  records: List<Record> = [],
  blockages: List<Blockage> = [],
  case: Case? = none,
  trial: Trial? = none,
  notices: List<Notice> = [],
  steps: List<Text> = [],
  endings: List<(Text, Int)> = [],
}

fn Trap.cleaning_days(self) -> List<Int> {
  Set.of(@records.map(record => record.day)).keys().sorted()
}

// Returns none unless the day's cleaning is credible.
fn Trap.layers_on(self, day: Int) -> Int? {
  @records
    .filter(record => record.day == day and record.is_confirmed)
    .map(record => record.layers_mm)
    .max()
}

fn Trap.doubtful_days(self) -> List<Int> { @cleaning_days().filter(day => @layers_on(day) is none) }

fn Trap.periods(self) -> List<Period> {
  credible = @cleaning_days().filter_map(day => @layers_on(day).map(layers_mm => (day, layers_mm)))
  doubtful = @doubtful_days()
  List.filled_by(max(credible.size - 1, 0), at => {
    (from, (to, layers_mm)) = (credible[at].0, credible[at + 1])
    Period { to, days: to - from, layers_mm, is_clear: not doubtful.any(day => from < day < to) }
  })
}

fn Trap.days_to_limit(self) -> Int {
  @periods().map(period => 250 * period.days / period.layers_mm).min() else 3_650
}

fn Trap.supportable(self, today: Int) -> Int? {
  recent = @periods().filter(period => period.to - period.days >= today - 730)
  good = recent.filter(period => period.is_clear and period.layers_mm <= 250)
  if good.size >= 2 { @days_to_limit() } else { none }
}

fn Trap.status(self, today: Int) -> Text? {
  trial = try @trial
  if trial.is_forfeited { return "revoked" }
  if trial.status == "trial" and today > trial.granted_on + 3 * trial.days {
    "lapsed"
  } else {
    trial.status
  }
}

fn Trap.is_excepted(self, today: Int) -> Bool { @status(today) is some("trial" | "confirmed") }

fn Trap.interval(self, today: Int) -> Int {
  if @trial is some(trial) and @is_excepted(today) { trial.days } else { 30 }
}

fn Trap.last_cleaned(self) -> Int? {
  @records.filter(record => record.is_confirmed).map(record => record.day).max()
}

// Every trap in the model has been cleaned.
fn Trap.days_left(self, today: Int) -> Int {
  (@last_cleaned() else panic("it starts with three cleanings")) + @interval(today) - today
}

fn Trap.recent(self, today: Int) -> List<Text> {
  @blockages.filter(blockage => today - blockage.day <= 365).map(blockage => blockage.id)
}

fn Trap.unreviewed(self, case: Case, today: Int) -> List<Text> {
  @recent(today).filter(id => not case.cleared.has(id))
}

fn Trap.allows(self, days: Int, at_most: Int, today: Int) -> Bool {
  @interval(today) < days <= min(at_most, @supportable(today) else 0)
}

fn Trap.set_status(edit self, status: Str) {
  edit trial = @trial else return
  if trial.status == status { return }
  trial.status = status
  @steps.push(status)
  if trial.ran_out_on is some(day) { @endings.push((status, day)) }
}

fn Trap.judge(edit self, today: Int) {
  trial = @trial else return
  later = @periods().filter(period => period.to > trial.granted_on)
  long =
    later.filter(period => 10 * period.days >= 8 * trial.days and period.days > trial.previous_days)
  if not @is_excepted(today) {
    @set_status(@status(today) else return)
  } else if trial.days > @days_to_limit() or later.any(period => period.layers_mm > 250) {
    @set_status("revoked")
  } else if trial.status == "confirmed" and long.size < 2 {
    @set_status("revoked")
  } else if long.count(period => period.is_clear) >= 2 {
    @set_status("confirmed")
  }
}

// The server works out what has been missed when it's asked, but the model notes it each morning.
fn Trap.begin_day(edit self, today: Int) {
  was_excepted = @is_excepted(today - 1)
  @miss_notice(today)
  if was_excepted and not @is_excepted(today) and edit @trial is some(trial) {
    trial.ran_out_on = today
  }
}

fn Trap.miss_notice(edit self, today: Int) {
  edit notice = @notices.last() else return
  if notice.status != "open" or today <= notice.answer_by { return }
  notice.status = "missed"
  if @is_excepted(today) and edit @trial is some(trial) { trial.is_forfeited = true }
}

fn Trap.answer_notice(edit self, today: Int) {
  if @notices.last()?.status == "open" and @days_left(today) >= 0 {
    @notices[@notices.size - 1].status = "answered"
  }
}

table Days | count: Int {
  standard | 30
  short    | 40
  medium   | 50
  long     | 100
}

table Pause     | count: Int {
  day           | 1
  month         | 30
  nearly_enough | 31
  enough        | 40
  season        | 120
  years         | 650
}

table Layers | mm: Int {
  thin       | 20
  usual      | 75
  full       | 250
  over       | 251
}

type Truck = first | second | both
type Which = oldest | latest
type Segment = hill | elm | oak | main

// The steps that a trap's case can take. `advance` takes all that are left, as far as it can.
type Step =
  | ask(Days)
  | recommend(Days)
  | review
  | grant(Days)
  | advance(Days)
  | withdraw
  | deny
  | revoke
  | serve

// `clean` waits, and then cleans both traps with a good receipt, so that trials get far enough.
// `repeat` records the day of the last of those again, and `catch_up` records an earlier cleaning
// with a good receipt, which may split a period. `inspect` waits, and then tries to serve both.
// `cancel` tries a notice of each.
type Action =
  | clean(Pause, Layers)
  | wait(Pause)
  | inspect(Pause)
  | cancel(Which)
  | haul(Hauler, Truck, Pause, Layers)
  | repeat(Hauler, Layers)
  | catch_up(Hauler, Pause)
  | receive(Bool)
  | withdraw_load
  | block(Segment, Bool)
  | first(Step)
  | second(Step)

// The first trap is on elm, and the second on oak. `pending` has each load without a receipt.
data Model {
  town: Town,
  rival: TestClient,
  traps: List<Trap>,
  pending: List<(Hauler, Text)> = [],
  today: Int = 0,
  last_clean: Int = 0,
}

fn Model.wait(edit self, count: Int) {
  @town = @town.after_days(count)
  @rival = log_in("rival")
  for _ in 0..count {
    @today += 1
    for edit trap in @traps { trap.begin_day(@today) }
  }
}

fn Model.client(self, hauler: Hauler) -> TestClient {
  if hauler == :rival { @rival } else { @town.hauler }
}

fn Model.haul(edit self, hauler: Hauler, truck: Truck, age: Int, layers_mm: Int) {
  places = [0, 1].filter(at => truck == :both or at == Int(truck))
  day = @today - age
  reply = haul(
    @client(hauler),
    places.map(at => helpers.Record {
      trap: @traps[at].id,
      date: days_ago(age),
      grease_mm: layers_mm - 10,
      liters: 1_000 / places.size,
    }),
  )

  own = places.flat_map(
    at => @traps[at].records.filter(record => record.hauler == hauler and record.day == day)
  )
  agrees = own.all(record => record.layers_mm == layers_mm)
  expect reply.status() == if agrees { 201 } else { 409 }
  if not agrees { return }

  load = reply.text_at("id")
  for at in places {
    @traps[at].records.push(Record { hauler, load, day, layers_mm })
  }

  @pending.push((hauler, load))
}

// The latest load gets a receipt that `agrees` or doesn't, or with none it's withdrawn.
fn Model.settle(edit self, agrees: Bool?) {
  (hauler, load) = @pending.pop() else return
  if agrees is some(is_confirmed) {
    expect @town.receive(load, if is_confirmed { 953 } else { 952 }).status() == 200
  } else {
    expect @client(hauler).delete("/loads/{load}").status() == 204
  }

  for edit trap in @traps {
    at = trap.records.find_where(record => record.load == load) else continue
    if agrees is some(is_confirmed) {
      trap.records[at].is_confirmed = is_confirmed
    } else {
      trap.records.remove(at)
    }

    trap.judge(@today)
    if agrees is not none { trap.answer_notice(@today) }
  }
}

fn Model.block(edit self, segment: Segment, age: Int) {
  blockage = Blockage { id: @town.block(segment.name, age), day: @today - age }
  if segment is :elm | :main { @traps[0].blockages.push(blockage) }
  if segment is :oak | :main { @traps[1].blockages.push(blockage) }
}

// Expects the server to have accepted a step just if it's `fair`.
fn accepts(reply: scenarios.Reply, is_fair: Bool) -> Bool {
  expect if is_fair { 200 <= reply.status() < 300 } else { reply.status() == 409 }
  is_fair
}

fn Trap.ask(edit self, town: Town, days: Int, today: Int) {
  reply = town.ask(days)
  if accepts(reply, @case is none and @status(today) != "trial" and days > @interval(today)) {
    @judge(today)
    @case = Case { id: reply.text_at("id"), asked: days }
    @steps.push("requested")
  }
}

fn Trap.cancel(edit self, town: Town, which: Which) {
  edit notice = @notices.get(if which == :oldest { 0 } else { @notices.size - 1 }) else return
  if accepts(town.cancel(notice.id), notice.status == "open" or notice.status == "missed") {
    notice.status = "canceled"
  }
}

fn Trap.close(edit self, step: Str) {
  @case = none
  @steps.push(step)
}

fn Trap.take_step(edit self, town: Town, step: Step, today: Int) {
  match (step, @case) {
    (:ask(days), _) => @ask(town, days.count, today)
    (:advance(days), _) => for next in [Step.ask(days), :recommend(days), :review, :grant(days)] {
      @take_step(town, next, today)
    }
    (:revoke, _) => {
      reply = town.supervisor.post("/traps/{@id}/revocation", `{}`)
      if accepts(reply, @is_excepted(today)) { @set_status("revoked") }
    }
    (:serve, _) => {
      reply = town.serve()
      if accepts(reply, @days_left(today) < 0 and @notices.last()?.status != "open") {
        @judge(today)
        @notices.push(Notice { id: reply.text_at("id"), answer_by: today + 30 })
      }
    }
    (_, none) => {}
    (:recommend(days), some(case)) => {
      is_fair = case.recommended is none and @allows(days.count, case.asked, today)
      if accepts(town.recommend(case.id, days.count), is_fair) {
        @case = Case { ..case, recommended: days.count }
        @steps.push("recommended")
      }
    }
    (:review, some(case)) => {
      waiting = @unreviewed(case, today)
      if accepts(town.review(case.id, waiting), case.recommended is not none and waiting.size > 0) {
        @case = Case { ..case, cleared: case.cleared + waiting }
        @steps.push("cleared")
      }
    }
    (:grant(days), some(case)) => {
      is_fair = @unreviewed(case, today).is_empty()
        and @allows(days.count, case.recommended else 0, today)
        and @days_left(today) >= 0
      if accepts(town.grant(case.id, days.count), is_fair) {
        @trial = Trial { days: days.count, previous_days: @interval(today), granted_on: today }
        @close("granted")
      }
    }
    (:withdraw, some(case)) => {
      expect town.restaurant.post("/requests/{case.id}/withdrawal", `{}`).status() == 200
      @close("withdrawn")
    }
    (:deny, some(case)) => {
      is_their_turn = case.recommended is not none and @unreviewed(case, today).size > 0
      reply = town.engineer.post("/requests/{case.id}/denial", `{}`)
      if accepts(reply, is_their_turn) { @close("denied") }
    }
  }
}

fn Model.take_step(edit self, at: Int, step: Step) {
  @traps[at].take_step(Town { ..@town, trap: @traps[at].id }, step, @today)
}

fn Model.act(edit self, action: Action) {
  match action {
    :clean(pause, layers) => {
      @wait(pause.count)
      @last_clean = @today
      @haul(:usual, :both, 0, layers.mm)
      @settle(true)
    }
    :wait(pause) => @wait(pause.count)
    :inspect(pause) => {
      @wait(pause.count)
      for at in 0..2 { @take_step(at, :serve) }
    }
    :cancel(which) => for edit trap in @traps {
      trap.cancel(Town { ..@town, trap: trap.id }, which)
    }
    :haul(hauler, truck, age, layers) => @haul(hauler, truck, age.count, layers.mm)
    :repeat(hauler, layers) => @haul(hauler, :both, @today - @last_clean, layers.mm)
    :catch_up(hauler, age) => {
      @haul(hauler, :both, age.count, Layers.thin.mm)
      @settle(true)
    }
    :receive(agrees) => @settle(agrees)
    :withdraw_load => @settle(none)
    :block(segment, is_old) => @block(segment, if is_old { 325 } else { 0 })
    :first(step) => @take_step(0, step)
    :second(step) => @take_step(1, step)
  }
}

fn Model.compare(self) {
  for trap in @traps {
    town = Town { ..@town, trap: trap.id }
    found = town.assessment()
    expect found.int_at("interval_days") == trap.interval(@today)
    expect found.json_at("supportable_days") == json.encode(trap.supportable(@today))
    expect List.filled_by(
      found.int_at("periods.size"),
      at => found.int_at("periods.{at}.layers_mm"),
    ) == trap.periods().map(period => period.layers_mm)
    expect town.doubtful_cleanings() == trap.doubtful_days().map(day => days_ago(@today - day))
    expect json.decode<List<Text>>(found.json_at("recent_blockages")).sorted()
      == trap.recent(@today).sorted()
    if trap.status(@today) is some(status) { expect found.text_at("exception.status") == status }
    expect town.steps() == trap.steps
    expect town.unsigned_steps()
      == trap.endings.map(((step, day)) => (copy step, days_ago(@today - day).start_of_day()))
    expect town.notices() == trap.notices.map(notice => notice.status)

    days_left = trap.days_left(@today)
    expect town.due() == (if days_left < 0 { "overdue" } else { "current" }, days_left)
    expect town.awaits_receipt() == trap.records.any(record => {
      @pending.any(((_, load)) => load == record.load)
        and trap.records.all(other => not other.is_confirmed or other.day < record.day)
    })
  }
}

// Each trap starts with two clear periods, and the first is on a trial of 40 days. That may begin
// confirmed, since few generated trials get so far and are then split by a late record. For the
// same reason it may begin overdue, on the last day of a notice, or with a trial of 50 days in
// which it has kept to 40.
test "the server agrees with a plain model" (
  is_confirmed: Bool,
  is_raised: Bool,
  is_served: Bool,
  actions: [Action; 30],
) {
  set_time_limit(5m)
  in_town(town => {
    var model = Model {
      town,
      rival: town.with_rival_hauler().hauler,
      traps: [Trap { id: town.trap }, Trap { id: town.add_trap("oak") }],
    }

    for _ in 0..3 { model.act(:clean(:enough, :usual)) }
    model.act(:first(:advance(:short)))
    if is_confirmed {
      for _ in 0..2 { model.act(:clean(:enough, :thin)) }
    }

    if is_confirmed and is_raised {
      model.act(:first(:advance(:medium)))
      for _ in 0..2 { model.act(:clean(:enough, :thin)) }
      model.compare()
    }

    if is_served {
      model.act(:wait(:day))
      model.act(:inspect(:enough))
      model.act(:wait(:month))
      model.compare()
    }

    for action in actions {
      model.act(action)
      model.compare()
    }
  })
}
