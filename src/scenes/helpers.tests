// Helpers for the tests that run the real server on a simulated network, disk and clock.
import json { Json }
import time { Date }
import server/scenarios {
  Reply, TestClient, anonymous, as_user, checkpoint, day, move_clock, power_loss,
}
import /src/main

pub fn with_server(scene: fn()) {
  scenarios.run(main.main, settings: ["ADMIN_NAME=admin", "ADMIN_PASSWORD=admin password"], scene)
}

// Cuts the power, which loses whatever wasn't synced, and starts the server again.
pub fn restart() {
  power_loss()
  scenarios.start([])
}

// Expects a 409, and returns its code.
pub fn conflict_of(reply: Reply) -> Text {
  expect reply.status() == 409
  reply.text_at("error")
}

pub fn try_log_in(name: Str, password: Str) -> Reply {
  anonymous().post("/login", json.object().put("name", name).put("password", password).finish())
}

pub fn log_in(name: Str) -> TestClient {
  as_user(name).with_login(try_log_in(name, "{name} password"))
}

pub fn invite(admin: TestClient, name: Str, role: Str) -> Reply {
  admin.post("/accounts", json.object().put("name", name).put("role", role).finish())
}

pub fn accept(invitation: Reply, password: Str) -> Reply {
  code = invitation.text_at("code")
  anonymous().post("/join", json.object().put("code", code).put("password", password).finish())
}

pub data Person { id: Text, client: TestClient }

pub fn joined(admin: TestClient, name: Str, role: Str) -> Person {
  invitation = invite(admin, name, role)
  expect accept(invitation, "{name} password").status() == 204
  Person { id: invitation.text_at("id"), client: log_in(name) }
}

pub fn link(engineer: TestClient, id: Str, below: Str?) -> Reply {
  drains_to = if below is some(name) { json.quote(name) } else { "null" }
  engineer.put("/segments/{id}", "\{\"drains_to\":{drains_to}}")
}

// The trap is 1,000 mm deep, so its limit is 250 mm, and its standard interval is 30 days.
pub fn trap_body(restaurant: Str, segment: Str, name: Str = "Diner") -> Text {
  json.object()
    .put("restaurant", restaurant)
    .put("name", name)
    .put("segment", segment)
    .put("depth_mm", 1_000)
    .put("standard_days", 30)
    .finish()
}

// One person in each role, and the restaurant's trap. That's on elm, in this sewer:
//
//     hill -> elm -> main
//             oak -> main
pub data Town {
  admin: TestClient,
  restaurant: TestClient,
  hauler: TestClient,
  plant: TestClient,
  inspector: TestClient,
  engineer: TestClient,
  supervisor: TestClient,
  restaurant_id: Text,
  trap: Text,
}

// Each person's name is `prefix` and then their role.
pub fn new_town(prefix: Str = "") -> Town {
  admin = log_in("admin")
  restaurant = joined(admin, "{prefix}restaurant", "restaurant")
  inspector = joined(admin, "{prefix}inspector", "inspector").client
  engineer = joined(admin, "{prefix}engineer", "engineer").client
  expect link(engineer, "main", none).status() < 300
  for (id, below) in [("elm", "main"), ("oak", "main"), ("hill", "elm")] {
    expect link(engineer, id, below).status() < 300
  }

  Town {
    admin,
    restaurant: restaurant.client,
    hauler: joined(admin, "{prefix}hauler", "hauler").client,
    plant: joined(admin, "{prefix}plant", "plant").client,
    inspector,
    engineer,
    supervisor: joined(admin, "{prefix}supervisor", "supervisor").client,
    restaurant_id: restaurant.id,
    trap: inspector.post("/traps", trap_body(restaurant.id, "elm", "{prefix}Diner")).text_at("id"),
  }
}

pub fn in_town(scene: fn(Town)) { with_server(() => scene(new_town())) }

pub fn Town.add_trap(self, segment: Str) -> Text {
  @inspector.post("/traps", trap_body(@restaurant_id, segment)).text_at("id")
}

pub fn days_ago(days: Int) -> Date {
  Date.from_day_number(time.date(Moment.from_ms(checkpoint().at)).day_number() - days)
}

pub data Record {
  trap: Text,
  date: Date,
  grease_mm: Int = 20,
  solids_mm: Int = 10,
  liters: Int = 1_000,
}

pub Record is Json

pub fn haul(hauler: TestClient, records: [Record]) -> Reply {
  hauler.post("/loads", json.object().put("cleanings", records).finish())
}

pub fn Town.receive(self, load: Str, liters: Int = 1_000) -> Reply {
  @plant.post("/loads/{load}/receipt", json.object().put("liters", liters).finish())
}

// Records a cleaning of the town's trap from `age` days ago, on a load of its own.
pub fn Town.record(self, age: Int, layers_mm: Int) -> Reply {
  solids_mm = layers_mm / 3
  record = Record { trap: @trap, date: days_ago(age), grease_mm: layers_mm - solids_mm, solids_mm }
  haul(@hauler, [record])
}

// Records such a cleaning, and the plant's receipt for it.
pub fn Town.clean(self, age: Int, layers_mm: Int, received: Int = 1_000) {
  expect @receive(@record(age, layers_mm).text_at("id"), received).status() == 200
}

// Returns the same town, with a new account as its hauler.
pub fn Town.with_rival_hauler(self) -> Town {
  Town { ..self, hauler: joined(log_in("admin"), "rival", "hauler").client }
}

pub fn Town.assessment(self) -> Reply { @restaurant.get("/traps/{@trap}/assessment") }

pub fn Town.doubtful_cleanings(self) -> List<Date> {
  json.decode<List<Date>>(@assessment().json_at("doubtful_cleanings"))
}

// Reports a blockage from `age` days ago, and returns its id.
pub fn Town.block(self, segment: Str, age: Int = 0) -> Text {
  body = json.object().put("segment", segment).put("date", days_ago(age)).finish()
  @engineer.post("/blockages", body).text_at("id")
}

pub fn days(count: Int) -> Text { json.object().put("days", count).finish() }

pub fn Town.ask(self, count: Int) -> Reply {
  @restaurant.post("/traps/{@trap}/requests", days(count))
}

// An entry in a trap's history. What it doesn't have is left out of the reply, and is never null.
pub data Entry {
  at: Moment,
  by: Text,
  request: Text,
  step: Text,
  days: Int? = none,
  blockages: List<Text>,
  reason: Text? = none,
  note: Text,
}

pub Entry is Json { null_is_none = false }

pub fn Town.history(self) -> List<Entry> {
  json.decode<List<Entry>>(@restaurant.get("/traps/{@trap}/history?limit=200").json_at("items"))
}

pub fn Town.steps(self) -> List<Text> { @history().map(entry => entry.step) }

// Returns the step and the time of each entry that names nobody.
pub fn Town.unsigned_steps(self) -> List<(Text, Moment)> {
  @history().filter(entry => entry.by == "").map(entry => (entry.step, entry.at))
}

// Returns the reason for each revocation in the history.
pub fn Town.revocations(self) -> List<Text> {
  @history()
    .filter(entry => entry.step == "revoked")
    .map(entry => entry.reason else panic("a revocation has a reason"))
}

// Gives the town's trap two clear periods that support 100 days. The last cleaning is today's.
pub fn Town.gather_evidence(self) {
  for age in [60, 30, 0] { @clean(age, 75) }
}

pub fn Town.recommend(self, id: Str, count: Int) -> Reply {
  @inspector.post("/requests/{id}/recommendation", days(count))
}

pub fn Town.review(self, id: Str, blockages: [Text]) -> Reply {
  @engineer.post("/requests/{id}/review", json.object().put("blockages", blockages).finish())
}

// Returns the id of a new request for `count` days, which the inspector has recommended.
pub fn Town.recommended(self, count: Int) -> Text {
  id = @ask(count).text_at("id")
  expect @recommend(id, count).status() == 200
  id
}

pub fn Town.stage(self, id: Str) -> Text { @restaurant.get("/requests/{id}").text_at("stage") }

pub fn Town.grant(self, id: Str, count: Int) -> Reply {
  @supervisor.post("/requests/{id}/grant", days(count))
}

// Returns the status of the trap's exception, and the interval that the trap has now.
pub fn Town.standing(self) -> (Text, Int) {
  assessment = @assessment()
  (assessment.text_at("exception.status"), assessment.int_at("interval_days"))
}

// Returns why the trap's exception was revoked.
pub fn Town.reason(self) -> Text { @assessment().text_at("exception.reason") }

// Returns the trap's state in the schedule, and the days from today until it's due.
pub fn Town.due(self) -> (Text, Int) {
  assessment = @assessment()
  due_on = json.decode<Date>(assessment.json_at("schedule.due_on"))
  days_left = time.days_between(days_ago(0), due_on)
  expect assessment.int_at("schedule.days_overdue") == max(-days_left, 0)
  (assessment.text_at("schedule.state"), days_left)
}

pub fn Town.awaits_receipt(self) -> Bool {
  json.decode<Bool>(@assessment().json_at("schedule.awaiting_receipt"))
}

pub fn Town.serve(self) -> Reply { @inspector.post("/traps/{@trap}/notices", `{}`) }

pub fn Town.cancel(self, notice: Str, body: Str = `{}`) -> Reply {
  @supervisor.post("/traps/{@trap}/notices/{notice}/cancellation", body)
}

// Returns the status of each of the trap's notices, oldest first.
pub fn Town.notices(self) -> List<Text> {
  page = @restaurant.get("/traps/{@trap}/notices?limit=200")
  found = List.filled_by(page.int_at("items.size"), at => page.text_at("items.{at}.status"))
  expect @assessment().json_at("schedule.notice") == json.encode(found.last())
  found
}

// Lets days pass, and returns the town with everyone signed in again, since sessions expire.
pub fn Town.after_days(self, count: Int) -> Town {
  move_clock(day * count)
  Town {
    ..self,
    restaurant: log_in("restaurant"),
    hauler: log_in("hauler"),
    plant: log_in("plant"),
    inspector: log_in("inspector"),
    engineer: log_in("engineer"),
    supervisor: log_in("supervisor"),
  }
}

// Runs a scene in which the town's trap was cleaned today, and granted a trial of 90 days.
pub fn on_trial(scene: fn(Town)) { on_trial_for(90, scene) }

pub fn on_trial_for(count: Int, scene: fn(Town)) {
  in_town(town => {
    town.gather_evidence()
    expect town.grant(town.recommended(count), count).status() == 200
    scene(town)
  })
}

// Cleans the trap once for each reading, each time after so many days. Returns the town on the last
// of those days.
pub fn Town.clean_every(self, count: Int, layers_mm: [Int]) -> Town {
  var town = copy self
  for found_mm in layers_mm {
    town = town.after_days(count)
    town.clean(0, found_mm)
  }

  town
}

// Runs a scene on that day of a 90-day exception, which the cleanings of days 90 and 180 confirmed.
pub fn confirmed_on_day(number: Int, layers_mm: [Int; 2] = [200, 200], scene: fn(Town)) {
  on_trial(first => {
    town = first.clean_every(90, layers_mm)
    expect town.standing() == ("confirmed", 90)
    scene(town.after_days(number - 180))
  })
}
