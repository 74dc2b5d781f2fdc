// Runs the built server on 3,000 traps of 36 cleanings each. Every page of the schedule has to take
// under a second, and the pages together have to list each trap once, in order.
import exec
import json
import settings
import tasks
import time
import web
import ./calls { clean_all, days_before, join, log_in, send, start }

const truck_count = 30
const traps_per_load = 100
const months = 36
const mistakes = 1_000

// Returns the trap of each item on each page.
fn read_schedule(client: web.Client, filter: Str) -> List<Text> {
  var traps = List<Text>(), from = "", slowest = 0s
  loop {
    began = Clock.monotonic()
    page = client.get_json<json.Tree>("/schedule?limit=200&state={filter}&from={from}")
    slowest = max(slowest, Clock.monotonic() - began)
    for item in page.at("items").items() { traps.push(item.at("trap").text()) }
    from = page.at("next").opt_text() else break
  }

  Log.line("the slowest page took {slowest}")
  if slowest >= 1s { panic("a page took too long") }
  traps
}

// Both have the longest note.
fn serve_and_cancel(inspector: web.Client, supervisor: web.Client, trap: Str) {
  remark = json.object().put("note", "x".repeat(2_000)).finish()
  id = send(inspector, "POST", "/traps/{trap}/notices", remark).at("id").text()
  _ = send(supervisor, "POST", "/traps/{trap}/notices/{id}/cancellation", remark)
}

fn main() {
  url = settings.url("URL") else panic("URL isn't set")
  today = time.date(Clock.now())
  server = start()
  admin = log_in(url, "admin")
  (restaurant_id, restaurant) = join(url, admin, "restaurant")
  (hauler, plant) = (join(url, admin, "hauler").1, join(url, admin, "plant").1)
  (inspector, engineer) = (join(url, admin, "inspector").1, join(url, admin, "engineer").1)
  supervisor = join(url, admin, "supervisor").1

  _ = send(engineer, "PUT", "/segments/main", `{"drains_to":null}`)
  new_trap = json.object()
    .put("restaurant", restaurant_id)
    .put("name", "Diner")
    .put("segment", "main")
    .put("depth_mm", 1_000)
    .put("standard_days", 30)
    .finish()
  trucks = List.filled_by(truck_count, _ => {
    List.filled_by(traps_per_load, _ => send(inspector, "POST", "/traps", new_trap).at("id").text())
  })

  // Each truck's traps were last cleaned four days before those of the truck before, so those of
  // the first eight are current.
  _ = tasks.map_index(truck_count, max_tasks: 8, at => {
    for month in 0..months {
      clean_all(hauler, plant, trucks[at], days_before(today, 4 * at + 30 * month), 75)
    }
  })

  overdue = trucks[8..].reversed().flat_map(traps => copy traps)
  _ = tasks.map(overdue, max_tasks: 8, trap => {
    serve_and_cancel(inspector, supervisor, trap)
    _ = send(inspector, "POST", "/traps/{trap}/notices", `{}`)
  })

  // A trap may be served again as soon as its notice is canceled, so it can have any number.
  never_cleaned = send(inspector, "POST", "/traps", new_trap).at("id").text()
  for _ in 0..mistakes { serve_and_cancel(inspector, supervisor, never_cleaned) }

  if read_schedule(inspector, "overdue") != overdue { panic("the wrong traps are overdue") }
  if read_schedule(restaurant, "")
      != [never_cleaned] + trucks.reversed().flat_map(traps => copy traps) {
    panic("the schedule is out of order")
  }

  if exec.stop(server, :term, 10s) is not :exited(0) { panic("the server didn't stop cleanly") }
}
