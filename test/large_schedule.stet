// Runs the built server on 3,000 traps of 36 cleanings each. Every page of the schedule has to take
// under a second, and the pages together have to list each trap once, in order.
import json
import tasks
import time
import web
import ./calls { Town, days_before, new_town, send, start, stop }

const truck_count = 30
const months = 36
const mistakes = 1_000

// Returns the trap of each item on each page.
fn read_schedule(client: web.Client, filter: Str) -> List<Text> {
  var traps = List<Text>(), from = "", slowest = 0s
  loop {
    began = Clock.monotonic()
    page = client.get_json<json.Tree>("/schedule?limit=200&state={filter}&from={from}")
    slowest = max(slowest, Clock.monotonic() - began)
    for item in page.at("items").items() { traps.push(item.at("trap").text()) }
    from = page.at("next").opt_text() else break
  }

  Log.line("the slowest page took {slowest}")
  if slowest >= 1s { panic("a page took too long") }
  traps
}

// Both have the longest note.
fn serve_and_cancel(town: Town, trap: Str) {
  remark = json.object().put("note", "x".repeat(2_000)).finish()
  id = send(town.inspector, "POST", "/traps/{trap}/notices", remark).at("id").text()
  _ = send(town.supervisor, "POST", "/traps/{trap}/notices/{id}/cancellation", remark)
}

fn main() {
  today = time.date(Clock.now())
  server = start()
  town = new_town()
  trucks = List.filled_by(truck_count, _ => town.add_full_truck(standard_days: 30))

  // Each truck's traps were last cleaned four days before those of the truck before, so those of
  // the first eight are current.
  _ = tasks.map_index(truck_count, max_tasks: 8, at => {
    for month in 0..months {
      town.clean_all(trucks[at], days_before(today, 4 * at + 30 * month), 75)
    }
  })

  overdue = trucks[8..].reversed().flat_map(traps => copy traps)
  _ = tasks.map(overdue, max_tasks: 8, trap => {
    serve_and_cancel(town, trap)
    _ = send(town.inspector, "POST", "/traps/{trap}/notices", `{}`)
  })

  // A trap may be served again as soon as its notice is canceled, so it can have any number.
  never_cleaned = town.add_trap(standard_days: 30)
  for _ in 0..mistakes { serve_and_cancel(town, never_cleaned) }

  if read_schedule(town.inspector, "overdue") != overdue { panic("the wrong traps are overdue") }
  if read_schedule(town.restaurant, "")
      != [never_cleaned] + trucks.reversed().flat_map(traps => copy traps) {
    panic("the schedule is out of order")
  }

  stop(server)
}
