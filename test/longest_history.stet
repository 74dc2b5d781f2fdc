// Runs the built server on the longest history: a full truck whose traps are all on trial, and each
// have a cleaning on every day that the service takes. A second hauler has recorded the last year
// too. Every route that works out a trap's evidence has to succeed at that size.
import exec
import json
import settings
import tasks
import time { Date }
import ./calls { check_intervals, clean_all, days_before, haul, join, log_in, send, start }

const traps_per_load = 100
const shared_days = 365

fn main() {
  url = settings.url("URL") else panic("URL isn't set")
  today = time.date(Clock.now())
  server = start()
  admin = log_in(url, "admin")
  (restaurant_id, restaurant) = join(url, admin, "restaurant")
  (hauler, plant) = (join(url, admin, "hauler").1, join(url, admin, "plant").1)
  (inspector, engineer) = (join(url, admin, "inspector").1, join(url, admin, "engineer").1)
  supervisor = join(url, admin, "supervisor").1
  rival = join(url, admin, "hauler", "rival ").1

  _ = send(engineer, "PUT", "/segments/main", `{"drains_to":null}`)
  new_trap = json.object()
    .put("restaurant", restaurant_id)
    .put("name", "Diner")
    .put("segment", "main")
    .put("depth_mm", 1_000)
    .put("standard_days", 7)
    .finish()
  traps =
    List.filled_by(traps_per_load, _ => send(inspector, "POST", "/traps", new_trap).at("id").text())

  // These stay open through the receipts, until one makes their traps current.
  for trap in traps { _ = send(inspector, "POST", "/traps/{trap}/notices", `{}`) }

  days = time.days_between(Date { year: 2000, month: 1, day: 1 }, today)
  _ = tasks.map_index(
    days,
    max_tasks: 8,
    at => clean_all(hauler, plant, traps, days_before(today, days - at), 1),
  )

  _ = tasks.map_index(
    shared_days,
    max_tasks: 8,
    age => clean_all(rival, plant, traps, days_before(today, age), 2),
  )

  for trap in traps {
    id = send(restaurant, "POST", "/traps/{trap}/requests", `{"days":70}`).at("id").text()
    _ = send(inspector, "POST", "/requests/{id}/recommendation", `{"days":70}`)
    _ = send(supervisor, "POST", "/requests/{id}/grant", `{"days":70}`)
  }

  _ = send(hauler, "DELETE", "/loads/{haul(hauler, traps, today, 900)}")
  check_intervals(restaurant, traps, 70)

  clean_all(hauler, plant, traps, today, 26)
  check_intervals(restaurant, traps, 7)

  schedule = send(inspector, "GET", "/schedule?limit=200")
  notices = schedule.at("items").items().map(item => copy item.at("notice").text())
  if notices.count(status => status == "answered") != traps_per_load {
    panic("a notice wasn't answered")
  }

  if exec.stop(server, :term, 10s) is not :exited(0) { panic("the server didn't stop cleanly") }
}
