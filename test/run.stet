// Runs the built server, for what a simulation can't show: real sockets, files and sizes. It takes
// a full truck's traps, with ten years of weekly cleanings and a long sewer below them, through a
// grant, a kill and a revocation.
import exec
import json
import settings
import time
import ./calls { check_intervals, clean_all, days_before, join, log_in, send, start }

const traps_per_load = 100
const weeks = 520
const sewer_length = 2_000

fn main() {
  url = settings.url("URL") else panic("URL isn't set")
  today = time.date(Clock.now())
  var server = start()
  admin = log_in(url, "admin")
  (restaurant_id, restaurant) = join(url, admin, "restaurant")
  (hauler, plant) = (join(url, admin, "hauler").1, join(url, admin, "plant").1)
  (inspector, engineer) = (join(url, admin, "inspector").1, join(url, admin, "engineer").1)
  supervisor = join(url, admin, "supervisor").1

  _ = send(engineer, "PUT", "/segments/0", `{"drains_to":null}`)
  for number in 1..=sewer_length {
    _ = send(
      engineer,
      "PUT",
      "/segments/{number}",
      json.object().put("drains_to", "{number - 1}").finish(),
    )
  }

  report = json.object().put("segment", "0").put("date", today).finish()
  blockage = send(engineer, "POST", "/blockages", report).at("id").text()
  new_trap = json.object()
    .put("restaurant", restaurant_id)
    .put("name", "Diner")
    .put("segment", "{sewer_length}")
    .put("depth_mm", 1_000)
    .put("standard_days", 7)
    .finish()
  traps =
    List.filled_by(traps_per_load, _ => send(inspector, "POST", "/traps", new_trap).at("id").text())
  for week in 1..=weeks {
    clean_all(hauler, plant, traps, days_before(today, 7 * week), 25)
  }

  for trap in traps {
    id = send(restaurant, "POST", "/traps/{trap}/requests", `{"days":70}`).at("id").text()
    _ = send(inspector, "POST", "/requests/{id}/recommendation", `{"days":70}`)
    _ = send(
      engineer,
      "POST",
      "/requests/{id}/review",
      json.object().put("blockages", [blockage]).finish(),
    )
    _ = send(supervisor, "POST", "/requests/{id}/grant", `{"days":70}`)
  }

  _ = exec.stop(server, :kill, 0s)
  server = start()
  check_intervals(restaurant, traps, 70)
  clean_all(hauler, plant, traps, today, 26)
  check_intervals(restaurant, traps, 7)

  if exec.stop(server, :term, 10s) is not :exited(0) { panic("the server didn't stop cleanly") }
}
