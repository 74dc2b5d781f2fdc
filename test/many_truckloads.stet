// Runs the built server on a full truck whose one day's cleanings are on as many loads as a hauler
// may have without a receipt. Each new load is compared with all of those before it.
import exec
import json
import settings
import time
import ./calls { check_intervals, clean_all, days_before, haul, join, log_in, send, start }

const traps_per_load = 100
const load_count = 1_000

fn main() {
  url = settings.url("URL") else panic("URL isn't set")
  today = time.date(Clock.now())
  server = start()
  admin = log_in(url, "admin")
  (restaurant_id, restaurant) = join(url, admin, "restaurant")
  (hauler, plant) = (join(url, admin, "hauler").1, join(url, admin, "plant").1)
  (inspector, engineer) = (join(url, admin, "inspector").1, join(url, admin, "engineer").1)
  supervisor = join(url, admin, "supervisor").1
  rival = join(url, admin, "hauler", "rival ").1

  _ = send(engineer, "PUT", "/segments/main", `{"drains_to":null}`)
  new_trap = json.object()
    .put("restaurant", restaurant_id)
    .put("name", "Diner")
    .put("segment", "main")
    .put("depth_mm", 1_000)
    .put("standard_days", 30)
    .finish()
  traps =
    List.filled_by(traps_per_load, _ => send(inspector, "POST", "/traps", new_trap).at("id").text())
  for age in [60, 30] { clean_all(hauler, plant, traps, days_before(today, age), 75) }

  loads = List.filled_by(load_count, _ => haul(hauler, traps, today, 75))
  _ = send(plant, "POST", "/loads/{loads[0]}/receipt", `{"liters":10000}`)
  for trap in traps {
    id = send(restaurant, "POST", "/traps/{trap}/requests", `{"days":100}`).at("id").text()
    _ = send(inspector, "POST", "/requests/{id}/recommendation", `{"days":100}`)
    _ = send(supervisor, "POST", "/requests/{id}/grant", `{"days":100}`)
  }

  _ = send(hauler, "DELETE", "/loads/{loads[1]}")
  clean_all(hauler, plant, traps, today, 75)
  check_intervals(restaurant, traps, 100)

  clean_all(rival, plant, traps, today, 76)
  check_intervals(restaurant, traps, 30)

  if exec.stop(server, :term, 10s) is not :exited(0) { panic("the server didn't stop cleanly") }
}
