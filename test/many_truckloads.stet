// Runs the built server on a full truck whose one day's cleanings are on as many loads as a hauler
// may have without a receipt. Each new load is compared with all of those before it.
import time
import ./calls { days_before, new_town, send, start, stop }

const load_count = 1_000

fn main() {
  today = time.date(Clock.now())
  server = start()
  town = new_town()
  traps = town.add_full_truck(standard_days: 30)
  for age in [60, 30] { town.clean_all(traps, days_before(today, age), 75) }

  loads = List.filled_by(load_count, _ => town.haul(traps, today, 75))
  _ = send(town.plant, "POST", "/loads/{loads[0]}/receipt", `{"liters":10000}`)
  town.grant_all(traps, 100)

  _ = send(town.hauler, "DELETE", "/loads/{loads[1]}")
  town.clean_all(traps, today, 75)
  town.check_intervals(traps, 100)

  town.with_rival_hauler().clean_all(traps, today, 76)
  town.check_intervals(traps, 30)

  stop(server)
}
