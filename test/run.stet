// Runs the built server, for what a simulation can't show: real sockets, files and sizes. It takes
// a full truck's traps, with ten years of weekly cleanings and a long sewer below them, through a
// grant, a kill and a revocation.
import exec
import json
import time
import ./calls { days_before, new_town, send, start, stop }

const weeks = 520
const sewer_length = 2_000

fn main() {
  today = time.date(Clock.now())
  var server = start()
  town = new_town()
  var below: Text = "main"
  for number in 1..=sewer_length {
    link = json.object().put("drains_to", below).finish()
    _ = send(town.engineer, "PUT", "/segments/{number}", link)
    below = "{number}"
  }

  report = json.object().put("segment", "main").put("date", today).finish()
  blockage = send(town.engineer, "POST", "/blockages", report).at("id").text()
  traps = town.add_full_truck(standard_days: 7, segment: below)
  for week in 1..=weeks { town.clean_all(traps, days_before(today, 7 * week), 25) }

  town.grant_all(traps, 70, blockage)

  _ = exec.stop(server, :kill, 0s)
  server = start()
  town.check_intervals(traps, 70)
  town.clean_all(traps, today, 26)
  town.check_intervals(traps, 7)

  stop(server)
}
