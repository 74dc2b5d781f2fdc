// Runs the built server on the longest history: a full truck whose traps are all on trial, and each
// have a cleaning on every day that the service takes. A second hauler has recorded the last year
// too. Every route that works out a trap's evidence has to succeed at that size.
import tasks
import time { Date }
import ./calls { days_before, new_town, send, start, stop }

const shared_days = 365

fn main() {
  today = time.date(Clock.now())
  server = start()
  town = new_town()
  rival = town.with_rival_hauler()
  traps = town.add_full_truck(standard_days: 7)

  // These stay open through the receipts, until one makes their traps current.
  for trap in traps {
    _ = send(town.inspector, "POST", "/traps/{trap}/notices", `{}`)
  }

  days = time.days_between(Date { year: 2000, month: 1, day: 1 }, today)
  _ = tasks.map_index(
    days,
    max_tasks: 8,
    at => town.clean_all(traps, days_before(today, days - at), 1),
  )

  _ = tasks.map_index(
    shared_days,
    max_tasks: 8,
    age => rival.clean_all(traps, days_before(today, age), 2),
  )

  town.grant_all(traps, 70)

  _ = send(town.hauler, "DELETE", "/loads/{town.haul(traps, today, 900)}")
  town.check_intervals(traps, 70)

  town.clean_all(traps, today, 26)
  town.check_intervals(traps, 7)

  schedule = send(town.inspector, "GET", "/schedule?limit=200")
  notices = schedule.at("items").items().map(item => copy item.at("notice").text())
  if notices.count(status => status == "answered") != traps.size {
    panic("a notice wasn't answered")
  }

  stop(server)
}
