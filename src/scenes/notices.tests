import json
import tasks
import server/scenarios
import ./helpers { Record, Town, conflict_of, days_ago, haul, in_town, on_trial, try_log_in }

with scenarios

test "an inspector serves a notice on a trap that has never been cleaned" {
  in_town(town => {
    town.clean(0, 75, received: 0)
    path = "/traps/{town.trap}/notices"
    expect town.supervisor.post(path, `{}`).status() == 403
    expect town.inspector.post("/traps/unknown/notices", `{}`).status() == 404

    served = town.inspector.post(path, `{"note":"Please call a hauler."}`)
    expect served.status() == 201
    expect served.body
      == json.object()
        .put("id", served.text_at("id"))
        .put("trap", town.trap)
        .put("by", try_log_in("inspector", "inspector password").text_at("id"))
        .put("served_on", days_ago(0))
        .put("answer_by", days_ago(-30))
        .put("status", "open")
        .put("note", "Please call a hauler.")
        .raw("cancellation", "null")
        .finish()
    expect town.restaurant.get(path).json_at("items.0") == served.body
    expect town.steps() == []
  })
}

test "a notice is open for 30 days, and once it's missed the trap may be served again" {
  in_town(first => {
    first.clean(30, 75)
    expect conflict_of(first.serve()) == "not_overdue"

    var town = first.after_days(1)
    oldest = town.serve().text_at("id")
    town = town.after_days(30)
    expect conflict_of(town.serve()) == "already_served"
    expect town.notices() == ["open"]

    town = town.after_days(1)
    expect town.notices() == ["missed"]
    latest = town.serve().text_at("id")
    expect town.notices() == ["missed", "open"]

    path = "/traps/{town.trap}/notices?limit=1"
    page = town.engineer.get(path)
    last_page = town.engineer.get("{path}&from={page.text_at("next")}")
    expect (page.text_at("items.0.id"), last_page.text_at("items.0.id")) == (oldest, latest)
    expect last_page.json_at("next") == "null"
  })
}

test "a notice puts a lapse in the history" {
  on_trial(first => {
    town = first.after_days(271)
    expect town.steps().last() == "granted" and town.serve().status() == 201
    expect town.steps() == ["requested", "recommended", "granted", "lapsed"]
  })
}

test "of two notices at once, one is served" {
  in_town(town => {
    statuses = simulate(only: [], () => tasks.map_index(2, _ => town.serve().status()))
    expect statuses.sorted() == [201, 409] and town.notices() == ["open"]
  })
}

test "only a receipt that leaves the trap current answers its notice, and that's final" {
  in_town(first => {
    first.clean(0, 75)
    var town = first.after_days(30)
    expect town.due() == ("current", 0) and town.serve().text_at("error") == "not_overdue"

    town = town.after_days(1)
    load = town.record(0, 75).text_at("id")
    expect town.due() == ("overdue", -1) and town.awaits_receipt()
    expect town.serve().text_at("answer_by") == "{days_ago(-30)}"
    expect town.serve().text_at("error") == "already_served"

    expect town.receive(load, 0).text_at("standing") == "disputed"
    expect not town.awaits_receipt() and town.notices() == ["open"]
    town.clean(40, 75)
    expect town.notices() == ["open"]

    town.with_rival_hauler().clean(0, 75)
    expect town.notices() == ["answered"] and town.due() == ("current", 30)

    town = town.after_days(31)
    expect town.serve().status() == 201 and town.notices() == ["answered", "open"]
  })
}

test "a receipt answers each of its traps' notices, by the interval in force after it" {
  on_trial(first => {
    town = first.after_days(131)
    others = List.filled_by(3, _ => Town { ..town, trap: town.add_trap("oak") })
    for served in [town] + others { expect served.serve().status() == 201 }

    // The first would be current for 90 days, but this reading revokes its trial.
    load = haul(town.hauler, [
      Record { trap: town.trap, date: days_ago(31), grease_mm: 900 },
      Record { trap: others[0].trap, date: days_ago(30) },
      Record { trap: others[1].trap, date: days_ago(0) },
    ])
    expect town.receive(load.text_at("id"), 3_000).status() == 200
    expect town.notices() == ["open"] and town.due() == ("overdue", -1)
    expect others.flat_map(other => other.notices()) == ["answered", "answered", "open"]
  })
}

test "when a notice races with a receipt, a current trap is left with no open notice" {
  in_town(town => {
    load = town.record(0, 75).text_at("id")
    statuses = simulate(only: [], () => tasks.map_index(2, i => {
      if i == 0 { town.receive(load).status() } else { town.serve().status() }
    }))

    expect (statuses, town.notices().join(" ")[..]) is ([200, 201], "answered") | ([200, 409], "")
  })
}
