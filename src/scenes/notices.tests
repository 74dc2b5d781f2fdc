import json
import tasks
import server/scenarios
import ./helpers { days_ago, in_town, on_trial, try_log_in }

with scenarios

test "an inspector serves a notice on a trap that has never been cleaned" {
  in_town(town => {
    town.clean(0, 75, received: 0)
    path = "/traps/{town.trap}/notices"
    expect town.supervisor.post(path, `{}`).status() == 403
    expect town.inspector.post("/traps/unknown/notices", `{}`).status() == 404

    served = town.inspector.post(path, `{"note":"Please call a hauler."}`)
    expect served.status() == 201
    expect served.body
      == json.object()
        .put("id", served.text_at("id"))
        .put("trap", town.trap)
        .put("by", try_log_in("inspector", "inspector password").text_at("id"))
        .put("served_on", days_ago(0))
        .put("answer_by", days_ago(-30))
        .put("status", "open")
        .put("note", "Please call a hauler.")
        .finish()
    expect town.restaurant.get(path).json_at("items.0") == served.body
    expect town.steps() == []
  })
}

test "a notice is open for 30 days, and once it's missed the trap may be served again" {
  in_town(start => {
    start.clean(30, 75)
    refusal = start.serve()
    expect refusal.status() == 409 and refusal.text_at("error") == "not_overdue"

    var town = start.after_days(1)
    first = town.serve().text_at("id")
    town = town.after_days(30)
    again = town.serve()
    expect again.status() == 409 and again.text_at("error") == "already_served"
    expect town.notices() == ["open"]

    town = town.after_days(1)
    expect town.notices() == ["missed"]
    second = town.serve().text_at("id")
    expect town.notices() == ["missed", "open"]

    path = "/traps/{town.trap}/notices?limit=1"
    page = town.engineer.get(path)
    last_page = town.engineer.get("{path}&from={page.text_at("next")}")
    expect (page.text_at("items.0.id"), last_page.text_at("items.0.id")) == (first, second)
    expect last_page.json_at("next") == "null"
  })
}

test "a notice puts a lapse in the history" {
  on_trial(start => {
    town = start.after_days(271)
    expect town.steps().last() == "granted" and town.serve().status() == 201
    expect town.steps() == ["requested", "recommended", "granted", "lapsed"]
  })
}

test "of two notices at once, one is served" {
  in_town(town => {
    statuses = simulate(only: [], () => tasks.map_index(2, _ => town.serve().status()))
    expect statuses.sorted() == [201, 409] and town.notices() == ["open"]
  })
}
