import tasks
import server/scenarios
import ./helpers { Town, days, in_town, joined }

with scenarios

test "a restaurant asks for a longer interval, and may withdraw and ask again" {
  in_town(town => {
    expect town.ask(30).text_at("error") == "not_longer"
    asked = town.ask(90)
    expect asked.status() == 201 and asked.text_at("stage") == "awaiting_inspector"
    expect town.ask(60).text_at("error") == "already_open"

    path = "/requests/{asked.text_at("id")}/withdrawal"
    expect town.restaurant.post(path, `{}`).text_at("stage") == "withdrawn"
    expect town.restaurant.post(path, `{}`).text_at("error") == "closed"
    expect town.ask(60).status() == 201
    expect town.steps() == ["requested", "withdrawn", "requested"]

    queue = town.inspector.get("/requests?stage=awaiting_inspector")
    expect queue.int_at("items.size") == 1 and queue.int_at("items.0.asked_days") == 60
  })
}

test "another restaurant can't make, see or withdraw a trap's request" {
  in_town(town => {
    rival = joined(town.admin, "rival", "restaurant").client
    expect rival.post("/traps/{town.trap}/requests", days(90)).status() == 404

    path = "/requests/{town.ask(90).text_at("id")}"
    expect rival.get("/requests").int_at("items.size") == 0
    expect rival.get(path).status() == 404
    expect rival.post("{path}/withdrawal", `{}`).status() == 404
    expect rival.get("/traps/{town.trap}/history").status() == 404
  })
}

test "of two requests at once, one is opened" {
  in_town(town => {
    statuses = simulate(only: [], () => tasks.map_index(2, i => town.ask(60 + i).status()))
    expect statuses.sorted() == [201, 409]
  })
}

test "a trap has at most 1,000 requests" {
  in_town(town => {
    for _ in 0..1_000 {
      id = town.ask(90).text_at("id")
      expect town.restaurant.post("/requests/{id}/withdrawal", `{}`).status() == 200
    }

    expect town.ask(90).text_at("error") == "over_quota"
  })
}

test "requests are listed in the order that they were made, and not by trap" {
  in_town(town => {
    second = Town { ..town, trap: town.add_trap("elm") }
    ids = [second.ask(90).text_at("id"), town.ask(90).text_at("id")]
    page = town.inspector.get("/requests")
    expect List.filled_by(page.int_at("items.size"), at => page.text_at("items.{at}.id")) == ids
  })
}

test "a body may be 64 KiB" {
  in_town(town => {
    for (size, status) in [(65_536, 201), (65_537, 413)] {
      path = "/traps/{town.add_trap("elm")}/requests"
      expect town.restaurant.post(path, days(90).pad_end(size)).status() == status
    }
  })
}
