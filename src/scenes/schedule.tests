import server/scenarios { TestClient }
import ./helpers { Town, days_ago, in_town, joined, on_trial, trap_body }

with scenarios

test "an assessment shows when the trap is due, with null for what it has none of" {
  in_town(town => {
    expect town.assessment().json_at("schedule")
      == "\{\"trap\":\"{town.trap}\","
        + `"name":"Diner","interval_days":30,"exception":null,`
        + `"last_cleaned":null,"due_on":null,"state":"never_cleaned","days_overdue":0,`
        + `"awaiting_receipt":false,"notice":null}`

    town.clean(10, 75)
    expect town.assessment().text_at("schedule.last_cleaned") == "{days_ago(10)}"
    expect town.due() == ("current", 20)
  })
}

test "a trap is current through its due date, and only a later credible cleaning moves that" {
  in_town(first => {
    first.clean(0, 75)
    var town = first.after_days(30)
    expect town.due() == ("current", 0)

    town = town.after_days(1)
    expect town.due() == ("overdue", -1)
    town.clean(50, 75)
    town.clean(2, 75, received: 0)
    load = town.record(1, 75).text_at("id")
    expect town.due() == ("overdue", -1)

    expect town.receive(load).status() == 200
    expect town.due() == ("current", 29)
  })
}

test "a receipt is awaited only for a record that's later than every credible cleaning" {
  in_town(town => {
    rival = town.with_rival_hauler()
    expect town.record(20, 75).status() == 201 and town.awaits_receipt()

    expect town.record(10, 75).status() == 201
    rival.clean(10, 75)
    expect not town.awaits_receipt()

    rival.clean(0, 75, received: 0)
    expect not town.awaits_receipt()
    load = town.record(9, 75).text_at("id")
    expect town.awaits_receipt()
    expect town.hauler.delete("/loads/{load}").status() == 204 and not town.awaits_receipt()
  })
}

test "a trap may be overdue as soon as its exception ends" {
  on_trial(first => {
    town = first.after_days(40)
    expect town.due() == ("current", 50)
    expect town.assessment().text_at("schedule.exception") == "trial"

    expect town.supervisor.post("/traps/{town.trap}/revocation", `{}`).status() == 204
    expect town.due() == ("overdue", -10)
    expect town.assessment().text_at("schedule.exception") == "revoked"
    expect town.assessment().int_at("schedule.interval_days") == 30
  })
}

// Registers five traps, and runs a scene with the town as Q's restaurant knows it. The other
// restaurant, which is passed too, has only P and S.
fn with_five_traps(scene: fn(Town, TestClient)) {
  in_town(town => {
    other = joined(town.admin, "other", "restaurant")
    [p, q, r, s, t] = ["P", "Q", "R", "S", "T"].map(name => {
      (id, restaurant) = if name is "P" | "S" {
        (other.id, other.client)
      } else {
        (town.restaurant_id, town.restaurant)
      }

      trap = town.inspector.post("/traps", trap_body(id, "elm", name)).text_at("id")
      Town { ..town, restaurant, trap }
    }) else panic("there are five")

    p.clean(10, 75)
    q.clean(45, 75)
    r.clean(0, 75, received: 0)
    s.gather_evidence()
    expect s.grant(s.recommended(90), 90).status() == 200
    t.clean(10, 75)
    scene(q, other.client)
  })
}

// Follows the schedule a page at a time, and returns the names on each page.
fn pages(client: TestClient, query: Str = "") -> List<Text> {
  var found = List<Text>(), from = ""
  loop {
    page = client.get("/schedule?from={from}&{query}")
    found.push(
      List.filled_by(page.int_at("items.size"), at => page.text_at("items.{at}.name")).join(" ")
    )
    if page.json_at("next") == "null" { return found }
    from = page.text_at("next")
  }
}

// The town's own trap, Diner, was registered first and has never been cleaned.
test "the schedule has the never cleaned first, and then the earliest due" {
  with_five_traps((town, _) => {
    for staff in [town.inspector, town.engineer, town.supervisor] {
      expect pages(staff) == ["Diner R Q P T S"]
    }

    expect pages(town.inspector, "limit=2") == ["Diner R", "Q P", "T S"]
    expect pages(town.inspector, "limit=1") == ["Diner", "R", "Q", "P", "T", "S"]

    page = town.inspector.get("/schedule")
    expect page.text_at("items.1.state") == "never_cleaned"
    expect page.json_at("items.1.last_cleaned") == "null"
      and page.json_at("items.1.due_on") == "null"
    expect page.json_at("items.2") == town.assessment().json_at("schedule")
  })
}

test "the schedule's filters may be combined" {
  with_five_traps((town, _) => {
    expect pages(town.inspector, "state=overdue") == ["Q"] and town.due() == ("overdue", -15)
    expect pages(town.inspector, "state=never_cleaned") == ["Diner R"]
    expect pages(town.inspector, "due_by=1999-01-01") == ["Diner R"]
    expect pages(town.inspector, "due_by={days_ago(-19)}") == ["Diner R Q"]
    expect pages(town.inspector, "due_by={days_ago(-20)}") == ["Diner R Q P T"]
    expect pages(town.inspector, "due_by={days_ago(-20)}&state=current") == ["P T"]
    expect pages(town.inspector, "due_by={days_ago(-20)}&state=current&limit=1") == ["P", "T"]
    for query in ["due_by=soon", "due_by=2027-02-30", "state=late", "limit=0", "limit=201"] {
      expect town.inspector.get("/schedule?{query}").status() == 400
    }
  })
}

test "a restaurant's schedule has only its own traps" {
  with_five_traps((town, other) => {
    expect pages(other) == ["P S"] and pages(other, "limit=1") == ["P", "S"]
    expect pages(other, "state=overdue") == [""]
    expect other.get("/traps/{town.trap}/notices").status() == 404
    expect town.hauler.get("/schedule").status() == 403
  })
}

test "a cleaning between two pages hides no other trap, and a bad cursor gets the first page" {
  with_five_traps((town, _) => {
    first = town.inspector.get("/schedule?limit=3")
    for bad in ["x", "20000", "soon_x", town.inspector.get("/traps?limit=1").text_at("next")] {
      expect town.inspector.get("/schedule?limit=3&from={bad}").body == first.body
    }

    town.clean(0, 75)
    second = town.inspector.get("/schedule?limit=3&from={first.text_at("next")}")
    expect List.filled_by(3, at => second.text_at("items.{at}.name")) == ["P", "T", "Q"]
  })
}
