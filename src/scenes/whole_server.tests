// Tests that cut across every route: who may call it, and what survives a failure.
import json
import tasks
import server/access_test { Customer }
import server/request_search
import server/scenarios { Reply, anonymous }
import ./helpers {
  Record, Town, days, days_ago, haul, in_town, joined, link, new_town, on_trial, restart, trap_body,
  with_server,
}

with scenarios

test "each route refuses every role but its own" {
  in_town(town => {
    city = "inspector engineer supervisor"
    for (method, path, body, allowed) in [
      ("GET", "/accounts", "", "admin"),
      ("POST", "/accounts", `{"name":"new","role":"plant"}`, "admin"),
      ("POST", "/accounts/x/reset", "", "admin"),
      ("POST", "/accounts/x/enable", "", "admin"),
      ("DELETE", "/accounts/x", "", "admin"),
      ("GET", "/segments", "", city),
      ("PUT", "/segments/x", `{"drains_to":null}`, "engineer"),
      ("GET", "/blockages", "", city),
      ("GET", "/blockages/x", "", city),
      ("GET", "/blockages/x/traps", "", city),
      ("POST", "/blockages", `{"segment":"x","date":"2027-01-01"}`, "inspector engineer"),
      ("GET", "/traps", "", "restaurant hauler {city}"),
      ("GET", "/traps/x", "", "restaurant hauler {city}"),
      ("POST", "/traps", trap_body("x", "x"), "inspector"),
      ("PUT", "/traps/x/segment", `{"segment":"x"}`, "engineer"),
      ("GET", "/traps/x/assessment", "", "restaurant {city}"),
      ("GET", "/traps/x/history", "", "restaurant {city}"),
      ("POST", "/traps/x/revocation", `{}`, "supervisor"),
      ("GET", "/schedule", "", "restaurant {city}"),
      ("GET", "/traps/x/notices", "", "restaurant {city}"),
      ("POST", "/traps/x/notices", `{}`, "inspector"),
      ("POST", "/traps/x/notices/x/cancellation", `{}`, "supervisor"),
      ("GET", "/loads", "", "hauler plant {city}"),
      ("GET", "/loads/x", "", "hauler plant {city}"),
      (
        "POST",
        "/loads",
        json.object().put("cleanings", [Record { trap: "x", date: days_ago(0) }]).finish(),
        "hauler",
      ),
      ("DELETE", "/loads/x", "", "hauler"),
      ("POST", "/loads/x/receipt", `{"liters":1}`, "plant"),
      ("GET", "/requests", "", "restaurant {city}"),
      ("GET", "/requests/x", "", "restaurant {city}"),
      ("POST", "/traps/x/requests", days(90), "restaurant"),
      ("POST", "/requests/x/withdrawal", `{}`, "restaurant"),
      ("POST", "/requests/x/recommendation", days(90), "inspector"),
      ("POST", "/requests/x/review", `{"blockages":[]}`, "engineer"),
      ("POST", "/requests/x/denial", `{}`, city),
      ("POST", "/requests/x/grant", days(90), "supervisor"),
    ] {
      everyone = [
        town.admin,
        town.restaurant,
        town.hauler,
        town.plant,
        town.inspector,
        town.engineer,
        town.supervisor,
      ]
      let_in = everyone.filter(client => client.call(method, path, body).status() != 403)
      expect let_in.map(client => client.name).join(" ") == allowed
      expect anonymous().call(method, path, body).status() == 401
    }
  })
}

// A customer is a restaurant. Its trap has a canceled notice and an answered one, and is on trial.
// Its second trap has an open request.
fn set_up_customer(name: Str) -> Customer {
  town = new_town(name)
  note = json.object().put("note", "{name} was never cleaned").finish()
  expect town.cancel(town.serve().text_at("id"), note).status() == 200
  expect town.inspector.post("/traps/{town.trap}/notices", note).status() == 201
  town.gather_evidence()
  expect link(town.engineer, name, "main").status() == 201
  outlet = json.object().put("segment", name).finish()
  expect town.engineer.put("/traps/{town.trap}/segment", outlet).status() == 200

  id = town.recommended(90)
  expect town.review(id, [town.block(name)]).status() == 200
  expect town.grant(id, 90).status() == 200
  _ = haul(town.hauler, [Record { trap: town.trap, date: days_ago(5) }])
  second = Town { ..town, trap: town.add_trap("oak") }
  withdrawal = "/requests/{second.ask(60).text_at("id")}/withdrawal"
  expect town.restaurant.post(withdrawal, `{"note":"Not yet."}`).status() == 200
  _ = second.ask(60)

  spare = joined(town.admin, "{name}spare", "supervisor")
  Customer {
    people: [town.restaurant],
    staff: [town.supervisor, town.engineer, town.inspector, town.plant, town.hauler, town.admin],
    staff_only: [
      "/accounts/*",
      "/segments/*",
      "/blockages/*",
      "/loads/*",
      "POST /traps",
      "/traps/:id/segment",
      "/traps/:id/revocation",
      "/requests/:id/recommendation",
      "/requests/:id/review",
      "/requests/:id/denial",
      "/requests/:id/grant",
      "POST /traps/:id/notices",
      "/traps/:id/notices/:notice/cancellation",
    ],
    leavers: [(spare.client, town.admin.new_request("DELETE", "/accounts/{spare.id}", ""))],
  }
}

test "no route shows or changes another restaurant's data" {
  set_time_limit(5m)
  access_test.run(with_server, set_up_customer, [
    // An invitation works for whoever has its code.
    :shared_input("POST /join", "code"),
    :outlives_removal("POST /join"),

    // Trying these would shut out the test's own leaver too early. accounts.tests covers them.
    :untested("/accounts/:id/*"),
  ])
}

test "no sequence of requests breaks a rule or causes a panic" (seed: request_search.Seed) {
  set_time_limit(10m)
  request_search.run(with_server, seed, set_up_customer)
}

fn send_receipt(town: Town, load: Str) -> Reply {
  town.plant.with_header("idempotency-key", "receipt")
    .post("/loads/{load}/receipt", `{"liters":1000}`)
}

test "whatever fails, a receipt and the revocation that it causes are saved together, once" {
  on_trial(town => {
    load = haul(town.hauler, [Record { trap: town.trap, date: days_ago(5) }]).text_at("id")
    reply = simulate(() => send_receipt(town, load))

    is_saved = town.plant.get("/loads/{load}").text_at("standing") == "confirmed"
    if reply.end is :status(200) { expect is_saved }
    expect town.standing() == if is_saved { ("revoked", 30) } else { ("trial", 90) }

    expect send_receipt(town, load).status() == 200
    restart()
    expect town.steps() == ["requested", "recommended", "granted", "revoked"]
  })
}

test "when a grant races with a receipt for faster buildup, the longer interval never stands" {
  in_town(town => {
    town.gather_evidence()
    id = town.recommended(90)
    load = haul(town.hauler, [Record { trap: town.trap, date: days_ago(5) }]).text_at("id")
    statuses = simulate(only: [], () => tasks.map_index(2, i => {
      if i == 0 { town.receive(load).status() } else { town.grant(id, 90).status() }
    }))

    expect statuses == [200, 200] or statuses == [200, 409]
    expect town.assessment().int_at("interval_days") == 30
  })
}
