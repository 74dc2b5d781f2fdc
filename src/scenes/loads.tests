import json
import server/scenarios
import ./helpers { Stop, days_ago, haul, in_town, joined }

with scenarios

test "a load adds up its cleanings" {
  in_town(town => {
    stops = [
      Stop { trap: town.trap, date: days_ago(1), liters: 700 },
      Stop { trap: town.add_trap("oak"), date: days_ago(0), liters: 500 },
    ]
    expect haul(town.restaurant, stops).status() == 403

    load = town.plant.get("/loads/{haul(town.hauler, stops).text_at("id")}")
    expect load.int_at("declared_liters") == 1_200
    expect load.json_at("cleanings") == json.encode(stops)
  })
}

test "one impossible cleaning refuses the whole load" {
  in_town(town => {
    good = Stop { trap: town.trap, date: days_ago(0), grease_mm: 990, solids_mm: 10 }
    other = Stop { trap: town.add_trap("oak"), date: days_ago(0) }
    for (bad, code) in [
      (Stop { ..other, trap: "nowhere" }, "unknown_trap"),
      (Stop { ..other, date: days_ago(-1) }, "future_date"),
      (Stop { ..other, grease_mm: 991 }, "too_deep"),
      (Stop { ..good, date: days_ago(30) }, "repeated_trap"),
    ] {
      refusal = haul(town.hauler, [good, bad])
      expect refusal.status() == 400 and refusal.text_at("error") == code
      expect refusal.text_at("field") == "cleanings[1]"
    }

    expect haul(town.hauler, []).status() == 400
    expect haul(town.hauler, [Stop { ..good, liters: 0 }]).status() == 400
    expect haul(town.hauler, [Stop { ..good, solids_mm: -1 }]).status() == 400
    expect haul(town.hauler, [Stop { ..good, date: days_ago(20_000) }]).status() == 400
    expect haul(town.hauler, [good]).status() == 201
    expect haul(town.hauler, [good]).text_at("error") == "already_recorded"
  })
}

test "only its own hauler sees and withdraws a load, which frees its days" {
  in_town(town => {
    rival = joined(town.admin, "rival", "hauler").client
    stop = Stop { trap: town.trap, date: days_ago(0) }
    path = "/loads/{haul(town.hauler, [stop]).text_at("id")}"
    expect rival.get("/loads").int_at("items.size") == 0
    expect rival.get(path).status() == 404 and rival.delete(path).status() == 404
    expect town.hauler.delete(path).status() == 204
    expect haul(rival, [stop]).status() == 201
  })
}
