import json
import tasks
import server/scenarios
import ./helpers { Record, Town, days_ago, haul, in_town, joined }

with scenarios

test "a load adds up its records" {
  in_town(town => {
    records = [
      Record { trap: town.trap, date: days_ago(1), liters: 700 },
      Record { trap: town.add_trap("oak"), date: days_ago(0), liters: 500 },
    ]
    expect haul(town.restaurant, records).status() == 403

    load = town.plant.get("/loads/{haul(town.hauler, records).text_at("id")}")
    expect load.int_at("declared_liters") == 1_200
    expect load.json_at("cleanings") == json.encode(records)
  })
}

test "one impossible record refuses the whole load" {
  in_town(town => {
    good = Record { trap: town.trap, date: days_ago(0), grease_mm: 990, solids_mm: 10 }
    other = Record { trap: town.add_trap("oak"), date: days_ago(0) }
    for (bad, code) in [
      (Record { ..other, trap: "nowhere" }, "unknown_trap"),
      (Record { ..other, date: days_ago(-1) }, "future_date"),
      (Record { ..other, grease_mm: 991 }, "too_deep"),
      (Record { ..good, date: days_ago(30) }, "repeated_trap"),
    ] {
      refusal = haul(town.hauler, [good, bad])
      expect refusal.status() == 400 and refusal.text_at("error") == code
      expect refusal.text_at("field") == "cleanings[1]"
    }

    expect haul(town.hauler, []).status() == 400
    expect haul(town.hauler, [Record { ..good, liters: 0 }]).status() == 400
    expect haul(town.hauler, [Record { ..good, solids_mm: -1 }]).status() == 400
    expect haul(town.hauler, [Record { ..good, date: days_ago(20_000) }]).status() == 400
    expect haul(town.hauler, [good]).status() == 201
    expect haul(town.hauler, [Record { ..good, grease_mm: 989 }]).text_at("error")
      == "already_recorded"
  })
}

test "only its own hauler sees and withdraws a load, which frees its days" {
  in_town(town => {
    rival = joined(town.admin, "rival", "hauler").client
    record = Record { trap: town.trap, date: days_ago(0) }
    path = "/loads/{haul(town.hauler, [record]).text_at("id")}"
    expect rival.get("/loads").int_at("items.size") == 0
    expect rival.get(path).status() == 404 and rival.delete(path).status() == 404
    expect town.hauler.delete(path).status() == 204
    expect haul(rival, [record]).status() == 201
  })
}

test "the plant's receipt confirms or disputes a load for good" {
  in_town(town => {
    ids = [2, 1, 0].map(
      age => haul(town.hauler, [Record { trap: town.trap, date: days_ago(age) }]).text_at("id")
    )
    expect town.hauler.post("/loads/{ids[0]}/receipt", `{"liters":1000}`).status() == 403
    expect town.receive(ids[0], 960).text_at("standing") == "confirmed"
    expect town.receive(ids[1], 940).text_at("standing") == "disputed"
    expect town.receive(ids[1], 1_000).text_at("error") == "already_received"
    expect town.hauler.delete("/loads/{ids[1]}").text_at("error") == "already_received"

    for at, standing in ["confirmed", "disputed", "awaiting_receipt"] {
      found = town.inspector.get("/loads?standing={standing}")
      expect found.int_at("items.size") == 1 and found.text_at("items.0.id") == ids[at]
    }
  })
}

test "when a receipt and a withdrawal race, only one succeeds" {
  in_town(town => {
    id = haul(town.hauler, [Record { trap: town.trap, date: days_ago(0) }]).text_at("id")
    statuses = simulate(only: [], () => tasks.map_index(2, i => {
      if i == 0 { town.receive(id).status() } else { town.hauler.delete("/loads/{id}").status() }
    }))

    expect statuses == [200, 409] or statuses == [404, 204]
  })
}

test "a hauler has at most 1,000 loads without a receipt" {
  in_town(town => {
    ids = List.filled_by(
      1_000,
      age => haul(town.hauler, [Record { trap: town.trap, date: days_ago(age) }]).text_at("id"),
    )
    record = Record { trap: town.trap, date: days_ago(1_000) }
    expect haul(town.hauler, [record]).text_at("error") == "over_quota"
    expect town.receive(ids[0]).status() == 200
    expect haul(town.hauler, [record]).status() == 201
  })
}

test "the last load that was recorded is listed first, whatever its day" {
  in_town(town => {
    for age in [5, 0, 10] { town.clean(age, 75) }
    page = town.inspector.get("/loads")
    expect List.filled_by(
      page.int_at("items.size"),
      at => page.text_at("items.{at}.cleanings.0.date"),
    ) == [10, 0, 5].map(age => "{days_ago(age)}")
  })
}

test "a load has at most 100 records" {
  in_town(town => {
    records = List.filled_by(101, _ => Record { trap: town.add_trap("elm"), date: days_ago(0) })
    expect haul(town.hauler, records).status() == 400
    expect town.hauler.get("/loads").int_at("items.size") == 0
    expect Town { ..town, trap: records[0].trap }.doubtful_cleanings() == []
    expect haul(town.hauler, records[..100]).status() == 201
  })
}

test "a receipt confirms a load whose hauler has since been disabled" {
  in_town(town => {
    for age in [60, 30] { town.clean(age, 75) }
    load = town.record(0, 75)
    expect town.admin.delete("/accounts/{load.text_at("hauler")}").status() == 204
    expect town.receive(load.text_at("id")).text_at("standing") == "confirmed"
    expect town.assessment().int_at("supportable_days") == 100
  })
}
