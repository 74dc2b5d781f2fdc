import server/scenarios
import ./helpers { Record, days_ago, haul, in_town }

with scenarios

test "a cleaning is evidence only once the plant agrees with its load" {
  in_town(town => {
    town.clean(90, 30)
    town.clean(60, 30)
    load = haul(town.hauler, [
      Record { trap: town.trap, date: days_ago(30), grease_mm: 50, solids_mm: 25 },
    ])
    expect town.assessment().json_at("supportable_days") == "null"

    expect town.receive(load.text_at("id")).status() == 200
    expect town.assessment().int_at("supportable_days") == 100
    expect town.assessment().json_at("periods.1.mm_per_day") == "2.500"

    town.clean(0, 900, received: 500)
    expect town.assessment().int_at("supportable_days") == 100
    expect town.assessment().json_at("doubtful_cleanings") == "[\"{days_ago(0)}\"]"
  })
}

test "cleanings may be recorded in any order, and count for their own trap only" {
  in_town(town => {
    other = town.add_trap("elm")
    for age in [0, 60, 30] { town.clean(age, 75) }
    expect town.assessment().int_at("supportable_days") == 100
    expect town.inspector.get("/traps/{other}/assessment").int_at("periods.size") == 0
    expect town.hauler.get("/traps/{town.trap}/assessment").status() == 403
  })
}

test "an old rate still limits the interval" {
  in_town(town => {
    for age in [1_000, 990] { town.clean(age, 50) }
    town.gather_evidence()
    expect town.assessment().int_at("supportable_days") == 50
  })
}

test "a rate is rounded only for reading" {
  in_town(town => {
    for (age, layers_mm) in [(46, 0), (30, 1), (0, 50)] { town.clean(age, layers_mm) }
    found = town.assessment()
    expect [0, 1].map(at => found.json_at("periods.{at}.mm_per_day")) == ["0.063", "1.667"]
    expect found.int_at("supportable_days") == 150
  })
}
