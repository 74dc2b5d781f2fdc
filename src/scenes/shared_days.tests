// Several haulers, or several of one hauler's loads, record the same trap on the same day.
import json
import tasks
import server/scenarios
import ./helpers { Record, Town, conflict_of, days_ago, haul, in_town, on_trial }

with scenarios

test "a true reading revokes a trial, whatever another hauler recorded for that day" {
  received: Int? = each(some(0), some(1_000), none)
  on_trial(first => {
    town = first.after_days(10)
    rivals = town.with_rival_hauler().record(0, 20).text_at("id")
    if received is some(liters) { expect town.receive(rivals, liters).status() == 200 }

    own = town.record(0, 400)
    expect own.status() == 201
    expect town.standing() == ("trial", 90)
    expect town.doubtful_cleanings() == if received == 1_000 { [] } else { [days_ago(0)] }

    expect town.receive(own.text_at("id")).status() == 200
    expect town.standing() == ("revoked", 30)
    expect town.reason() == "faster_buildup"
    expect town.assessment().int_at("supportable_days") == 6
    expect town.doubtful_cleanings() == []
  })
}

test "a day's records are one cleaning, with the greater reading, in either order" {
  is_greater_first = each(true, false)
  on_trial(first => {
    town = first.after_days(30)
    rival = town.with_rival_hauler()
    if is_greater_first { rival.clean(0, 120) }
    town.clean(0, 60)
    if not is_greater_first { rival.clean(0, 120) }

    found = town.assessment()
    expect found.int_at("periods.size") == 3
    expect (found.int_at("periods.2.days"), found.int_at("periods.2.layers_mm")) == (30, 120)
    expect found.int_at("supportable_days") == 62
    expect town.reason() == "faster_buildup"
  })
}

test "a disputed record of a credible day neither counts nor casts doubt" {
  is_disputed_first = each(true, false)
  on_trial(first => {
    town = first.after_days(30)
    rival = town.with_rival_hauler()
    if is_disputed_first { rival.clean(0, 120, received: 0) }
    town.clean(0, 60)
    if not is_disputed_first { rival.clean(0, 120, received: 0) }

    found = town.assessment()
    expect found.int_at("periods.2.layers_mm") == 60
    expect found.json_at("periods.2.is_clear") == "true"
    expect found.int_at("supportable_days") == 100
    expect town.standing() == ("trial", 90) and town.doubtful_cleanings() == []
  })
}

test "each hauler has one reading for a day, and withdraws only their own record" {
  on_trial(first => {
    town = first.after_days(10)
    rival = town.with_rival_hauler()
    (own, other) = (town.record(0, 30), rival.record(0, 60))
    expect own.int_at("cleanings.size") == 1 and other.int_at("cleanings.size") == 1
    expect conflict_of(town.record(0, 60)) == "already_recorded"

    expect rival.hauler.delete("/loads/{other.text_at("id")}").status() == 204
    expect town.hauler.get("/loads/{own.text_at("id")}").body == own.body
    expect town.doubtful_cleanings() == [days_ago(0)]

    expect town.receive(own.text_at("id"), 0).text_at("standing") == "disputed"
    expect town.record(0, 60).text_at("error") == "already_recorded"
  })
}

test "when two haulers each send two readings for a day at once, each gets one" {
  on_trial(first => {
    town = first.after_days(10)
    towns = [town, town.with_rival_hauler()]
    statuses =
      simulate(only: [], () => tasks.map_index(4, i => towns[i / 2].record(0, 30 + i).status()))
    expect statuses[..2].sorted() == [201, 409] and statuses[2..].sorted() == [201, 409]
  })
}

test "a trap may take a second truckload with the same layers, and that's still one cleaning" {
  in_town(town => {
    neighbor = Town { ..town, trap: town.add_trap("elm") }
    for age in [60, 30] { town.clean(age, 75) }
    neighbor.clean(40, 75)

    record = Record { trap: town.trap, date: days_ago(0), grease_mm: 150, solids_mm: 50 }
    expect town.receive(haul(town.hauler, [record]).text_at("id")).status() == 200
    records = [Record { ..record, liters: 800 }, Record { trap: neighbor.trap, date: days_ago(0) }]
    second = haul(town.hauler, records)
    expect second.status() == 201 and second.json_at("cleanings") == json.encode(records)
    expect town.receive(second.text_at("id"), 1_800).text_at("standing") == "confirmed"
    expect neighbor.due() == ("current", 30)

    found = town.assessment()
    expect found.int_at("periods.size") == 2 and found.int_at("supportable_days") == 37
    expect (found.int_at("periods.1.days"), found.int_at("periods.1.layers_mm")) == (30, 200)

    for (grease_mm, solids_mm) in [(149, 51), (149, 50), (150, 51)] {
      expect conflict_of(haul(town.hauler, [Record { ..record, grease_mm, solids_mm }]))
        == "already_recorded"
    }

    twice = haul(town.hauler, [record, record])
    expect twice.status() == 400 and twice.text_at("error") == "repeated_trap"
  })
}

test "a second load can bear out a cleaning whose first was disputed, but can't lower it" {
  on_trial(first => {
    var town = first.after_days(90)
    disputed = town.record(0, 200).text_at("id")
    expect town.receive(disputed, 100).text_at("standing") == "disputed"
    expect conflict_of(town.record(0, 75)) == "already_recorded"

    second = town.record(0, 200)
    expect second.status() == 201
    expect town.receive(second.text_at("id")).text_at("standing") == "confirmed"
    expect town.hauler.get("/loads/{disputed}").text_at("standing") == "disputed"
    expect town.doubtful_cleanings() == []

    town = town.after_days(90)
    town.clean(0, 200)
    expect town.standing() == ("confirmed", 90)
  })
}

test "a hauler can give other layers only once all of their loads of that day are withdrawn" {
  in_town(town => {
    expect town.with_rival_hauler().record(0, 90).status() == 201
    loads = List.filled_by(3, _ => town.record(0, 30))
    expect loads.all(load => load.status() == 201)
    for load in loads {
      expect town.record(0, 90).text_at("error") == "already_recorded"
      expect town.hauler.delete("/loads/{load.text_at("id")}").status() == 204
    }

    expect town.record(0, 90).status() == 201
  })
}

test "a load that's sent again is the same load with its key, and a spare one without" {
  in_town(town => {
    keyed = Town { ..town, hauler: town.hauler.with_header("idempotency-key", "load") }
    (first, repeat) = (keyed.record(0, 75), keyed.record(0, 75))
    expect (first.status(), repeat.status()) == (201, 201) and repeat.body == first.body
    expect town.hauler.get("/loads").int_at("items.size") == 1

    spare = town.record(0, 75)
    expect spare.status() == 201 and town.hauler.get("/loads").int_at("items.size") == 2

    expect town.receive(first.text_at("id")).text_at("standing") == "confirmed"
    expect town.due() == ("current", 30) and town.doubtful_cleanings() == []
    expect not town.awaits_receipt()

    assessment = town.assessment().body
    expect town.hauler.delete("/loads/{spare.text_at("id")}").status() == 204
    expect town.assessment().body == assessment
  })
}
