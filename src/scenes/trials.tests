import server/scenarios
import ./helpers {
  Record, Town, confirmed_on_day, days_ago, haul, in_town, on_trial, on_trial_for, restart,
}

with scenarios

test "two periods near the new interval confirm a trial, which then outlives its end" {
  on_trial(first => {
    var town = first.after_days(162)
    town.clean(72, 200)
    expect town.standing() == ("trial", 90)
    town.clean(0, 150)
    expect town.standing() == ("confirmed", 90)

    town = town.after_days(400)
    expect town.standing() == ("confirmed", 90)
    expect town.ask(90).text_at("error") == "not_longer"
    id = town.recommended(100)
    expect town.grant(id, 100).text_at("error") == "overdue"
    town.clean(0, 200)
    expect town.grant(id, 100).status() == 200
    expect town.standing() == ("trial", 100)
  })
}

test "periods of any age confirm a trial, and age doesn't end the exception" {
  in_town(first => {
    for age in [60, 30, 0] { first.clean(age, 10) }
    expect first.grant(first.recommended(700), 700).status() == 200

    town = first.after_days(2_100)
    for age in [1_400, 800] { town.clean(age, 100) }
    expect town.standing() == ("confirmed", 700)
    town.clean(0, 100)
    expect town.standing() == ("confirmed", 700)
    expect town.assessment().json_at("supportable_days") == "null"
  })
}

test "short periods confirm nothing, and the trial lapses" {
  on_trial(first => {
    var town = first.after_days(270)
    for age in [199, 128, 57] { town.clean(age, 100) }
    expect town.standing() == ("trial", 90)

    town = town.after_days(1)
    expect town.standing() == ("lapsed", 30)
    expect town.supervisor.post("/traps/{town.trap}/revocation", `{}`).status() == 409
    expect town.ask(60).status() == 201
    expect town.steps() == ["requested", "recommended", "granted", "lapsed", "requested"]
  })
}

test "a receipt that comes after the trial's end doesn't bring it back" {
  on_trial(first => {
    town = first.after_days(271)
    for age in [181, 91] { town.clean(age, 100) }
    expect town.standing() == ("lapsed", 30)
  })
}

test "the history dates a lapse from the trial's end, and names nobody" {
  on_trial(first => {
    town = first.after_days(300)
    town.clean(0, 200)
    expect town.steps() == ["requested", "recommended", "granted", "lapsed"]
    expect town.unsigned_steps() == [("lapsed", days_ago(29).start_of_day())]
  })
}

test "faster buildup revokes a trial for good, once the plant confirms it" {
  on_trial(first => {
    town = first.after_days(45)
    town.clean(1, 900, received: 500)
    record = Record { trap: town.trap, date: days_ago(0), grease_mm: 100, solids_mm: 26 }
    load = haul(town.hauler, [record]).text_at("id")
    expect town.standing() == ("trial", 90)

    expect town.receive(load).status() == 200
    expect town.standing() == ("revoked", 30)
    expect town.reason() == "faster_buildup"

    later = town.after_days(180)
    for age in [90, 0] { later.clean(age, 10) }
    expect later.steps() == ["requested", "recommended", "granted", "revoked"]
  })
}

test "a cleaning from before the grant can still revoke it" {
  on_trial(town => {
    town.clean(5, 10)
    expect town.standing() == ("revoked", 30)
  })
}

test "a confirmed exception is revoked when a late cleaning finds the trap over the limit" {
  on_trial(first => {
    town = first.after_days(270)
    town.clean(180, 250)
    town.clean(100, 100)
    expect town.standing() == ("confirmed", 90)
    town.clean(0, 251)
    expect town.reason() == "over_limit"
  })
}

test "a doubtful cleaning holds up confirmation until it's withdrawn" {
  on_trial(first => {
    town = first.after_days(180)
    mistake = haul(town.hauler, [Record { trap: town.trap, date: days_ago(10) }]).text_at("id")
    for age in [90, 0] { town.clean(age, 100) }
    expect town.standing() == ("trial", 90)
    expect town.hauler.delete("/loads/{mistake}").status() == 204
    expect town.standing() == ("confirmed", 90)
  })
}

test "a restaurant that kept its old schedule loses its confirmation once that's recorded" {
  on_trial(first => {
    town = first.after_days(180)
    for age in [90, 0] { town.clean(age, 75) }
    expect town.standing() == ("confirmed", 90)
    for age in [150, 120, 60, 30] { town.clean(age, 75) }
    expect town.standing() == ("revoked", 30)
    expect town.reason() == "untested"
  })
}

// Runs a scene on the day that the exception was confirmed. Another hauler's record of day 30 has
// since been disputed, so the first period isn't clear.
fn with_unclear_period(scene: fn(Town)) {
  confirmed_on_day(180, layers_mm: [75, 40], town => {
    town.with_rival_hauler().clean(150, 75, received: 0)
    expect town.standing() == ("confirmed", 90)
    scene(town)
  })
}

test "a receipt that leaves one long period revokes the exception as untested" {
  with_unclear_period(town => {
    load = town.record(19, 75).text_at("id")
    expect town.standing() == ("confirmed", 90)

    expect town.receive(load).status() == 200
    expect town.standing() == ("revoked", 30)
    expect town.reason() == "untested"
    expect town.assessment().int_at("supportable_days") == 100
    expect town.steps() == ["requested", "recommended", "granted", "confirmed", "revoked"]
    expect town.revocations() == ["untested"]
    expect town.ask(90).status() == 201
  })
}

test "two periods of 80% keep a confirmation, even if one isn't clear" {
  with_unclear_period(town => {
    town.clean(18, 75)
    expect town.standing() == ("confirmed", 90)

    found = town.assessment()
    expect (found.int_at("periods.2.days"), found.json_at("periods.2.is_clear")) == (90, "false")
    expect found.int_at("periods.3.days") == 72
  })
}

test "faster buildup comes before untested" {
  with_unclear_period(town => {
    town.clean(60, 90)
    expect town.reason() == "faster_buildup"
    expect town.assessment().int_at("supportable_days") == 83
  })
}

test "an open request outlasts a revocation as untested" {
  with_unclear_period(town => {
    id = town.recommended(100)
    town.clean(19, 75)
    expect town.standing() == ("revoked", 30) and town.stage(id) == "awaiting_supervisor"
  })
}

test "keeping to the standard interval confirms nothing, though it's 80% of the new one" {
  on_trial_for(37, first => {
    expect first.clean_every(30, [75, 75]).standing() == ("trial", 37)
    town = first.after_days(30)
    town.clean(0, 75)
    expect town.standing() == ("trial", 37)
    expect town.after_days(22).standing() == ("lapsed", 30)
  })
}

test "a day more than the previous interval confirms a trial, until a late record takes it away" {
  on_trial_for(37, first => {
    town = first.clean_every(31, [75, 75])
    expect town.standing() == ("confirmed", 37)
    town.clean(30, 0)
    expect town.standing() == ("revoked", 30)
    expect town.reason() == "untested"
  })
}

test "a trial that replaces an exception is tested only by longer periods than that allowed" {
  (every_days, status) = each((90, "trial"), (91, "confirmed"))
  confirmed_on_day(180, town => {
    expect town.grant(town.recommended(100), 100).status() == 200
    restart()
    expect town.clean_every(every_days, [200, 200]).standing() == (status, 100)
  })
}

test "a trial that follows a revocation goes by the standard interval again" {
  confirmed_on_day(180, town => {
    id = town.recommended(100)
    expect town.supervisor.post("/traps/{town.trap}/revocation", `{}`).status() == 204
    expect town.grant(id, 100).status() == 200
    expect town.clean_every(80, [200, 200]).standing() == ("confirmed", 100)
  })
}

// Returns the ids of the town's trap and of three more, which are all on the same trial.
fn four_on_trial(town: Town) -> List<Text> {
  others = List.filled_by(3, _ => town.add_trap("oak"))
  for trap in others {
    other = Town { ..town, trap }
    other.gather_evidence()
    expect other.grant(other.recommended(90), 90).status() == 200
  }

  [town.trap] + others
}

// Returns the last step in each trap's history, with the interval that the trap has now.
fn outcomes(town: Town, traps: [Text]) -> List<(Text, Int)> {
  traps.map(trap => {
    each = Town { ..town, trap }
    (each.steps().last() else "", each.standing().1)
  })
}

test "withdrawing a load judges each of its traps by its own cleanings" {
  on_trial(first => {
    traps = four_on_trial(first)
    town = first.after_days(180)
    mistake =
      haul(town.hauler, traps.map(trap => Record { trap, date: days_ago(10) })).text_at("id")

    // The second trap has another doubtful cleaning, and the third has had only one period.
    expect haul(town.hauler, [Record { trap: traps[1], date: days_ago(20) }]).status() == 201
    for at, trap in traps {
      if at != 2 { Town { ..town, trap }.clean(90, 100) }
      Town { ..town, trap }.clean(0, 100)
    }

    expect outcomes(town, traps).all(outcome => outcome == ("granted", 90))
    expect town.hauler.delete("/loads/{mistake}").status() == 204
    expect outcomes(town, traps)
      == [("confirmed", 90), ("granted", 90), ("granted", 90), ("confirmed", 90)]
  })
}

test "a receipt judges each of its traps by its own cleanings" {
  on_trial(first => {
    traps = four_on_trial(first)
    town = first.after_days(180)
    Town { ..town, trap: traps[0] }.clean(90, 100)
    Town { ..town, trap: traps[1] }.clean(10, 100)

    // The first is tested twice, the second fills too fast, and the last is over the limit.
    layers = [100, 100, 100, 251]
    records = List.filled_by(4, at => Record {
      trap: traps[at],
      date: days_ago(0),
      grease_mm: layers[at],
      solids_mm: 0,
    })

    expect town.receive(haul(town.hauler, records).text_at("id"), 4_000).status() == 200
    expect outcomes(town, traps)
      == [("confirmed", 90), ("revoked", 30), ("granted", 90), ("revoked", 30)]
  })
}

test "a new blockage revokes nothing by itself, but a supervisor may" {
  on_trial(town => {
    _ = town.block("main")
    expect town.standing() == ("trial", 90)

    path = "/traps/{town.trap}/revocation"
    expect town.engineer.post(path, `{}`).status() == 403
    expect town.supervisor.post(path, `{"note":"Main is blocked."}`).status() == 204
    expect town.standing() == ("revoked", 30)
    expect town.supervisor.post(path, `{}`).text_at("error") == "no_exception"
  })
}
