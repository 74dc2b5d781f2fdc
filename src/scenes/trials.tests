import server/scenarios
import ./helpers { Stop, days_ago, haul, on_trial }

with scenarios

test "two periods near the new interval confirm a trial, which then outlives its end" {
  on_trial(start => {
    var town = start.after_days(162)
    town.clean(72, 200)
    expect town.standing() == ("trial", 90)
    town.clean(0, 150)
    expect town.standing() == ("confirmed", 90)

    town = town.after_days(400)
    expect town.standing() == ("confirmed", 90)
    expect town.ask(90).text_at("error") == "not_longer"
    expect town.grant(town.recommended(100), 100).status() == 200
    expect town.standing() == ("trial", 100)
  })
}

test "short periods confirm nothing, and the trial lapses" {
  on_trial(start => {
    var town = start.after_days(270)
    for age in [199, 128, 57] { town.clean(age, 100) }
    expect town.standing() == ("trial", 90)

    town = town.after_days(1)
    expect town.standing() == ("lapsed", 30)
    expect town.supervisor.post("/traps/{town.trap}/revocation", `{}`).status() == 409
    expect town.ask(60).status() == 201
    expect town.steps() == ["requested", "recommended", "granted", "lapsed", "requested"]
  })
}

test "a receipt that comes after the trial's end doesn't bring it back" {
  on_trial(start => {
    town = start.after_days(271)
    for age in [181, 91] { town.clean(age, 100) }
    expect town.standing() == ("lapsed", 30)
  })
}

test "faster buildup revokes a trial for good, once the plant confirms it" {
  on_trial(start => {
    town = start.after_days(45)
    town.clean(1, 900, received: 500)
    stop = Stop { trap: town.trap, date: days_ago(0), grease_mm: 100, solids_mm: 26 }
    load = haul(town.hauler, [stop]).text_at("id")
    expect town.standing() == ("trial", 90)

    expect town.receive(load).status() == 200
    expect town.standing() == ("revoked", 30)
    expect town.assessment().text_at("exception.reason") == "faster_buildup"

    later = town.after_days(180)
    for age in [90, 0] { later.clean(age, 10) }
    expect later.steps() == ["requested", "recommended", "granted", "revoked"]
  })
}

test "a cleaning from before the grant can still revoke it" {
  on_trial(town => {
    town.clean(5, 10)
    expect town.standing() == ("revoked", 30)
  })
}

test "a confirmed exception is revoked when a late cleaning finds the trap over the limit" {
  on_trial(start => {
    town = start.after_days(270)
    town.clean(180, 250)
    town.clean(100, 100)
    expect town.standing() == ("confirmed", 90)
    town.clean(0, 251)
    expect town.assessment().text_at("exception.reason") == "over_limit"
  })
}

test "a doubtful cleaning holds up confirmation until it's withdrawn" {
  on_trial(start => {
    town = start.after_days(180)
    mistake = haul(town.hauler, [Stop { trap: town.trap, date: days_ago(10) }]).text_at("id")
    for age in [90, 0] { town.clean(age, 100) }
    expect town.standing() == ("trial", 90)
    expect town.hauler.delete("/loads/{mistake}").status() == 204
    expect town.standing() == ("confirmed", 90)
  })
}

test "a new blockage revokes nothing by itself, but a supervisor may" {
  on_trial(town => {
    _ = town.block("main")
    expect town.standing() == ("trial", 90)

    path = "/traps/{town.trap}/revocation"
    expect town.engineer.post(path, `{}`).status() == 403
    expect town.supervisor.post(path, `{"note":"Main is blocked."}`).status() == 204
    expect town.standing() == ("revoked", 30)
    expect town.supervisor.post(path, `{}`).text_at("error") == "no_exception"
  })
}
