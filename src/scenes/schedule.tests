import server/scenarios
import ./helpers { days_ago, in_town, on_trial }

with scenarios

test "an assessment shows when the trap is due, with null for what it has none of" {
  in_town(town => {
    expect town.assessment().json_at("schedule")
      == "\{\"trap\":\"{town.trap}\","
        + `"name":"Diner","interval_days":30,"exception":null,`
        + `"last_cleaned":null,"due_on":null,"state":"never_cleaned","days_overdue":0,`
        + `"awaiting_receipt":false}`

    town.clean(10, 75)
    expect town.assessment().text_at("schedule.last_cleaned") == "{days_ago(10)}"
    expect town.due() == ("current", 20)
  })
}

test "a trap is current through its due date, and only a later credible cleaning moves that" {
  in_town(start => {
    start.clean(0, 75)
    var town = start.after_days(30)
    expect town.due() == ("current", 0)

    town = town.after_days(1)
    expect town.due() == ("overdue", -1)
    town.clean(50, 75)
    town.clean(2, 75, received: 0)
    load = town.record(1, 75).text_at("id")
    expect town.due() == ("overdue", -1)

    expect town.receive(load).status() == 200
    expect town.due() == ("current", 29)
  })
}

test "a receipt is awaited only for a record that's later than every credible cleaning" {
  in_town(town => {
    rival = town.with_rival_hauler()
    expect town.record(20, 75).status() == 201 and town.awaits_receipt()

    expect town.record(10, 75).status() == 201
    rival.clean(10, 75)
    expect not town.awaits_receipt()

    rival.clean(0, 75, received: 0)
    expect not town.awaits_receipt()
    load = town.record(9, 75).text_at("id")
    expect town.awaits_receipt()
    expect town.hauler.delete("/loads/{load}").status() == 204 and not town.awaits_receipt()
  })
}

test "a trap may be overdue as soon as its exception ends" {
  on_trial(start => {
    town = start.after_days(40)
    expect town.due() == ("current", 50)
    expect town.assessment().text_at("schedule.exception") == "trial"

    expect town.supervisor.post("/traps/{town.trap}/revocation", `{}`).status() == 204
    expect town.due() == ("overdue", -10)
    expect town.assessment().text_at("schedule.exception") == "revoked"
    expect town.assessment().int_at("schedule.interval_days") == 30
  })
}
