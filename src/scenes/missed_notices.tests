// What a notice does to an exception. Days are counted from its grant.
import server/scenarios
import ./helpers { Town, confirmed_on_day, conflict_of, days_ago, on_trial, restart }

with scenarios

const confirmed_steps: List<Text> = ["requested", "recommended", "granted", "confirmed"]

test "a missed notice revokes at once, and the next notice puts that in the history" {
  confirmed_on_day(400, late => {
    expect late.standing() == ("confirmed", 90) and late.due() == ("overdue", -130)
    expect late.serve().status() == 201

    var town = late.after_days(30)
    expect town.notices() == ["open"] and town.standing() == ("confirmed", 90)

    town = town.after_days(1)
    for _ in 0..2 {
      expect town.notices() == ["missed"] and town.standing() == ("revoked", 30)
      expect town.reason() == "overdue" and town.due() == ("overdue", -221)
      expect town.inspector.get("/schedule").text_at("items.0.exception") == "revoked"
      expect town.steps() == confirmed_steps
      restart()
    }

    expect conflict_of(town.supervisor.post("/traps/{town.trap}/revocation", `{}`))
      == "no_exception"

    expect town.serve().status() == 201
    expect town.standing() == ("revoked", 30) and town.reason() == "overdue"
    expect town.steps() == confirmed_steps + ["revoked"] and town.revocations() == ["overdue"]
  })
}

test "a receipt, a withdrawn load or a request saves the revocation too, once" {
  first_step = each(0..3)
  confirmed_on_day(271, late => {
    expect late.serve().status() == 201
    town = late.after_days(31)
    loads = [1, 2].map(age => town.record(age, 900).text_at("id"))
    expect town.ask(30).text_at("error") == "not_longer" and town.revocations() == []

    for step in first_step..first_step + 3 {
      match step % 3 {
        0 => expect town.receive(loads[0]).status() == 200
        1 => expect town.hauler.delete("/loads/{loads[1]}").status() == 204
        else => expect town.ask(60).status() == 201
      }

      expect town.revocations() == ["overdue"] and town.reason() == "overdue"
    }
  })
}

// Runs a scene on the day of the receipt for a cleaning on day 275, after a notice on day 271.
fn received_on_day(day: Int, scene: fn(Town)) {
  confirmed_on_day(271, late => {
    expect late.serve().status() == 201
    load = late.after_days(4).record(0, 200).text_at("id")
    town = late.after_days(day - 275)
    expect town.receive(load).status() == 200
    scene(town)
  })
}

test "a receipt on the notice's last day keeps the exception" {
  received_on_day(301, town => {
    expect town.notices() == ["answered"] and town.due() == ("current", 64)
    later = town.after_days(100)
    expect later.notices() == ["answered"] and later.standing() == ("confirmed", 90)
  })
}

test "a receipt a day later doesn't, but the restaurant may win a new trial" {
  received_on_day(302, town => {
    expect town.notices() == ["missed"] and town.revocations() == ["overdue"]
    expect town.due() == ("current", 3)

    expect town.grant(town.recommended(90), 90).status() == 200
    expect town.standing() == ("trial", 90) and town.due() == ("current", 63)
    expect town.after_days(1).standing() == ("trial", 90)
  })
}

test "an exception that ends while the notice is open keeps its own reason" {
  confirmed_on_day(271, late => {
    expect late.serve().status() == 201
    var town = late.after_days(1)
    town.clean(42, 200)
    expect town.reason() == "faster_buildup" and town.due() == ("overdue", -12)
    expect town.notices() == ["open"]

    town = town.after_days(30)
    expect town.notices() == ["missed"] and town.reason() == "faster_buildup"
    expect town.serve().status() == 201
    expect town.steps() == confirmed_steps + ["revoked"]
      and town.revocations() == ["faster_buildup"]
  })
}

test "a trial is revoked for good if its notice's last day comes before its own" {
  on_trial(first => {
    expect first.after_days(239).serve().status() == 201
    expect first.after_days(30).standing() == ("trial", 90)
    for _ in 0..2 {
      town = first.after_days(1)
      expect town.standing() == ("revoked", 30) and town.reason() == "overdue"
    }
  })
}

test "a trial lapses instead if they have the same last day" {
  on_trial(first => {
    expect first.after_days(240).serve().status() == 201
    expect first.after_days(30).standing() == ("trial", 90)

    town = first.after_days(1)
    expect town.standing() == ("lapsed", 30) and town.serve().status() == 201
    expect town.steps() == ["requested", "recommended", "granted", "lapsed"]
  })
}

test "a trial that late records confirm under an open notice is revoked, and doesn't lapse" {
  on_trial(first => {
    var town = first.after_days(260)
    expect town.serve().status() == 201
    for age in [180, 100] { town.clean(age, 100) }
    expect town.standing() == ("confirmed", 90) and town.notices() == ["open"]

    town = town.after_days(31)
    expect town.standing() == ("revoked", 30) and town.reason() == "overdue"
  })
}

test "a notice that's canceled on its last day keeps the exception, and a new one has its own 30" {
  confirmed_on_day(271, late => {
    id = late.serve().text_at("id")
    expect late.after_days(30).cancel(id).status() == 200

    var town = late.after_days(1)
    expect town.standing() == ("confirmed", 90) and town.due() == ("overdue", -32)
    second = town.serve()
    expect second.status() == 201 and second.text_at("answer_by") == "{days_ago(-30)}"
    expect town.notices() == ["canceled", "open"]
    expect town.after_days(30).standing() == ("confirmed", 90)

    town = town.after_days(1)
    expect town.standing() == ("revoked", 30) and town.reason() == "overdue"
  })
}

test "canceling a missed notice doesn't bring the exception back, saved or not" {
  is_saved = each(false, true)
  confirmed_on_day(271, late => {
    id = late.serve().text_at("id")
    town = late.after_days(31)
    if is_saved { expect town.ask(60).status() == 201 }

    steps = town.steps()
    expect town.cancel(id).text_at("status") == "canceled"
    for _ in 0..2 {
      expect town.standing() == ("revoked", 30) and town.reason() == "overdue"
      expect town.due() == ("overdue", -92) and town.steps() == steps
      restart()
    }

    town.clean(0, 200)
    expect town.standing() == ("revoked", 30) and town.revocations() == ["overdue"]
    expect town.notices() == ["canceled"]
  })
}

test "a trial that a canceled notice had revoked doesn't lapse instead, and a new one is safe" {
  on_trial(first => {
    id = first.after_days(239).serve().text_at("id")
    var town = first.after_days(40)
    expect town.cancel(id).status() == 200
    expect town.standing() == ("revoked", 30) and town.reason() == "overdue"

    town.clean(0, 200)
    expect town.grant(town.recommended(90), 90).status() == 200
    town = town.after_days(31)
    expect town.standing() == ("trial", 90) and town.revocations() == ["overdue"]
  })
}

test "the history dates a revocation from the miss, and doesn't name whoever's call saved it" {
  confirmed_on_day(271, late => {
    id = late.serve().text_at("id")
    expect late.after_days(31).cancel(id).status() == 200

    town = late.after_days(50)
    expect town.ask(90).status() == 201
    expect town.steps() == confirmed_steps + ["revoked", "requested"]
    expect town.revocations() == ["overdue"]
    expect town.unsigned_steps() == [("revoked", days_ago(50).start_of_day())]

    request = town.history()[5]
    expect request.by == town.restaurant_id
    expect "{request.at}".starts_with("{days_ago(0)}T09:")
  })
}

type Call = receipt | withdrawal | request | notice

test "a trial's end has the same entry whichever call saves it" {
  (served_day, step, ended_day) =
    each((239, "revoked", 270), (240, "lapsed", 271), (260, "lapsed", 271))
  call = each(Call.all)
  on_trial(first => {
    expect first.after_days(served_day).serve().status() == 201
    town = first.after_days(300 - served_day)
    load = town.record(0, 200).text_at("id")
    match call {
      :receipt => expect town.receive(load).status() == 200
      :withdrawal => expect town.hauler.delete("/loads/{load}").status() == 204
      :request => expect town.ask(90).status() == 201
      :notice => expect town.serve().status() == 201
    }

    expect town.unsigned_steps() == [(step, days_ago(300 - ended_day).start_of_day())]
  })
}
