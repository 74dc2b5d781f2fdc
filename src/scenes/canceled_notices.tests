// Days are counted from the trap's only cleaning. missed_notices.tests has the traps with an
// exception.
import json
import tasks
import server/scenarios { Reply }
import ./helpers { Town, conflict_of, days_ago, in_town, joined, log_in, restart, try_log_in }

with scenarios

// Runs a scene on day 31, with the notice that the town's trap has just been served.
fn with_late_trap(scene: fn(Town, Reply)) {
  in_town(first => {
    first.clean(0, 75)
    town = first.after_days(31)
    scene(town, town.inspector.post("/traps/{town.trap}/notices", `{"note":"Please call."}`))
  })
}

fn noted(note: Str) -> Text { json.object().put("note", note).finish() }

fn Town.first_notice(self) -> Text { @restaurant.get("/traps/{@trap}/notices").json_at("items.0") }

test "a canceled notice says who canceled it and when, and stays so" {
  with_late_trap((late, served) => {
    id = served.text_at("id")
    var town = late.after_days(4)
    canceled = town.cancel(id, `{"note":"Wrong address"}`)
    expect canceled.status() == 200

    cancellation = json.object()
      .put("by", try_log_in("supervisor", "supervisor password").text_at("id"))
      .put("on", days_ago(0))
      .put("note", "Wrong address")
    expect canceled.body
      == json.object()
        .put("id", id)
        .put("trap", town.trap)
        .put("by", served.text_at("by"))
        .put("served_on", days_ago(4))
        .put("answer_by", days_ago(-26))
        .put("status", "canceled")
        .put("note", "Please call.")
        .object("cancellation", cancellation)
        .finish()
    expect town.due() == ("overdue", -5)
    expect town.inspector.get("/schedule").text_at("items.0.notice") == "canceled"

    expect conflict_of(town.cancel(id, `{"note":"Closed for repairs"}`)) == "already_canceled"
    expect town.first_notice() == canceled.body

    town = town.after_days(27)
    restart()
    expect town.first_notice() == canceled.body and town.steps() == []
  })
}

test "an earlier notice can be canceled, and a canceled one makes way for another" {
  with_late_trap((late, served) => {
    var town = late.after_days(31)
    expect town.notices() == ["missed"]
    second = town.serve()

    town = town.after_days(8)
    expect town.cancel(served.text_at("id")).text_at("cancellation.note") == ""
    expect town.notices() == ["canceled", "open"] and conflict_of(town.serve()) == "already_served"

    expect town.cancel(second.text_at("id")).status() == 200
    third = town.serve()
    expect third.status() == 201 and third.text_at("answer_by") == "{days_ago(-30)}"
    expect town.notices() == ["canceled", "canceled", "open"]
  })
}

test "no receipt answers a canceled notice" {
  with_late_trap((late, served) => {
    expect late.after_days(1).cancel(served.text_at("id")).status() == 200
    town = late.after_days(1)
    town.clean(0, 75)
    expect town.due() == ("current", 30) and town.notices() == ["canceled"]
  })
}

test "an answered notice can't be canceled" {
  with_late_trap((late, served) => {
    town = late.after_days(2)
    town.clean(0, 75)
    expect conflict_of(town.cancel(served.text_at("id"))) == "already_answered"
    expect town.notices() == ["answered"]
    expect json.parse(town.first_notice()).at("cancellation").json() == "null"
  })
}

test "only a supervisor cancels a notice, under its own trap, and only that restaurant sees it" {
  with_late_trap((town, served) => {
    id = served.text_at("id")
    for other in [town.inspector, town.engineer, town.hauler, town.plant, town.restaurant] {
      expect Town { ..town, supervisor: other }.cancel(id).status() == 403
    }

    expect town.cancel("unknown").status() == 404
    for trap in ["unknown", town.add_trap("oak")] {
      expect Town { ..town, trap }.cancel(id).status() == 404
    }

    expect town.cancel(id, noted("é".repeat(2_001))).status() == 400
    expect town.notices() == ["open"]

    canceled = town.cancel(id, noted("é".repeat(2_000)))
    expect canceled.status() == 200 and town.first_notice() == canceled.body
    rival = joined(log_in("admin"), "rival", "restaurant").client
    expect rival.get("/traps/{town.trap}/notices").status() == 404
  })
}

test "of two cancellations at once, one is saved" {
  with_late_trap((town, served) => {
    replies = simulate(only: [], () => tasks.map_index(2, i => {
      town.cancel(served.text_at("id"), noted("{i}"))
    }))

    expect replies.map(reply => reply.status()).sorted() == [200, 409]
    expect replies.any(reply => reply.body == town.first_notice())
  })
}

test "when a cancellation races with a receipt, the notice is either canceled or answered" {
  with_late_trap((town, served) => {
    load = town.record(0, 75).text_at("id")
    statuses = simulate(only: [], () => tasks.map_index(2, i => {
      if i == 0 { town.receive(load).status() } else { town.cancel(served.text_at("id")).status() }
    }))

    expect (statuses, town.notices().join(" ")[..]) is ([200, 200], "canceled")
      | ([200, 409], "answered")
  })
}
