import json
import tasks
import server/scenarios { day, move_clock }
import ./helpers { conflict_of, days_ago, in_town }

with scenarios

test "an inspector recommends no more than the evidence supports" {
  in_town(town => {
    id = town.ask(120).text_at("id")
    expect town.recommend(id, 60).text_at("error") == "too_little_evidence"

    town.gather_evidence()
    expect town.recommend(id, 30).text_at("error") == "not_longer"
    expect town.recommend(id, 121).text_at("error") == "longer_than_asked"
    expect town.recommend(id, 101).text_at("error") == "unsupported"
    expect town.recommend(id, 100).text_at("stage") == "awaiting_supervisor"
    expect town.recommend(id, 90).text_at("error") == "already_recommended"
  })
}

test "an engineer reviews each blockage downstream, and no other" {
  in_town(town => {
    town.gather_evidence()
    (hill, oak, elm) = (town.block("hill"), town.block("oak"), town.block("elm"))
    id = town.ask(90).text_at("id")
    expect town.review(id, [elm]).text_at("error") == "needs_recommendation"
    expect town.recommend(id, 90).json_at("unreviewed_blockages") == json.encode([elm])
    for wrong in [hill, oak] {
      expect town.review(id, [elm, wrong]).text_at("error") == "nothing_to_review"
    }

    expect town.review(id, []).text_at("error") == "nothing_to_review"

    // This one is reported while the engineer is looking at the first.
    main = town.block("main")
    expect town.review(id, [elm]).text_at("stage") == "awaiting_engineer"
    expect town.review(id, [main]).text_at("stage") == "awaiting_supervisor"
    expect town.review(id, [main]).text_at("error") == "nothing_to_review"
    expect town.steps() == ["requested", "recommended", "cleared", "cleared"]
  })
}

test "a blockage holds a request up only while it's recent" {
  in_town(town => {
    town.gather_evidence()
    id = town.recommended(90)
    _ = town.block("main", 365)
    expect town.stage(id) == "awaiting_engineer"
    move_clock(day)
    expect town.stage(id) == "awaiting_supervisor"
  })
}

test "a request is denied by whoever it's waiting for, or by a supervisor" {
  in_town(town => {
    town.gather_evidence()
    _ = town.block("oak")
    first = "/requests/{town.recommended(90)}/denial"
    expect town.inspector.post(first, `{}`).text_at("error") == "not_your_turn"
    expect town.engineer.post(first, `{}`).text_at("error") == "not_your_turn"
    expect town.supervisor.post(first, `{"note":"Not this year."}`).text_at("stage") == "denied"
    expect town.supervisor.post(first, `{}`).text_at("error") == "closed"
    expect town.history()[2].note == "Not this year."

    _ = town.block("main")
    expect town.engineer.post("/requests/{town.recommended(90)}/denial", `{}`).status() == 200

    third = town.ask(90).text_at("id")
    expect town.inspector.post("/requests/{third}/denial", `{}`).status() == 200
    expect town.recommend(third, 90).text_at("error") == "closed"
  })
}

test "a supervisor grants a trial, once the others have had their say" {
  in_town(town => {
    town.gather_evidence()
    id = town.ask(120).text_at("id")
    expect town.grant(id, 90).text_at("error") == "needs_recommendation"
    expect town.recommend(id, 90).status() == 200

    blockage = town.block("main")
    expect town.grant(id, 90).text_at("error") == "needs_review"
    expect town.review(id, [blockage]).status() == 200
    expect town.grant(id, 91).text_at("error") == "longer_than_recommended"
    expect town.grant(id, 30).text_at("error") == "not_longer"
    expect town.assessment().int_at("interval_days") == 30

    expect town.grant(id, 80).text_at("stage") == "granted"
    expect town.standing() == ("trial", 80)
    expect town.assessment().text_at("exception.trial_ends") == "{days_ago(-240)}"
    expect town.grant(id, 90).text_at("error") == "closed"
    expect town.ask(100).text_at("error") == "on_trial"
  })
}

test "a grant goes by evidence that came after the recommendation" {
  in_town(town => {
    town.gather_evidence()
    id = town.recommended(100)
    move_clock(day * 10)
    town.clean(0, 50)
    expect town.grant(id, 51).text_at("error") == "unsupported"
    expect town.grant(id, 50).status() == 200
  })
}

test "when a grant and a withdrawal race, only one succeeds" {
  in_town(town => {
    town.gather_evidence()
    id = town.recommended(90)
    statuses = simulate(only: [], () => tasks.map_index(2, i => {
      if i == 0 {
        town.grant(id, 90).status()
      } else {
        town.restaurant.post("/requests/{id}/withdrawal", `{}`).status()
      }
    }))

    expect (statuses, town.assessment().int_at("interval_days")) is ([200, 409], 90)
      | ([409, 200], 30)
  })
}

test "evidence can grow too old between a recommendation and its grant" {
  in_town(first => {
    for age in [730, 700, 670] { first.clean(age, 75) }
    expect first.assessment().int_at("supportable_days") == 100
    id = first.recommended(90)

    town = first.after_days(1)
    expect town.assessment().int_at("periods.size") == 2
    expect town.assessment().json_at("supportable_days") == "null"
    expect conflict_of(town.grant(id, 90)) == "too_little_evidence"

    expect town.restaurant.post("/requests/{id}/withdrawal", `{}`).status() == 200
    expect town.recommend(town.ask(90).text_at("id"), 90).text_at("error") == "too_little_evidence"
  })
}

test "an overdue trap's grant is refused last, and waits for a credible cleaning" {
  in_town(first => {
    first.gather_evidence()
    town = first.after_days(31)
    id = town.recommended(90)
    expect town.grant(id, 91).text_at("error") == "longer_than_recommended"
    expect town.grant(id, 30).text_at("error") == "not_longer"

    blockage = town.block("main")
    expect town.grant(id, 90).text_at("error") == "needs_review"
    expect town.review(id, [blockage]).status() == 200

    load = town.record(0, 75).text_at("id")
    expect conflict_of(town.grant(id, 90)) == "overdue"
    expect town.stage(id) == "awaiting_supervisor"

    expect town.receive(load).status() == 200
    expect town.grant(id, 90).status() == 200
    expect town.due() == ("current", 90)
  })
}

test "an unsupported grant is refused as that, though the trap is overdue too" {
  in_town(first => {
    first.gather_evidence()
    town = first.after_days(60)
    id = town.recommended(90)
    town.clean(50, 50)
    expect town.grant(id, 51).text_at("error") == "unsupported"
    expect town.grant(id, 50).text_at("error") == "overdue"
  })
}

test "a grant on the due date needs no new cleaning" {
  in_town(first => {
    first.gather_evidence()
    town = first.after_days(30)
    expect town.grant(town.recommended(90), 90).status() == 200
    expect town.due() == ("current", 60)
  })
}

test "a trap that was always found full wins nothing, and those periods go on limiting it" {
  in_town(first => {
    for age in [730, 365, 0] { first.clean(age, 1_000) }
    found = first.assessment()
    expect [0, 1].map(at => found.json_at("periods.{at}.is_clear")) == ["true", "true"]
    expect found.json_at("supportable_days") == "null"
    expect conflict_of(first.recommend(first.ask(91).text_at("id"), 91)) == "too_little_evidence"

    for supportable in ["null", "91"] {
      town = first.after_days(30)
      town.clean(0, 75)
      expect town.assessment().json_at("supportable_days") == supportable
    }
  })
}

test "a period that ends at the limit counts, and one that ends over it doesn't" {
  (last_mm, supportable) = each((250, "120"), (251, "null"))
  in_town(town => {
    for age in [240, 120] { town.clean(age, 250) }
    town.clean(0, last_mm)
    expect town.assessment().json_at("supportable_days") == supportable
  })
}

test "a request waits on a blockage only while its trap drains through it" {
  in_town(town => {
    town.gather_evidence()
    blockage = town.block("elm")
    id = town.recommended(90)
    expect town.stage(id) == "awaiting_engineer"

    for (segment, stage, unreviewed) in [
      ("oak", "awaiting_supervisor", "[]"),
      ("elm", "awaiting_engineer", "[\"{blockage}\"]"),
    ] {
      outlet = json.object().put("segment", segment).finish()
      expect town.engineer.put("/traps/{town.trap}/segment", outlet).status() == 200
      expect town.stage(id) == stage
      expect town.restaurant.get("/requests/{id}").json_at("unreviewed_blockages") == unreviewed
    }

    expect conflict_of(town.grant(id, 90)) == "needs_review"
    expect town.steps() == ["requested", "recommended"]
  })
}
