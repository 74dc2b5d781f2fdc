import json
import server/scenarios
import ./helpers { days_ago, in_town, link }

with scenarios

test "a blockage shows only for the traps that drain through it" {
  in_town(town => {
    on_oak = town.add_trap("oak")
    (hill, oak, main) = (town.block("hill"), town.block("oak"), town.block("main", 365))
    _ = town.block("elm", 366)
    expect town.assessment().json_at("recent_blockages") == json.encode([main])
    for (id, count) in [(hill, 0), (oak, 1), (main, 2)] {
      expect town.engineer.get("/blockages/{id}/traps").int_at("items.size") == count
    }

    expect town.engineer.get("/blockages/{oak}/traps").text_at("items.0.id") == on_oak

    // The map as it is now decides.
    expect link(town.engineer, "elm", "oak").status() == 200
    expect town.assessment().json_at("recent_blockages") == json.encode([oak, main])
  })
}

test "a blockage needs a place on the map and a date that has come" {
  in_town(town => {
    body = json.object().put("segment", "elm").put("date", days_ago(0)).finish()
    expect town.restaurant.post("/blockages", body).status() == 403
    expect town.inspector.post("/blockages", body.replace("elm", "ash")).status() == 400
    expect town.inspector.post("/blockages", body.replace("{days_ago(0)}", "{days_ago(-1)}"))
        .status()
      == 400

    id = town.inspector.post("/blockages", body).text_at("id")
    expect town.supervisor.get("/blockages/{id}").text_at("segment") == "elm"
    expect town.supervisor.get("/blockages").int_at("items.size") == 1
  })
}

test "the last blockage that was reported is listed first, whatever its day" {
  in_town(town => {
    for age in [5, 0, 10] { _ = town.block("elm", age) }
    page = town.inspector.get("/blockages")
    expect List.filled_by(page.int_at("items.size"), at => page.text_at("items.{at}.date"))
      == [10, 0, 5].map(age => "{days_ago(age)}")
  })
}
