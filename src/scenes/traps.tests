import server/scenarios
import ./helpers { in_town, joined, trap_body }

with scenarios

test "a trap needs a restaurant, a place on the map and a depth" {
  in_town(town => {
    body = trap_body(town.restaurant_id, "oak")
    expect town.inspector.post("/traps", body).status() == 201
    expect town.restaurant.post("/traps", body).status() == 403
    expect town.inspector.post("/traps", body.replace("oak", "ash")).text_at("field") == "segment"
    expect town.inspector.post("/traps", body.replace(":1000", ":0")).text_at("field") == "depth_mm"

    hauler = joined(town.admin, "hal", "hauler").id
    expect town.inspector.post("/traps", trap_body(hauler, "oak")).text_at("field") == "restaurant"
  })
}

test "a restaurant sees only its own traps" {
  in_town(town => {
    rival = joined(town.admin, "rival", "restaurant").client
    expect rival.get("/traps").int_at("items.size") == 0
    expect rival.get("/traps/{town.trap}").status() == 404
    expect town.restaurant.get("/traps/{town.trap}").text_at("name") == "Diner"
  })
}

test "a list comes in pages" {
  in_town(town => {
    second = town.add_trap("oak")
    page = town.hauler.get("/traps?limit=1")
    expect page.text_at("items.0.id") == town.trap
    last_page = town.hauler.get("/traps?limit=1&from={page.text_at("next")}")
    expect last_page.text_at("items.0.id") == second and last_page.json_at("next") == "null"
  })
}

test "only an engineer reconnects a trap" {
  in_town(town => {
    path = "/traps/{town.trap}/segment"
    expect town.inspector.put(path, `{"segment":"oak"}`).status() == 403
    expect town.engineer.put(path, `{"segment":"ash"}`).status() == 400
    expect town.engineer.put(path, `{"segment":"oak"}`).status() == 200
    expect town.restaurant.get("/traps/{town.trap}").text_at("segment") == "oak"
  })
}

test "a trap's name has up to 200 characters, and isn't blank" {
  in_town(town => {
    for (name, status) in [("é".repeat(200), 201), ("é".repeat(201), 400), (" ".repeat(3), 400)] {
      body = trap_body(town.restaurant_id, "elm", name)
      expect town.inspector.post("/traps", body).status() == status
    }
  })
}
