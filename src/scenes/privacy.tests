// What one restaurant can learn of another, even from a count, an order or a refusal.
import server/scenarios { Reply, anonymous }
import server/two_worlds
import ./helpers { Town, in_town, joined, new_town, trap_body, with_server }

with scenarios

// Returns the same town, as a second restaurant with a trap on the same segment knows it.
fn rival_in(town: Town) -> Town {
  rival = joined(town.admin, "rival", "restaurant")
  trap = town.inspector.post("/traps", trap_body(rival.id, "elm", "Rival")).text_at("id")
  Town { ..town, restaurant: rival.client, restaurant_id: rival.id, trap }
}

fn keeps_from_rival(make_secret: fn(Town) -> Reply) {
  two_worlds.run(with_server, worlds => {
    town = new_town()
    rival = rival_in(town)
    rival.gather_evidence()
    expect rival.grant(rival.recommended(60), 60).status() == 200

    outsiders = [rival.restaurant, anonymous()]
    secret = worlds.secretly(owner: town.restaurant, outsiders: outsiders, () => make_secret(town))

    for outsider in outsiders {
      expect outsider.post("/requests/{secret.text_at("id")}/withdrawal", `{}`).status() >= 400
    }

    // So the rival has rows on both sides of the secret, and is sent ids that were made after it.
    expect Town { ..rival, trap: rival.add_trap("oak") }.ask(60).status() == 201
    worlds.also_get([
      "/traps?limit=1", "/requests?limit=1", "/requests?stage=granted", "/schedule?limit=1",
      "/schedule?state=current",
    ])
  })
}

test "a restaurant can't tell that another has a trap" {
  keeps_from_rival(town => town.inspector.post("/traps", trap_body(town.restaurant_id, "elm")))
}

test "a restaurant can't tell that another has asked" { keeps_from_rival(town => town.ask(90)) }

test "a restaurant can't tell that another was served a notice" {
  keeps_from_rival(town => town.serve())
}

test "a restaurant can't tell that another was cleaned and granted a trial" {
  keeps_from_rival(town => {
    town.gather_evidence()
    town.grant(town.recommended(90), 90)
  })
}

// Follows a list a page at a time, and returns the id of each item.
fn ids_in(town: Town, path: Str) -> List<Text> {
  var ids = List<Text>(), from = ""
  loop {
    page = town.restaurant.get("{path}?limit=1&from={from}")
    ids.push(page.text_at("items.0.id"))
    if page.json_at("next") == "null" { return ids }
    from = page.text_at("next")
  }
}

test "a restaurant's lists have all of its own, however many of another's are between them" {
  in_town(town => {
    rival = rival_in(town)
    var traps: List<Text> = [town.trap], requests: List<Text> = [town.ask(90).text_at("id")]
    for _ in 0..2 {
      for _ in 0..3 {
        expect Town { ..rival, trap: rival.add_trap("elm") }.ask(90).status() == 201
      }

      trap = town.add_trap("elm")
      traps.push(trap)
      requests.push(Town { ..town, trap }.ask(90).text_at("id"))
    }

    expect rival.ask(90).status() == 201
    expect ids_in(town, "/traps") == traps and ids_in(town, "/requests") == requests
  })
}
