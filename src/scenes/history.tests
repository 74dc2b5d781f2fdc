import json
import server/scenarios
import ./helpers { in_town, try_log_in }

with scenarios

test "each entry has its step's request, person, days, blockages, reason and note" {
  in_town(town => {
    town.gather_evidence()
    blockage = town.block("main")
    asked = town.restaurant.post("/traps/{town.trap}/requests", `{"days":120,"note":"a"}`)
    id = asked.text_at("id")
    path = "/requests/{id}"
    review = json.object().put("blockages", [blockage, blockage]).put("note", "c").finish()
    expect town.inspector.post("{path}/recommendation", `{"days":100,"note":"b"}`).status() == 200
    expect town.engineer.post("{path}/review", review).status() == 200
    expect town.supervisor.post("{path}/grant", `{"days":90,"note":"d"}`).status() == 200
    expect town.supervisor.post("/traps/{town.trap}/revocation", `{"note":"e"}`).status() == 204

    history = town.restaurant.get("/traps/{town.trap}/history")
    expect history.int_at("items.size") == 5
    for at, (name, rest) in [
      ("restaurant", `"step":"requested","days":120,"blockages":[],"note":"a"`),
      ("inspector", `"step":"recommended","days":100,"blockages":[],"note":"b"`),
      ("engineer", "\"step\":\"cleared\",\"blockages\":[\"{blockage}\"],\"note\":\"c\""),
      ("supervisor", `"step":"granted","days":90,"blockages":[],"note":"d"`),
      ("supervisor", `"step":"revoked","blockages":[],"reason":"by_supervisor","note":"e"`),
    ] {
      by = try_log_in(name, "{name} password").text_at("id")
      expect history.json_at("items.{at}").ends_with("\"by\":\"{by}\",\"request\":\"{id}\",{rest}}")
    }
  })
}
