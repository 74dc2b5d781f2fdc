import json
import server/scenarios
import ./helpers { in_town, try_log_in }

with scenarios

test "each entry has its step's request, person, days, blockages, reason and note" {
  in_town(town => {
    town.gather_evidence()
    blockage = town.block("main")
    asked = town.restaurant.post("/traps/{town.trap}/requests", `{"days":120,"note":"a"}`)
    id = asked.text_at("id")
    path = "/requests/{id}"
    review = json.object().put("blockages", [blockage, blockage]).put("note", "c").finish()
    expect town.inspector.post("{path}/recommendation", `{"days":100,"note":"b"}`).status() == 200
    expect town.engineer.post("{path}/review", review).status() == 200
    expect town.supervisor.post("{path}/grant", `{"days":90,"note":"d"}`).status() == 200
    expect town.supervisor.post("/traps/{town.trap}/revocation", `{"note":"e"}`).status() == 204

    history = town.history()
    expect history.all(entry => entry.request == id)
    expect town.steps() == ["requested", "recommended", "cleared", "granted", "revoked"]
    expect history.map(entry => entry.note) == ["a", "b", "c", "d", "e"]
    expect history.map(entry => entry.days) == [120, 100, none, 90, none]
    expect history.map(entry => entry.blockages) == [[], [], [blockage], [], []]
    expect history.map(entry => entry.reason) == [none, none, none, none, "by_supervisor"]

    people = ["restaurant", "inspector", "engineer", "supervisor", "supervisor"]
    expect history.map(entry => entry.by)
      == people.map(name => try_log_in(name, "{name} password").text_at("id"))
  })
}
