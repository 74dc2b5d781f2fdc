import tasks
import server/scenarios
import ./helpers { joined, link, log_in, with_server }

with scenarios

test "an engineer maps the sewer, and can't leave a gap or a circle" {
  with_server(() => {
    engineer = joined(log_in("admin"), "eve", "engineer").client
    expect link(engineer, "elm", "main").status() == 400
    expect link(engineer, "main", none).status() == 201
    expect link(engineer, "elm", "main").status() == 201
    expect link(engineer, "main", "elm").text_at("error") == "circle"
    expect link(engineer, "elm", "elm").text_at("error") == "circle"
    expect engineer.put("/segments/elm", `{}`).status() == 400
    expect engineer.get("/segments").json_at("items")
      == `[{"id":"elm","drains_to":"main"},{"id":"main","drains_to":null}]`
    expect link(engineer, "elm", none).status() == 200
  })
}

test "two links at once can't close a circle" {
  with_server(() => {
    engineer = joined(log_in("admin"), "eve", "engineer").client
    ids = ["a", "b"]
    for id in ids { expect link(engineer, id, none).status() == 201 }
    statuses =
      simulate(only: [], () => tasks.map_index(2, i => link(engineer, ids[i], ids[1 - i]).status()))
    expect statuses.sorted() == [200, 409]
  })
}
