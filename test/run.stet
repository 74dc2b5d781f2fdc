// Runs the built server, for what a simulation can't show: real sockets, files and sizes. It takes
// a full truck's traps, with ten years of weekly cleanings and a long sewer below them, through a
// grant, a kill and a revocation.
import exec
import json { Json }
import settings
import time { Date }
import web

const traps_per_load = 100
const weeks = 520
const sewer_length = 2_000

fn start() -> exec.Child {
  program = settings.program("PROGRAM") else panic("PROGRAM isn't set")
  options = exec.Start {
    output: :pipe,
    error: :inherit,
    env: [
      exec.Variable { name: "ADMIN_NAME", value: "admin" },
      exec.Variable { name: "ADMIN_PASSWORD", value: "admin password" },
    ],
    overrides: exec.any_environment(),
  }

  :started(server) = exec.start(program, options) else panic("the server didn't start")
  if Exec.stream(server, :output)?.next() is none { panic("the server didn't start") }
  server
}

// Fails unless the server answers with a 2xx.
fn send(client: web.Client, method: Literal, path: Url, body: Str = "") -> json.Doc {
  request = web.Request { method, body: :bytes("application/json", copy body.bytes) }
  reply = client.request(path, request)
  json.parse(if reply.status == 204 { "null".bytes } else { reply.body[..] })
}

fn log_in(url: Url, name: Str) -> web.Client {
  login = json.object().put("name", name).put("password", "{name} password").finish()
  token = send(web.Client { site: web.site(url) }, "POST", "/login", login).at("token").text()
  web.Client { site: web.site(url), auth: web.bearer_from_secret(copy token, url) }
}

// Returns the id and the client of a new account, which is named for its role.
fn join(url: Url, admin: web.Client, role: Str) -> (Text, web.Client) {
  invitation =
    send(admin, "POST", "/accounts", json.object().put("name", role).put("role", role).finish())
  form = json.object().put("code", invitation.at("code").text()).put("password", "{role} password")
  _ = send(web.Client { site: web.site(url) }, "POST", "/join", form.finish())
  (invitation.at("id").text(), log_in(url, role))
}

data Stop is Json { trap: Text, date: Date, grease_mm: Int, solids_mm: Int = 0, liters: Int = 100 }

fn clean_all(hauler: web.Client, plant: web.Client, traps: [Text], age: Int, grease_mm: Int) {
  date = time.date(Clock.now()).plus_days(-age) else panic("that's a date")
  stops = traps.map(trap => Stop { trap, date, grease_mm })
  load = send(hauler, "POST", "/loads", json.object().put("cleanings", stops).finish())
  receipt = json.object().put("liters", 100 * traps.size).finish()
  _ = send(plant, "POST", "/loads/{load.at("id").text()}/receipt", receipt)
}

fn check_intervals(restaurant: web.Client, traps: [Text], days: Int) {
  for trap in traps {
    found = restaurant.get_json<json.Tree>("/traps/{trap}/assessment").at("interval_days").int()
    if found != days { panic("a trap has the wrong interval") }
  }
}

fn main() {
  url = settings.url("URL") else panic("URL isn't set")
  var server = start()
  admin = log_in(url, "admin")
  (restaurant_id, restaurant) = join(url, admin, "restaurant")
  (hauler, plant) = (join(url, admin, "hauler").1, join(url, admin, "plant").1)
  (inspector, engineer) = (join(url, admin, "inspector").1, join(url, admin, "engineer").1)
  supervisor = join(url, admin, "supervisor").1

  _ = send(engineer, "PUT", "/segments/0", `{"drains_to":null}`)
  for number in 1..=sewer_length {
    _ = send(
      engineer,
      "PUT",
      "/segments/{number}",
      json.object().put("drains_to", "{number - 1}").finish(),
    )
  }

  report = json.object().put("segment", "0").put("date", time.date(Clock.now())).finish()
  blockage = send(engineer, "POST", "/blockages", report).at("id").text()
  new_trap = json.object()
    .put("restaurant", restaurant_id)
    .put("name", "Diner")
    .put("segment", "{sewer_length}")
    .put("depth_mm", 1_000)
    .put("standard_days", 7)
    .finish()
  traps =
    List.filled_by(traps_per_load, _ => send(inspector, "POST", "/traps", new_trap).at("id").text())
  for week in 1..=weeks { clean_all(hauler, plant, traps, 7 * week, 25) }

  for trap in traps {
    id = send(restaurant, "POST", "/traps/{trap}/requests", `{"days":70}`).at("id").text()
    _ = send(inspector, "POST", "/requests/{id}/recommendation", `{"days":70}`)
    _ = send(
      engineer,
      "POST",
      "/requests/{id}/review",
      json.object().put("blockages", [blockage]).finish(),
    )
    _ = send(supervisor, "POST", "/requests/{id}/grant", `{"days":70}`)
  }

  _ = exec.stop(server, :kill, 0s)
  server = start()
  check_intervals(restaurant, traps, 70)
  clean_all(hauler, plant, traps, 0, 26)
  check_intervals(restaurant, traps, 7)

  if exec.stop(server, :term, 10s) is not :exited(0) { panic("the server didn't stop cleanly") }
}
