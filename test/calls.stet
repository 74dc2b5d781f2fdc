// How the scripts start the built server and call it.
import exec
import json { Json }
import settings
import time { Date }
import web

pub fn start() -> exec.Child {
  program = settings.program("PROGRAM") else panic("PROGRAM isn't set")
  options = exec.Start {
    output: :pipe,
    error: :inherit,
    env: [
      exec.Variable { name: "ADMIN_NAME", value: "admin" },
      exec.Variable { name: "ADMIN_PASSWORD", value: "admin password" },
    ],
    overrides: exec.any_environment(),
  }

  :started(server) = exec.start(program, options) else panic("the server didn't start")
  if Exec.stream(server, :output)?.next() is none { panic("the server didn't start") }
  server
}

// Fails unless the server answers with a 2xx.
pub fn send(client: web.Client, method: Literal, path: Url, body: Str = "") -> json.Doc {
  request = web.Request { method, body: :bytes("application/json", copy body.bytes) }
  reply = client.request(path, request)
  json.parse(if reply.status == 204 { "null".bytes } else { reply.body[..] })
}

pub fn log_in(url: Url, name: Str) -> web.Client {
  login = json.object().put("name", name).put("password", "{name} password").finish()
  token = send(web.Client { site: web.site(url) }, "POST", "/login", login).at("token").text()
  web.Client { site: web.site(url), auth: web.bearer_from_secret(copy token, url) }
}

// Returns the id and the client of a new account, whose name is `prefix` and then its role.
pub fn join(url: Url, admin: web.Client, role: Str, prefix: Str = "") -> (Text, web.Client) {
  name = "{prefix}{role}"
  invitation =
    send(admin, "POST", "/accounts", json.object().put("name", name).put("role", role).finish())
  form = json.object().put("code", invitation.at("code").text()).put("password", "{name} password")
  _ = send(web.Client { site: web.site(url) }, "POST", "/join", form.finish())
  (invitation.at("id").text(), log_in(url, name))
}

data Record is Json {
  trap: Text,
  date: Date,
  grease_mm: Int,
  solids_mm: Int = 0,
  liters: Int = 100,
}

pub fn days_before(date: Date, days: Int) -> Date {
  date.plus_days(-days) else panic("that's a date")
}

// Records a cleaning of each trap, and returns the id of their load.
pub fn haul(hauler: web.Client, traps: [Text], date: Date, grease_mm: Int) -> Text {
  records = traps.map(trap => Record { trap, date, grease_mm })
  send(hauler, "POST", "/loads", json.object().put("cleanings", records).finish()).at("id").text()
}

pub fn clean_all(hauler: web.Client, plant: web.Client, traps: [Text], date: Date, grease_mm: Int) {
  load = haul(hauler, traps, date, grease_mm)
  receipt = json.object().put("liters", 100 * traps.size).finish()
  _ = send(plant, "POST", "/loads/{load}/receipt", receipt)
}

pub fn check_intervals(restaurant: web.Client, traps: [Text], days: Int) {
  for trap in traps {
    found = restaurant.get_json<json.Tree>("/traps/{trap}/assessment").at("interval_days").int()
    if found != days { panic("a trap has the wrong interval") }
  }
}
