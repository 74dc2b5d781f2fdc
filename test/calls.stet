// How the scripts start the built server, set up a town on it, and call it.
import exec
import json { Json }
import settings
import time { Date }
import web

pub fn start() -> exec.Child {
  program = settings.program("PROGRAM") else panic("PROGRAM isn't set")
  options = exec.Start {
    output: :pipe,
    error: :inherit,
    env: [
      exec.Variable { name: "ADMIN_NAME", value: "admin" },
      exec.Variable { name: "ADMIN_PASSWORD", value: "admin password" },
    ],
    overrides: exec.any_environment(),
  }

  :started(server) = exec.start(program, options) else panic("the server didn't start")
  if Exec.stream(server, :output)?.next() is none { panic("the server didn't start") }
  server
}

pub fn stop(server: exec.Child) {
  if exec.stop(server, :term, 10s) is not :exited(0) { panic("the server didn't stop cleanly") }
}

// Fails unless the server answers with a 2xx.
pub fn send(client: web.Client, method: Literal, path: Url, body: Str = "") -> json.Doc {
  request = web.Request { method, body: :bytes("application/json", copy body.bytes) }
  reply = client.request(path, request)
  json.parse(if reply.status == 204 { "null".bytes } else { reply.body[..] })
}

fn log_in(url: Url, name: Str) -> web.Client {
  login = json.object().put("name", name).put("password", "{name} password").finish()
  token = send(web.Client { site: web.site(url) }, "POST", "/login", login).at("token").text()
  web.Client { site: web.site(url), auth: web.bearer_from_secret(copy token, url) }
}

// Returns the id and the client of a new account, whose name is `prefix` and then its role.
fn join(url: Url, admin: web.Client, role: Str, prefix: Str = "") -> (Text, web.Client) {
  name = "{prefix}{role}"
  invitation =
    send(admin, "POST", "/accounts", json.object().put("name", name).put("role", role).finish())
  form = json.object().put("code", invitation.at("code").text()).put("password", "{name} password")
  _ = send(web.Client { site: web.site(url) }, "POST", "/join", form.finish())
  (invitation.at("id").text(), log_in(url, name))
}

// One account in each role, and a sewer whose only segment is "main".
pub data Town {
  url: Url,
  admin: web.Client,
  restaurant: web.Client,
  hauler: web.Client,
  plant: web.Client,
  inspector: web.Client,
  engineer: web.Client,
  supervisor: web.Client,
  restaurant_id: Text,
}

pub fn new_town() -> Town {
  url = settings.url("URL") else panic("URL isn't set")
  admin = log_in(url, "admin")
  (restaurant_id, restaurant) = join(url, admin, "restaurant")
  engineer = join(url, admin, "engineer").1
  _ = send(engineer, "PUT", "/segments/main", `{"drains_to":null}`)
  Town {
    url,
    admin,
    restaurant,
    hauler: join(url, admin, "hauler").1,
    plant: join(url, admin, "plant").1,
    inspector: join(url, admin, "inspector").1,
    engineer,
    supervisor: join(url, admin, "supervisor").1,
    restaurant_id,
  }
}

// Returns the same town, with a new account as its hauler.
pub fn Town.with_rival_hauler(self) -> Town {
  Town { ..self, hauler: join(@url, @admin, "hauler", "rival ").1 }
}

// Registers a trap that's 1,000 mm deep, and returns its id.
pub fn Town.add_trap(self, standard_days: Int, segment: Str = "main") -> Text {
  new_trap = json.object()
    .put("restaurant", @restaurant_id)
    .put("name", "Diner")
    .put("segment", segment)
    .put("depth_mm", 1_000)
    .put("standard_days", standard_days)
    .finish()
  send(@inspector, "POST", "/traps", new_trap).at("id").text()
}

// Registers as many traps as one load may have.
pub fn Town.add_full_truck(self, standard_days: Int, segment: Str = "main") -> List<Text> {
  List.filled_by(100, _ => @add_trap(standard_days, segment))
}

pub fn days_before(date: Date, days: Int) -> Date {
  date.plus_days(-days) else panic("that's a date")
}

data Record is Json {
  trap: Text,
  date: Date,
  grease_mm: Int,
  solids_mm: Int = 0,
  liters: Int = 100,
}

// Sends a load with a record of each trap, and returns its id.
pub fn Town.haul(self, traps: [Text], date: Date, grease_mm: Int) -> Text {
  records = traps.map(trap => Record { trap, date, grease_mm })
  send(@hauler, "POST", "/loads", json.object().put("cleanings", records).finish()).at("id").text()
}

// Sends such a load, and the plant's receipt for it.
pub fn Town.clean_all(self, traps: [Text], date: Date, grease_mm: Int) {
  load = @haul(traps, date, grease_mm)
  receipt = json.object().put("liters", 100 * traps.size).finish()
  _ = send(@plant, "POST", "/loads/{load}/receipt", receipt)
}

// Takes each trap from its request to a trial, with a review of the blockage if there's one.
pub fn Town.grant_all(self, traps: [Text], days: Int, blockage: Str? = none) {
  proposal = json.object().put("days", days).finish()
  for trap in traps {
    id = send(@restaurant, "POST", "/traps/{trap}/requests", proposal).at("id").text()
    _ = send(@inspector, "POST", "/requests/{id}/recommendation", proposal)
    if blockage is some(reviewed) {
      review = json.object().put("blockages", [reviewed]).finish()
      _ = send(@engineer, "POST", "/requests/{id}/review", review)
    }

    _ = send(@supervisor, "POST", "/requests/{id}/grant", proposal)
  }
}

pub fn Town.check_intervals(self, traps: [Text], days: Int) {
  for trap in traps {
    found = @restaurant.get_json<json.Tree>("/traps/{trap}/assessment").at("interval_days").int()
    if found != days { panic("a trap has the wrong interval") }
  }
}
