// Opens data that earlier releases saved. Each store has the files from a scene on its release, and
// goes with some of that scene's last replies, each after its path. None can be made again by
// this program.
import json
import server/scenarios { checkpoint, move_clock, start, write_file }
import /src/main
import ./helpers { Town, conflict_of, days_ago, log_in, restart, try_log_in }

with scenarios

const old_files: [(Str, [u8])] = embed "old_data/"

// Its folder in old_data/ has store/ and replies.txt. `traps` are those that the tests look at.
data OldStore { folder: Text, saved_at_ms: Int, traps: List<Text> }

// A day had only one record. The first trap is on day 10 of a 90-day trial, and the rival hauler's
// record of that day is disputed. The other two were saved as confirmed for 90 days, but late
// records had shown that the last was cleaned every 30.
const before_shared_days = OldStore {
  folder: "before_shared_days",
  saved_at_ms: 1_820_307_601_660,
  traps: [
    "0676c6398a92e8f0af569eac31181c25", "0668a13e0f37c02281deb4bb7c387efc",
    "0668a13e0bdc602b49e70c356dbdc729",
  ],
}

// The trap is confirmed for 90 days, and was last cleaned on day 180 of its exception. It's now day
// 400.
const before_notices = OldStore {
  folder: "before_notices",
  saved_at_ms: 1_838_451_600_841,
  traps: ["0668a13e0bdc602b49e70c356dbdc729"],
}

// The first three traps have no exception, and an open, an answered and a missed notice. The last
// one's notice was missed today, which revoked its confirmed exception, though that's not in the
// history yet.
const before_cancellations = OldStore {
  folder: "before_cancellations",
  saved_at_ms: 1_829_984_400_981,
  traps: [
    "067decd511fe405e606217d7fa20e379", "067decd5121998007db55b929dc146cb",
    "067decd51238d802035b0145d585635f", "0668a13e0bdc602b49e70c356dbdc729",
  ],
}

// Any long period tested an exception, and full ones could win it. It's day 180. The first trap's
// 37 days were confirmed by periods of 30, and the second's 90 by periods of 90. The other two were
// full at three yearly cleanings, and today one was granted 91 days and the other recommended for
// them.
const before_previous_days = OldStore {
  folder: "before_previous_days",
  saved_at_ms: 1_819_443_601_659,
  traps: [
    "0668a13e0bdc602b49e70c356dbdc729", "0668a13e0bfba05c3a3fa2a0ba799300",
    "0668a13e0c1ae08022ccc65e2191978d", "0668a13e0c3a206021ee4af1e97252d4",
  ],
}

// Starts the server on the store, and runs a scene with the town as it is for each of its traps.
fn OldStore.open(self, scene: fn([Town])) {
  scenarios.run(main.main, autostart: false, () => {
    for (path, contents) in old_files {
      if path.strip_prefix("{@folder}/store/") is some(name) { write_file("data/{name}", contents) }
    }

    move_clock(Duration.from_ms(@saved_at_ms - checkpoint().at))
    start([])
    town = Town {
      admin: log_in("admin"),
      restaurant: log_in("restaurant"),
      hauler: log_in("hauler"),
      plant: log_in("plant"),
      inspector: log_in("inspector"),
      engineer: log_in("engineer"),
      supervisor: log_in("supervisor"),
      restaurant_id: try_log_in("restaurant", "restaurant password").text_at("id"),
      trap: @traps[0],
    }

    scene(@traps.map(trap => Town { ..town, trap }))
  })
}

// Returns each path with the reply that the store's own release gave.
fn OldStore.saved_replies(self) -> List<(Text, json.Tree)> {
  (_, contents) = old_files.first_where(((path, _)) => path == "{@folder}/replies.txt")
    else panic("each store has its replies")
  contents.utf8_lossy().lines().map(line => {
    (path, body) = line.cut(' ')
    (copy path, json.decode<json.Tree>(body else panic("each line has a reply")))
  })
}

// An assessment has since gained a last field, `schedule`, and a notice a null `cancellation`.
fn expect_same_replies(town: Town, saved_replies: [(Text, json.Tree)]) {
  for (path, saved) in saved_replies {
    reply = town.supervisor.get(path)
    var expected = copy saved
    if path.ends_with("/assessment") {
      expect expected.put("schedule", json.decode<json.Tree>(reply.json_at("schedule")))
    } else if path.ends_with("/notices") {
      expect expected.put_at(["items", "0", "cancellation"], :null)
    }

    expect reply.body == expected.json()
  }
}

test "old data gives the same loads, assessments and histories" {
  before_shared_days.open(
    towns => expect_same_replies(towns[0], before_shared_days.saved_replies())
  )
}

test "a trap that was late before there were notices keeps its exception" {
  before_notices.open(towns => {
    town = towns[0]
    expect_same_replies(town, before_notices.saved_replies())
    expect town.standing() == ("confirmed", 90) and town.due() == ("overdue", -130)
    expect town.notices() == [] and town.serve().status() == 201
  })
}

test "old notices are as they were" {
  before_cancellations.open(towns => {
    expect_same_replies(towns[0], before_cancellations.saved_replies())
    expect towns.flat_map(town => town.notices()) == ["open", "answered", "missed", "missed"]
    expect towns[3].standing() == ("revoked", 30)
  })
}

test "an old notice can be canceled unless it was answered, and its revocation stays" {
  before_cancellations.open(towns => {
    sent = towns.map(town => {
      id = town.supervisor.get("/traps/{town.trap}/notices").text_at("items.0.id")
      town.cancel(id)
    })

    expect sent.map(reply => reply.status()) == [200, 409, 200, 200]
    expect sent[1].text_at("error") == "already_answered"

    restart()
    expect towns.flat_map(town => town.notices())
      == ["canceled", "answered", "canceled", "canceled"]
    expect towns[3].standing() == ("revoked", 30)
  })
}

test "a revocation that an earlier release had yet to save is dated from its miss" {
  before_cancellations.open(towns => {
    town = towns[3].after_days(10)
    expect town.unsigned_steps() == [] and town.serve().status() == 201
    expect town.unsigned_steps() == [("revoked", days_ago(10).start_of_day())]
  })
}

test "an old record keeps out only its own hauler's other layers" {
  before_shared_days.open(towns => {
    town = towns[0]
    rival = Town { ..town, hauler: log_in("rival") }
    expect rival.record(0, 21).text_at("error") == "already_recorded"
    expect rival.record(0, 20).status() == 201

    load = town.record(0, 400).text_at("id")
    restart()
    expect town.standing() == ("trial", 90) and town.doubtful_cleanings() == [days_ago(0)]

    expect town.receive(load).status() == 200
    expect town.standing() == ("revoked", 30) and town.doubtful_cleanings() == []
    expect town.reason() == "faster_buildup"
    expect town.assessment().int_at("supportable_days") == 6
  })
}

test "an old confirmation that was never tested is revoked at the start, once" {
  before_shared_days.open(towns => {
    (tested, untested) = (towns[1], towns[2])
    for _ in 0..2 {
      expect tested.standing() == ("confirmed", 90)
      expect untested.standing() == ("revoked", 30)
      expect untested.steps() == ["requested", "recommended", "granted", "confirmed", "revoked"]
      expect untested.revocations() == ["untested"] and untested.history()[4].by == ""
      restart()
    }
  })
}

test "an old trial that full periods won goes on, but an old recommendation isn't granted" {
  before_previous_days.open(towns => {
    town = towns[2]
    expect town.standing() == ("trial", 91)
    expect town.assessment().json_at("supportable_days") == "null"

    id = town.supervisor.get("/requests?stage=awaiting_supervisor").text_at("items.0.id")
    expect town.supervisor.get("/requests/{id}").text_at("trap") == towns[3].trap
    expect conflict_of(town.grant(id, 91)) == "too_little_evidence"

    later = town.after_days(91)
    later.clean(0, 200)
    expect later.standing() == ("trial", 91)
  })
}

test "an old confirmation by the standard interval is revoked at the start, and all else stays" {
  before_previous_days.open(towns => {
    town = towns[0]
    saved_replies = before_previous_days.saved_replies()
    (history_path, saved_history) = saved_replies[0]
    for _ in 0..2 {
      expect_same_replies(town, saved_replies[1..])
      expect towns[1].standing() == ("confirmed", 90)
      expect town.standing() == ("revoked", 30)
      expect town.steps() == ["requested", "recommended", "granted", "confirmed", "revoked"]
      expect town.revocations() == ["untested"] and town.history()[4].by == ""

      history = town.supervisor.get(history_path)
      var expected = copy saved_history
      expect expected.push_at(["items"], json.decode<json.Tree>(history.json_at("items.4")))
      expect history.body == expected.json()
      restart()
    }
  })
}
