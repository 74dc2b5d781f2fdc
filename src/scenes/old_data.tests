// Opens data that earlier releases saved. Each store has the files from a scene on its release, and
// goes with some of that scene's last replies, each after its path. None can be made again by
// this program.
import server/scenarios { checkpoint, move_clock, start, write_file }
import /src/main
import ./helpers { Town, conflict_of, days_ago, log_in, restart, try_log_in }

with scenarios

// These are from when a day had only one record.
const store: [(Str, [u8])] = embed "old_data/store/"
const replies: Str = embed "old_data/replies.txt"
const saved_at_ms = 1_820_307_601_660

// This trap is on day 10 of a 90-day trial, and the rival hauler's record of that day is disputed.
const trial_trap = "0676c6398a92e8f0af569eac31181c25"

// Both were saved as confirmed for 90 days, but late records had shown that the second was cleaned
// every 30.
const tested_trap = "0668a13e0f37c02281deb4bb7c387efc"
const untested_trap = "0668a13e0bdc602b49e70c356dbdc729"

// These are from before there were notices. The trap is confirmed for 90 days, and was last cleaned
// on day 180 of its exception. It's now day 400.
const late_store: [(Str, [u8])] = embed "old_data/late_store/"
const late_replies: Str = embed "old_data/late_replies.txt"
const late_saved_at_ms = 1_838_451_600_841
const late_trap = "0668a13e0bdc602b49e70c356dbdc729"

// These are from before a notice could be canceled. The first three traps have no exception, and an
// open, an answered and a missed notice. The last one's notice was missed today, which revoked its
// confirmed exception, though that's not in the history yet.
const served_store: [(Str, [u8])] = embed "old_data/served_store/"
const served_replies: Str = embed "old_data/served_replies.txt"
const served_saved_at_ms = 1_829_984_400_981

const served_traps: List<Text> = [
  "067decd511fe405e606217d7fa20e379", "067decd5121998007db55b929dc146cb",
  "067decd51238d802035b0145d585635f", "0668a13e0bdc602b49e70c356dbdc729",
]

// These are from when any long period tested an exception, and full ones could win it. It's day
// 180. The first trap's 37 days were confirmed by periods of 30, and the second's 90 by periods of
// 90. The other two were full at three yearly cleanings, and today one was granted 91 days and the
// other recommended for them.
const granted_store: [(Str, [u8])] = embed "old_data/granted_store/"
const granted_replies: Str = embed "old_data/granted_replies.txt"
const granted_saved_at_ms = 1_819_443_601_659

const granted_traps: List<Text> = [
  "0668a13e0bdc602b49e70c356dbdc729", "0668a13e0bfba05c3a3fa2a0ba799300",
  "0668a13e0c1ae08022ccc65e2191978d", "0668a13e0c3a206021ee4af1e97252d4",
]

fn on_store(files: [(Str, [u8])], at_ms: Int, trap: Str, scene: fn(Town)) {
  scenarios.run(main.main, autostart: false, () => {
    for (name, contents) in files { write_file("data/{name}", contents) }
    move_clock(Duration.from_ms(at_ms - checkpoint().at))
    start([])
    scene(Town {
      admin: log_in("admin"),
      restaurant: log_in("restaurant"),
      hauler: log_in("hauler"),
      plant: log_in("plant"),
      inspector: log_in("inspector"),
      engineer: log_in("engineer"),
      supervisor: log_in("supervisor"),
      restaurant_id: try_log_in("restaurant", "restaurant password").text_at("id"),
      trap,
    })
  })
}

fn on_old_data(scene: fn(Town)) { on_store(store, saved_at_ms, trial_trap, scene) }

// An assessment has since gained a last field, `schedule`, and a notice a null `cancellation`.
fn expect_same_replies(town: Town, saved: Str) {
  for line in saved.lines() {
    (path, body) = line.cut(' ')
    reply = town.supervisor.get(path)
    added = if path.ends_with("/assessment") {
      ",\"schedule\":{reply.json_at("schedule")}"
    } else {
      ""
    }

    expected = if path.ends_with("/notices") {
      body?.replace("}]", `,"cancellation":null}]`)
    } else {
      body.map(text => copy text)
    }

    expect reply.body.strip_suffix("{added}}") == expected?.strip_suffix("}")
  }
}

test "old data gives the same loads, assessments and histories" {
  on_old_data(town => expect_same_replies(town, replies))
}

test "a trap that was late before there were notices keeps its exception" {
  on_store(late_store, late_saved_at_ms, late_trap, town => {
    expect_same_replies(town, late_replies)
    expect town.standing() == ("confirmed", 90) and town.due() == ("overdue", -130)
    expect town.notices() == [] and town.serve().status() == 201
  })
}

test "old notices are as they were" {
  on_store(served_store, served_saved_at_ms, served_traps[3], town => {
    expect_same_replies(town, served_replies)
    expect served_traps.flat_map(trap => Town { ..town, trap }.notices())
      == ["open", "answered", "missed", "missed"]
    expect town.standing() == ("revoked", 30)
  })
}

test "an old notice can be canceled unless it was answered, and its revocation stays" {
  on_store(served_store, served_saved_at_ms, served_traps[3], town => {
    sent = served_traps.map(trap => {
      id = town.supervisor.get("/traps/{trap}/notices").text_at("items.0.id")
      Town { ..town, trap }.cancel(id)
    })

    expect sent.map(reply => reply.status()) == [200, 409, 200, 200]
    expect sent[1].text_at("error") == "already_answered"

    restart()
    expect served_traps.flat_map(trap => Town { ..town, trap }.notices())
      == ["canceled", "answered", "canceled", "canceled"]
    expect town.standing() == ("revoked", 30)
  })
}

test "a revocation that an earlier release had yet to save is dated from its miss" {
  on_store(served_store, served_saved_at_ms, served_traps[3], first => {
    town = first.after_days(10)
    expect town.unsigned_steps() == [] and town.serve().status() == 201
    expect town.unsigned_steps() == [("revoked", days_ago(10).start_of_day())]
  })
}

test "an old record keeps out only its own hauler's other layers" {
  on_old_data(town => {
    rival = Town { ..town, hauler: log_in("rival") }
    expect rival.record(0, 21).text_at("error") == "already_recorded"
    expect rival.record(0, 20).status() == 201

    load = town.record(0, 400).text_at("id")
    restart()
    expect town.standing() == ("trial", 90) and town.doubtful_cleanings() == [days_ago(0)]

    expect town.receive(load).status() == 200
    expect town.standing() == ("revoked", 30) and town.doubtful_cleanings() == []
    expect town.reason() == "faster_buildup"
    expect town.assessment().int_at("supportable_days") == 6
  })
}

test "an old confirmation that was never tested is revoked at the start, once" {
  on_old_data(town => {
    untested = Town { ..town, trap: untested_trap }
    for _ in 0..2 {
      expect Town { ..town, trap: tested_trap }.standing() == ("confirmed", 90)
      expect untested.standing() == ("revoked", 30)
      expect untested.steps() == ["requested", "recommended", "granted", "confirmed", "revoked"]

      history = town.supervisor.get("/traps/{untested_trap}/history")
      expect (history.text_at("items.4.reason"), history.text_at("items.4.by")) == ("untested", "")
      restart()
    }
  })
}

test "an old trial that full periods won goes on, but an old recommendation isn't granted" {
  on_store(granted_store, granted_saved_at_ms, granted_traps[2], town => {
    expect town.standing() == ("trial", 91)
    expect town.assessment().json_at("supportable_days") == "null"

    id = town.supervisor.get("/requests?stage=awaiting_supervisor").text_at("items.0.id")
    expect town.supervisor.get("/requests/{id}").text_at("trap") == granted_traps[3]
    expect conflict_of(town.grant(id, 91)) == "too_little_evidence"

    later = town.after_days(91)
    later.clean(0, 200)
    expect later.standing() == ("trial", 91)
  })
}

test "an old confirmation by the standard interval is revoked at the start, and all else stays" {
  on_store(granted_store, granted_saved_at_ms, granted_traps[0], town => {
    lines = granted_replies.lines()
    (path, saved) = lines[0].cut(' ')
    for _ in 0..2 {
      expect_same_replies(town, lines[1..].join("\n"))
      expect Town { ..town, trap: granted_traps[1] }.standing() == ("confirmed", 90)
      expect town.standing() == ("revoked", 30)
      expect town.steps() == ["requested", "recommended", "granted", "confirmed", "revoked"]

      history = town.supervisor.get(path)
      expect saved?.strip_suffix(`],"next":null}`) is some(kept) and history.body.starts_with(kept)
      expect (history.text_at("items.4.reason"), history.text_at("items.4.by")) == ("untested", "")
      restart()
    }
  })
}
