// The truckloads that haulers record, and the plant's receipts for them.
import error
import json { Json }
import time { Date }
import server/http { Request, Response, SignedIn }
import server/verbs { Verbs }
import /src/access
import /src/core/hauling { Load, Receipt, Record, Standing }
import /src/core/units { LayerMm, Liters, RecordDate }
import /src/state { database, RecordKey, State }
import ./paging { Listing, Wanted }

pub fn add_routes(edit router: http.Router<Text>) {
  router.read("GET /loads", list)
  router.read("GET /loads/:id", show)
  router.write("POST /loads", add)

  // These judge up to 100 traps, each by all of its cleanings, which can take seconds. With a time
  // limit of its own, a change shares its core instead of being refused after a second.
  router.with(http.Options { time_limit: 60s }, group => {
    group.write("DELETE /loads/:id", withdraw)
    group.write("POST /loads/:id/receipt", give_receipt)
  })
}

// With this, a hauler can't fill the server without the plant's help.
const max_awaiting_loads = 1_000

type PumpedLiters = Liters where it > 0, "must be more than 0"

// A record as it's sent and shown. In JSON, a load's records are called its `cleanings`.
data RecordJson is Json {
  trap: Text,
  date: RecordDate,
  grease_mm: LayerMm,
  solids_mm: LayerMm,
  liters: PumpedLiters,
}

data LoadView {
  id: Text,
  hauler: Text,
  recorded_at: Moment,
  declared_liters: Int,
  received_liters: Liters?,
  standing: Standing,
  cleanings: List<RecordJson>,
}

LoadView is Json { writes_null = true }

fn view_of(state: State, id: Str, load: Load) -> LoadView {
  cleanings = state.records.all_with_key(it => it.load, id).map(row => {
    (trap, date, _) = row.key()
    Record { grease_mm, solids_mm, liters, .. } = row.value()
    RecordJson { trap, date, grease_mm, solids_mm, liters }
  })

  LoadView {
    id,
    hauler: load.hauler,
    recorded_at: load.recorded_at,
    declared_liters: load.declared_liters,
    received_liters: load.receipt?.liters,
    standing: load.standing(),
    cleanings,
  }
}

data Filter is http.Query { standing: Standing? }

fn list(
  caller: SignedIn<Text>,
  request: Request,
  wanted: Wanted,
  filter: Filter,
) -> Listing<LoadView> {
  database.read(request, state => page_for(state, caller.id, wanted, filter))
}

fn page_for(state: State, user_id: Str, wanted: Wanted, filter: Filter) -> Listing<LoadView> {
  claim if succeeds { state.roles.row(user_id) != :restaurant }
  claim if succeeds and state.roles.row(user_id) == :hauler {
    every item in result.items { state.loads.row(item.id)?.hauler == user_id }
  }

  viewer = access.permit(state, user_id, :see_loads)
  paging.listing(state.loads.all()
    .reversed()
    .page(wanted.from, wanted.limit, (id, load) => { list_item(state, viewer, filter, id, load) }))
}

fn list_item(
  state: State,
  viewer: access.Viewer,
  filter: Filter,
  id: Str,
  load: Load,
) -> LoadView? {
  is_wanted = filter.standing is none or filter.standing == load.standing()
  if is_wanted and viewer.may_see_load(load) { view_of(state, id, load) } else { none }
}

fn show(caller: SignedIn<Text>, request: Request, id: Str) -> LoadView {
  database.read(request, state => look_up(state, caller.id, id))
}

fn look_up(state: State, user_id: Str, id: Str) -> LoadView {
  claim if succeeds { result.id == id and state.roles.row(user_id) != :restaurant }
  claim if succeeds and state.roles.row(user_id) == :hauler {
    state.loads.row(id)?.hauler == user_id
  }

  view_of(state, id, access.permit(state, user_id, :see_loads).load(state, id))
}

type NewRecords = List<RecordJson> where 1 <= it.size <= 100, "must have 1 to 100 cleanings"
data NewLoad is Json { cleanings: NewRecords }

fn add(caller: SignedIn<Text>, request: Request, new: NewLoad) -> Response {
  database.write(request, caller, (state, tx) => {
    _ = access.permit(state, tx.user_id, :haul)
    if state.loads.count_by(it => it.awaiting, tx.user_id) >= max_awaiting_loads {
      fail error.conflict("too many of your loads have no receipt", code: "over_quota")
    }

    check_records(state, tx.user_id, new.cleanings, time.date(tx.now))
    id = tx.new_id()
    rows = new.cleanings.map(record => {
      RecordJson { trap, date, grease_mm, solids_mm, liters } = record
      key: RecordKey = (trap, date, id)
      (key, Record { load: id, grease_mm, solids_mm, liters })
    })

    load = state.add_load(tx, id, rows)
    http.json_of(201, view_of(state, id, load))
  })
}

fn check_records(state: State, hauler: Str, records: [RecordJson], today: Date) {
  // So only the same hauler's other layers keep a load out, however many loads the trap has filled.
  claim succeeds
    == ((every record in records {
      record.date <= today
        and state.traps.row(record.trap) is some(trap)
        and record.grease_mm + record.solids_mm <= trap.depth_mm
        and not state.has_other_layers(
          hauler, record.trap, record.date, record.grease_mm, record.solids_mm,
        )
    })
      and every later in 0..records.size {
        every at in 0..later { records[at].trap != records[later].trap }
      })

  var seen = Set<Text>()
  for at, record in records {
    invariant every trap: Text {
      seen.has(trap) == any done in 0..at { records[done].trap == trap }
    }

    check_record(state, hauler, record, today, seen) catch e {
      fail error.with_field(e, "cleanings[{at}]")
    }

    seen.add(record.trap)
  }
}

fn check_record(state: State, hauler: Str, record: RecordJson, today: Date, seen: Set<Text>) {
  trap = state.traps.get(record.trap)
    else fail error.bad_request("there's no such trap", code: "unknown_trap")
  error.check(record.date <= today, "the date is in the future", code: "future_date")
  error.check(
    record.grease_mm + record.solids_mm <= trap.depth_mm,
    "the layers are deeper than the trap",
    code: "too_deep",
  )

  // Otherwise a single receipt could vouch for a trap's whole history.
  error.check(not seen.has(record.trap), "the trap is on this load twice", code: "repeated_trap")

  // A trap may take several truckloads, but its layers are measured once.
  if state.contradicts(hauler, record.trap, record.date, record.grease_mm, record.solids_mm) {
    fail error.conflict(
      "you've already recorded other layers for the trap on that day",
      code: "already_recorded",
    )
  }
}

// This is how a hauler corrects a mistake.
fn withdraw(caller: SignedIn<Text>, request: Request, id: Str) -> Response {
  database.write(request, caller, (state, tx) => {
    check_has_no_receipt(access.permit(state, tx.user_id, :haul).load(state, id))
    records = state.remove_load(id)

    // Without those records, a period may now be clear.
    state.judge_exceptions(edit tx, records)
    http.empty(204)
  })
}

data NewReceipt is Json { liters: Liters }

fn give_receipt(caller: SignedIn<Text>, request: Request, id: Str, new: NewReceipt) -> Response {
  database.write(request, caller, (state, tx) => {
    var load = access.permit(state, tx.user_id, :give_receipt).load(state, id)
    check_has_no_receipt(load)
    load.receipt = Receipt { liters: new.liters, by: tx.user_id, at: tx.now }
    state.receive(edit tx, id, load)
    http.json_of(200, view_of(state, id, load))
  })
}

fn check_has_no_receipt(load: Load) {
  if load.receipt is not none {
    fail error.conflict("the plant has given its receipt for this load", code: "already_received")
  }
}
