// Requests for a longer interval, and the steps that decide them.
import error
import json { Json }
import server/http { Request, Response, SignedIn }
import server/saved_state { Tx }
import server/verbs { Verbs }
import /src/access
import /src/core/approval { ExceptionRequest, Refusal, Stage }
import /src/core/history { Entry }
import /src/core/units { Interval, Note }
import /src/state { database, State }
import ./paging { Listing, Wanted }

pub fn add_routes(edit router: http.Router<Text>) {
  router.read("GET /requests", list)
  router.read("GET /requests/:id", show)
  router.write("POST /traps/:id/requests", ask)
  router.write("POST /requests/:id/withdrawal", withdraw)
}

// With this, a restaurant can't fill the server by asking and withdrawing.
const max_requests_per_trap = 1_000

data RequestView { id: Text, trap: Text, stage: Stage, asked_days: Interval }
RequestView is Json { writes_null = true }

fn view_of(id: Str, case: ExceptionRequest) -> RequestView {
  RequestView { id, trap: case.trap, stage: case.stage(), asked_days: case.asked_days }
}

fn conflict(refusal: Refusal) -> error.Error {
  error.conflict("{refusal.message}", code: "{refusal}")
}

data Filter is http.Query { stage: Stage? }

fn list(
  caller: SignedIn<Text>,
  request: Request,
  wanted: Wanted,
  filter: Filter,
) -> Listing<RequestView> {
  database.read(request, state => {
    viewer = access.permit(state, caller.id, :see_cases)
    paging.listing(state.requests.all().page(wanted.from, wanted.limit, (id, case) => {
      if not viewer.may_see(state.trap(case.trap)) { return none }
      view = view_of(id, case)
      if filter.stage is none or filter.stage == view.stage { view } else { none }
    }))
  })
}

fn show(caller: SignedIn<Text>, request: Request, id: Str) -> RequestView {
  database.read(request, state => {
    view_of(id, access.permit(state, caller.id, :see_cases).request(state, id))
  })
}

data Proposal is Json { days: Interval, note: Note = "" }

fn ask(caller: SignedIn<Text>, request: Request, id: Str, asked: Proposal) -> Response {
  database.write(request, caller, (state, tx) => {
    trap = access.permit(state, tx.user_id, :ask).trap(state, id)
    if asked.days <= trap.standard_days {
      fail error.conflict("the trap's interval is already that long", code: "not_longer")
    }

    if state.requests.count_by(it => it.open, id) > 0 {
      fail error.conflict("the trap already has an open request", code: "already_open")
    }

    if state.requests.count_by(it => it.trap, id) >= max_requests_per_trap {
      fail error.conflict("the trap has had too many requests", code: "over_quota")
    }

    request_id = tx.new_id()
    case = ExceptionRequest { trap: id, asked_days: asked.days }
    state.requests.insert(request_id, case)
    state.record(edit tx, id, request_id, Entry {
      step: :requested,
      days: asked.days,
      note: asked.note,
    })

    http.json_of(201, view_of(request_id, case))
  })
}

data Remark is Json { note: Note = "" }

fn withdraw(caller: SignedIn<Text>, request: Request, id: Str, remark: Remark) -> Response {
  database.write(request, caller, (state, tx) => {
    var case = access.permit(state, tx.user_id, :ask).request(state, id)
    case.withdraw() catch e { fail conflict(e) }
    save(edit state, edit tx, id, case, Entry { step: :withdrawn, note: remark.note })
  })
}

fn save(
  edit state: State,
  edit tx: Tx,
  id: Str,
  case: ExceptionRequest,
  take entry: Entry,
) -> Response {
  state.requests.put(id, case)
  state.record(edit tx, case.trap, id, entry)
  http.json_of(200, view_of(id, case))
}
