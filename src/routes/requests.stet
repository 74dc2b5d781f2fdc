// Requests for a longer interval, and the steps that decide them.
import error
import json { Json }
import time { Date }
import server/http { Request, Response, SignedIn }
import server/saved_state { Tx }
import server/verbs { Verbs }
import /src/access
import /src/core/approval { ExceptionRequest, Refusal, Stage }
import /src/core/history { Entry }
import /src/core/units { Interval, Note }
import /src/state { database, same_endings, same_status_is_due, State }
import ./paging { Listing, Wanted }
import ./remark { Remark }

pub fn add_routes(edit router: http.Router<Text>) {
  router.read("GET /requests", list)
  router.read("GET /requests/:id", show)
  router.write("POST /traps/:id/requests", ask)
  router.write("POST /requests/:id/withdrawal", withdraw)
  router.write("POST /requests/:id/recommendation", recommend)
  router.write("POST /requests/:id/review", review)
  router.write("POST /requests/:id/denial", deny)
  router.write("POST /requests/:id/grant", grant)
}

// With this, a restaurant can't fill the server by asking and withdrawing.
const max_requests_per_trap = 1_000

data RequestView {
  id: Text,
  trap: Text,
  stage: Stage,
  asked_days: Interval,
  recommended_days: Interval?,
  unreviewed_blockages: List<Text>,
}

RequestView is Json { writes_null = true }

fn view_of(state: State, id: Str, case: ExceptionRequest, today: Date) -> RequestView {
  claim result.id == id and result.trap == case.trap

  // A request waits on just the recent blockages that its trap drains through.
  claim every blockage: Text {
    result.unreviewed_blockages.has(blockage)
      == (case.outcome == :open
        and state.is_affected_by(case.trap, blockage, today)
        and not case.cleared.has(blockage))
  }

  claim if result.stage == :awaiting_engineer { result.unreviewed_blockages.size > 0 }

  blockages = if case.outcome == :open {
    state.blockages_below(case.trap, today)
  } else {
    List<Text>()
  }

  RequestView {
    id,
    trap: case.trap,
    stage: case.stage(blockages),
    asked_days: case.asked_days,
    recommended_days: case.recommended_days,
    unreviewed_blockages: case.unreviewed(blockages),
  }
}

fn conflict(refusal: Refusal) -> error.Error {
  error.conflict("{refusal.message}", code: "{refusal}")
}

data Filter is http.Query { stage: Stage? }

fn list(
  caller: SignedIn<Text>,
  request: Request,
  wanted: Wanted,
  filter: Filter,
) -> Listing<RequestView> {
  today = time.date(Clock.now())
  database.read(request, state => page_for(state, caller.id, wanted, filter, today))
}

fn page_for(
  state: State,
  user_id: Str,
  wanted: Wanted,
  filter: Filter,
  today: Date,
) -> Listing<RequestView> {
  claim if succeeds {
    every item in result.items {
      state.requests.row(item.id)?.trap == item.trap
        and not access.is_hidden(state, user_id, item.trap)
    }
  }

  viewer = access.permit(state, user_id, :see_cases)
  paging.listing(state.requests.all().page(wanted.from, wanted.limit, (id, case) => {
    list_item(state, viewer, filter, id, case, today)
  }))
}

fn list_item(
  state: State,
  viewer: access.Viewer,
  filter: Filter,
  id: Str,
  case: ExceptionRequest,
  today: Date,
) -> RequestView? {
  if not viewer.may_see(state.trap(case.trap)) { return none }
  view = view_of(state, id, case, today)
  if filter.stage is none or filter.stage == view.stage { view } else { none }
}

fn show(caller: SignedIn<Text>, request: Request, id: Str) -> RequestView {
  today = time.date(Clock.now())
  database.read(request, state => look_up(state, caller.id, id, today))
}

fn look_up(state: State, user_id: Str, id: Str, today: Date) -> RequestView {
  claim if succeeds {
    state.requests.row(id)?.trap == result.trap
      and not access.is_hidden(state, user_id, result.trap)
  }

  view_of(state, id, access.permit(state, user_id, :see_cases).request(state, id), today)
}

data Proposal is Json { days: Interval, note: Note = "" }

fn ask(caller: SignedIn<Text>, request: Request, id: Str, asked: Proposal) -> Response {
  database.write(request, caller, (state, tx) => {
    _ = access.permit(state, tx.user_id, :ask).trap(state, id)
    today = time.date(tx.now)
    spec before = state

    // This puts a lapse or a missed notice's revocation in the history before a grant can replace
    // it.
    state.judge_exception(edit tx, id)
    if state.exceptions.get(id)?.status == :trial {
      fail error.conflict("the trap is still on trial", code: "on_trial")
    }

    approval.check_longer(asked.days, state.interval(id, today)) catch e { fail conflict(e) }
    if state.requests.count_by(it => it.open, id) > 0 {
      fail error.conflict("the trap already has an open request", code: "already_open")
    }

    if state.requests.count_by(it => it.trap, id) >= max_requests_per_trap {
      fail error.conflict("the trap has had too many requests", code: "over_quota")
    }

    spec judged = state
    request_id = tx.new_id()
    case = ExceptionRequest { trap: id, asked_days: asked.days }
    state.requests.insert(request_id, case)
    state.add_step(edit tx, id, request_id, Entry {
      step: :requested,
      days: asked.days,
      note: asked.note,
    })

    proof same_status_is_due(judged, state, today)

    // The request doesn't move the day of an ending that was saved above.
    proof same_endings(judged, state, today)
    prove every key: (Text, Text) {
      if before.history.row(key) is none and state.history.row(key) is some(event) {
        state.is_signed(before, tx, key.0, event)
      }
    }

    http.json_of(201, view_of(state, request_id, case, today))
  })
}

fn withdraw(caller: SignedIn<Text>, request: Request, id: Str, remark: Remark) -> Response {
  database.write(request, caller, (state, tx) => {
    var case = access.permit(state, tx.user_id, :ask).request(state, id)
    case.withdraw() catch e { fail conflict(e) }
    save(edit state, edit tx, id, case, Entry { step: :withdrawn, note: remark.note })
  })
}

fn recommend(caller: SignedIn<Text>, request: Request, id: Str, proposal: Proposal) -> Response {
  database.write(request, caller, (state, tx) => {
    var case = access.permit(state, tx.user_id, :recommend).request(state, id)
    today = time.date(tx.now)
    current_days = state.interval(case.trap, today)
    case.recommend(proposal.days, current_days, state.evidence(case.trap), today) catch e {
      fail conflict(e)
    }

    save(edit state, edit tx, id, case, Entry {
      step: :recommended,
      days: proposal.days,
      note: proposal.note,
    })
  })
}

data Review is Json { blockages: List<Text>, note: Note = "" }

fn review(caller: SignedIn<Text>, request: Request, id: Str, given: Review) -> Response {
  reviewed = Set.of(given.blockages).keys()
  database.write(request, caller, (state, tx) => {
    var case = access.permit(state, tx.user_id, :review).request(state, id)
    case.clear(reviewed, state.blockages_below(case.trap, time.date(tx.now))) catch e {
      fail conflict(e)
    }

    save(edit state, edit tx, id, case, Entry {
      step: :cleared,
      blockages: reviewed,
      note: given.note,
    })
  })
}

fn deny(caller: SignedIn<Text>, request: Request, id: Str, remark: Remark) -> Response {
  database.write(request, caller, (state, tx) => {
    viewer = access.permit(state, tx.user_id, :deny)
    var case = viewer.request(state, id)
    stage = case.stage(state.blockages_below(case.trap, time.date(tx.now)))
    case.deny() catch e { fail conflict(e) }
    viewer.check_may_deny(stage)
    save(edit state, edit tx, id, case, Entry { step: :denied, note: remark.note })
  })
}

fn grant(caller: SignedIn<Text>, request: Request, id: Str, proposal: Proposal) -> Response {
  database.write(request, caller, (state, tx) => {
    var case = access.permit(state, tx.user_id, :decide).request(state, id)
    facts = state.facts(case.trap, time.date(tx.now))
    exception = case.grant(id, proposal.days, facts) catch e { fail conflict(e) }
    state.exceptions.put(case.trap, exception)
    save(edit state, edit tx, id, case, Entry {
      step: :granted,
      days: proposal.days,
      note: proposal.note,
    })
  })
}

fn save(
  edit state: State,
  edit tx: Tx,
  id: Str,
  case: ExceptionRequest,
  take entry: Entry,
) -> Response {
  state.requests.put(id, case)
  state.add_step(edit tx, case.trap, id, entry)
  http.json_of(200, view_of(state, id, case, time.date(tx.now)))
}
