// Blockages in the sewer, and the traps upstream of them.
import error
import json { Json }
import time { Date }
import server/http { Request, Response, SignedIn }
import server/verbs { Verbs }
import /src/access
import /src/core/sewer { Blockage, SegmentId }
import /src/core/units { Note, RecordDate }
import /src/state { database, State }
import ./paging { Listing, Wanted }
import ./segments
import ./traps { TrapView }

pub fn add_routes(edit router: http.Router<Text>) {
  router.read("GET /blockages", list)
  router.read("GET /blockages/:id", show)
  router.read("GET /blockages/:id/traps", list_upstream)
  router.write("POST /blockages", report)
}

data BlockageView is Json {
  id: Text,
  segment: SegmentId,
  date: Date,
  note: Note,
  reported_by: Text,
}

fn view_of(id: Str, blockage: Blockage) -> BlockageView {
  Blockage { segment, date, note, reported_by } = blockage
  BlockageView { id, segment, date, note, reported_by }
}

fn list(caller: SignedIn<Text>, request: Request, wanted: Wanted) -> Listing<BlockageView> {
  database.read(request, state => {
    _ = access.permit(state, caller.id, :see_sewer)
    paging.listing(
      state.blockages.all()
        .reversed()
        .page(wanted.from, wanted.limit, (id, blockage) => view_of(id, blockage))
    )
  })
}

fn show(caller: SignedIn<Text>, request: Request, id: Str) -> BlockageView {
  database.read(request, state => {
    _ = access.permit(state, caller.id, :see_sewer)
    view_of(id, error.found(state.blockages.get(id)))
  })
}

fn list_upstream(
  caller: SignedIn<Text>,
  request: Request,
  id: Str,
  wanted: Wanted,
) -> Listing<TrapView> {
  database.read(request, state => upstream_page(state, caller.id, id, wanted))
}

fn upstream_page(state: State, user_id: Str, id: Str, wanted: Wanted) -> Listing<TrapView> {
  claim if succeeds {
    state.roles.row(user_id) is some(:inspector | :engineer | :supervisor)
  }

  claim if succeeds {
    state.blockages.row(id) is some(blockage) and every item in result.items {
      state.traps.row(item.id) is some(trap)
        and if sewer.has_route(state.segments, trap.segment) {
          sewer.drains_through(state.segments, trap.segment, blockage.segment)
        }
    }
  }

  _ = access.permit(state, user_id, :see_sewer)
  upstream = sewer.catchment(state.segments, error.found(state.blockages.get(id)).segment)
  paging.listing(state.traps.all().page(wanted.from, wanted.limit, (trap_id, trap) => {
    if upstream.has(trap.segment) { traps.view_of(trap_id, trap) } else { none }
  }))
}

data NewBlockage is Json { segment: SegmentId, date: RecordDate, note: Note = "" }

fn report(caller: SignedIn<Text>, request: Request, new: NewBlockage) -> Response {
  database.write(request, caller, (state, tx) => {
    _ = access.permit(state, tx.user_id, :report_blockage)
    NewBlockage { segment, date, note } = new
    segments.check_on_map(state, "segment", segment)
    error.check(date <= time.date(tx.now), "the date is in the future", code: "future_date")

    id = tx.new_id()
    blockage = Blockage { segment, date, note, reported_by: tx.user_id }
    state.blockages.insert(id, blockage)
    http.json_of(201, view_of(id, blockage))
  })
}
