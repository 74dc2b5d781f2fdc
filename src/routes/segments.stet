// The map of the sewer, which engineers keep.
import error
import json { Json }
import server/http { Request, Response, SignedIn }
import server/verbs { Verbs }
import /src/access
import /src/core/sewer { Segment, SegmentId }
import /src/state { database, State }
import ./paging { Listing, Wanted }

pub fn add_routes(edit router: http.Router<Text>) {
  router.read("GET /segments", list)
  router.write("PUT /segments/:id", put)
}

data SegmentView { id: Text, drains_to: SegmentId? }
SegmentView is Json { writes_null = true }

fn list(caller: SignedIn<Text>, request: Request, wanted: Wanted) -> Listing<SegmentView> {
  database.read(request, state => {
    _ = access.permit(state, caller.id, :see_sewer)
    paging.listing(state.segments.all().page(wanted.from, wanted.limit, (id, segment) => {
      SegmentView { id, drains_to: segment.drains_to }
    }))
  })
}

// The field may be null but not missing, so that nobody cuts a segment off by leaving it out.
data Link is Json { drains_to: SegmentId?? }

fn put(caller: SignedIn<Text>, request: Request, id: SegmentId, link: Link) -> Response {
  database.write(request, caller, (state, tx) => {
    _ = access.permit(state, tx.user_id, :map_sewer)
    drains_to = error.check_field("drains_to", link.drains_to, "is needed")
    if drains_to is some(below) { check_on_map(state, "drains_to", below) }

    status: u16 = if state.segments.has(id) { 200 } else { 201 }
    state.segments.put(id, Segment { drains_to })
    if sewer.route(state.segments, id) is none {
      fail error.conflict("the segment would drain into itself", code: "circle")
    }

    http.json_of(status, SegmentView { id, drains_to })
  })
}

pub fn check_on_map(state: State, field: Str, id: Str) {
  _ = error.check_field(field, state.segments.get(id), "isn't on the map")
}
