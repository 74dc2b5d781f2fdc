// The traps that inspectors register.
import error
import json { Json }
import server/http { Request, Response, SignedIn }
import server/verbs { Verbs }
import /src/access
import /src/core/sewer { SegmentId }
import /src/core/units { DepthMm, Interval }
import /src/state { database, Name, State, Trap }
import ./paging { Listing, Wanted }
import ./segments

pub fn add_routes(edit router: http.Router<Text>) {
  router.read("GET /traps", list)
  router.read("GET /traps/:id", show)
  router.write("POST /traps", register)
  router.write("PUT /traps/:id/segment", reconnect)
}

pub data TrapView is Json {
  id: Text,
  restaurant: Text,
  name: Name,
  segment: SegmentId,
  depth_mm: DepthMm,
  standard_days: Interval,
}

pub fn view_of(id: Str, trap: Trap) -> TrapView {
  Trap { restaurant, name, segment, depth_mm, standard_days } = trap
  TrapView { id, restaurant, name, segment, depth_mm, standard_days }
}

fn list(caller: SignedIn<Text>, request: Request, wanted: Wanted) -> Listing<TrapView> {
  database.read(request, state => page_for(state, caller.id, wanted))
}

fn page_for(state: State, user_id: Str, wanted: Wanted) -> Listing<TrapView> {
  claim if succeeds {
    every item in result.items {
      not access.is_hidden(state, user_id, item.id)
        and state.traps.row(item.id) is some(trap)
        and item == view_of(item.id, trap)
    }
  }

  viewer = access.permit(state, user_id, :find_traps)
  paging.listing(state.traps.all().page(wanted.from, wanted.limit, (id, trap) => {
    if viewer.may_see(trap) { view_of(id, trap) } else { none }
  }))
}

fn show(caller: SignedIn<Text>, request: Request, id: Str) -> TrapView {
  database.read(request, state => look_up(state, caller.id, id))
}

fn look_up(state: State, user_id: Str, id: Str) -> TrapView {
  claim if succeeds {
    not access.is_hidden(state, user_id, id)
      and state.traps.row(id) is some(trap)
      and result == view_of(id, trap)
  }

  view_of(id, access.permit(state, user_id, :find_traps).trap(state, id))
}

data NewTrap is Json {
  restaurant: Text,
  name: Name,
  segment: SegmentId,
  depth_mm: DepthMm,
  standard_days: Interval,
}

fn register(caller: SignedIn<Text>, request: Request, new: NewTrap) -> Response {
  database.write(request, caller, (state, tx) => {
    _ = access.permit(state, tx.user_id, :register_trap)
    NewTrap { restaurant, name, segment, depth_mm, standard_days } = new
    if state.roles.get(restaurant) != :restaurant {
      fail error.with_field(error.bad_request("isn't a restaurant's account"), "restaurant")
    }

    segments.check_on_map(state, "segment", segment)

    id = tx.new_id()
    trap = Trap { restaurant, name, segment, depth_mm, standard_days }
    state.traps.insert(id, trap)
    http.json_of(201, view_of(id, trap))
  })
}

data Outlet is Json { segment: SegmentId }

fn reconnect(caller: SignedIn<Text>, request: Request, id: Str, outlet: Outlet) -> Response {
  database.write(request, caller, (state, tx) => {
    var trap = access.permit(state, tx.user_id, :map_sewer).trap(state, id)
    segments.check_on_map(state, "segment", outlet.segment)
    trap.segment = outlet.segment
    state.traps.put(id, trap)
    http.json_of(200, view_of(id, trap))
  })
}
