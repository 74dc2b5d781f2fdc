// What has been done on a trap's requests and exceptions, by whom and when.
import json { Json }
import server/http { Request, SignedIn }
import server/verbs { Verbs }
import /src/access
import /src/core/history { Entry, Event, Step }
import /src/core/trial { Reason }
import /src/core/units { Interval, Note }
import /src/state { database, State }
import ./paging { Listing, Wanted }

pub fn add_routes(edit router: http.Router<Text>) { router.read("GET /traps/:id/history", list) }

data EventView is Json {
  at: Moment,
  by: Text,
  request: Text,
  step: Step,
  days: Interval?,
  blockages: List<Text>,
  reason: Reason?,
  note: Note,
}

fn view_of(event: Event) -> EventView {
  Entry { step, days, blockages, reason, note } = event.entry
  EventView {
    at: event.at,
    by: event.by,
    request: event.request,
    step,
    days,
    blockages,
    reason,
    note,
  }
}

fn list(caller: SignedIn<Text>, request: Request, id: Str, wanted: Wanted) -> Listing<EventView> {
  database.read(request, state => page_for(state, caller.id, id, wanted))
}

fn page_for(state: State, user_id: Str, id: Str, wanted: Wanted) -> Listing<EventView> {
  claim if succeeds { not access.is_hidden(state, user_id, id) }
  claim if succeeds {
    every item in result.items {
      any key: (Text, Text) {
        key.0 == id and state.history.row(key) is some(event) and item == view_of(event)
      }
    }
  }

  _ = access.permit(state, user_id, :see_cases).trap(state, id)
  paging.listing(
    state.history.all().under(id).page(wanted.from, wanted.limit, (_, event) => view_of(event))
  )
}
