// When each trap is due.
import json { Json }
import time { Date, days_between }
import server/http { Request, SignedIn }
import server/verbs { Verbs }
import /src/access
import /src/core/due { DueState }
import /src/core/notice { NoticeStatus }
import /src/core/trial { StatusName }
import /src/core/units { Interval }
import /src/state { database, Name, State }
import ./paging { Listing, Wanted }

pub fn add_routes(edit router: http.Router<Text>) { router.read("GET /schedule", list) }

pub data ScheduleItem {
  trap: Text,
  name: Name,
  interval_days: Interval,
  exception: StatusName?,
  last_cleaned: Date?,
  due_on: Date?,
  state: DueState,
  days_overdue: Int,
  awaiting_receipt: Bool,
  notice: NoticeStatus?,
}

pub ScheduleItem is Json { writes_null = true }

// Whether the item's dates follow from just the trap's credible cleanings and its interval in
// force.
pub spec fn ScheduleItem.is_true(self, state: State, today: Date) -> Bool {
  @interval_days == state.days_allowed(@trap, today)
    and state.is_last_cleaned(@trap, @last_cleaned)
    and (@state == :current) == state.is_current(@trap, today)
    and (@state == :overdue) == state.is_overdue(@trap, today)
    and match (@last_cleaned, @due_on) {
      (some(last), some(due_on)) => days_between(last, due_on) == @interval_days
        and @days_overdue == max(days_between(due_on, today), 0)
      (none, none) => @days_overdue == 0
      else => false
    }
}

pub fn item_of(state: State, id: Str, today: Date) -> ScheduleItem {
  claim result.trap == id and result.is_true(state, today)

  found = state.due(id, today)
  ScheduleItem {
    trap: id,
    name: state.trap(id).name,
    interval_days: found.interval_days,
    exception: state.exceptions.get(id)
      .map(exception => trial.name_of(state.status_by_time(id, exception, today))),
    last_cleaned: found.last_cleaned,
    due_on: found.date(),
    state: found.state(today),
    days_overdue: found.days_overdue(today),
    awaiting_receipt: state.awaits_receipt_after(id, found.last_cleaned),
    notice: state.notices_on(id).last()?.status_on(today),
  }
}

// The schedule's order. The never cleaned come first, and ties go by id, as in the list of traps.
data Place { due_day: Int, trap: Text }
Place is Ordered

fn ScheduleItem.place(self) -> Place {
  due_day = if @due_on is some(date) { date.day_number() } else { Int.min_value() }
  Place { due_day, trap: @trap }
}

// A cursor holds the last item's place and not its position, so that a trap which is cleaned
// between two pages makes no other trap repeat or go missing.
fn Place.cursor(self) -> Text { "{@due_day}_{@trap}" }

// Returns none for anything but a cursor, which then gets the first page, as in the other lists.
fn place_of(cursor: Str) -> Place? {
  (day, trap) = cursor.cut('_')
  Place { due_day: try day.to_int(), trap: try trap }
}

data Filter is http.Query { state: DueState?, due_by: Date? }

fn Filter.keeps(self, item: ScheduleItem) -> Bool {
  is_later = @due_by is some(due_by) and item.due_on is some(due_on) and due_on > due_by
  not is_later and (@state is none or @state == item.state)
}

fn list(
  caller: SignedIn<Text>,
  request: Request,
  wanted: Wanted,
  filter: Filter,
) -> Listing<ScheduleItem> {
  today = time.date(Clock.now())
  database.read(request, state => page_for(state, caller.id, wanted, filter, today))
}

fn page_for(
  state: State,
  user_id: Str,
  wanted: Wanted,
  filter: Filter,
  today: Date,
) -> Listing<ScheduleItem> {
  claim if succeeds {
    every item in result.items {
      not access.is_hidden(state, user_id, item.trap) and item.is_true(state, today)
    }
  }

  viewer = access.permit(state, user_id, :see_cases)
  start = place_of(wanted.from)
  var items = List<ScheduleItem>()
  for (id, trap) in state.traps.all().to_list() {
    invariant every item in items {
      not access.is_hidden(state, user_id, item.trap) and item.is_true(state, today)
    }

    if not viewer.may_see(trap) { continue }
    item = item_of(state, id, today)
    is_sent = start is some(last) and item.place() <= last
    if filter.keeps(item) and not is_sent { items.push(item) }
  }

  items.sort_by(item => item.place())
  next: Text? = if items.size > wanted.limit {
    items[wanted.limit - 1].place().cursor()
  } else {
    none
  }

  items.truncate(wanted.limit)
  Listing { items, next }
}
