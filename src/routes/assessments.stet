// What the evidence says about one trap, and what has been decided about it.
import error
import json { Json }
import time { Date }
import server/http { Request, Response, SignedIn }
import server/verbs { Verbs }
import /src/access
import /src/core/buildup { Evidence, Period }
import /src/core/history { Entry, Event, Step }
import /src/core/trial { Exception, Reason, Status, StatusName }
import /src/core/units { Interval, Note }
import /src/state { database, State }
import ./paging { Listing, Wanted }
import ./schedule { ScheduleItem }

pub fn add_routes(edit router: http.Router<Text>) {
  router.read("GET /traps/:id/assessment", show)
  router.read("GET /traps/:id/history", list_history)
  router.write("POST /traps/:id/revocation", revoke)
}

type Rate = Decimal(3)

data PeriodView is Json {
  from: Date,
  to: Date,
  days: Int,
  layers_mm: Int,
  mm_per_day: Rate,
  is_clear: Bool,
}

// The rate is rounded for reading only.
fn view_of(period: Period) -> PeriodView {
  Period { from, to, layers_mm, is_clear } = period
  days = period.days()
  mm_per_day = Rate.from_ratio(layers_mm, days, :half_up) else panic("a period has at least a day")
  PeriodView { from, to, days, layers_mm, mm_per_day, is_clear }
}

data ExceptionView is Json {
  request: Text,
  days: Interval,
  status: StatusName,
  reason: Reason?,
  granted_on: Date,
  trial_ends: Date,
}

// `status` is today's, which may not have been saved yet.
fn exception_view(exception: Exception, status: Status) -> ExceptionView {
  Exception { request, days, granted_on, .. } = exception
  ExceptionView {
    request,
    days,
    status: trial.name_of(status),
    reason: status.reason(),
    granted_on,
    trial_ends: exception.trial_ends(),
  }
}

data Assessment {
  interval_days: Interval,
  exception: ExceptionView?,
  supportable_days: Int?,
  periods: List<PeriodView>,
  doubtful_cleanings: List<Date>,
  recent_blockages: List<Text>,
  schedule: ScheduleItem,
}

Assessment is Json { writes_null = true }

fn show(caller: SignedIn<Text>, request: Request, id: Str) -> Assessment {
  today = time.date(Clock.now())
  database.read(request, state => assess(state, caller.id, id, today))
}

fn assess(state: State, user_id: Str, id: Str, today: Date) -> Assessment {
  claim if succeeds { not access.is_hidden(state, user_id, id) }
  claim if succeeds { result.interval_days == state.days_allowed(id, today) }
  claim if succeeds {
    result.schedule.trap == id and result.schedule.is_true(state, today)
  }

  claim if succeeds and result.supportable_days is some(longest) {
    every days in 0..=units.max_interval { state.is_safe_for(id, days) == (days <= longest) }
  }

  claim if succeeds {
    any found: Evidence {
      state.has_evidence(id, found)
        and (result.supportable_days is not none) == found.is_enough(today)
    }
  }

  claim if succeeds {
    every date: Date {
      result.doubtful_cleanings.has(date)
        == (state.is_recorded(id, date) and not state.is_credible(id, date))
    }
  }

  claim if succeeds {
    every blockage: Text {
      result.recent_blockages.has(blockage) == state.is_affected_by(id, blockage, today)
    }
  }

  _ = access.permit(state, user_id, :see_cases).trap(state, id)
  evidence = state.evidence(id)
  Assessment {
    interval_days: state.interval(id, today),
    exception: state.exceptions.get(id)
      .map(exception => exception_view(exception, state.status_by_time(id, exception, today))),
    supportable_days: evidence.supportable_days(today),
    periods: evidence.periods.map(view_of),
    doubtful_cleanings: state.cleanings_of(id)
      .filter(cleaning => not cleaning.is_credible)
      .map(cleaning => cleaning.date),
    recent_blockages: state.blockages_below(id, today),
    schedule: schedule.item_of(state, id, today),
  }
}

data EventView is Json {
  at: Moment,
  by: Text,
  request: Text,
  step: Step,
  days: Interval?,
  blockages: List<Text>,
  reason: Reason?,
  note: Note,
}

fn event_view(event: Event) -> EventView {
  Entry { step, days, blockages, reason, note } = event.entry
  EventView {
    at: event.at,
    by: event.by,
    request: event.request,
    step,
    days,
    blockages,
    reason,
    note,
  }
}

fn list_history(
  caller: SignedIn<Text>,
  request: Request,
  id: Str,
  wanted: Wanted,
) -> Listing<EventView> {
  database.read(request, state => history_page(state, caller.id, id, wanted))
}

fn history_page(state: State, user_id: Str, id: Str, wanted: Wanted) -> Listing<EventView> {
  claim if succeeds { not access.is_hidden(state, user_id, id) }
  claim if succeeds {
    every item in result.items {
      any key: (Text, Text) {
        key.0 == id and state.history.row(key) is some(event) and item == event_view(event)
      }
    }
  }

  _ = access.permit(state, user_id, :see_cases).trap(state, id)
  paging.listing(
    state.history.all().under(id).page(wanted.from, wanted.limit, (_, event) => event_view(event))
  )
}

data Revocation is Json { note: Note = "" }

// For what measurements don't show, such as a new blockage downstream.
fn revoke(caller: SignedIn<Text>, request: Request, id: Str, revocation: Revocation) -> Response {
  database.write(request, caller, (state, tx) => {
    _ = access.permit(state, tx.user_id, :decide).trap(state, id)
    if state.exceptions.get(id) is some(exception)
        and state.status_by_time(id, exception, time.date(tx.now)).is_in_force() {
      state.revoke(edit tx, id, exception, revocation.note)
      return http.empty(204)
    }

    fail error.conflict("the trap has no exception in force", code: "no_exception")
  })
}
