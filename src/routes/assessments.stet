// What the evidence says about one trap, and where its exception stands.
import json { Json }
import time { Date }
import server/http { Request, SignedIn }
import server/verbs { Verbs }
import /src/access
import /src/core/buildup { Evidence, Period }
import /src/core/trial { Exception, Reason, Status, StatusName }
import /src/core/units { Interval }
import /src/state { database, State }
import ./schedule { ScheduleItem }

pub fn add_routes(edit router: http.Router<Text>) { router.read("GET /traps/:id/assessment", show) }

type Rate = Decimal(3)

data PeriodView is Json {
  from: Date,
  to: Date,
  days: Int,
  layers_mm: Int,
  mm_per_day: Rate,
  is_clear: Bool,
}

// The rate is rounded for reading only.
fn view_of(period: Period) -> PeriodView {
  Period { from, to, layers_mm, is_clear } = period
  days = period.days()
  mm_per_day = Rate.from_ratio(layers_mm, days, :half_up) else panic("a period has at least a day")
  PeriodView { from, to, days, layers_mm, mm_per_day, is_clear }
}

data ExceptionView is Json {
  request: Text,
  days: Interval,
  status: StatusName,
  reason: Reason?,
  granted_on: Date,
  trial_ends: Date,
}

// `status` is today's, which may not have been saved yet.
fn exception_view(exception: Exception, status: Status) -> ExceptionView {
  Exception { request, days, granted_on, .. } = exception
  ExceptionView {
    request,
    days,
    status: trial.name_of(status),
    reason: status.reason(),
    granted_on,
    trial_ends: exception.trial_ends(),
  }
}

data Assessment {
  interval_days: Interval,
  exception: ExceptionView?,
  supportable_days: Int?,
  periods: List<PeriodView>,
  doubtful_cleanings: List<Date>,
  recent_blockages: List<Text>,
  schedule: ScheduleItem,
}

Assessment is Json { writes_null = true }

fn show(caller: SignedIn<Text>, request: Request, id: Str) -> Assessment {
  today = time.date(Clock.now())
  database.read(request, state => assess(state, caller.id, id, today))
}

fn assess(state: State, user_id: Str, id: Str, today: Date) -> Assessment {
  claim if succeeds { not access.is_hidden(state, user_id, id) }
  claim if succeeds { result.interval_days == state.days_allowed(id, today) }
  claim if succeeds {
    result.schedule.trap == id and result.schedule.is_true(state, today)
  }

  claim if succeeds and result.supportable_days is some(longest) {
    every days in 0..=units.max_interval { state.is_safe_for(id, days) == (days <= longest) }
  }

  claim if succeeds {
    any found: Evidence {
      state.has_evidence(id, found)
        and (result.supportable_days is not none) == found.is_enough(today)
    }
  }

  claim if succeeds {
    every date: Date {
      result.doubtful_cleanings.has(date)
        == (state.is_recorded(id, date) and not state.is_credible(id, date))
    }
  }

  claim if succeeds {
    every blockage: Text {
      result.recent_blockages.has(blockage) == state.is_affected_by(id, blockage, today)
    }
  }

  _ = access.permit(state, user_id, :see_cases).trap(state, id)
  evidence = state.evidence(id)
  Assessment {
    interval_days: state.interval(id, today),
    exception: state.exceptions.get(id)
      .map(exception => exception_view(exception, state.status_by_time(id, exception, today))),
    supportable_days: evidence.supportable_days(today),
    periods: evidence.periods.map(view_of),
    doubtful_cleanings: state.cleanings_of(id)
      .filter(cleaning => not cleaning.is_credible)
      .map(cleaning => cleaning.date),
    recent_blockages: state.blockages_below(id, today),
    schedule: schedule.item_of(state, id, today),
  }
}
