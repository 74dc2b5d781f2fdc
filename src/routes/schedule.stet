// When each trap is due.
import json { Json }
import time { Date, days_between }
import /src/core/due { Due, DueState }
import /src/core/trial { StatusName }
import /src/core/units { Interval }
import /src/state { Name, State }

pub data ScheduleItem {
  trap: Text,
  name: Name,
  interval_days: Interval,
  exception: StatusName?,
  last_cleaned: Date?,
  due_on: Date?,
  state: DueState,
  days_overdue: Int,
  awaiting_receipt: Bool,
}

pub ScheduleItem is Json { writes_null = true }

// Whether the item's dates follow from just the trap's credible cleanings and its interval in
// force.
pub spec fn ScheduleItem.is_true(self, state: State, today: Date) -> Bool {
  @interval_days == state.days_allowed(@trap, today)
    and state.is_last_cleaned(@trap, @last_cleaned)
    and (@state == :current) == state.is_current(@trap, today)
    and (@state == :overdue) == state.is_overdue(@trap, today)
    and match (@last_cleaned, @due_on) {
      (some(last), some(due_on)) => days_between(last, due_on) == @interval_days
        and @days_overdue == max(days_between(due_on, today), 0)
      (none, none) => @days_overdue == 0
      else => false
    }
}

pub fn item_of(state: State, id: Str, today: Date) -> ScheduleItem {
  claim result.trap == id and result.is_true(state, today)

  found = state.due(id, today)
  ScheduleItem {
    trap: id,
    name: state.trap(id).name,
    interval_days: found.interval_days,
    exception: state.exceptions.get(id).map(exception => trial.name_of(exception.status_on(today))),
    last_cleaned: found.last_cleaned,
    due_on: found.date(),
    state: found.state(today),
    days_overdue: found.days_overdue(today),
    awaiting_receipt: state.awaits_receipt_after(id, found.last_cleaned),
  }
}
