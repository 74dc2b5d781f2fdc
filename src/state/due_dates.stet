// A trap's interval in force, and when its next cleaning is due.
part of state

// Returns the most days that a trap may go between cleanings.
pub fn State.interval(self, trap_id: Str, today: Date) -> Interval {
  claim result == @days_allowed(trap_id, today)

  if @exceptions.get(trap_id) is some(exception)
      and @status_by_time(trap_id, exception, today).is_in_force() {
    return exception.days
  }

  @trap(trap_id).standard_days
}

// Returns the day of a trap's latest credible cleaning. It reads no further back, since the
// schedule asks this of every trap.
fn State.last_cleaned(self, trap_id: Str) -> Date? {
  claim @is_last_cleaned(trap_id, result)

  for row in @records.all().under(trap_id).reversed() {
    invariant every date: Date {
      every id: Text {
        if @reading(trap_id, date, id) is not none {
          _rest.rows_left().get((trap_id, date, id)) is not none
        }
      }
    }

    (_, date, id) = row.key()
    if @load_of(row.value()).standing() == :confirmed {
      prove @reading(trap_id, date, id) is not none
      prove every other: Date {
        if @is_credible(trap_id, other) { not is_earlier(date, other) }
      } by {
        time.epoch_day_is_monotonic(date, other)
      }

      return date
    }
  }

  none
}

pub fn State.due(self, trap_id: Str, today: Date) -> Due {
  claim @is_last_cleaned(trap_id, result.last_cleaned)
  claim result.interval_days == @days_allowed(trap_id, today)

  Due { last_cleaned: @last_cleaned(trap_id), interval_days: @interval(trap_id, today) }
}

pub fn State.due_state(self, trap_id: Str, today: Date) -> DueState {
  claim (result == :current) == @is_current(trap_id, today)
  claim (result == :overdue) == @is_overdue(trap_id, today)

  @due(trap_id, today).state(today)
}

// Whether a load with no receipt has a record of the trap after `date`, or with none, at all.
pub fn State.awaits_receipt_after(self, trap_id: Str, date: Date?) -> Bool {
  for row in @records.all().under(trap_id).reversed() {
    if date is some(last) and row.key().1 <= last { break }
    if @load_of(row.value()).standing() == :awaiting_receipt { return true }
  }

  false
}
