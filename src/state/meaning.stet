// What the words in the rules mean, in terms of the stored rows. These are only for claims. They
// call none of the code that they judge, apart from functions that have an exact claim of their
// own.
part of state

pub spec fn State.is_recorded(self, trap_id: Str, date: Date) -> Bool {
  any id: Text { @records.row((trap_id, date, id)) is not none }
}

// Whether one of the hauler's loads, whatever its standing, has a record of the trap for that day
// with other grease or other solids.
pub spec fn State.has_other_layers(
  self,
  hauler: Str,
  trap_id: Str,
  date: Date,
  grease_mm: Int,
  solids_mm: Int,
) -> Bool {
  any id: Text {
    @records.row((trap_id, date, id)) is some(record)
      and @loads.row(record.load)?.hauler == hauler
      and (record.grease_mm != grease_mm or record.solids_mm != solids_mm)
  }
}

// The grease and solids in one record, if it's there and the plant confirmed its load.
pub spec fn State.reading(self, trap_id: Str, date: Date, id: Str) -> Int? {
  record = try @records.row((trap_id, date, id))
  load = try @loads.row(record.load)
  if load.standing() == :confirmed { record.grease_mm + record.solids_mm } else { none }
}

// Whether `record` shows the row with this id, and is credible just if that has a reading.
spec fn State.has_record(self, trap_id: Str, id: Str, record: DatedRecord) -> Bool {
  @records.row((trap_id, record.date, id)) is not none
    and @reading(trap_id, record.date, id)
      == if record.is_credible { record.layers_mm } else { none }
}

pub spec fn State.is_credible(self, trap_id: Str, date: Date) -> Bool {
  any id: Text { @reading(trap_id, date, id) is not none }
}

// Whether `layers_mm` is the greatest of that day's readings.
pub spec fn State.has_layers(self, trap_id: Str, date: Date, layers_mm: Int) -> Bool {
  (any id: Text { @reading(trap_id, date, id) == layers_mm }) and every id: Text {
    if @reading(trap_id, date, id) is some(found) { found <= layers_mm }
  }
}

pub spec fn State.depth_mm(self, trap_id: Str) -> Int { @traps.row(trap_id)?.depth_mm else 0 }

// Whether the trap had a credible cleaning on `from`, and a later one on `to`.
pub spec fn State.is_measured(self, trap_id: Str, from: Date, to: Date) -> Bool {
  @is_credible(trap_id, from) and @is_credible(trap_id, to) and is_earlier(from, to)
}

// Whether a period runs from one of the trap's credible cleanings to the next, and is clear just if
// no cleaning at all was recorded inside it.
pub spec fn State.has_period(self, trap_id: Str, period: Period) -> Bool {
  @is_measured(trap_id, period.from, period.to)
    and @has_layers(trap_id, period.to, period.layers_mm)
    and (every date: Date {
      if period.surrounds(date) { not @is_credible(trap_id, date) }
    })
    and period.is_clear == every date: Date {
      if period.surrounds(date) { not @is_recorded(trap_id, date) }
    }
}

// Whether `evidence` has each of the trap's periods once, oldest first, and nothing else.
pub spec fn State.has_evidence(self, trap_id: Str, evidence: Evidence) -> Bool {
  evidence.depth_mm == @depth_mm(trap_id)
    and buildup.are_in_order(evidence.periods)
    and (every period in evidence.periods { @has_period(trap_id, period) })
    and every from: Date {
      every to: Date {
        if @is_measured(trap_id, from, to) {
          any period in evidence.periods { period.to == to }
        }
      }
    }
}

// Whether the layers stay within a quarter of the trap's depth for `days`, at the rate between any
// two of its credible cleanings, by every hauler's reading. This doesn't depend on how a day's
// records are merged, or how the cleanings are cut into periods.
pub spec fn State.is_safe_for(self, trap_id: Str, days: Int) -> Bool {
  every from: Date {
    every to: Date {
      every id: Text {
        if @is_measured(trap_id, from, to) and @reading(trap_id, to, id) is some(layers_mm) {
          4 * layers_mm * days <= @depth_mm(trap_id) * time.days_between(from, to)
        }
      }
    }
  }
}

pub spec fn is_canceled_in_time(notice: Notice) -> Bool {
  notice.cancellation is some(canceled) and time.days_between(notice.served_on, canceled.on) <= 30
}

// Whether a notice that was served on that day was neither answered nor canceled in its 30 days.
pub spec fn State.has_missed(self, trap_id: Str, served_on: Date, today: Date) -> Bool {
  time.days_between(served_on, today) > 30 and any id: Text {
    @notices.row((trap_id, id)) is some(notice)
      and notice.served_on == served_on
      and not notice.is_answered
      and not is_canceled_in_time(notice)
  }
}

// Whether the exception was granted by the last day of a missed notice, and would still have been
// in force on the next.
pub spec fn State.spec_is_forfeited(self, trap_id: Str, exception: Exception, today: Date) -> Bool {
  any served_on: Date {
    last_day = time.days_between(exception.granted_on, served_on) + 30
    @has_missed(trap_id, served_on, today)
      and last_day >= 0
      and (exception.status == :confirmed
        or (exception.status == :trial and last_day < 3 * exception.days))
  }
}

// The saved status, unless time has ended the exception since.
pub spec fn State.spec_status_by_time(
  self,
  trap_id: Str,
  exception: Exception,
  today: Date,
) -> Status {
  if @spec_is_forfeited(trap_id, exception, today) { return :revoked(:overdue) }
  if has_run_out(exception, today) { :lapsed } else { exception.status }
}

// Whether `day` is the first on which time had ended the exception.
pub spec fn State.spec_is_first_day_without(
  self,
  trap_id: Str,
  exception: Exception,
  day: Date,
) -> Bool {
  not @spec_status_by_time(trap_id, exception, day).is_in_force() and every earlier: Date {
    if is_earlier(earlier, day) {
      @spec_status_by_time(trap_id, exception, earlier).is_in_force()
    }
  }
}

// The exception's days if it's confirmed or on trial today. Otherwise it's the trap's standard
// interval. An id that isn't a trap's is allowed no days, though the code never asks about one.
pub spec fn State.days_allowed(self, trap_id: Str, today: Date) -> Int {
  if @exceptions.row(trap_id) is some(exception)
      and @spec_status_by_time(trap_id, exception, today) is :trial | :confirmed {
    return exception.days
  }

  @traps.row(trap_id)?.standard_days else 0
}

// Whether `last` is the day of the trap's latest credible cleaning, or is none and there's been
// none.
pub spec fn State.is_last_cleaned(self, trap_id: Str, last: Date?) -> Bool {
  (if last is some(found) { @is_credible(trap_id, found) }) and every date: Date {
    if @is_credible(trap_id, date) { last is some(found) and not is_earlier(found, date) }
  }
}

// Whether the trap has had a credible cleaning within the interval in force.
pub spec fn State.is_current(self, trap_id: Str, today: Date) -> Bool {
  any date: Date {
    @is_credible(trap_id, date) and time.days_between(date, today) <= @days_allowed(trap_id, today)
  }
}

pub spec fn State.is_overdue(self, trap_id: Str, today: Date) -> Bool {
  (any date: Date { @is_credible(trap_id, date) }) and not @is_current(trap_id, today)
}

// Whether `id` is a blockage of the last 365 days that the trap drains through.
pub spec fn State.is_affected_by(self, trap_id: Str, id: Text, today: Date) -> Bool {
  @traps.row(trap_id) is some(trap)
    and sewer.is_recent_below(@segments, @blockages, trap.segment, id, today)
}

// Whether a period that ended after `date` left the trap more than a quarter full.
pub spec fn State.overflowed_after(self, trap_id: Str, date: Date) -> Bool {
  any from: Date {
    any to: Date {
      @is_measured(trap_id, from, to) and is_earlier(date, to) and any id: Text {
        @reading(trap_id, to, id) is some(layers_mm) and 4 * layers_mm > @depth_mm(trap_id)
      }
    }
  }
}

// A proof starts from any rows at all, even an exception whose trap isn't registered yet. Such a
// trap counts as having the longest standard interval, and above as having no depth, so that
// registering it can't make the exception untested or unsafe.
pub spec fn State.standard_days(self, trap_id: Str) -> Int {
  @traps.row(trap_id)?.standard_days else units.max_interval
}

// The interval that was in force just before the grant, or the standard one if that wasn't saved.
pub spec fn State.previous_days(self, trap_id: Str, exception: Exception) -> Int {
  if exception.previous_days is some(days) { days } else { @standard_days(trap_id) }
}

// Whether a period ends after the day of the grant, is at least 80% of the interval, and is longer
// than the previous one. Until the exception is confirmed, it also has to be clear.
pub spec fn is_test_of(exception: Exception, previous_days: Int, period: Period) -> Bool {
  is_earlier(exception.granted_on, period.to)
    and (period.is_clear or exception.status == :confirmed)
    and 5 * period.days() >= 4 * exception.days
    and period.days() > previous_days
}

pub spec fn State.is_tested_twice(self, trap_id: Str, exception: Exception) -> Bool {
  any first: Period {
    any second: Period {
      @has_period(trap_id, first)
        and @has_period(trap_id, second)
        and is_earlier(first.to, second.to)
        and is_test_of(exception, @previous_days(trap_id, exception), first)
        and is_test_of(exception, @previous_days(trap_id, exception), second)
    }
  }
}

pub spec fn has_run_out(exception: Exception, today: Date) -> Bool {
  exception.status == :trial and time.days_between(exception.granted_on, today) > 3 * exception.days
}

// The status that time, and then the trap's cleanings, call for.
pub spec fn State.spec_judgment(self, trap_id: Str, exception: Exception, today: Date) -> Status {
  if not exception.status.is_in_force() { return exception.status }
  if @spec_is_forfeited(trap_id, exception, today) { return :revoked(:overdue) }
  if has_run_out(exception, today) {
    :lapsed
  } else {
    @spec_status_by_cleanings(trap_id, exception)
  }
}

// The status that the cleanings call for, of an exception that time hasn't ended.
spec fn State.spec_status_by_cleanings(self, trap_id: Str, exception: Exception) -> Status {
  if not @is_safe_for(trap_id, exception.days) { return :revoked(:faster_buildup) }
  if @overflowed_after(trap_id, exception.granted_on) { return :revoked(:over_limit) }
  if @is_tested_twice(trap_id, exception) { return :confirmed }
  if exception.status == :confirmed { :revoked(:untested) } else { :trial }
}

// Whether the trap's exception, if it has one in force, is within the days to the limit.
pub spec fn State.has_safe_exception(self, trap_id: Str) -> Bool {
  exception = @exceptions.row(trap_id) else return true
  not exception.status.is_in_force() or @is_safe_for(trap_id, exception.days)
}

pub spec fn State.has_only_safe_exceptions(self) -> Bool {
  every trap_id: Text { @has_safe_exception(trap_id) }
}

// Whether a credible cleaning on `to` came after the day of the grant, and after every earlier one
// by at least 80% of the interval, and by more than the previous interval. This doesn't depend on
// periods, or on doubtful records.
pub spec fn State.ends_long_wait(self, trap_id: Str, exception: Exception, to: Date) -> Bool {
  is_earlier(exception.granted_on, to)
    and (any from: Date { @is_measured(trap_id, from, to) })
    and every from: Date {
      if @is_measured(trap_id, from, to) {
        5 * time.days_between(from, to) >= 4 * exception.days
          and time.days_between(from, to) > @previous_days(trap_id, exception)
      }
    }
}

// Whether the trap's exception, if it has one that's confirmed, was really tried twice.
pub spec fn State.has_tried_exception(self, trap_id: Str) -> Bool {
  exception = @exceptions.row(trap_id) else return true
  exception.status != :confirmed or any first: Date {
    any second: Date {
      is_earlier(first, second)
        and @ends_long_wait(trap_id, exception, first)
        and @ends_long_wait(trap_id, exception, second)
    }
  }
}

pub spec fn State.has_only_tried_exceptions(self) -> Bool {
  every trap_id: Text { @has_tried_exception(trap_id) }
}

// Whether each reading in `was` is still there, and the same.
pub spec fn State.keeps_readings_of(self, was: State) -> Bool {
  every key: RecordKey {
    if was.reading(key.0, key.1, key.2) is some(found) { @reading(key.0, key.1, key.2) == found }
  }
}

// The day on which the notice was served, if it went on to be missed.
spec fn State.miss(self, key: (Text, Text), today: Date) -> Date? {
  notice = try @notices.row(key)
  if notice.was_missed(today) { notice.served_on } else { none }
}

// Whether the same notices were missed in the two, though they may have been canceled since.
pub spec fn State.has_same_misses(self, was: State, today: Date) -> Bool {
  every key: (Text, Text) { @miss(key, today) == was.miss(key, today) }
}

// Whether nothing is due for the trap's exception that hasn't been saved.
pub spec fn State.is_judged(self, trap_id: Str, today: Date) -> Bool {
  exception = @exceptions.row(trap_id) else return true
  exception.status == @spec_judgment(trap_id, exception, today)
}

// Whether that's so of each trap that the load had in `was`.
pub spec fn State.is_all_judged(self, was: State, load_id: Str, today: Date) -> Bool {
  every key: RecordKey {
    if was.records.row(key)?.load == load_id { @is_judged(key.0, today) }
  }
}

pub spec fn State.has_same_measurements(self, other: State) -> Bool {
  identical(@traps, other.traps)
    and identical(@loads, other.loads)
    and identical(@records, other.records)
}

pub spec fn State.liters_on(self, load_id: Str) -> Int {
  @records.sum(record => if record.load == load_id { record.liters } else { 0 })
}

// Whether the volume that each receipt is compared with is the total of that load's records.
pub spec fn State.has_true_volumes(self) -> Bool {
  every id: Text { @liters_on(id) == (@loads.row(id)?.declared_liters else 0) }
}

// Whether the notice is open, though its trap is current.
pub spec fn State.is_answerable(self, key: (Text, Text), today: Date) -> Bool {
  @notices.row(key)?.status_on(today) == :open and @is_current(key.0, today)
}

// Whether no trap on the load has such a notice.
pub spec fn State.is_all_answered(self, load_id: Str, today: Date) -> Bool {
  every key: RecordKey {
    every id: Text {
      if @records.row(key)?.load == load_id { not @is_answerable((key.0, id), today) }
    }
  }
}
