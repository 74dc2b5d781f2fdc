// A granted exception, which begins as a trial that later measurements confirm or revoke.
//
// Its saved status may be out of date, and there are two ways to work out today's:
// - `status_by_time` looks only at the calendar and the notices. It's what a reply shows.
// - `judge` looks at the cleanings too. It's what a change saves.
//
// State has a method of each name, which fetches a trap's rows and calls the one here. Names that
// begin with `spec_` say the same things again, only for claims.
import time { Date, days_between }
import ./buildup { Evidence, Period }
import ./notice { Notice }
import ./units { Interval }

// A trial lasts this many of its intervals.
const trial_intervals = 3

// It's confirmed, and stays so, by this many periods, each at least this share of its interval.
const confirming_periods = 2
const confirming_percent = 80

pub type Reason = faster_buildup | over_limit | by_supervisor | untested | overdue
pub type Status = trial | confirmed | lapsed | revoked(Reason)

pub fn Status.is_in_force(self) -> Bool {
  claim result == (self is :trial | :confirmed)

  match self {
    :trial | :confirmed => true
    :lapsed | :revoked(_) => false
  }
}

pub fn Status.reason(self) -> Reason? {
  if self is :revoked(reason) { reason } else { none }
}

// A status without its reason.
pub type StatusName = trial | confirmed | lapsed | revoked

pub table name_of(status: Status) -> StatusName {
  :trial      => :trial
  :confirmed  => :confirmed
  :lapsed     => :lapsed
  :revoked(_) => :revoked
}

// `request` is the id of the request that was granted. Read `status` through `status_by_time`.
// `previous_days` is the interval that was in force just before. Earlier releases didn't save it.
pub data Exception {
  request: Text,
  days: Interval,
  granted_on: Date,
  status: Status = :trial,
  previous_days: Interval? = none,
}

// Returns the last day of the trial.
pub fn Exception.trial_ends(self) -> Date {
  @granted_on.plus_days(trial_intervals * @days)
    else panic("the clock is far short of the year 9999")
}

// Whether the notice was missed, and the exception was in force on the day after its last.
fn Exception.is_forfeited_by(self, notice: Notice, today: Date) -> Bool {
  answer_by = notice.answer_by()
  outlasts =
    @status == :confirmed or (@status == :trial and days_between(answer_by, @trial_ends()) > 0)
  notice.was_missed(today) and days_between(@granted_on, answer_by) >= 0 and outlasts
}

pub spec fn Exception.spec_is_forfeited_by(self, notice: Notice, today: Date) -> Bool {
  last_day = days_between(@granted_on, notice.served_on) + 30
  notice.was_missed(today)
    and 0 <= last_day < days_between(@granted_on, today)
    and (@status == :confirmed or (@status == :trial and last_day < 3 * @days))
}

// A missed notice revokes an exception, and a trial that runs out has lapsed, whether or not that's
// been saved yet. `notices` are all of the trap's.
pub fn Exception.status_by_time(self, notices: [Notice], today: Date) -> Status {
  spec is_forfeited = any notice in notices { @spec_is_forfeited_by(notice, today) }
  claim result
    == if is_forfeited {
      :revoked(:overdue)
    } else if @status == :trial and days_between(@granted_on, today) > 3 * @days {
      :lapsed
    } else {
      @status
    }

  if notices.any(notice => @is_forfeited_by(notice, today)) { return :revoked(:overdue) }
  if @status == :trial and days_between(@trial_ends(), today) > 0 { :lapsed } else { @status }
}

// Returns the first day without the exception, if time has ended it and that hasn't been saved.
pub fn Exception.first_day_without(self, notices: [Notice], today: Date) -> Date? {
  spec is_forfeited = any notice in notices { @spec_is_forfeited_by(notice, today) }
  claim (result is not none)
    == (is_forfeited or (@status == :trial and days_between(@granted_on, today) > 3 * @days))

  // It's the day after the last of the first such notice, or else of the trial.
  claim if result is some(day) {
    every notice in notices {
      if @spec_is_forfeited_by(notice, today) { days_between(notice.served_on, day) <= 31 }
    }
  }

  claim if result is some(day) {
    if is_forfeited {
      any notice in notices {
        @spec_is_forfeited_by(notice, today) and days_between(notice.served_on, day) == 31
      }
    } else {
      days_between(@granted_on, day) == 3 * @days + 1
    }
  }

  if @status_by_time(notices, today) == @status { return none }

  missed = notices.filter(notice => @is_forfeited_by(notice, today))
  first_missed = missed.min_by(notice => notice.served_on.day_number())
  last_day = first_missed?.answer_by() else @trial_ends()
  last_day.plus_days(1) else panic("the clock is far short of the year 9999")
}

// Returns the status that the trap's notices and then its evidence call for. `standard_days` stands
// in for a `previous_days` that wasn't saved.
pub fn Exception.judge(
  self,
  standard_days: Interval,
  evidence: Evidence,
  notices: [Notice],
  today: Date,
) -> Status {
  spec was = @status_by_time(notices, today)
  spec is_sound = evidence.is_safe_for(@days) and every period in evidence.periods {
    if days_between(@granted_on, period.to) > 0 { 4 * period.layers_mm <= evidence.depth_mm }
  }

  spec tests = evidence.periods.count(period => {
    days_between(@granted_on, period.to) > 0
      and (period.is_clear or @status == :confirmed)
      and 5 * period.days() >= 4 * @days
      and period.days() > (@previous_days else standard_days)
  })

  claim if not was.is_in_force() {
    result == was
  } else if not is_sound {
    result == :revoked(if evidence.is_safe_for(@days) { :over_limit } else { :faster_buildup })
  } else if tests >= 2 {
    result == :confirmed
  } else {
    result == if was == :confirmed { :revoked(:untested) } else { :trial }
  }

  // The measurements that won a trial can't also confirm it.
  claim if @status == :trial and result == :confirmed {
    any period in evidence.periods { days_between(@granted_on, period.to) > 0 }
  }

  // Keeping to the previous interval confirms nothing.
  claim if result == :confirmed {
    any period in evidence.periods { period.days() > (@previous_days else standard_days) }
  }

  status = @status_by_time(notices, today)
  if not status.is_in_force() { return status }
  if @days > evidence.days_to_limit() { return :revoked(:faster_buildup) }
  if evidence.periods.any(
    period => period.ends_after(@granted_on) and evidence.is_over_limit(period)
  ) {
    return :revoked(:over_limit)
  }

  previous_days = @previous_days else standard_days
  if evidence.periods.count(period => @is_tested_by(period, previous_days)) >= confirming_periods {
    :confirmed
  } else if status == :confirmed {
    :revoked(:untested)
  } else {
    status
  }
}

// A restaurant that keeps to its old schedule hasn't shown that the new one works. A doubtful
// cleaning can hold up a confirmation, but can't undo one.
fn Exception.is_tested_by(self, period: Period, previous_days: Interval) -> Bool {
  period.ends_after(@granted_on)
    and (period.is_clear or @status == :confirmed)
    and period.days() * 100 >= @days * confirming_percent
    and period.days() > previous_days
}
