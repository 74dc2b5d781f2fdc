// A granted exception, which begins as a trial.
import time { Date, days_between }
import ./units { Interval }

// A trial lasts this many of its intervals.
const trial_intervals = 3

pub type Status = trial | lapsed

pub fn Status.is_in_force(self) -> Bool { self == :trial }

// `request` is the id of the request that was granted. Read `status` through `status_on`.
pub data Exception { request: Text, days: Interval, granted_on: Date, status: Status = :trial }

// Returns the last day of the trial.
pub fn Exception.trial_ends(self) -> Date {
  @granted_on.plus_days(trial_intervals * @days)
    else panic("the clock is far short of the year 9999")
}

// A trial that runs out has lapsed, whether or not that's been saved yet.
pub fn Exception.status_on(self, today: Date) -> Status {
  claim result
    == if @status == :trial and days_between(@granted_on, today) > 3 * @days {
      :lapsed
    } else {
      @status
    }

  if @status == :trial and days_between(@trial_ends(), today) > 0 { :lapsed } else { @status }
}
