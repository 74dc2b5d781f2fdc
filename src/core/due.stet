// When a trap's next cleaning is due.
import time { Date, days_between }
import ./units { Interval }

pub type DueState = current | overdue | never_cleaned

// The day of a trap's latest credible cleaning, and the interval that's in force.
pub data Due { last_cleaned: Date?, interval_days: Interval }

// Returns the last day on which the trap is current.
pub fn Due.date(self) -> Date? {
  claim (result is none) == (@last_cleaned is none)
  claim if @last_cleaned is some(last) and result is some(due_on) {
    days_between(last, due_on) == @interval_days
  }

  last = try @last_cleaned
  last.plus_days(@interval_days) else panic("the clock is far short of the year 9999")
}

pub fn Due.days_overdue(self, today: Date) -> Int {
  claim result
    == if @last_cleaned is some(last) {
      max(days_between(last, today) - @interval_days, 0)
    } else {
      0
    }

  due_on = @date() else return 0
  max(days_between(due_on, today), 0)
}

pub fn Due.state(self, today: Date) -> DueState {
  claim (result == :never_cleaned) == (@last_cleaned is none)
  claim (result == :current)
    == (@last_cleaned is some(last) and days_between(last, today) <= @interval_days)

  if @last_cleaned is none { return :never_cleaned }
  if @days_overdue(today) > 0 { :overdue } else { :current }
}
