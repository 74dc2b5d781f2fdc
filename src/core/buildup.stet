// How fast a trap fills, and so how long it may go between cleanings.
//
// A cleaning empties the trap, so the layers that one finds have built up since the one before.
// A rate is kept as millimeters over days, and is never rounded.
import time { Date, days_between }
import ./units { DepthMm, max_interval }

// Grease and solids together may fill this much of a trap's depth.
const limit_percent = 25

// It takes this many clear periods within the limit to support any interval, each begun at most
// this long ago.
const min_clear_periods = 2
const max_age_days = 730

pub type TotalMm = Int where 0 <= it <= 40_000

// A cleaning, or one hauler's record of it. A record is credible if the plant confirmed its load.
pub data Visit { date: Date, layers_mm: TotalMm, is_credible: Bool }

// The time from one credible visit to the next, and the layers found at its end.
//
// It's clear if no doubtful cleaning was recorded inside it. Otherwise the trap may have been
// emptied partway, and be filling faster than the period shows. Such a period still limits the
// interval, so that nobody can erase a bad reading by recording a cleaning just before it, but it
// doesn't count in the restaurant's favor.
pub data Period { from: Date, to: Date, layers_mm: TotalMm, is_clear: Bool }
  where days_between(from, to) > 0

pub fn Period.days(self) -> Int { days_between(@from, @to) }

pub fn Period.ends_after(self, date: Date) -> Bool { days_between(date, @to) > 0 }

pub spec fn is_earlier(first: Date, second: Date) -> Bool { days_between(first, second) > 0 }

// Whether a date is strictly inside the period.
pub spec fn Period.surrounds(self, date: Date) -> Bool {
  is_earlier(@from, date) and is_earlier(date, @to)
}

// So no two are on the same day.
pub spec fn are_oldest_first(visits: [Visit]) -> Bool {
  every later in 0..visits.size {
    every at in 0..later { is_earlier(visits[at].date, visits[later].date) }
  }
}

// Oldest first, but several may share a day.
pub spec fn are_by_date(records: [Visit]) -> Bool {
  every later in 0..records.size {
    every at in 0..later { not is_earlier(records[later].date, records[at].date) }
  }
}

// A trap's records of one day are one cleaning, which goes by the deepest credible reading.
pub fn visits_of(records: [Visit]) -> List<Visit> {
  proved require are_by_date(records)

  claim are_oldest_first(result)
  claim every visit in result { records.has(visit) }
  claim every record in records {
    any visit in result { visit.covers(record) }
  }

  var visits = List<Visit>()
  for done, record in records {
    invariant every visit in visits { records[..done].has(visit) }

    if visits.last() is some(last) and last.date == record.date {
      if record.is_credible and (not last.is_credible or record.layers_mm > last.layers_mm) {
        visits[visits.size - 1] = record
      }
    } else {
      visits.push(record)
    }
  }

  visits
}

// Whether the visit is of the record's day, and neither hides nor lowers a credible reading.
pub spec fn Visit.covers(self, record: Visit) -> Bool {
  @date == record.date and if record.is_credible { @is_credible and @layers_mm >= record.layers_mm }
}

// `visits` are one trap's.
pub fn periods_of(visits: [Visit]) -> List<Period> {
  proved require are_oldest_first(visits)

  // Each credible visit but the first ends one period, and no other visit starts or ends any.
  claim are_between(result, visits.filter(visit => visit.is_credible))
  claim every period in result { is_period_of(period, visits) }
  claim leave_none_out(result, visits)
  claim are_in_order(result)

  var periods = List<Period>(), start: Date? = none, is_clear = true
  for at, visit in visits {
    invariant are_between(periods, visits[..at].filter(each => each.is_credible))
    invariant start == visits[..at].filter(each => each.is_credible).last()?.date
    invariant every period in periods { is_period_of(period, visits) }
    invariant if start is some(from) {
      any i in 0..at { visits[i].is_credible and visits[i].date == from }
    }

    invariant every i in 0..at {
      if visits[i].is_credible { start is some(from) and not is_earlier(from, visits[i].date) }
    }

    invariant if start is some(from) {
      is_clear == every i in 0..at { not is_earlier(from, visits[i].date) }
    }

    invariant every period in periods { start is some(from) and not is_earlier(from, period.to) }

    if visit.is_credible {
      if start is some(from) {
        periods.push(Period { from, to: visit.date, layers_mm: visit.layers_mm, is_clear })
      }

      start = visit.date
    }

    is_clear = visit.is_credible
  }

  periods
}

spec fn are_between(periods: [Period], visits: [Visit]) -> Bool {
  periods.size == max(visits.size - 1, 0) and every i in 0..periods.size {
    periods[i].from == visits[i].date
      and periods[i].to == visits[i + 1].date
      and periods[i].layers_mm == visits[i + 1].layers_mm
  }
}

// Whether a period runs from one credible visit to the next, and is clear just if no visit at all
// is inside it.
pub spec fn is_period_of(period: Period, visits: [Visit]) -> Bool {
  (any first in visits { first.is_credible and first.date == period.from })
    and (any last in visits {
      last.is_credible and last.date == period.to and last.layers_mm == period.layers_mm
    })
    and (every visit in visits {
      if period.surrounds(visit.date) { not visit.is_credible }
    })
    and period.is_clear == every visit in visits { not period.surrounds(visit.date) }
}

// Whether each credible visit that comes after another ends a period.
pub spec fn leave_none_out(periods: [Period], visits: [Visit]) -> Bool {
  every first in visits {
    every last in visits {
      if first.is_credible and last.is_credible and is_earlier(first.date, last.date) {
        any period in periods { period.to == last.date }
      }
    }
  }
}

// So none is counted twice.
pub spec fn are_in_order(periods: [Period]) -> Bool {
  every later in 0..periods.size {
    every at in 0..later { is_earlier(periods[at].to, periods[later].to) }
  }
}

// What's credibly known about one trap.
pub data Evidence { depth_mm: DepthMm, periods: List<Period> }

// Whether the layers stay within a quarter of the depth for `days`, at every credible rate.
pub spec fn Evidence.is_safe_for(self, days: Int) -> Bool {
  every period in @periods {
    4 * period.layers_mm * days <= @depth_mm * days_between(period.from, period.to)
  }
}

pub fn Evidence.is_over_limit(self, period: Period) -> Bool {
  period.layers_mm * 100 > @depth_mm * limit_percent
}

// Returns the whole days that the trap needs to reach the limit at its fastest rate, or
// `max_interval` if it needs longer.
pub fn Evidence.days_to_limit(self) -> Int {
  claim 0 <= result <= max_interval and @is_safe_for(result)
  claim every days in 0..=max_interval { @is_safe_for(days) == (days <= result) }

  var shortest = max_interval
  for period in @periods {
    if period.layers_mm == 0 { continue }
    shortest = min(shortest, @depth_mm * limit_percent * period.days() / (100 * period.layers_mm))
  }

  shortest
}

// Whether two clear periods began in the last 730 days, and left the trap at most a quarter full.
pub spec fn Evidence.is_enough(self, today: Date) -> Bool {
  @periods.count(period => {
    period.is_clear
      and days_between(period.from, today) <= 730
      and 4 * period.layers_mm <= @depth_mm
  }) >= 2
}

// Returns the longest interval that may be granted, or none if there's too little recent evidence.
// Periods that are older, or that ended over the limit, still limit it.
pub fn Evidence.supportable_days(self, today: Date) -> Int? {
  claim (result is not none) == @is_enough(today)
  claim if result is some(days) { days == @days_to_limit() }

  // A trap that was found over the limit after so many days is never left that long again.
  claim if result is some(days) {
    every period in @periods {
      if 4 * period.layers_mm > @depth_mm { days < period.days() }
    }
  }

  if @periods.count(period => @is_support(period, today)) < min_clear_periods { return none }
  @days_to_limit()
}

// A trap that was found over the limit may have been overflowing, so its rate could be any faster.
fn Evidence.is_support(self, period: Period, today: Date) -> Bool {
  period.is_clear
    and days_between(period.from, today) <= max_age_days
    and not @is_over_limit(period)
}
