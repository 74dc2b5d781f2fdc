// How fast a trap fills, and so how long it may go between cleanings.
//
// A cleaning empties the trap, so the layers that one finds have built up since the one before.
// A rate is kept as millimeters over days, and is never rounded.
import time { Date, days_between }
import ./units { DepthMm, max_interval }

// Grease and solids together may fill this much of a trap's depth.
const limit_percent = 25

// It takes this many clear periods within the limit to support any interval, each begun at most
// this long ago.
const min_clear_periods = 2
const max_age_days = 730

pub type TotalMm = Int where 0 <= it <= 40_000

// What the evidence needs of one load's record. It's credible if the plant confirmed that load.
pub data DatedRecord { date: Date, layers_mm: TotalMm, is_credible: Bool }

// All of a trap's records of one day, taken together. It's credible if any of them is.
pub data Cleaning { date: Date, layers_mm: TotalMm, is_credible: Bool }

// The time from one credible cleaning to the next, and the layers found at its end.
//
// It's clear if no doubtful cleaning was recorded inside it. Otherwise the trap may have been
// emptied partway, and be filling faster than the period shows. Such a period still limits the
// interval, so that nobody can erase a bad reading by recording a cleaning just before it, but it
// doesn't count in the restaurant's favor.
pub data Period { from: Date, to: Date, layers_mm: TotalMm, is_clear: Bool }
  where days_between(from, to) > 0

pub fn Period.days(self) -> Int { days_between(@from, @to) }

pub fn Period.ends_after(self, date: Date) -> Bool { days_between(date, @to) > 0 }

pub spec fn is_earlier(first: Date, second: Date) -> Bool { days_between(first, second) > 0 }

// Whether a date is strictly inside the period.
pub spec fn Period.surrounds(self, date: Date) -> Bool {
  is_earlier(@from, date) and is_earlier(date, @to)
}

// So no two are on the same day.
pub spec fn are_oldest_first(cleanings: [Cleaning]) -> Bool {
  every later in 0..cleanings.size {
    every at in 0..later { is_earlier(cleanings[at].date, cleanings[later].date) }
  }
}

// Oldest first, but several may share a day.
pub spec fn are_by_date(records: [DatedRecord]) -> Bool {
  every later in 0..records.size {
    every at in 0..later { not is_earlier(records[later].date, records[at].date) }
  }
}

// A trap's records of one day are one cleaning, which goes by the deepest credible reading.
pub fn cleanings_of(records: [DatedRecord]) -> List<Cleaning> {
  proved require are_by_date(records)

  claim are_oldest_first(result)
  claim every cleaning in result {
    any record in records { cleaning.goes_by(record) }
  }

  claim every record in records {
    any cleaning in result { cleaning.covers(record) }
  }

  var cleanings = List<Cleaning>()
  for done, record in records {
    invariant every cleaning in cleanings {
      any at in 0..done { cleaning.goes_by(records[at]) }
    }

    DatedRecord { date, layers_mm, is_credible } = record
    if cleanings.last() is some(last) and last.date == date {
      if is_credible and (not last.is_credible or layers_mm > last.layers_mm) {
        cleanings[cleanings.size - 1] = Cleaning { date, layers_mm, is_credible }
      }
    } else {
      cleanings.push(Cleaning { date, layers_mm, is_credible })
    }
  }

  cleanings
}

pub spec fn Cleaning.goes_by(self, record: DatedRecord) -> Bool {
  @date == record.date and @layers_mm == record.layers_mm and @is_credible == record.is_credible
}

// Whether the cleaning is of the record's day, and neither hides nor lowers a credible reading.
pub spec fn Cleaning.covers(self, record: DatedRecord) -> Bool {
  @date == record.date and if record.is_credible { @is_credible and @layers_mm >= record.layers_mm }
}

// `cleanings` are one trap's.
pub fn periods_of(cleanings: [Cleaning]) -> List<Period> {
  proved require are_oldest_first(cleanings)

  // Each credible cleaning but the first ends one period, and no other cleaning starts or ends any.
  claim are_between(result, cleanings.filter(cleaning => cleaning.is_credible))
  claim every period in result { is_period_of(period, cleanings) }
  claim leave_none_out(result, cleanings)
  claim are_in_order(result)

  var periods = List<Period>(), start: Date? = none, is_clear = true
  for at, cleaning in cleanings {
    invariant are_between(periods, cleanings[..at].filter(each => each.is_credible))
    invariant start == cleanings[..at].filter(each => each.is_credible).last()?.date
    invariant every period in periods { is_period_of(period, cleanings) }
    invariant if start is some(from) {
      any i in 0..at { cleanings[i].is_credible and cleanings[i].date == from }
    }

    invariant every i in 0..at {
      if cleanings[i].is_credible {
        start is some(from) and not is_earlier(from, cleanings[i].date)
      }
    }

    invariant if start is some(from) {
      is_clear == every i in 0..at { not is_earlier(from, cleanings[i].date) }
    }

    invariant every period in periods { start is some(from) and not is_earlier(from, period.to) }

    if cleaning.is_credible {
      if start is some(from) {
        periods.push(Period { from, to: cleaning.date, layers_mm: cleaning.layers_mm, is_clear })
      }

      start = cleaning.date
    }

    is_clear = cleaning.is_credible
  }

  periods
}

spec fn are_between(periods: [Period], cleanings: [Cleaning]) -> Bool {
  periods.size == max(cleanings.size - 1, 0) and every i in 0..periods.size {
    periods[i].from == cleanings[i].date
      and periods[i].to == cleanings[i + 1].date
      and periods[i].layers_mm == cleanings[i + 1].layers_mm
  }
}

// Whether a period runs from one credible cleaning to the next, and is clear just if no cleaning at
// all is inside it.
pub spec fn is_period_of(period: Period, cleanings: [Cleaning]) -> Bool {
  (any first in cleanings { first.is_credible and first.date == period.from })
    and (any last in cleanings {
      last.is_credible and last.date == period.to and last.layers_mm == period.layers_mm
    })
    and (every cleaning in cleanings {
      if period.surrounds(cleaning.date) { not cleaning.is_credible }
    })
    and period.is_clear == every cleaning in cleanings { not period.surrounds(cleaning.date) }
}

// Whether each credible cleaning that comes after another ends a period.
pub spec fn leave_none_out(periods: [Period], cleanings: [Cleaning]) -> Bool {
  every first in cleanings {
    every last in cleanings {
      if first.is_credible and last.is_credible and is_earlier(first.date, last.date) {
        any period in periods { period.to == last.date }
      }
    }
  }
}

// So none is counted twice.
pub spec fn are_in_order(periods: [Period]) -> Bool {
  every later in 0..periods.size {
    every at in 0..later { is_earlier(periods[at].to, periods[later].to) }
  }
}

// What's credibly known about one trap.
pub data Evidence { depth_mm: DepthMm, periods: List<Period> }

// Whether the layers stay within a quarter of the depth for `days`, at every credible rate.
pub spec fn Evidence.is_safe_for(self, days: Int) -> Bool {
  every period in @periods {
    4 * period.layers_mm * days <= @depth_mm * days_between(period.from, period.to)
  }
}

pub fn Evidence.is_over_limit(self, period: Period) -> Bool {
  period.layers_mm * 100 > @depth_mm * limit_percent
}

// Returns the whole days that the trap needs to reach the limit at its fastest rate, or
// `max_interval` if it needs longer.
pub fn Evidence.days_to_limit(self) -> Int {
  claim 0 <= result <= max_interval and @is_safe_for(result)
  claim every days in 0..=max_interval { @is_safe_for(days) == (days <= result) }

  var shortest = max_interval
  for period in @periods {
    if period.layers_mm == 0 { continue }
    shortest = min(shortest, @depth_mm * limit_percent * period.days() / (100 * period.layers_mm))
  }

  shortest
}

// Whether two clear periods began in the last 730 days, and left the trap at most a quarter full.
pub spec fn Evidence.is_enough(self, today: Date) -> Bool {
  @periods.count(period => {
    period.is_clear
      and days_between(period.from, today) <= 730
      and 4 * period.layers_mm <= @depth_mm
  }) >= 2
}

// Returns the longest interval that may be granted, or none if there's too little recent evidence.
// Periods that are older, or that ended over the limit, still limit it.
pub fn Evidence.supportable_days(self, today: Date) -> Int? {
  claim (result is not none) == @is_enough(today)
  claim if result is some(days) { days == @days_to_limit() }

  // A trap that was found over the limit after so many days is never left that long again.
  claim if result is some(days) {
    every period in @periods {
      if 4 * period.layers_mm > @depth_mm { days < period.days() }
    }
  }

  if @periods.count(period => @is_support(period, today)) < min_clear_periods { return none }
  @days_to_limit()
}

// A trap that was found over the limit may have been overflowing, so its rate could be any faster.
fn Evidence.is_support(self, period: Period, today: Date) -> Bool {
  period.is_clear
    and days_between(period.from, today) <= max_age_days
    and not @is_over_limit(period)
}
