// What the words in the rules mean, in terms of the stored rows. These are only for claims. They
// call none of the code that they judge, apart from functions that have an exact claim of their
// own.
part of state

// Whether the trap was cleaned that day, and the plant confirmed the load.
pub spec fn State.is_credible(self, trap_id: Str, date: Date) -> Bool {
  @cleanings.row((trap_id, date)) is some(cleaning)
    and @loads.row(cleaning.load) is some(load)
    and load.standing() == :confirmed
}

pub spec fn State.layers_mm(self, trap_id: Str, date: Date) -> Int {
  cleaning = @cleanings.row((trap_id, date)) else return 0
  cleaning.grease_mm + cleaning.solids_mm
}

pub spec fn State.depth_mm(self, trap_id: Str) -> Int { @traps.row(trap_id)?.depth_mm else 0 }

// Whether the trap had a credible cleaning on `from`, and a later one on `to`.
pub spec fn State.is_measured(self, trap_id: Str, from: Date, to: Date) -> Bool {
  @is_credible(trap_id, from) and @is_credible(trap_id, to) and is_earlier(from, to)
}

// Whether a period runs from one of the trap's credible cleanings to the next, and is clear just if
// no cleaning at all was recorded inside it.
pub spec fn State.has_period(self, trap_id: Str, period: Period) -> Bool {
  @is_measured(trap_id, period.from, period.to)
    and period.layers_mm == @layers_mm(trap_id, period.to)
    and (every date: Date {
      if period.surrounds(date) { not @is_credible(trap_id, date) }
    })
    and period.is_clear == every date: Date {
      if period.surrounds(date) { @cleanings.row((trap_id, date)) is none }
    }
}

// Whether `evidence` has each of the trap's periods once, oldest first, and nothing else.
pub spec fn State.has_evidence(self, trap_id: Str, evidence: Evidence) -> Bool {
  evidence.depth_mm == @depth_mm(trap_id)
    and buildup.are_in_order(evidence.periods)
    and (every period in evidence.periods { @has_period(trap_id, period) })
    and every from: Date {
      every to: Date {
        if @is_measured(trap_id, from, to) {
          any period in evidence.periods { period.to == to }
        }
      }
    }
}

// Whether the layers stay within a quarter of the trap's depth for `days`, at the rate between any
// two of its credible cleanings. This doesn't depend on how the cleanings are cut into periods.
pub spec fn State.is_safe_for(self, trap_id: Str, days: Int) -> Bool {
  every from: Date {
    every to: Date {
      if @is_measured(trap_id, from, to) {
        4 * @layers_mm(trap_id, to) * days <= @depth_mm(trap_id) * time.days_between(from, to)
      }
    }
  }
}

// The exception's days if it's confirmed, or on a trial that hasn't run out. Otherwise it's the
// trap's standard interval.
pub spec fn State.days_allowed(self, trap_id: Str, today: Date) -> Int {
  if @exceptions.row(trap_id) is some(exception) {
    is_running = time.days_between(exception.granted_on, today) <= 3 * exception.days
    if exception.status == :confirmed or (exception.status == :trial and is_running) {
      return exception.days
    }
  }

  @traps.row(trap_id)?.standard_days else 0
}

// Whether `id` is a blockage of the last 365 days that the trap drains through.
pub spec fn State.is_affected_by(self, trap_id: Str, id: Text, today: Date) -> Bool {
  @traps.row(trap_id) is some(trap)
    and sewer.is_recent_below(@segments, @blockages, trap.segment, id, today)
}
