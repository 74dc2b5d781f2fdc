// Steps that the proofs about the stored data need.
part of state

// Two cleanings with others between them show a slower rate than the last period does.
proof fn periods_decide_safety(state: State, trap_id: Str, evidence: Evidence, days: Int) {
  require state.has_evidence(trap_id, evidence)
  claim evidence.is_safe_for(days) == state.is_safe_for(trap_id, days)

  if evidence.is_safe_for(days) {
    prove every from: Date {
      every to: Date {
        if state.is_measured(trap_id, from, to) {
          4 * state.layers_mm(trap_id, to) * days <= evidence.depth_mm * time.days_between(from, to)
        }
      }
    } by {
      if evidence.periods.first_where(each => each.to == to) is some(period) {
        prove state.has_period(trap_id, period)
        prove not period.surrounds(from)
        prove period.days() <= time.days_between(from, to)
        prove evidence.depth_mm * period.days() <= evidence.depth_mm * time.days_between(from, to)
      }
    }
  }
}

proof fn periods_decide_overflow(state: State, trap_id: Str, evidence: Evidence, date: Date) {
  require state.has_evidence(trap_id, evidence)
  claim state.overflowed_after(trap_id, date) == any period in evidence.periods {
    is_earlier(date, period.to) and 4 * period.layers_mm > evidence.depth_mm
  }
}

// Only one period ends on a day, so the evidence has them all.
proof fn evidence_has_period(state: State, trap_id: Str, evidence: Evidence, period: Period) {
  require state.has_evidence(trap_id, evidence), state.has_period(trap_id, period)
  claim evidence.periods.has(period)

  if evidence.periods.first_where(each => each.to == period.to) is some(found) {
    prove state.has_period(trap_id, found)
    prove not found.surrounds(period.from) and not period.surrounds(found.from)
    time.epoch_day_round_trip(found.from)
    time.epoch_day_round_trip(period.from)
    prove found.from == period.from
  }
}

proof fn count_two(periods: [Period], exception: Exception) {
  claim (periods.count(period => is_test_of(exception, period)) >= 2)
    == any later in 0..periods.size {
      any at in 0..later {
        is_test_of(exception, periods[at]) and is_test_of(exception, periods[later])
      }
    }
}

proof fn periods_decide_tests(
  state: State,
  trap_id: Str,
  evidence: Evidence,
  exception: Exception,
) {
  require state.has_evidence(trap_id, evidence)
  claim state.is_tested_twice(trap_id, exception)
    == (evidence.periods.count(period => is_test_of(exception, period)) >= 2)

  count_two(evidence.periods, exception)
  prove every period: Period {
    if state.has_period(trap_id, period) { evidence.periods.has(period) }
  } by {
    evidence_has_period(state, trap_id, evidence, period)
  }
}
