// Steps that the proofs about the stored data need.
part of state

// Two cleanings with others between them show a slower rate than the last period does.
proof fn periods_decide_safety(state: State, trap_id: Str, evidence: Evidence, days: Int) {
  require state.has_evidence(trap_id, evidence)
  claim evidence.is_safe_for(days) == state.is_safe_for(trap_id, days)

  if evidence.is_safe_for(days) {
    prove every from: Date {
      every to: Date {
        every id: Text {
          if state.is_measured(trap_id, from, to) and state.reading(trap_id, to, id) is some(mm) {
            4 * mm * days <= evidence.depth_mm * time.days_between(from, to)
          }
        }
      }
    } by {
      if evidence.periods.first_where(each => each.to == to) is some(period) {
        prove state.has_period(trap_id, period)

        // No credible cleaning is inside a period, so it can't have started before `from`.
        prove not period.surrounds(from)
        prove period.days() <= time.days_between(from, to)
        prove evidence.depth_mm * period.days() <= evidence.depth_mm * time.days_between(from, to)
      }
    }
  }
}

proof fn periods_decide_overflow(state: State, trap_id: Str, evidence: Evidence, date: Date) {
  require state.has_evidence(trap_id, evidence)
  claim state.overflowed_after(trap_id, date) == any period in evidence.periods {
    is_earlier(date, period.to) and 4 * period.layers_mm > evidence.depth_mm
  }
}

// Only one period ends on a day, so the evidence has them all.
proof fn evidence_has_period(state: State, trap_id: Str, evidence: Evidence, period: Period) {
  require state.has_evidence(trap_id, evidence), state.has_period(trap_id, period)
  claim evidence.periods.has(period)

  if evidence.periods.first_where(each => each.to == period.to) is some(found) {
    prove state.has_period(trap_id, found)
    prove not found.surrounds(period.from) and not period.surrounds(found.from)
    prove found.from == period.from
  }
}

proof fn count_two(periods: [Period], exception: Exception, previous_days: Int) {
  claim (periods.count(period => is_test_of(exception, previous_days, period)) >= 2)
    == any later in 0..periods.size {
      any at in 0..later {
        is_test_of(exception, previous_days, periods[at])
          and is_test_of(exception, previous_days, periods[later])
      }
    }
}

proof fn periods_decide_tests(
  state: State,
  trap_id: Str,
  evidence: Evidence,
  exception: Exception,
) {
  require state.has_evidence(trap_id, evidence)

  spec previous_days = state.previous_days(trap_id, exception)
  claim state.is_tested_twice(trap_id, exception)
    == (evidence.periods.count(period => is_test_of(exception, previous_days, period)) >= 2)

  count_two(evidence.periods, exception, previous_days)
  prove every period: Period {
    if state.has_period(trap_id, period) { evidence.periods.has(period) }
  } by {
    evidence_has_period(state, trap_id, evidence, period)
  }
}

proof fn notices_decide_status(state: State, trap_id: Str, exception: Exception, today: Date) {
  claim if state.notices_on(trap_id) returns notices {
    if exception.status_by_time(notices, today) returns status {
      status == state.spec_status_by_time(trap_id, exception, today)
    }
  }
}

proof fn tests_carry_over(was: State, now: State, trap_id: Str, exception: Exception) {
  require now.has_same_measurements(was)
  claim if was.is_tested_twice(trap_id, exception) { now.is_tested_twice(trap_id, exception) }

  prove every first: Period {
    every second: Period {
      if was.has_period(trap_id, first)
          and was.has_period(trap_id, second)
          and is_earlier(first.to, second.to)
          and is_test_of(exception, was.previous_days(trap_id, exception), first)
          and is_test_of(exception, was.previous_days(trap_id, exception), second) {
        now.is_tested_twice(trap_id, exception)
      }
    }
  } by {
    prove now.has_period(trap_id, first)
    prove now.has_period(trap_id, second)
  }
}

proof fn only_measurements_matter(was: State, now: State) {
  require now.has_same_measurements(was)
  claim every trap_id: Text {
    every exception: Exception {
      now.spec_status_by_cleanings(trap_id, exception)
        == was.spec_status_by_cleanings(trap_id, exception)
    }
  } by {
    tests_carry_over(was, now, trap_id, exception)
    tests_carry_over(now, was, trap_id, exception)
    prove now.overflowed_after(trap_id, exception.granted_on)
      == was.overflowed_after(trap_id, exception.granted_on)
    prove now.is_safe_for(trap_id, exception.days) == was.is_safe_for(trap_id, exception.days)
  }
}

proof fn only_misses_matter(was: State, now: State, today: Date) {
  require now.has_same_misses(was, today)
  claim every trap_id: Text {
    every exception: Exception {
      now.spec_is_forfeited(trap_id, exception, today)
        == was.spec_is_forfeited(trap_id, exception, today)
    }
  } by {
    prove every served_on: Date {
      now.has_missed(trap_id, served_on, today) == was.has_missed(trap_id, served_on, today)
    }
  }
}

// The day on which an exception ended depends only on the notices that have been missed.
pub proof fn same_endings(was: State, now: State, today: Date) {
  require now.has_same_misses(was, today)
  claim every trap_id: Text {
    every exception: Exception {
      every day: Date {
        if was.spec_is_first_day_without(trap_id, exception, day) and not is_earlier(today, day) {
          now.spec_is_first_day_without(trap_id, exception, day)
        }
      }
    }
  } by {
    prove every on: Date {
      if not is_earlier(today, on) {
        now.spec_is_forfeited(trap_id, exception, on)
          == was.spec_is_forfeited(trap_id, exception, on)
      }
    } by {
      only_misses_matter(was, now, on)
    }
  }
}

// What's due for an exception doesn't depend on the other exceptions, on the history, or on a
// notice that hasn't been missed.
pub proof fn same_status_is_due(was: State, now: State, today: Date) {
  require now.has_same_measurements(was), now.has_same_misses(was, today)
  claim every trap_id: Text {
    every exception: Exception {
      now.spec_judgment(trap_id, exception, today) == was.spec_judgment(trap_id, exception, today)
    }
  }

  only_measurements_matter(was, now)
  only_misses_matter(was, now, today)
}

proof fn same_traps_are_current(was: State, now: State, today: Date) {
  require now.has_same_measurements(was),
    now.has_same_misses(was, today),
    identical(now.exceptions, was.exceptions)
  claim every trap_id: Text {
    now.is_current(trap_id, today) == was.is_current(trap_id, today)
  }

  only_misses_matter(was, now, today)
}

proof fn judging_once_is_enough(state: State, trap_id: Str, exception: Exception, today: Date) {
  spec judged = Exception { ..exception, status: state.spec_judgment(trap_id, exception, today) }
  claim state.spec_judgment(trap_id, judged, today) == judged.status
}

// Whether the trap's exception is as it was, or else has just the status that was due for it.
spec fn State.is_kept_or_judged(self, was: State, trap_id: Str, today: Date) -> Bool {
  @exceptions.row(trap_id) == was.exceptions.row(trap_id)
    or (was.exceptions.row(trap_id) is some(earlier)
      and @exceptions.row(trap_id)
        == Exception { ..earlier, status: @spec_judgment(trap_id, earlier, today) }
      and @is_judged(trap_id, today))
}

// Whether the trap has just the readings that it had. Its depth and its standard interval never
// change, but they aren't compared with `==`, since the trap may have been registered since `was`.
// See `standard_days` for what they count as before that.
spec fn State.has_no_new_evidence(self, was: State, trap_id: Str) -> Bool {
  @depth_mm(trap_id) >= was.depth_mm(trap_id)
    and @standard_days(trap_id) <= was.standard_days(trap_id)
    and every date: Date {
      every id: Text {
        @reading(trap_id, date, id) == was.reading(trap_id, date, id)
      }
    }
}

// Whether the trap's exception is safe, or else its days were safe and there's no new evidence.
spec fn State.is_safe_or_undisturbed(self, was: State, trap_id: Str) -> Bool {
  exception = @exceptions.row(trap_id) else return true
  had_those_days = was.exceptions.row(trap_id) is some(earlier)
    and earlier.status.is_in_force()
    and earlier.days == exception.days
  @has_safe_exception(trap_id)
    or (@has_no_new_evidence(was, trap_id)
      and (had_those_days or was.is_safe_for(trap_id, exception.days)))
}

// Only new evidence can make an interval unsafe.
proof fn exceptions_stay_safe(was: State, now: State) {
  claim if was.has_only_safe_exceptions()
      and every trap_id: Text { now.is_safe_or_undisturbed(was, trap_id) } {
    now.has_only_safe_exceptions()
  }

  if was.has_only_safe_exceptions() {
    prove every trap_id: Text {
      if now.is_safe_or_undisturbed(was, trap_id) { now.has_safe_exception(trap_id) }
    }
  }
}

// A period has no credible cleaning inside it, so every earlier one is at least that far back.
proof fn judged_exception_was_tried(state: State, trap_id: Str, today: Date) {
  claim if state.is_judged(trap_id, today) { state.has_tried_exception(trap_id) }

  if state.exceptions.row(trap_id) is some(exception) {
    prove every period: Period {
      if state.has_period(trap_id, period)
          and is_test_of(exception, state.previous_days(trap_id, exception), period) {
        state.ends_long_wait(trap_id, exception, period.to)
      }
    }
  }
}

// Whether the trap's exception isn't confirmed, or has been judged, or has nothing new to judge.
spec fn State.is_tried_or_undisturbed(self, was: State, trap_id: Str, today: Date) -> Bool {
  exception = @exceptions.row(trap_id) else return true
  exception.status != :confirmed
    or @is_judged(trap_id, today)
    or (was.exceptions.row(trap_id) == exception and @has_no_new_evidence(was, trap_id))
}

// Only new evidence can show that an exception wasn't tried.
proof fn exceptions_stay_tried(was: State, now: State, today: Date) {
  claim if was.has_only_tried_exceptions()
      and every trap_id: Text { now.is_tried_or_undisturbed(was, trap_id, today) } {
    now.has_only_tried_exceptions()
  }

  if was.has_only_tried_exceptions() {
    prove every trap_id: Text {
      if now.is_tried_or_undisturbed(was, trap_id, today) { now.has_tried_exception(trap_id) }
    } by {
      judged_exception_was_tried(now, trap_id, today)
      if now.has_no_new_evidence(was, trap_id) and now.exceptions.row(trap_id) is some(exception) {
        prove every date: Date {
          now.is_credible(trap_id, date) == was.is_credible(trap_id, date)
        }

        prove every to: Date {
          now.ends_long_wait(trap_id, exception, to) == was.ends_long_wait(trap_id, exception, to)
        }
      }
    }
  }
}

spec fn State.has_added_event(self, was: State, key: (Text, Text)) -> Bool {
  was.history.row(key) is none and @history.row(key) is not none
}

// Whether an event that's been added since `was` has the right `by` and `at`.
pub spec fn State.is_signed(self, was: State, tx: Tx, trap_id: Str, event: Event) -> Bool {
  if not event.entry.is_by_time() { return event.by == tx.user_id and event.at == tx.now }

  day = time.date(event.at)
  event.by == ""
    and event.at == day.start_of_day()
    and not is_earlier(time.date(tx.now), day)
    and was.exceptions.row(trap_id) is some(exception)
    and @spec_is_first_day_without(trap_id, exception, day)
}

// Whether the history has all that `was` had, and beyond that just one event for each exception
// that changed.
spec fn State.has_entered_judgments(self, was: State, tx: Tx) -> Bool {
  @history.has_same_origin(was.history)
    and (every key: (Text, Text) {
      if was.history.row(key) is not none {
        @history.row(key) == was.history.row(key)
      } else if @history.row(key) is some(event) {
        @is_signed(was, tx, key.0, event) and @is_status_given(was, key.0, event)
      }
    })
    and (every key: (Text, Text) {
      every id: Text {
        if @has_added_event(was, key) and @has_added_event(was, (key.0, id)) { id == key.1 }
      }
    })
    and every trap_id: Text {
      if @exceptions.row(trap_id) != was.exceptions.row(trap_id) {
        any id: Text { @has_added_event(was, (trap_id, id)) }
      }
    }
}
