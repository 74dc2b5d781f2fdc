// The rules on a trap's history.
part of state

fn check_history_rules(before: State, after: State, edit tx: Tx) {
  // Rule 8: nothing is lost.
  history_stays = after.history.all_old_rows(before.history, _ => false)
  kept_history_stays = tx.keeps_rule("history is never rewritten", history_stays)
  proved require kept_history_stays

  // Rule 8: no step is left out.
  steps_are_entered = after.requests.all_changes(
    before.requests,
    (id, old_request, new_request) => {
      now = new_request else return false
      after.has_new_event(before, now.trap, id, after.entry_for_step(old_request, now))
    },
  )

  kept_steps_are_entered =
    tx.keeps_rule("each step on a request enters the history", steps_are_entered)
  proved require kept_steps_are_entered

  // Rule 8: no change of status is left out.
  statuses_are_entered = after.exceptions.all_changes(
    before.exceptions,
    (trap_id, _, new_exception) => {
      now = new_exception else return false
      now.status == :trial
        or after.has_new_event(before, trap_id, now.request, history.entry_for(now.status))
    },
  )

  kept_statuses_are_entered = tx.keeps_rule(
    "each confirmation, revocation and lapse enters the history",
    statuses_are_entered,
  )
  proved require kept_statuses_are_entered

  // Rule 8: nothing is made up.
  history_is_true = after.history.all_changes(before.history, ((trap_id, _), _, new_event) => {
    event = new_event else return false
    is_signed = if event.entry.is_by_time() {
      event.by == ""
        and before.exceptions.get(trap_id) is some(was)
        and after.is_time_of_ending(trap_id, was, event.at)
    } else {
      event.by == tx.user_id and event.at == tx.now
    }

    is_signed
      and (after.is_step_taken(before, trap_id, event)
        or after.is_status_given(before, trap_id, event))
  })

  kept_history_is_true =
    tx.keeps_rule("the history has only what was done, by whom and when", history_is_true)
  proved require kept_history_is_true

  // Rule 8: nothing is there twice.
  nothing_is_repeated = after.history.all_changes(before.history, (key, _, new_event) => {
    after.history.all_changes(before.history, (other_key, _, other) => {
      other_key == key or other_key.0 != key.0 or other?.entry.step != new_event?.entry.step
    })
  })

  kept_nothing_is_repeated = tx.keeps_rule("a step enters the history once", nothing_is_repeated)
  proved require kept_nothing_is_repeated
}

// Whether `at` is 00:00 UTC on the first day without the exception.
fn State.is_time_of_ending(self, trap_id: Str, exception: Exception, at: Moment) -> Bool {
  claim result
    == (at == time.date(at).start_of_day()
      and @spec_is_first_day_without(trap_id, exception, time.date(at)))

  day = time.date(at)
  if day.plus_days(-1) is some(eve) and not @status_by_time(trap_id, exception, eve).is_in_force() {
    return false
  }

  at == day.start_of_day() and not @status_by_time(trap_id, exception, day).is_in_force()
}

// Whether this change added the entry to the trap's history.
fn State.has_new_event(self, before: State, trap_id: Str, request_id: Str, entry: Entry) -> Bool {
  claim if @history.has_same_origin(before.history) {
    every id: Text {
      if before.history.row((trap_id, id)) is none
          and @history.row((trap_id, id)) is some(event)
          and event.matches(request_id, entry) {
        result
      }
    }
  }

  not @history.all_changes(before.history, ((id, _), _, event) => {
    not (id == trap_id and event is some(added) and added.matches(request_id, entry))
  })
}

// Whether `event` is a step that this change took on one of the trap's requests.
fn State.is_step_taken(self, before: State, trap_id: Str, event: Event) -> Bool {
  now = @requests.get(event.request) else return false
  previous = before.requests.get(event.request)
  now.trap == trap_id
    and previous != now
    and event.matches(event.request, @entry_for_step(previous, now))
}

fn State.entry_for_step(self, previous: ExceptionRequest?, now: ExceptionRequest) -> Entry {
  was = previous else return Entry { step: :requested, days: now.asked_days }
  match now.outcome {
    :open if was.recommended_days is none => Entry {
      step: :recommended,
      days: now.recommended_days,
    }
    :open => Entry {
      step: :cleared,
      blockages: now.cleared.last_items(max(now.cleared.size - was.cleared.size, 0)),
    }
    :withdrawn => Entry { step: :withdrawn }
    :denied => Entry { step: :denied }
    :granted => Entry { step: :granted, days: @exceptions.get(now.trap)?.days }
  }
}

// Whether `event` is the status that this change gave the trap's exception.
fn State.is_status_given(self, before: State, trap_id: Str, event: Event) -> Bool {
  now = @exceptions.get(trap_id) else return false
  now.status != :trial
    and before.exceptions.get(trap_id) != now
    and event.matches(now.request, history.entry_for(now.status))
}
