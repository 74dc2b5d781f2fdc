// The rules that every change to the stored data has to follow.
part of state

pub State is saved_state.Stored {
  keeps_members = true

  // Every rule is checked before a change is saved. Those with `keeps_rule` are proved as well.
  fn rules(before: State, after: State, edit tx: Tx) {
    // A new table won't compile until it's listed here.
    State {
      roles,
      segments,
      blockages,
      traps,
      loads,
      cleanings,
      requests,
      exceptions,
      history: events,
      notices,
    } = after

    role = before.roles.get(tx.user_id)
    today = time.date(tx.now)

    roles_are_given_once = roles.all_changes(before.roles, (_, old_role, _) => {
      old_role is none and tx.role >= admin_role
    })

    kept_roles_are_given_once =
      tx.keeps_rule("only the administrator gives a role, and only once", roles_are_given_once)
    proved require kept_roles_are_given_once

    engineers_map = segments.all_changes(before.segments, (_, _, _) => role == :engineer)
    kept_engineers_map = tx.keeps_rule("only an engineer changes the map", engineers_map)
    proved require kept_engineers_map

    map_drains =
      segments.all_changes(before.segments, (id, _, _) => sewer.route(segments, id) is not none)
    kept_map_drains = tx.keeps_rule("every segment drains to the end of the map", map_drains)
    proved require kept_map_drains

    blockages_stay = blockages.all_changes(before.blockages, (_, old_blockage, _) => {
      old_blockage is none and (role == :inspector or role == :engineer)
    })

    kept_blockages_stay =
      tx.keeps_rule("an inspector or an engineer reports a blockage, and it stays", blockages_stay)
    proved require kept_blockages_stay

    // A new depth would change what the trap's old measurements mean.
    traps_are_fixed = traps.all_changes(before.traps, (_, old_trap, new_trap) => {
      match (old_trap, new_trap) {
        (none, _) => role == :inspector
        (some(was), some(now)) => role == :engineer and now == Trap { ..was, segment: now.segment }
        (some(_), none) => false
      }
    })

    kept_traps_are_fixed = tx.keeps_rule(
      "an inspector adds a trap, and then only an engineer can reconnect it",
      traps_are_fixed,
    )
    proved require kept_traps_are_fixed

    // A trap that's off the map has no route to look along, and such a blockage holds nobody up.
    traps_are_mapped =
      traps.all_new_values(before.traps, row => row.segment, id => segments.has(id))
    blockages_are_mapped =
      blockages.all_new_values(before.blockages, row => row.segment, id => segments.has(id))
    kept_places_are_mapped = tx.keeps_rule(
      "each trap and each blockage is on the map",
      traps_are_mapped and blockages_are_mapped,
    )
    proved require kept_places_are_mapped

    // One that's dated ahead would hold restaurants up before it happened.
    blockages_are_past =
      blockages.all_new_values(before.blockages, row => row.date, date => date <= today)
    kept_blockages_are_past = tx.keeps_rule("a blockage's day has come", blockages_are_past)
    proved require kept_blockages_are_past

    receipts_are_final = loads.all_old_rows(before.loads, load => load.receipt is none)
    kept_receipts_are_final =
      tx.keeps_rule("a load with a receipt never changes", receipts_are_final)
    proved require kept_receipts_are_final

    loads_take_two = loads.all_changes(before.loads, (_, old_load, new_load) => {
      match (old_load, new_load) {
        (none, some(load)) | (some(load), none) =>
          role == :hauler and load.hauler == tx.user_id and load.receipt is none
        (some(was), some(now)) => role == :plant and now == Load { ..was, receipt: now.receipt }
        (none, none) => true
      }
    })

    kept_loads_take_two =
      tx.keeps_rule("a load comes from its hauler, and its receipt from the plant", loads_take_two)
    proved require kept_loads_take_two

    goes_with_load = cleanings.all_old_rows(before.cleanings, row => not loads.has(row.load))
    comes_with_load = cleanings.all_new_values(
      before.cleanings,
      row => row.load,
      id => loads.has(id) and not before.loads.has(id),
    )

    kept_cleanings_follow_loads = tx.keeps_rule(
      "a cleaning comes and goes only with its load",
      goes_with_load and comes_with_load,
    )
    proved require kept_cleanings_follow_loads

    // One that's dated ahead could confirm a trial that was granted after it was measured.
    cleanings_are_possible = cleanings.all_changes(
      before.cleanings,
      ((trap_id, date, _), _, row) => {
        cleaning = row else return true
        trap = traps.get(trap_id) else return false
        date <= today and cleaning.grease_mm + cleaning.solids_mm <= trap.depth_mm
      },
    )

    kept_cleanings_are_possible = tx.keeps_rule(
      "a cleaning's day has come, and its layers fit its trap",
      cleanings_are_possible,
    )
    proved require kept_cleanings_are_possible

    // Otherwise a single receipt could vouch for a trap's whole history.
    one_visit_each = loads.all_changes(before.loads, (id, _, _) => {
      not has_a_trap_twice(after.cleanings_on(id).filter(key => not before.cleanings.has(key)))
    })

    kept_one_visit_each =
      tx.keeps_rule("a load has one cleaning of each of its traps", one_visit_each)
    proved require kept_one_visit_each

    records_agree = cleanings.all_changes(before.cleanings, ((trap_id, date, _), _, row) => {
      cleaning = row else return true
      not before.contradicts(tx.user_id, trap_id, date, cleaning.grease_mm, cleaning.solids_mm)
    })

    kept_records_agree =
      tx.keeps_rule("a hauler's records of a trap for a day have the same layers", records_agree)
    proved require kept_records_agree

    loads_add_up = cleanings.totals_match(
      before.cleanings,
      key: cleaning => cleaning.load,
      amount: cleaning => cleaning.liters,
      totals: loads,
      totals_before: before.loads,
      total: load => load.declared_liters,
    )
    tx.guard_rule("a load's volume is the total of its cleanings", loads_add_up)

    requests_in_turn = requests.all_changes(before.requests, (_, old_request, new_request) => {
      now = new_request else return false
      is_owner = traps.get(now.trap)?.restaurant == tx.user_id
      before.is_own_step(role, is_owner, old_request, now, today)
    })

    kept_requests_in_turn =
      tx.keeps_rule("each person takes only their own step, on an open request", requests_in_turn)
    proved require kept_requests_in_turn

    recommendations_have_evidence = requests.all_changes(
      before.requests,
      (_, old_request, new_request) => {
        now = new_request else return false
        now.recommended_days == old_request?.recommended_days
          or before.evidence(now.trap).supportable_days(today) is not none
      },
    )

    kept_recommendations_have_evidence = tx.keeps_rule(
      "a recommendation takes two recent clear periods",
      recommendations_have_evidence,
    )
    proved require kept_recommendations_have_evidence

    // Otherwise a longer trial could replace one that nothing has confirmed, or hide how one ended.
    requests_follow_trials = requests.all_changes(
      before.requests,
      (_, old_request, new_request) => {
        now = new_request else return false
        last = exceptions.get(now.trap) else return true
        old_request is not none
          or (last.status != :trial and last.status == after.status_of(now.trap, last, today))
      },
    )

    kept_requests_follow_trials = tx.keeps_rule(
      "a request is made outside a trial, and saves the lapse or the revocation that's due",
      requests_follow_trials,
    )
    proved require kept_requests_follow_trials

    exceptions_are_earned = exceptions.all_changes(
      before.exceptions,
      (trap_id, old_exception, new_exception) => {
        now = new_exception else return false
        was_open = before.requests.get(now.request)?.outcome == :open
        if was_open and requests.get(now.request)?.outcome == :granted {
          return role == :supervisor and before.is_ready_to_grant(trap_id, now, today)
        }

        was = old_exception else return false
        may_revoke = role == :supervisor and before.status_of(trap_id, was, today).is_in_force()
        now == Exception { ..was, status: now.status }
          and (now.status == after.judge(trap_id, was, today)
            or (may_revoke and now.status == :revoked(:by_supervisor)))
      },
    )

    kept_exceptions_are_earned = tx.keeps_rule(
      "an exception takes every approval, and then follows the evidence",
      exceptions_are_earned,
    )
    proved require kept_exceptions_are_earned

    grants_take_effect = requests.all_changes(before.requests, (id, _, new_request) => {
      now = new_request else return true
      now.outcome != :granted
        or (exceptions.get(now.trap) is some(exception)
          and exception.request == id
          and exception.status == :trial)
    })

    kept_grants_take_effect = tx.keeps_rule("a granted request starts a trial", grants_take_effect)
    proved require kept_grants_take_effect

    grants_are_safe =
      exceptions.all_changes(before.exceptions, (id, _, _) => after.has_safe_interval(id))
    kept_safe = tx.keeps_rule("no exception is saved beyond the days to the limit", grants_are_safe)
    proved require kept_safe

    // A judged exception is within the days to the limit, so this keeps it there as evidence comes.
    loads_are_judged = loads.all_changes(before.loads, (id, old_load, _) => {
      old_load is none or after.has_judged_all(before, id, today)
    })

    kept_loads_are_judged = tx.keeps_rule(
      "a receipt or a withdrawal saves each confirmation, revocation and lapse that's due",
      loads_are_judged,
    )
    proved require kept_loads_are_judged

    notices_are_fair = notices.all_changes(
      before.notices,
      ((trap_id, _), old_notice, new_notice) => {
        now = new_notice else return false
        was = old_notice
          else return role == :inspector
            and now
              == Notice { by: tx.user_id, served_on: today, note: now.note, cancellation: none }
            and before.is_ready_to_serve(trap_id, today)
        if now.cancellation is some(Cancellation { note, .. }) {
          cancellation = Cancellation { by: tx.user_id, on: today, note }
          return role == :supervisor
            and was.status_on(today) is :open | :missed
            and now == Notice { ..was, cancellation }
        }

        role == :plant
          and was.status_on(today) == :open
          and now == Notice { ..was, is_answered: true }
          and after.due_state(trap_id, today) == :current
      },
    )

    kept_notices_are_fair = tx.keeps_rule(
      "an inspector serves a notice, and then the plant answers it or a supervisor cancels it",
      notices_are_fair,
    )
    proved require kept_notices_are_fair

    closed_notices_stay = notices.all_old_rows(before.notices, notice => {
      not notice.is_answered and notice.cancellation is none
    })

    kept_closed_notices_stay =
      tx.keeps_rule("an answered or a canceled notice never changes", closed_notices_stay)
    proved require kept_closed_notices_stay

    // Otherwise a restaurant that cleaned its trap in time could still lose its exception.
    receipts_answer = loads.all_changes(before.loads, (id, _, new_load) => {
      new_load?.receipt is none or after.has_answered_all(id, today)
    })

    kept_receipts_answer =
      tx.keeps_rule("a receipt that leaves a trap current answers its open notice", receipts_answer)
    proved require kept_receipts_answer

    notices_are_judged = notices.all_changes(before.notices, ((trap_id, _), old_notice, _) => {
      old_notice is not none or after.is_up_to_date(trap_id, today)
    })

    kept_notices_are_judged =
      tx.keeps_rule("a notice saves the lapse or the revocation that's due", notices_are_judged)
    proved require kept_notices_are_judged

    history_stays = events.all_old_rows(before.history, _ => false)
    kept_history_stays = tx.keeps_rule("history is never rewritten", history_stays)
    proved require kept_history_stays

    steps_are_recorded = requests.all_changes(before.requests, (id, old_request, new_request) => {
      now = new_request else return false
      after.has_new_event(before, now.trap, id, after.entry_for_step(old_request, now))
    })

    kept_steps_are_recorded =
      tx.keeps_rule("each step on a request enters the history", steps_are_recorded)
    proved require kept_steps_are_recorded

    statuses_are_recorded = exceptions.all_changes(
      before.exceptions,
      (trap_id, _, new_exception) => {
        now = new_exception else return false
        now.status == :trial
          or after.has_new_event(before, trap_id, now.request, history.entry_for(now.status))
      },
    )

    kept_statuses_are_recorded = tx.keeps_rule(
      "each confirmation, revocation and lapse enters the history",
      statuses_are_recorded,
    )
    proved require kept_statuses_are_recorded

    history_is_true = events.all_changes(before.history, ((trap_id, _), _, new_event) => {
      event = new_event else return false
      is_signed = if event.entry.is_by_time() {
        event.by == ""
          and before.exceptions.get(trap_id) is some(was)
          and after.ended_at(trap_id, was, event.at)
      } else {
        event.by == tx.user_id and event.at == tx.now
      }

      is_signed
        and (after.records_step(before, trap_id, event)
          or after.records_status(before, trap_id, event))
    })

    kept_history_is_true =
      tx.keeps_rule("the history has only what was done, by whom and when", history_is_true)
    proved require kept_history_is_true

    nothing_is_repeated = events.all_changes(before.history, (key, _, new_event) => {
      events.all_changes(before.history, (other_key, _, other) => {
        other_key == key or other_key.0 != key.0 or other?.entry.step != new_event?.entry.step
      })
    })

    kept_nothing_is_repeated = tx.keeps_rule("a step enters the history once", nothing_is_repeated)
    proved require kept_nothing_is_repeated

    // The rules above look only at what changed. These are about every load and every trap.
    if not tx.skips_proof {
      proved require if before.has_true_volumes() { after.has_true_volumes() }
      proof exceptions_stay_safe(before, after)
      proved require if before.has_only_safe_exceptions() { after.has_only_safe_exceptions() }
      proof exceptions_stay_tried(before, after, today)
      proved require if before.has_only_tried_exceptions() { after.has_only_tried_exceptions() }
      proved require after.keeps_readings_of(before)
      proved require after.has_same_misses(before, today)
    }
  }
}

pub proof fn new_state_is_valid() {
  claim State {}.has_only_safe_exceptions() and State {}.has_true_volumes()
  claim State {}.has_only_tried_exceptions()
}

// Nobody loses an exception for lateness unless they had a notice, and 30 days to answer it.
pub proof fn lateness_takes_a_notice(
  state: State,
  trap_id: Str,
  exception: Exception,
  today: Date,
) {
  require exception.status != :revoked(:overdue)
  claim if state.status_today(trap_id, exception, today) == :revoked(:overdue)
      or state.status_due(trap_id, exception, today) == :revoked(:overdue) {
    any id: Text {
      state.notices.row((trap_id, id)) is some(notice)
        and not notice.is_answered
        and not is_canceled_in_time(notice)
        and time.days_between(notice.served_on, today) > 30
    }
  }
}

// Only a grant that comes after a missed notice's last day can lengthen the trap's interval, even
// if the notice has been canceled since.
pub proof fn no_exception_outlasts_a_miss(state: State, trap_id: Str, id: Str, today: Date) {
  claim if state.notices.row((trap_id, id)) is some(notice)
      and not notice.is_answered
      and not is_canceled_in_time(notice)
      and time.days_between(notice.served_on, today) > 30
      and state.exceptions.row(trap_id) is some(exception)
      and time.days_between(notice.served_on, exception.granted_on) <= 30 {
    state.status_today(trap_id, exception, today) is :lapsed | :revoked(_)
      and state.days_allowed(trap_id, today) == (state.traps.row(trap_id)?.standard_days else 0)
  }
}

// A canceled notice ends no exception that was in force once it had been canceled. If one is
// revoked for lateness on a later day, that's for another notice.
pub proof fn canceled_notices_are_harmless(
  state: State,
  trap_id: Str,
  exception: Exception,
  today: Date,
  later: Date,
) {
  claim if state.status_today(trap_id, exception, today) is :trial | :confirmed
      and state.status_due(trap_id, exception, later) == :revoked(:overdue) {
    any id: Text {
      state.notices.row((trap_id, id)) is some(notice)
        and not notice.is_answered
        and if notice.cancellation is some(canceled) { is_earlier(today, canceled.on) }
    }
  }
}

// Neither a change today nor any later day alters how an exception ended, though that isn't saved.
pub proof fn endings_are_final(
  was: State,
  now: State,
  trap_id: Str,
  exception: Exception,
  today: Date,
  later: Date,
) {
  require now.has_same_misses(was, today), not is_earlier(later, today)

  spec ending = was.status_today(trap_id, exception, today)
  claim if ending is :lapsed | :revoked(_) {
    now.status_today(trap_id, exception, later) == ending
      and now.status_due(trap_id, exception, later) == ending
  }

  only_misses_matter(was, now, today)
}

fn has_a_trap_twice(keys: [CleaningKey]) -> Bool {
  claim result == any first in keys {
    any second in keys { first.0 == second.0 and first != second }
  }

  var by_trap = Map<Text, CleaningKey>()
  for done, key in keys {
    invariant every at in 0..done { by_trap.get(keys[at].0) == keys[at] }
    invariant every id: Text {
      if by_trap.get(id) is some(found) { found.0 == id and keys.has(found) }
    }

    if by_trap.get(key.0) is some(other) and other != key { return true }
    by_trap[key.0] = key
  }

  false
}

// Whether someone in `role` may turn the request `previous` into `now`.
fn State.is_own_step(
  self,
  role: Role?,
  is_owner: Bool,
  previous: ExceptionRequest?,
  now: ExceptionRequest,
  today: Date,
) -> Bool {
  was = previous
    else return is_owner and now == ExceptionRequest { trap: now.trap, asked_days: now.asked_days }
  if was.outcome != :open { return false }

  is_denial = now == ExceptionRequest { ..was, outcome: :denied }
  match role {
    some(:restaurant) => is_owner and now == ExceptionRequest { ..was, outcome: :withdrawn }
    some(:inspector) => was.recommended_days is none and (is_denial or is_recommendation(was, now))
    some(:engineer) => {
      waiting_on = was.unreviewed(@blockages_below(was.trap, today))
      was.recommended_days is not none
        and not waiting_on.is_empty()
        and (is_denial or is_review(was, now, waiting_on))
    }
    some(:supervisor) => is_denial or now == ExceptionRequest { ..was, outcome: :granted }
    some(:hauler) | some(:plant) | none => false
  }
}

fn is_recommendation(was: ExceptionRequest, now: ExceptionRequest) -> Bool {
  now.recommended_days is some(days)
    and days <= was.asked_days
    and now == ExceptionRequest { ..was, recommended_days: days }
}

// A review keeps what was cleared before, and adds only blockages that the request is `waiting_on`.
fn is_review(was: ExceptionRequest, now: ExceptionRequest, waiting_on: [Text]) -> Bool {
  kept = was.cleared.size
  now == ExceptionRequest { ..was, cleared: now.cleared }
    and now.cleared.first_items(kept) == was.cleared
    and Set.of(waiting_on).has_all(Set.of(now.cleared[kept..]))
}

fn State.is_ready_to_grant(self, trap_id: Str, exception: Exception, today: Date) -> Bool {
  request = @requests.get(exception.request) else return false
  recommended_days = request.recommended_days else return false
  request.trap == trap_id
    and request.stage(@blockages_below(trap_id, today)) == :awaiting_supervisor
    and @interval(trap_id, today) < exception.days <= recommended_days
    and @evidence(trap_id).supportable_days(today) is not none
    and @due_state(trap_id, today) != :overdue
    and exception.status == :trial
    and exception.granted_on == today
    and exception.previous_days == @interval(trap_id, today)
}

fn State.is_ready_to_serve(self, trap_id: Str, today: Date) -> Bool {
  @traps.has(trap_id)
    and @due_state(trap_id, today) != :current
    and not @has_open_notice(trap_id, today)
}

fn State.has_answered_all(self, load_id: Str, today: Date) -> Bool {
  claim result == @is_all_answered(load_id, today)

  for (trap_id, _, _) in @cleanings_on(load_id) {
    if @has_open_notice(trap_id, today) and @due_state(trap_id, today) == :current { return false }
  }

  true
}

fn State.has_safe_interval(self, trap_id: Str) -> Bool {
  claim result == @has_safe_exception(trap_id)

  exception = @exceptions.get(trap_id) else return true
  not exception.status.is_in_force() or exception.days <= @evidence(trap_id).days_to_limit()
}

fn State.has_judged_all(self, before: State, load_id: Str, today: Date) -> Bool {
  claim result == @is_all_judged(before, load_id, today)

  before.cleanings_on(load_id).all(((trap_id, _, _)) => @is_up_to_date(trap_id, today))
}

// Whether `at` is 00:00 UTC on the first day without the exception.
fn State.ended_at(self, trap_id: Str, exception: Exception, at: Moment) -> Bool {
  claim result
    == (at == time.date(at).start_of_day() and @ends_on(trap_id, exception, time.date(at)))

  day = time.date(at)
  if day.plus_days(-1) is some(eve) and not @status_of(trap_id, exception, eve).is_in_force() {
    return false
  }

  at == day.start_of_day() and not @status_of(trap_id, exception, day).is_in_force()
}

// Whether this change added the entry to the trap's history.
fn State.has_new_event(self, before: State, trap_id: Str, request_id: Str, entry: Entry) -> Bool {
  claim if @history.has_same_origin(before.history) {
    every id: Text {
      if before.history.row((trap_id, id)) is none
          and @history.row((trap_id, id)) is some(event)
          and event.records(request_id, entry) {
        result
      }
    }
  }

  not @history.all_changes(before.history, ((id, _), _, event) => {
    not (id == trap_id and event is some(added) and added.records(request_id, entry))
  })
}

// Whether `event` is a step that this change took on one of the trap's requests.
fn State.records_step(self, before: State, trap_id: Str, event: Event) -> Bool {
  now = @requests.get(event.request) else return false
  previous = before.requests.get(event.request)
  now.trap == trap_id
    and previous != now
    and event.records(event.request, @entry_for_step(previous, now))
}

fn State.entry_for_step(self, previous: ExceptionRequest?, now: ExceptionRequest) -> Entry {
  was = previous else return Entry { step: :requested, days: now.asked_days }
  match now.outcome {
    :open if was.recommended_days is none => Entry {
      step: :recommended,
      days: now.recommended_days,
    }
    :open => Entry {
      step: :cleared,
      blockages: now.cleared.last_items(max(now.cleared.size - was.cleared.size, 0)),
    }
    :withdrawn => Entry { step: :withdrawn }
    :denied => Entry { step: :denied }
    :granted => Entry { step: :granted, days: @exceptions.get(now.trap)?.days }
  }
}

// Whether `event` is the status that this change gave the trap's exception.
fn State.records_status(self, before: State, trap_id: Str, event: Event) -> Bool {
  now = @exceptions.get(trap_id) else return false
  now.status != :trial
    and before.exceptions.get(trap_id) != now
    and event.records(now.request, history.entry_for(now.status))
}
