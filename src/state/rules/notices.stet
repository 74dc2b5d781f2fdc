// The rules on serving, answering and canceling a notice, and the claims about what a miss does.
part of state

fn check_notice_rules(before: State, after: State, edit tx: Tx) {
  role = before.roles.get(tx.user_id)
  today = time.date(tx.now)

  // Rules 10 and 11.
  notices_are_fair = after.notices.all_changes(
    before.notices,
    ((trap_id, _), old_notice, new_notice) => {
      now = new_notice else return false
      was = old_notice
        else return role == :inspector
          and now == Notice { by: tx.user_id, served_on: today, note: now.note, cancellation: none }
          and before.is_ready_to_serve(trap_id, today)
      if now.cancellation is some(Cancellation { note, .. }) {
        cancellation = Cancellation { by: tx.user_id, on: today, note }
        return role == :supervisor
          and was.status_on(today) is :open | :missed
          and now == Notice { ..was, cancellation }
      }

      role == :plant
        and was.status_on(today) == :open
        and now == Notice { ..was, is_answered: true }
        and after.due_state(trap_id, today) == :current
    },
  )

  kept_notices_are_fair = tx.keeps_rule(
    "an inspector serves a notice, and then the plant answers it or a supervisor cancels it",
    notices_are_fair,
  )
  proved require kept_notices_are_fair

  // Rule 11.
  closed_notices_stay = after.notices.all_old_rows(before.notices, notice => {
    not notice.is_answered and notice.cancellation is none
  })

  kept_closed_notices_stay =
    tx.keeps_rule("an answered or a canceled notice never changes", closed_notices_stay)
  proved require kept_closed_notices_stay

  // Rule 8.
  notices_are_judged = after.notices.all_changes(before.notices, ((trap_id, _), old_notice, _) => {
    old_notice is not none or after.is_up_to_date(trap_id, today)
  })

  kept_notices_are_judged =
    tx.keeps_rule("a notice saves the lapse or the revocation that's due", notices_are_judged)
  proved require kept_notices_are_judged
}

fn State.is_ready_to_serve(self, trap_id: Str, today: Date) -> Bool {
  @traps.has(trap_id)
    and @due_state(trap_id, today) != :current
    and not @has_open_notice(trap_id, today)
}

// Nobody loses an exception for lateness unless they had a notice, and 30 days to answer it.
pub proof fn lateness_takes_a_notice(
  state: State,
  trap_id: Str,
  exception: Exception,
  today: Date,
) {
  require exception.status != :revoked(:overdue)
  claim if state.spec_status_by_time(trap_id, exception, today) == :revoked(:overdue)
      or state.spec_judgment(trap_id, exception, today) == :revoked(:overdue) {
    any id: Text {
      state.notices.row((trap_id, id)) is some(notice)
        and not notice.is_answered
        and not is_canceled_in_time(notice)
        and time.days_between(notice.served_on, today) > 30
    }
  }
}

// Only a grant that comes after a missed notice's last day can lengthen the trap's interval, even
// if the notice has been canceled since.
pub proof fn no_exception_outlasts_a_miss(state: State, trap_id: Str, id: Str, today: Date) {
  claim if state.notices.row((trap_id, id)) is some(notice)
      and not notice.is_answered
      and not is_canceled_in_time(notice)
      and time.days_between(notice.served_on, today) > 30
      and state.exceptions.row(trap_id) is some(exception)
      and time.days_between(notice.served_on, exception.granted_on) <= 30 {
    state.spec_status_by_time(trap_id, exception, today) is :lapsed | :revoked(_)
      and state.days_allowed(trap_id, today) == (state.traps.row(trap_id)?.standard_days else 0)
  }
}

// A canceled notice ends no exception that was in force once it had been canceled. If one is
// revoked for lateness on a later day, that's for another notice.
pub proof fn canceled_notices_are_harmless(
  state: State,
  trap_id: Str,
  exception: Exception,
  today: Date,
  later: Date,
) {
  claim if state.spec_status_by_time(trap_id, exception, today) is :trial | :confirmed
      and state.spec_judgment(trap_id, exception, later) == :revoked(:overdue) {
    any id: Text {
      state.notices.row((trap_id, id)) is some(notice)
        and not notice.is_answered
        and if notice.cancellation is some(canceled) { is_earlier(today, canceled.on) }
    }
  }
}

// Neither a change today nor any later day alters how an exception ended, though that isn't saved.
pub proof fn endings_are_final(
  was: State,
  now: State,
  trap_id: Str,
  exception: Exception,
  today: Date,
  later: Date,
) {
  require now.has_same_misses(was, today), not is_earlier(later, today)

  spec ending = was.spec_status_by_time(trap_id, exception, today)
  claim if ending is :lapsed | :revoked(_) {
    now.spec_status_by_time(trap_id, exception, later) == ending
      and now.spec_judgment(trap_id, exception, later) == ending
  }

  only_misses_matter(was, now, today)
}
