// The rules on how an exception begins, and how its status may change.
part of state

fn check_exception_rules(before: State, after: State, edit tx: Tx) {
  role = before.roles.get(tx.user_id)
  today = time.date(tx.now)

  // Rules 4, 5 and 10.
  exceptions_are_earned = after.exceptions.all_changes(
    before.exceptions,
    (trap_id, old_exception, new_exception) => {
      now = new_exception else return false
      was_open = before.requests.get(now.request)?.outcome == :open
      if was_open and after.requests.get(now.request)?.outcome == :granted {
        return role == :supervisor and before.is_ready_to_grant(trap_id, now, today)
      }

      was = old_exception else return false
      may_revoke = role == :supervisor and before.status_by_time(trap_id, was, today).is_in_force()
      now == Exception { ..was, status: now.status }
        and (now.status == after.judge(trap_id, was, today)
          or (may_revoke and now.status == :revoked(:by_supervisor)))
    },
  )

  kept_exceptions_are_earned = tx.keeps_rule(
    "an exception takes every approval, and then follows the evidence",
    exceptions_are_earned,
  )
  proved require kept_exceptions_are_earned

  // Rule 4.
  grants_take_effect = after.requests.all_changes(before.requests, (id, _, new_request) => {
    now = new_request else return true
    now.outcome != :granted
      or (after.exceptions.get(now.trap) is some(exception)
        and exception.request == id
        and exception.status == :trial)
  })

  kept_grants_take_effect = tx.keeps_rule("a granted request starts a trial", grants_take_effect)
  proved require kept_grants_take_effect

  // Rule 2.
  grants_are_safe =
    after.exceptions.all_changes(before.exceptions, (id, _, _) => after.has_safe_interval(id))
  kept_safe = tx.keeps_rule("no exception is saved beyond the days to the limit", grants_are_safe)
  proved require kept_safe
}

fn State.is_ready_to_grant(self, trap_id: Str, exception: Exception, today: Date) -> Bool {
  request = @requests.get(exception.request) else return false
  recommended_days = request.recommended_days else return false
  request.trap == trap_id
    and request.stage(@blockages_below(trap_id, today)) == :awaiting_supervisor
    and @interval(trap_id, today) < exception.days <= recommended_days
    and @evidence(trap_id).supportable_days(today) is not none
    and @due_state(trap_id, today) != :overdue
    and exception.status == :trial
    and exception.granted_on == today
    and exception.previous_days == @interval(trap_id, today)
}

fn State.has_safe_interval(self, trap_id: Str) -> Bool {
  claim result == @has_safe_exception(trap_id)

  exception = @exceptions.get(trap_id) else return true
  not exception.status.is_in_force() or exception.days <= @evidence(trap_id).days_to_limit()
}
