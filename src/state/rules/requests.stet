// The rules on who may take which step on a request, and when.
part of state

fn check_request_rules(before: State, after: State, edit tx: Tx) {
  role = before.roles.get(tx.user_id)
  today = time.date(tx.now)

  // Rules 3, 4 and 7.
  requests_in_turn = after.requests.all_changes(before.requests, (_, old_request, new_request) => {
    now = new_request else return false
    is_owner = after.traps.get(now.trap)?.restaurant == tx.user_id
    before.is_own_step(role, is_owner, old_request, now, today)
  })

  kept_requests_in_turn =
    tx.keeps_rule("each person takes only their own step, on an open request", requests_in_turn)
  proved require kept_requests_in_turn

  // Rule 4.
  recommendations_have_evidence = after.requests.all_changes(
    before.requests,
    (_, old_request, new_request) => {
      now = new_request else return false
      now.recommended_days == old_request?.recommended_days
        or before.evidence(now.trap).supportable_days(today) is not none
    },
  )

  kept_recommendations_have_evidence = tx.keeps_rule(
    "a recommendation takes two recent clear periods that ended within the limit",
    recommendations_have_evidence,
  )
  proved require kept_recommendations_have_evidence

  // Rules 5 and 8. Otherwise a longer trial could replace one that nothing has confirmed, or hide
  // how one ended.
  requests_follow_trials = after.requests.all_changes(
    before.requests,
    (_, old_request, new_request) => {
      now = new_request else return false
      last = after.exceptions.get(now.trap) else return true
      old_request is not none
        or (last.status != :trial and last.status == after.status_by_time(now.trap, last, today))
    },
  )

  kept_requests_follow_trials = tx.keeps_rule(
    "a request is made outside a trial, and saves the lapse or the revocation that's due",
    requests_follow_trials,
  )
  proved require kept_requests_follow_trials
}

// Whether someone in `role` may turn the request `previous` into `now`.
fn State.is_own_step(
  self,
  role: Role?,
  is_owner: Bool,
  previous: ExceptionRequest?,
  now: ExceptionRequest,
  today: Date,
) -> Bool {
  was = previous
    else return is_owner and now == ExceptionRequest { trap: now.trap, asked_days: now.asked_days }
  if was.outcome != :open { return false }

  is_denial = now == ExceptionRequest { ..was, outcome: :denied }
  match role {
    some(:restaurant) => is_owner and now == ExceptionRequest { ..was, outcome: :withdrawn }
    some(:inspector) => was.recommended_days is none and (is_denial or is_recommendation(was, now))
    some(:engineer) => {
      waiting_on = was.unreviewed(@blockages_below(was.trap, today))
      was.recommended_days is not none
        and not waiting_on.is_empty()
        and (is_denial or is_review(was, now, waiting_on))
    }
    some(:supervisor) => is_denial or now == ExceptionRequest { ..was, outcome: :granted }
    some(:hauler) | some(:plant) | none => false
  }
}

fn is_recommendation(was: ExceptionRequest, now: ExceptionRequest) -> Bool {
  now.recommended_days is some(days)
    and days <= was.asked_days
    and now == ExceptionRequest { ..was, recommended_days: days }
}

// A review keeps what was cleared before, and adds only blockages that the request is `waiting_on`.
fn is_review(was: ExceptionRequest, now: ExceptionRequest, waiting_on: [Text]) -> Bool {
  kept = was.cleared.size
  now == ExceptionRequest { ..was, cleared: now.cleared }
    and now.cleared.first_items(kept) == was.cleared
    and Set.of(waiting_on).has_all(Set.of(now.cleared[kept..]))
}
