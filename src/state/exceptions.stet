// Working out the status of a trap's exception, and saving it. core/trial.stet says how
// `status_by_time` and `judge` differ.
part of state

// Returns the saved status, unless a lapse or a missed notice has ended the exception since.
pub fn State.status_by_time(self, trap_id: Str, exception: Exception, today: Date) -> Status {
  claim result == @spec_status_by_time(trap_id, exception, today)

  exception.status_by_time(@notices_on(trap_id), today)
}

// Returns the first day without the exception, if time has ended it and that hasn't been saved.
fn State.unsaved_ending(self, trap_id: Str, exception: Exception, today: Date) -> Date? {
  claim (result is none) == (@spec_status_by_time(trap_id, exception, today) == exception.status)
  claim if result is some(day) {
    not is_earlier(today, day) and @spec_is_first_day_without(trap_id, exception, day)
  }

  notices = @notices_on(trap_id)
  prove every on: Date {
    @spec_is_forfeited(trap_id, exception, on)
      == any notice in notices { exception.spec_is_forfeited_by(notice, on) }
  }

  day = try exception.first_day_without(notices, today)
  prove not is_earlier(today, day)
  prove not @spec_status_by_time(trap_id, exception, day).is_in_force()
  prove every earlier: Date {
    if is_earlier(earlier, day) { not @spec_is_forfeited(trap_id, exception, earlier) }
  }

  day
}

// Returns the status that time, and then the trap's cleanings, call for.
fn State.judge(self, trap_id: Str, exception: Exception, today: Date) -> Status {
  claim result == @spec_judgment(trap_id, exception, today)

  evidence = @evidence(trap_id)
  proof periods_decide_overflow(self, trap_id, evidence, exception.granted_on)
  proof periods_decide_tests(self, trap_id, evidence, exception)
  prove @is_tested_twice(trap_id, exception)
    == (evidence.periods.count(period => {
      time.days_between(exception.granted_on, period.to) > 0
        and (period.is_clear or exception.status == :confirmed)
        and 5 * period.days() >= 4 * exception.days
        and period.days() > @previous_days(trap_id, exception)
    }) >= 2)

  proof notices_decide_status(self, trap_id, exception, today)
  exception.judge(@trap(trap_id).standard_days, evidence, @notices_on(trap_id), today)
}

fn State.is_up_to_date(self, trap_id: Str, today: Date) -> Bool {
  claim result == @is_judged(trap_id, today)

  exception = @exceptions.get(trap_id) else return true
  exception.status == @judge(trap_id, exception, today)
}

// Returns the traps whose exception is confirmed today, though their cleanings don't bear it out.
pub fn State.wrongly_confirmed(self, today: Date) -> List<Text> {
  claim every trap_id: Text {
    result.has(trap_id)
      == (@exceptions.row(trap_id) is some(exception)
        and @spec_status_by_time(trap_id, exception, today) == :confirmed
        and not @is_judged(trap_id, today))
  }

  @exceptions.all().keys().filter(trap_id => {
    @exceptions.get(trap_id) is some(exception)
      and @status_by_time(trap_id, exception, today) == :confirmed
      and not @is_up_to_date(trap_id, today)
  })
}

// Saves the confirmation, revocation or lapse that's due for a trap's exception, if any is.
//
// Call it when the trap's evidence changes. Time can end an exception too, and nothing runs when it
// does, so also call it with a new request or notice, to put such an ending in the history. Those
// callers have no new evidence, but can't just save the ending. The store's rule on notices asks
// that nothing at all is left due, and its proof can't assume that the last evidence was judged.
pub fn State.judge_exception(edit self, edit tx: Tx, trap_id: Str) {
  claim @has_same_measurements(old self)
  claim @is_judged(trap_id, time.date(tx.now))
  claim @is_kept_or_judged(old self, trap_id, time.date(tx.now))
  claim @has_entered_judgments(old self, tx)
  claim if (old self).is_judged(trap_id, time.date(tx.now)) { identical(self, old self) }
  claim every other: Text {
    if other != trap_id { @exceptions.row(other) == (old @exceptions).row(other) }
  }

  exception = @exceptions.get(trap_id) else return
  status = @judge(trap_id, exception, time.date(tx.now))
  proof judging_once_is_enough(self, trap_id, exception, time.date(tx.now))
  if status == exception.status { return }

  if @unsaved_ending(trap_id, exception, time.date(tx.now)) is some(day) {
    @save_ending(edit tx, trap_id, exception, status, day)
  } else {
    prove status is not :lapsed | :revoked(:overdue)
    @set_status(edit tx, trap_id, exception, status, by: tx.user_id, at: tx.now)
    prove @has_entered_judgments(old self, tx)
  }

  proof same_status_is_due(old self, self, time.date(tx.now))
}

// Judges the exception of each trap that had one of these records.
pub fn State.judge_exceptions(edit self, edit tx: Tx, records: [RecordKey]) {
  spec today = time.date((old tx).now)
  claim @has_same_measurements(old self)
  claim @has_entered_judgments(old self, tx)
  claim every (trap_id, _, _) in records { @is_judged(trap_id, today) }
  claim every trap_id: Text { @is_kept_or_judged(old self, trap_id, today) }

  for done, (trap_id, _, _) in records {
    invariant @has_entered_judgments(old self, tx)
    invariant every at in 0..done { @is_judged(records[at].0, today) }
    invariant every id: Text { @is_kept_or_judged(old self, id, today) }

    spec was = self
    @judge_exception(edit tx, trap_id)
    proof same_status_is_due(was, self, today)
    proof same_endings(was, self, today)
  }
}

// Saves how time ended an exception on `day`. The caller had no part in that, and may have come
// long after.
fn State.save_ending(
  edit self,
  edit tx: Tx,
  trap_id: Str,
  exception: Exception,
  status: Status,
  day: Date,
) {
  proved require @exceptions.row(trap_id) == exception and status != exception.status
  proved require status is :lapsed | :revoked(:overdue)
  proved require @spec_is_first_day_without(trap_id, exception, day)
    and not is_earlier(time.date(tx.now), day)
  claim @has_entered_judgments(old self, tx)
  claim every id: Text {
    @exceptions.row(id)
      == if id == trap_id { Exception { ..exception, status } } else { (old @exceptions).row(id) }
  }

  @set_status(edit tx, trap_id, exception, status, by: "", at: day.start_of_day())

  spec added = Event {
    at: day.start_of_day(),
    by: "",
    request: exception.request,
    entry: history.entry_for(status),
  }

  proof time.epoch_day_round_trip(day)
  prove time.date(added.at) == day
  proof same_endings(old self, self, time.date(tx.now))
  prove @spec_is_first_day_without(trap_id, exception, day)
  prove @is_signed(old self, tx, trap_id, added)
  prove @is_status_given(old self, trap_id, added)
}

// Revokes a trap's exception in the name of the caller, who is a supervisor.
pub fn State.revoke(edit self, edit tx: Tx, trap_id: Str, exception: Exception, take note: Note) {
  status = Status.revoked(:by_supervisor)
  @set_status(edit tx, trap_id, exception, status, by: tx.user_id, at: tx.now, note: note)
}

// Every change of status goes through this, so that it has its entry in the history.
fn State.set_status(
  edit self,
  edit tx: Tx,
  trap_id: Str,
  exception: Exception,
  status: Status,
  by: Str,
  at: Moment,
  take note: Note = "",
) {
  @exceptions.put(trap_id, Exception { ..exception, status })
  entry = history.entry_for(status, note)
  @add_event(edit tx, trap_id, Event { at, by, request: exception.request, entry })
}
