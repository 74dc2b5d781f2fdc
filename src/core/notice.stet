// An inspector's notice that a trap has to be cleaned.
import time { Date, days_between }
import ./units { Note }

const days_to_answer = 30

pub type NoticeStatus = open | answered | missed | canceled

// `by` is the supervisor's account.
pub data Cancellation { by: Text, on: Date, note: Note }

// `by` is the inspector's account. A miss isn't stored, since it only takes time to pass.
pub data Notice {
  by: Text,
  served_on: Date,
  note: Note,
  is_answered: Bool = false,
  cancellation: Cancellation? = none,
}

// Returns the last day on which it's open.
pub fn Notice.answer_by(self) -> Date {
  claim days_between(@served_on, result) == 30

  @served_on.plus_days(days_to_answer) else panic("the clock is far short of the year 9999")
}

pub fn Notice.status_on(self, today: Date) -> NoticeStatus {
  claim (result == :canceled) == (@cancellation is not none)
  claim (result == :answered) == (@cancellation is none and @is_answered)
  claim (result == :missed)
    == (@cancellation is none and not @is_answered and days_between(@served_on, today) > 30)

  if @cancellation is not none { return :canceled }
  if @is_answered { return :answered }
  if @was_missed(today) { :missed } else { :open }
}

// Whether its 30 days ran out while it was open. A later cancellation doesn't change that, or an
// exception that the miss revoked would come back.
pub fn Notice.was_missed(self, today: Date) -> Bool {
  claim result
    == (not @is_answered
      and days_between(@served_on, today) > 30
      and if @cancellation is some(canceled) { days_between(@served_on, canceled.on) > 30 })

  if @cancellation is some(canceled) and not @is_past_last_day(canceled.on) { return false }
  not @is_answered and @is_past_last_day(today)
}

fn Notice.is_past_last_day(self, date: Date) -> Bool {
  days_between(@served_on, date) > days_to_answer
}

pub table Refusal  | message: Literal {
  already_answered | "the notice has been answered"
  already_canceled | "the notice has already been canceled"
}

pub fn Notice.cancel(edit self, take cancellation: Cancellation) {
  claim succeeds == ((old self).status_on((old cancellation).on) is :open | :missed)
  claim if succeeds {
    self == Notice { ..old self, cancellation: old cancellation }
  }

  if @cancellation is not none { fail Refusal.already_canceled }
  if @is_answered { fail Refusal.already_answered }
  @cancellation = cancellation
}
