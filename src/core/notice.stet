// An inspector's notice that a trap has to be cleaned.
import time { Date, days_between }
import ./units { Note }

const days_to_answer = 30

pub type NoticeStatus = open | answered | missed

// `by` is the inspector's account. A miss isn't stored, since it only takes time to pass.
pub data Notice { by: Text, served_on: Date, note: Note, is_answered: Bool = false }

// Returns the last day on which it's open.
pub fn Notice.answer_by(self) -> Date {
  claim days_between(@served_on, result) == 30

  @served_on.plus_days(days_to_answer) else panic("the clock is far short of the year 9999")
}

pub fn Notice.status_on(self, today: Date) -> NoticeStatus {
  claim (result == :answered) == @is_answered
  claim (result == :missed) == (not @is_answered and days_between(@served_on, today) > 30)

  if @is_answered { return :answered }
  if days_between(@served_on, today) > days_to_answer { :missed } else { :open }
}
