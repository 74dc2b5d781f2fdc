// A restaurant's request for a longer interval, on its way through the city's staff.
import ./units { Interval }

pub type Outcome = open | withdrawn

pub data ExceptionRequest { trap: Text, asked_days: Interval, outcome: Outcome = :open }

pub type Stage = awaiting_inspector | withdrawn

pub fn ExceptionRequest.stage(self) -> Stage {
  match @outcome {
    :open => :awaiting_inspector
    :withdrawn => :withdrawn
  }
}

pub table Refusal | message: Literal {
  closed          | "the request is closed"
}

pub fn ExceptionRequest.withdraw(edit self) {
  if @outcome != :open { fail Refusal.closed }
  @outcome = :withdrawn
}
