// A trap's history, which has an entry for each step that's taken on its requests.
import ./trial { Reason, Status }
import ./units { Interval, Note }

pub type Step =
  | requested
  | withdrawn
  | recommended
  | cleared
  | denied
  | granted
  | confirmed
  | lapsed
  | revoked

// What was done, and why.
pub data Entry {
  step: Step,
  days: Interval? = none,
  blockages: List<Text> = [],
  reason: Reason? = none,
  note: Note = "",
}

// Returns the entry for an exception that has just been given this status.
pub fn entry_for(status: Status, take note: Note = "") -> Entry {
  claim result == match status {
    :trial => Entry { step: :granted, note: old note }
    :confirmed => Entry { step: :confirmed, note: old note }
    :lapsed => Entry { step: :lapsed, note: old note }
    :revoked(reason) => Entry { step: :revoked, reason, note: old note }
  }

  step: Step = match status {
    :trial => :granted
    :confirmed => :confirmed
    :lapsed => :lapsed
    :revoked(_) => :revoked
  }

  Entry { step, reason: status.reason(), note }
}

// Whether it's an ending that nothing but time brought about.
pub fn Entry.is_by_time(self) -> Bool { @step == :lapsed or @reason == :overdue }

// `by` is the account that made the change, or is empty if nobody did. `request` is a request's id.
pub data Event { at: Moment, by: Text, request: Text, entry: Entry }

// Whether this is that request's `entry`, with any note.
pub fn Event.matches(self, request_id: Str, entry: Entry) -> Bool {
  @request == request_id and @entry == Entry { ..entry, note: @entry.note }
}
