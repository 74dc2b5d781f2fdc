// The stored tables. The parts in state/ read and change them, a topic to a file.
part state/loads, state/evidence, state/due_dates, state/notices, state/exceptions, state/history

// What every change has to obey.
part state/rules, state/rules/setup, state/rules/loads, state/rules/requests
part state/rules/exceptions, state/rules/notices, state/rules/history

// What the claims' words mean, and the steps of their proofs.
part state/meaning, state/lemmas

import time { Date }
import server/saved_state { Tx }
import server/store
import ./core/approval { ExceptionRequest, Facts }
import ./core/buildup { Cleaning, DatedRecord, Evidence, Period, is_earlier }
import ./core/due { Due, DueState }
import ./core/hauling { Load, Record }
import ./core/history { Entry, Event }
import ./core/notice { Cancellation, Notice }
import ./core/sewer { SegmentId }
import ./core/trial { Exception, Status }
import ./core/units { DepthMm, Interval, LayerMm, Note }

// Each account has one role for good, so nobody takes two parts in a decision. The administrator
// has none of these, and only manages accounts.
pub type Role = restaurant | hauler | plant | inspector | engineer | supervisor

// The library's role number for the administrator.
pub const admin_role = 1

pub type Name = Text
  where not it.is_blank() and it.char_count() <= 200, "must be 1 to 200 characters"

// `restaurant` is an account's id, and `standard_days` is the interval without an exception.
pub data Trap {
  restaurant: Text,
  name: Name,
  segment: SegmentId,
  depth_mm: DepthMm,
  standard_days: Interval,
}

// `awaiting` finds a hauler's loads that have no receipt.
pub data LoadIndexes { awaiting: store.Index<Text> }

pub LoadIndexes is store.Indexes<Text, Load> {
  fn add_keys(edit self, _id: Text, load: Load) {
    if load.receipt is none { @awaiting.add(load.hauler) }
  }
}

// The trap's id, the day of the cleaning, and the load's id. The last is empty in the oldest data,
// so go by a record's `load`.
pub type RecordKey = (Text, Date, Text)

pub data RecordIndexes { load: store.Index<Text> }

pub RecordIndexes is store.Indexes<RecordKey, Record> {
  fn add_keys(edit self, _key: RecordKey, record: Record) { @load.add(record.load) }
}

// Both are by trap, and a trap has at most one open request.
pub data RequestIndexes { trap: store.Index<Text>, open: store.Index<Text> }

pub RequestIndexes is store.Indexes<Text, ExceptionRequest> {
  fn add_keys(edit self, _id: Text, request: ExceptionRequest) {
    @trap.add(request.trap)
    if request.outcome == :open { @open.add_unique(request.trap) }
  }
}

pub type State {
  pub roles: store.Table<Text, Role> = store.Table(),  // by account id
  pub segments: sewer.Segments = store.Table(),
  pub blockages: sewer.Blockages = store.Table(),
  pub traps: store.Table<Text, Trap> = store.Table(),
  pub loads: store.Table<Text, Load, store.InMemory, LoadIndexes> = store.Table(),

  pub records: store.Table<RecordKey, Record, store.InMemory, RecordIndexes> = store.Table(),

  pub requests: store.Table<Text, ExceptionRequest, store.InMemory, RequestIndexes> = store.Table(),

  // By trap. It's the latest one that was granted, which replaced any before it.
  pub exceptions: store.Table<Text, Exception> = store.Table(),

  // By trap, and then in the order that they were saved.
  pub history: store.Table<(Text, Text), Event> = store.Table(),

  // By trap, and then in the order that they were served.
  pub notices: store.Table<(Text, Text), Notice> = store.Table(),
}

// The records are saved under their first name, from when a day had only one.
pub State is store.Tables {
  records as store.named("cleanings").key_version(2, by: with_empty_load_id)
}

// Keys from that time had no load's id, and need none to tell them apart.
fn with_empty_load_id(key: (Text, Date)) -> RecordKey? { (key.0, key.1, "") }

pub const database = saved_state.Database<State>.new()

// For an id that's known to be a trap's. One from a caller goes through access.stet.
pub fn State.trap(self, id: Str) -> Trap { @traps.get(id) else panic("a trap is never removed") }
