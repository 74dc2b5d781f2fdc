// The stored data, and the ways to read and change it. rules.stet has what every change must obey.
part rules, meaning, lemmas

import time { Date }
import server/saved_state { Tx }
import server/store
import ./core/approval { ExceptionRequest, Facts }
import ./core/buildup { Evidence, Period, Visit, is_earlier }
import ./core/due { Due, DueState }
import ./core/hauling { Cleaning, Load }
import ./core/history { Entry, Event }
import ./core/notice { Cancellation, Notice }
import ./core/sewer { SegmentId }
import ./core/trial { Exception, Status }
import ./core/units { DepthMm, Interval, LayerMm, Note }

// Each account has one role for good, so nobody takes two parts in a decision. The administrator
// has none of these, and only manages accounts.
pub type Role = restaurant | hauler | plant | inspector | engineer | supervisor

// The library's role number for the administrator.
pub const admin_role = 1

pub type Name = Text
  where not it.is_blank() and it.char_count() <= 200, "must be 1 to 200 characters"

// `restaurant` is an account's id, and `standard_days` is the interval without an exception.
pub data Trap {
  restaurant: Text,
  name: Name,
  segment: SegmentId,
  depth_mm: DepthMm,
  standard_days: Interval,
}

// `awaiting` finds a hauler's loads that have no receipt.
pub data LoadIndexes { awaiting: store.Index<Text> }

pub LoadIndexes is store.Indexes<Text, Load> {
  fn add_keys(edit self, _id: Text, load: Load) {
    if load.receipt is none { @awaiting.add(load.hauler) }
  }
}

// A trap, a date, and an id that only tells that day's records apart.
pub type CleaningKey = (Text, Date, Text)

pub data CleaningIndexes { load: store.Index<Text> }

pub CleaningIndexes is store.Indexes<CleaningKey, Cleaning> {
  fn add_keys(edit self, _key: CleaningKey, cleaning: Cleaning) { @load.add(cleaning.load) }
}

// Both are by trap, and a trap has at most one open request.
pub data RequestIndexes { trap: store.Index<Text>, open: store.Index<Text> }

pub RequestIndexes is store.Indexes<Text, ExceptionRequest> {
  fn add_keys(edit self, _id: Text, request: ExceptionRequest) {
    @trap.add(request.trap)
    if request.outcome == :open { @open.add_unique(request.trap) }
  }
}

pub type State {
  pub roles: store.Table<Text, Role> = store.Table(),  // by account id
  pub segments: sewer.Segments = store.Table(),
  pub blockages: sewer.Blockages = store.Table(),
  pub traps: store.Table<Text, Trap> = store.Table(),
  pub loads: store.Table<Text, Load, store.InMemory, LoadIndexes> = store.Table(),

  // Each load's own record of a cleaning.
  pub cleanings: store.Table<CleaningKey, Cleaning, store.InMemory, CleaningIndexes> =
    store.Table(),

  pub requests: store.Table<Text, ExceptionRequest, store.InMemory, RequestIndexes> = store.Table(),

  // By trap. It's the latest one that was granted, which replaced any before it.
  pub exceptions: store.Table<Text, Exception> = store.Table(),

  // By trap, and then in the order that things happened.
  pub history: store.Table<(Text, Text), Event> = store.Table(),

  // By trap, and then in the order that they were served.
  pub notices: store.Table<(Text, Text), Notice> = store.Table(),
}

pub State is store.Tables { cleanings as store.key_version(2, by: with_record_id) }

// Keys without an id are from when a day had only one record, so any id will do.
fn with_record_id(key: (Text, Date)) -> CleaningKey? { (key.0, key.1, "") }

pub const database = saved_state.Database<State>.new()

// Returns the key of each cleaning on a load.
pub fn State.cleanings_on(self, load_id: Str) -> List<CleaningKey> {
  claim every key: CleaningKey { result.has(key) == (@cleanings.row(key)?.load == load_id) }

  @cleanings.all_with_key(it => it.load, load_id).keys()
}

// Whether these layers differ from any that the hauler has recorded for the trap on that day.
pub fn State.contradicts(
  self,
  hauler: Str,
  trap_id: Str,
  date: Date,
  grease_mm: LayerMm,
  solids_mm: LayerMm,
) -> Bool {
  claim result == @has_other_layers(hauler, trap_id, date, grease_mm, solids_mm)

  for row in @cleanings.all().under((trap_id, date)) {
    invariant every id: Text {
      if @cleanings.row((trap_id, date, id)) is some(other)
          and (other.grease_mm != grease_mm or other.solids_mm != solids_mm)
          and @loads.row(other.load)?.hauler == hauler {
        _rest.rows_left().get((trap_id, date, id)) is not none
      }
    }

    cleaning = row.value()
    if cleaning.grease_mm == grease_mm and cleaning.solids_mm == solids_mm { continue }
    if @load_of(cleaning).hauler == hauler {
      prove @cleanings.row((trap_id, date, row.key().2)) == cleaning
      return true
    }
  }

  false
}

fn State.load_of(self, cleaning: Cleaning) -> Load {
  @loads.get(cleaning.load) else panic("a cleaning goes when its load does")
}

// Returns every hauler's records of a trap, oldest first.
fn State.records(self, trap_id: Str) -> List<Visit> {
  claim every record in result {
    any id: Text { @has_record(trap_id, id, record) }
  }

  claim every date: Date {
    every id: Text {
      if @cleanings.row((trap_id, date, id)) is not none {
        any record in result { record.date == date and @has_record(trap_id, id, record) }
      }
    }
  }

  claim buildup.are_by_date(result)

  rows = @cleanings.all().under(trap_id).to_list()
  prove every later in 0..rows.size {
    every at in 0..later { not is_earlier(rows[later].0.1, rows[at].0.1) }
  } by {
    prove rows[at].0 < rows[later].0

    // The keys' order by year, month and day is the calendar's.
    time.epoch_day_is_monotonic(rows[at].0.1, rows[later].0.1)
  }

  prove every (key, cleaning) in rows { @cleanings.row((trap_id, key.1, key.2)) == cleaning }
  rows.map((((_, date, _), cleaning)) => Visit {
    date,
    layers_mm: cleaning.grease_mm + cleaning.solids_mm,
    is_credible: @load_of(cleaning).standing() == :confirmed,
  })
}

// Returns a trap's cleanings, one for each day that has records, oldest first.
pub fn State.visits(self, trap_id: Str) -> List<Visit> {
  claim every visit in result {
    @is_recorded(trap_id, visit.date)
      and visit.is_credible == @is_credible(trap_id, visit.date)
      and if visit.is_credible { @has_layers(trap_id, visit.date, visit.layers_mm) }
  }

  claim every date: Date {
    if @is_recorded(trap_id, date) { result.any(visit => visit.date == date) }
  }

  claim buildup.are_oldest_first(result)

  records = @records(trap_id)
  visits = buildup.visits_of(records)
  prove every visit in visits {
    every record in records {
      if record.date == visit.date { visit.covers(record) }
    }
  }

  visits
}

pub fn State.evidence(self, trap_id: Str) -> Evidence {
  claim @has_evidence(trap_id, result)
  claim every days in 0..=units.max_interval {
    result.is_safe_for(days) == @is_safe_for(trap_id, days)
  } by {
    periods_decide_safety(self, trap_id, result, days)
  }

  Evidence { depth_mm: @trap(trap_id).depth_mm, periods: buildup.periods_of(@visits(trap_id)) }
}

// Returns the ids of the recent blockages that a trap drains through.
pub fn State.blockages_below(self, trap_id: Str, today: Date) -> List<Text> {
  claim every id: Text { result.has(id) == @is_affected_by(trap_id, id, today) }

  sewer.recent_blockages(@segments, @blockages, @trap(trap_id).segment, today)
}

// Returns a trap's notices, oldest first.
pub fn State.notices_on(self, trap_id: Str) -> List<Notice> {
  claim every notice in result {
    any id: Text { @notices.row((trap_id, id)) == notice }
  }

  claim every id: Text {
    if @notices.row((trap_id, id)) is some(notice) { result.has(notice) }
  }

  rows = @notices.all().under(trap_id).to_list()
  prove every (key, notice) in rows { @notices.row((trap_id, key.1)) == notice }
  rows.map(((_, notice)) => copy notice)
}

pub fn State.has_open_notice(self, trap_id: Str, today: Date) -> Bool {
  claim result == any id: Text { @notices.row((trap_id, id))?.status_on(today) == :open }

  @notices_on(trap_id).any(notice => notice.status_on(today) == :open)
}

// Returns the status that the trap's exception has today, which may not have been saved yet.
pub fn State.status_of(self, trap_id: Str, exception: Exception, today: Date) -> Status {
  claim result == @status_today(trap_id, exception, today)

  exception.status_on(@notices_on(trap_id), today)
}

// Returns the first day without the exception, if time has ended it and that hasn't been saved.
fn State.ended_on(self, trap_id: Str, exception: Exception, today: Date) -> Date? {
  claim (result is none) == (@status_today(trap_id, exception, today) == exception.status)
  claim if result is some(day) {
    not is_earlier(today, day) and @ends_on(trap_id, exception, day)
  }

  notices = @notices_on(trap_id)
  prove every on: Date {
    @is_forfeited(trap_id, exception, on)
      == any notice in notices { exception.is_forfeited_by(notice, on) }
  }

  day = try exception.ended_on(notices, today)
  prove not is_earlier(today, day)
  prove not @status_today(trap_id, exception, day).is_in_force()
  prove every earlier: Date {
    if is_earlier(earlier, day) { not @is_forfeited(trap_id, exception, earlier) }
  }

  day
}

// Returns the most days that a trap may go between cleanings.
pub fn State.interval(self, trap_id: Str, today: Date) -> Interval {
  claim result == @days_allowed(trap_id, today)

  if @exceptions.get(trap_id) is some(exception)
      and @status_of(trap_id, exception, today).is_in_force() {
    return exception.days
  }

  @trap(trap_id).standard_days
}

// Returns the day of a trap's latest credible cleaning. It reads no further back, since the
// schedule asks this of every trap.
fn State.last_cleaned(self, trap_id: Str) -> Date? {
  claim @is_last_cleaned(trap_id, result)

  for row in @cleanings.all().under(trap_id).reversed() {
    invariant every date: Date {
      every id: Text {
        if @reading(trap_id, date, id) is not none {
          _rest.rows_left().get((trap_id, date, id)) is not none
        }
      }
    }

    (_, date, id) = row.key()
    if @load_of(row.value()).standing() == :confirmed {
      prove @reading(trap_id, date, id) is not none
      prove every other: Date {
        if @is_credible(trap_id, other) { not is_earlier(date, other) }
      } by {
        time.epoch_day_is_monotonic(date, other)
      }

      return date
    }
  }

  none
}

pub fn State.due(self, trap_id: Str, today: Date) -> Due {
  claim @is_last_cleaned(trap_id, result.last_cleaned)
  claim result.interval_days == @days_allowed(trap_id, today)

  Due { last_cleaned: @last_cleaned(trap_id), interval_days: @interval(trap_id, today) }
}

pub fn State.due_state(self, trap_id: Str, today: Date) -> DueState {
  claim (result == :current) == @is_current(trap_id, today)
  claim (result == :overdue) == @is_overdue(trap_id, today)

  @due(trap_id, today).state(today)
}

// Whether a load with no receipt has a record of the trap after `date`, or with none, at all.
pub fn State.awaits_receipt_after(self, trap_id: Str, date: Date?) -> Bool {
  for row in @cleanings.all().under(trap_id).reversed() {
    if date is some(last) and row.key().1 <= last { break }
    if @load_of(row.value()).standing() == :awaiting_receipt { return true }
  }

  false
}

pub fn State.facts(self, trap_id: Str, today: Date) -> Facts {
  claim result.today == today and result.current_days == @days_allowed(trap_id, today)
  claim result.is_overdue == @is_overdue(trap_id, today)
  claim @has_evidence(trap_id, result.evidence)
  claim every days in 0..=units.max_interval {
    result.evidence.is_safe_for(days) == @is_safe_for(trap_id, days)
  }

  claim every id: Text {
    result.blockages.has(id) == @is_affected_by(trap_id, id, today)
  }

  Facts {
    today,
    current_days: @interval(trap_id, today),
    is_overdue: @due_state(trap_id, today) == :overdue,
    evidence: @evidence(trap_id),
    blockages: @blockages_below(trap_id, today),
  }
}

// For an id that's known to be a trap's. One from a caller goes through access.stet.
pub fn State.trap(self, id: Str) -> Trap { @traps.get(id) else panic("a trap is never removed") }

pub fn State.record(edit self, edit tx: Tx, trap_id: Str, request_id: Str, take entry: Entry) {
  event = Event { at: tx.now, by: tx.user_id, request: request_id, entry }
  @history.insert((trap_id, tx.new_id()), event)
}

fn State.judge(self, trap_id: Str, exception: Exception, today: Date) -> Status {
  claim result == @status_due(trap_id, exception, today)

  evidence = @evidence(trap_id)
  proof periods_decide_overflow(self, trap_id, evidence, exception.granted_on)
  proof periods_decide_tests(self, trap_id, evidence, exception)
  prove @is_tested_twice(trap_id, exception)
    == (evidence.periods.count(period => {
      time.days_between(exception.granted_on, period.to) > 0
        and (period.is_clear or exception.status == :confirmed)
        and 5 * period.days() >= 4 * exception.days
        and period.days() > @old_days(trap_id, exception)
    }) >= 2)

  proof notices_decide_status(self, trap_id, exception, today)
  exception.judge(@trap(trap_id).standard_days, evidence, @notices_on(trap_id), today)
}

// Confirms, revokes or lapses a trap's exception, if that's due. Call it when its evidence changes.
pub fn State.judge_exception(edit self, edit tx: Tx, trap_id: Str) {
  claim @has_same_measurements(old self)
  claim @is_judged(trap_id, time.date(tx.now))
  claim @is_kept_or_judged(old self, trap_id, time.date(tx.now))
  claim @has_recorded_judgments(old self, tx)
  claim if (old self).is_judged(trap_id, time.date(tx.now)) { identical(self, old self) }
  claim every other: Text {
    if other != trap_id { @exceptions.row(other) == (old @exceptions).row(other) }
  }

  exception = @exceptions.get(trap_id) else return
  status = @judge(trap_id, exception, time.date(tx.now))
  proof judging_once_is_enough(self, trap_id, exception, time.date(tx.now))
  if status == exception.status { return }

  if @ended_on(trap_id, exception, time.date(tx.now)) is some(day) {
    @save_ending(edit tx, trap_id, exception, status, day)
  } else {
    prove status is not :lapsed | :revoked(:overdue)
    @set_status(edit tx, trap_id, exception, status)
    prove @has_recorded_judgments(old self, tx)
  }

  proof same_status_is_due(old self, self, time.date(tx.now))
}

// Saves how time ended an exception on `day`. The caller had no part in that, and may have come
// long after.
fn State.save_ending(
  edit self,
  edit tx: Tx,
  trap_id: Str,
  exception: Exception,
  status: Status,
  day: Date,
) {
  proved require @exceptions.row(trap_id) == exception and status != exception.status
  proved require status is :lapsed | :revoked(:overdue)
  proved require @ends_on(trap_id, exception, day) and not is_earlier(time.date(tx.now), day)
  claim @has_recorded_judgments(old self, tx)
  claim every id: Text {
    @exceptions.row(id)
      == if id == trap_id { Exception { ..exception, status } } else { (old @exceptions).row(id) }
  }

  entry = history.entry_for(status)
  event = Event { at: day.start_of_day(), by: "", request: exception.request, entry }
  spec added = event
  @exceptions.put(trap_id, Exception { ..exception, status })
  @history.insert((trap_id, tx.new_id()), event)

  proof time.epoch_day_round_trip(day)
  prove time.date(added.at) == day
  proof same_endings(old self, self, time.date(tx.now))
  prove @ends_on(trap_id, exception, day)
  prove @is_signed(old self, tx, trap_id, added)
  prove @records_status(old self, trap_id, added)
}

// Judges the exception of each trap that had one of these cleanings.
pub fn State.judge_exceptions(edit self, edit tx: Tx, cleanings: [CleaningKey]) {
  spec today = time.date((old tx).now)
  claim @has_same_measurements(old self)
  claim @has_recorded_judgments(old self, tx)
  claim every (trap_id, _, _) in cleanings { @is_judged(trap_id, today) }
  claim every trap_id: Text { @is_kept_or_judged(old self, trap_id, today) }

  for done, (trap_id, _, _) in cleanings {
    invariant @has_recorded_judgments(old self, tx)
    invariant every at in 0..done { @is_judged(cleanings[at].0, today) }
    invariant every id: Text { @is_kept_or_judged(old self, id, today) }

    spec was = self
    @judge_exception(edit tx, trap_id)
    proof same_status_is_due(was, self, today)
    proof same_endings(was, self, today)
  }
}

// Returns the traps whose exception is confirmed today, though their cleanings don't bear it out.
pub fn State.wrongly_confirmed(self, today: Date) -> List<Text> {
  claim every trap_id: Text {
    result.has(trap_id)
      == (@exceptions.row(trap_id) is some(exception)
        and @status_today(trap_id, exception, today) == :confirmed
        and not @is_judged(trap_id, today))
  }

  @exceptions.all().keys().filter(trap_id => {
    @exceptions.get(trap_id) is some(exception)
      and @status_of(trap_id, exception, today) == :confirmed
      and not @is_up_to_date(trap_id, today)
  })
}

// Adds the caller's load, whose volume is the total of these cleanings.
pub fn State.add_load(edit self, tx: Tx, id: Str, rows: [(CleaningKey, Cleaning)]) -> Load {
  proved require every (_, cleaning) in rows { cleaning.load == id }
  claim every (key, cleaning) in rows { @cleanings.row(key) == cleaning }
  claim every key: CleaningKey {
    @cleanings.row(key) == (old @cleanings).row(key)
      or ((old @cleanings).row(key) is none and any row in rows { row.0 == key })
  }

  claim if (old self).has_true_volumes() { @has_true_volumes() }
  claim every trap_id: Text { @has_same_evidence(old self, trap_id) }

  for done, (key, cleaning) in rows {
    invariant every each: CleaningKey {
      @cleanings.row(each) == (old @cleanings).row(each)
        or ((old @cleanings).row(each) is none and any at in 0..done { rows[at].0 == each })
    }

    invariant @liters_on(id) == (old self).liters_on(id) + rows[..done].sum(row => row.1.liters)
    invariant every other: Text {
      if other != id { @liters_on(other) == (old self).liters_on(other) }
    }

    @cleanings.insert(key, cleaning)
  }

  declared_liters = rows.sum(row => row.1.liters)
  load = Load { hauler: tx.user_id, recorded_at: tx.now, declared_liters }
  @loads.insert(id, load)

  // The new cleanings are all on this load, which has no receipt.
  prove every key: CleaningKey {
    @cleanings.row(key) == (old @cleanings).row(key) or @cleanings.row(key)?.load == id
  }

  load
}

// Removes a load with its cleanings, and returns the key of each.
pub fn State.remove_load(edit self, id: Str) -> List<CleaningKey> {
  claim every key: CleaningKey { result.has(key) == ((old @cleanings).row(key)?.load == id) }
  claim every key: CleaningKey {
    @cleanings.row(key) == if result.has(key) { none } else { (old @cleanings).row(key) }
  }

  claim if (old self).has_true_volumes() { @has_true_volumes() }
  claim if (old @loads).row(id)?.receipt is none {
    every trap_id: Text { @has_same_evidence(old self, trap_id) }
  }

  keys = @cleanings_on(id)
  for done, key in keys {
    invariant every each: CleaningKey {
      @cleanings.row(each) == if keys[..done].has(each) { none } else { (old @cleanings).row(each) }
    }

    invariant every other: Text {
      if other != id { @liters_on(other) == (old self).liters_on(other) }
    }

    @cleanings.remove(key)
  }

  prove every key: CleaningKey { @cleanings.row(key)?.load != id }
  prove @liters_on(id) == 0
  @loads.remove(id)
  keys
}

// Answers the open notice of each trap that had one of these cleanings, if the trap is current.
fn State.answer_notices(edit self, cleanings: [CleaningKey], today: Date) {
  claim every key: (Text, Text) {
    if (any cleaning in cleanings { cleaning.0 == key.0 })
        and (old self).is_answerable(key, today) {
      (old @notices).row(key) is some(notice)
        and @notices.row(key) == Notice { ..notice, is_answered: true }
    } else {
      @notices.row(key) == (old @notices).row(key)
    }
  }

  keys = cleanings.flat_map(((trap_id, _, _)) => @notices_to_answer(trap_id, today))
  for done, key in keys {
    invariant every each: (Text, Text) {
      if keys[..done].has(each) and (old @notices).row(each) is some(notice) {
        @notices.row(each) == Notice { ..notice, is_answered: true }
      } else {
        @notices.row(each) == (old @notices).row(each)
      }
    }

    _ = @notices.update(key, notice => { notice.is_answered = true })
  }
}

fn State.notices_to_answer(self, trap_id: Str, today: Date) -> List<(Text, Text)> {
  claim every key: (Text, Text) {
    result.has(key) == (key.0 == trap_id and @is_answerable(key, today))
  }

  @notices.all().under(trap_id).keys().filter(key => {
    @notices.get(key)?.status_on(today) == :open and @due_state(trap_id, today) == :current
  })
}

// Saves a load that now has its receipt, and acts on the new evidence.
pub fn State.receive(edit self, edit tx: Tx, id: Str, load: Load) {
  spec today = time.date((old tx).now)
  claim @has_recorded_judgments(old self, tx)
  claim every trap_id: Text { @is_kept_or_judged(old self, trap_id, today) }
  claim @is_all_judged(old self, id, today)
  claim @is_all_answered(id, today)
  claim every key: (Text, Text) {
    @notices.row(key) == (old @notices).row(key)
      or ((old @notices).row(key) is some(notice)
        and notice.status_on(today) == :open
        and @notices.row(key) == Notice { ..notice, is_answered: true }
        and @is_current(key.0, today))
  }

  claim if (old self).has_only_safe_exceptions() { @has_only_safe_exceptions() }
  claim every trap_id: Text {
    @is_tried_or_undisturbed(old self, trap_id, time.date(tx.now))
  }

  @loads.put(id, load)
  cleanings = @cleanings_on(id)
  @judge_exceptions(edit tx, cleanings)

  // This comes second, as it goes by the interval that's in force after the receipt.
  spec judged = self
  @answer_notices(cleanings, time.date(tx.now))
  proof same_status_is_due(judged, self, time.date(tx.now))
  proof same_endings(judged, self, time.date(tx.now))
  proof same_traps_are_current(judged, self, time.date(tx.now))
  prove every trap_id: Text {
    @is_judged(trap_id, time.date(tx.now)) or @has_same_evidence(old self, trap_id)
  }

  prove every trap_id: Text { @is_safe_or_undisturbed(old self, trap_id) }
}

pub fn State.set_status(
  edit self,
  edit tx: Tx,
  trap_id: Str,
  exception: Exception,
  status: Status,
  take note: Note = "",
) {
  @exceptions.put(trap_id, Exception { ..exception, status })
  @record(edit tx, trap_id, exception.request, history.entry_for(status, note))
}
