// The rules on loads and their records, and on what has to be saved with a receipt.
part of state

fn check_load_rules(before: State, after: State, edit tx: Tx) {
  role = before.roles.get(tx.user_id)
  today = time.date(tx.now)

  // Rule 6.
  receipts_are_final = after.loads.all_old_rows(before.loads, load => load.receipt is none)
  kept_receipts_are_final = tx.keeps_rule("a load with a receipt never changes", receipts_are_final)
  proved require kept_receipts_are_final

  // Rule 1.
  loads_take_two = after.loads.all_changes(before.loads, (_, old_load, new_load) => {
    match (old_load, new_load) {
      (none, some(load)) | (some(load), none) =>
        role == :hauler and load.hauler == tx.user_id and load.receipt is none
      (some(was), some(now)) => role == :plant and now == Load { ..was, receipt: now.receipt }
      (none, none) => true
    }
  })

  kept_loads_take_two =
    tx.keeps_rule("a load comes from its hauler, and its receipt from the plant", loads_take_two)
  proved require kept_loads_take_two

  // Rules 1 and 6.
  goes_with_load = after.records.all_old_rows(before.records, row => not after.loads.has(row.load))
  comes_with_load = after.records.all_new_values(
    before.records,
    row => row.load,
    id => after.loads.has(id) and not before.loads.has(id),
  )

  kept_records_follow_loads =
    tx.keeps_rule("a record comes and goes only with its load", goes_with_load and comes_with_load)
  proved require kept_records_follow_loads

  // Rule 5. One that's dated ahead could confirm a trial that was granted after it was measured.
  records_are_possible = after.records.all_changes(before.records, ((trap_id, date, _), _, row) => {
    record = row else return true
    trap = after.traps.get(trap_id) else return false
    date <= today and record.grease_mm + record.solids_mm <= trap.depth_mm
  })

  kept_records_are_possible =
    tx.keeps_rule("a record's day has come, and its layers fit its trap", records_are_possible)
  proved require kept_records_are_possible

  // Rule 1. Otherwise a single receipt could vouch for a trap's whole history.
  one_record_each = after.loads.all_changes(before.loads, (id, _, _) => {
    not has_a_trap_twice(after.records_on(id).filter(key => not before.records.has(key)))
  })

  kept_one_record_each =
    tx.keeps_rule("a load has one record of each of its traps", one_record_each)
  proved require kept_one_record_each

  // "Records and loads" in NOTES.md.
  records_agree = after.records.all_changes(before.records, ((trap_id, date, _), _, row) => {
    record = row else return true
    not before.contradicts(tx.user_id, trap_id, date, record.grease_mm, record.solids_mm)
  })

  kept_records_agree =
    tx.keeps_rule("a hauler's records of a trap for a day have the same layers", records_agree)
  proved require kept_records_agree

  // Rule 1. This is proved with `has_true_volumes`, at the end of `State.rules`.
  loads_add_up = after.records.totals_match(
    before.records,
    key: record => record.load,
    amount: record => record.liters,
    totals: after.loads,
    totals_before: before.loads,
    total: load => load.declared_liters,
  )
  tx.guard_rule("a load's volume is the total of its records", loads_add_up)

  // Rules 2 and 5. A judged exception is within the days to the limit, so this keeps it there as
  // evidence comes.
  loads_are_judged = after.loads.all_changes(before.loads, (id, old_load, _) => {
    old_load is none or after.has_judged_all(before, id, today)
  })

  kept_loads_are_judged = tx.keeps_rule(
    "a receipt or a withdrawal saves each confirmation, revocation and lapse that's due",
    loads_are_judged,
  )
  proved require kept_loads_are_judged

  // Rule 10. Otherwise a restaurant that cleaned its trap in time could still lose its exception.
  receipts_answer = after.loads.all_changes(before.loads, (id, _, new_load) => {
    new_load?.receipt is none or after.has_answered_all(id, today)
  })

  kept_receipts_answer =
    tx.keeps_rule("a receipt that leaves a trap current answers its open notice", receipts_answer)
  proved require kept_receipts_answer
}

fn has_a_trap_twice(keys: [RecordKey]) -> Bool {
  claim result == any first in keys {
    any second in keys { first.0 == second.0 and first != second }
  }

  var by_trap = Map<Text, RecordKey>()
  for done, key in keys {
    invariant every at in 0..done { by_trap.get(keys[at].0) == keys[at] }
    invariant every id: Text {
      if by_trap.get(id) is some(found) { found.0 == id and keys.has(found) }
    }

    if by_trap.get(key.0) is some(other) and other != key { return true }
    by_trap[key.0] = key
  }

  false
}

fn State.has_judged_all(self, before: State, load_id: Str, today: Date) -> Bool {
  claim result == @is_all_judged(before, load_id, today)

  before.records_on(load_id).all(((trap_id, _, _)) => @is_up_to_date(trap_id, today))
}

fn State.has_answered_all(self, load_id: Str, today: Date) -> Bool {
  claim result == @is_all_answered(load_id, today)

  for (trap_id, _, _) in @records_on(load_id) {
    if @has_open_notice(trap_id, today) and @due_state(trap_id, today) == :current { return false }
  }

  true
}
