// Adding and removing a load with its records, and acting on its receipt.
part of state

// Returns the key of each record on a load.
pub fn State.records_on(self, load_id: Str) -> List<RecordKey> {
  claim every key: RecordKey { result.has(key) == (@records.row(key)?.load == load_id) }

  @records.all_with_key(it => it.load, load_id).keys()
}

fn State.load_of(self, record: Record) -> Load {
  @loads.get(record.load) else panic("a record goes when its load does")
}

// Whether these layers differ from any that the hauler has recorded for the trap on that day.
pub fn State.contradicts(
  self,
  hauler: Str,
  trap_id: Str,
  date: Date,
  grease_mm: LayerMm,
  solids_mm: LayerMm,
) -> Bool {
  claim result == @has_other_layers(hauler, trap_id, date, grease_mm, solids_mm)

  for row in @records.all().under((trap_id, date)) {
    invariant every id: Text {
      if @records.row((trap_id, date, id)) is some(other)
          and (other.grease_mm != grease_mm or other.solids_mm != solids_mm)
          and @loads.row(other.load)?.hauler == hauler {
        _rest.rows_left().get((trap_id, date, id)) is not none
      }
    }

    record = row.value()
    if record.grease_mm == grease_mm and record.solids_mm == solids_mm { continue }
    if @load_of(record).hauler == hauler {
      prove @records.row((trap_id, date, row.key().2)) == record
      return true
    }
  }

  false
}

// Adds the caller's load, whose volume is the total of these records.
pub fn State.add_load(edit self, tx: Tx, id: Str, rows: [(RecordKey, Record)]) -> Load {
  proved require every (_, record) in rows { record.load == id }
  claim every (key, record) in rows { @records.row(key) == record }
  claim every key: RecordKey {
    @records.row(key) == (old @records).row(key)
      or ((old @records).row(key) is none and any row in rows { row.0 == key })
  }

  claim if (old self).has_true_volumes() { @has_true_volumes() }
  claim every trap_id: Text { @has_no_new_evidence(old self, trap_id) }

  for done, (key, record) in rows {
    invariant every each: RecordKey {
      @records.row(each) == (old @records).row(each)
        or ((old @records).row(each) is none and any at in 0..done { rows[at].0 == each })
    }

    invariant @liters_on(id) == (old self).liters_on(id) + rows[..done].sum(row => row.1.liters)
    invariant every other: Text {
      if other != id { @liters_on(other) == (old self).liters_on(other) }
    }

    @records.insert(key, record)
  }

  declared_liters = rows.sum(row => row.1.liters)
  load = Load { hauler: tx.user_id, recorded_at: tx.now, declared_liters }
  @loads.insert(id, load)

  // The new records are all on this load, which has no receipt.
  prove every key: RecordKey {
    @records.row(key) == (old @records).row(key) or @records.row(key)?.load == id
  }

  load
}

// Removes a load with its records, and returns the key of each.
pub fn State.remove_load(edit self, id: Str) -> List<RecordKey> {
  claim every key: RecordKey { result.has(key) == ((old @records).row(key)?.load == id) }
  claim every key: RecordKey {
    @records.row(key) == if result.has(key) { none } else { (old @records).row(key) }
  }

  claim if (old self).has_true_volumes() { @has_true_volumes() }
  claim if (old @loads).row(id)?.receipt is none {
    every trap_id: Text { @has_no_new_evidence(old self, trap_id) }
  }

  keys = @records_on(id)
  for done, key in keys {
    invariant every each: RecordKey {
      @records.row(each) == if keys[..done].has(each) { none } else { (old @records).row(each) }
    }

    invariant every other: Text {
      if other != id { @liters_on(other) == (old self).liters_on(other) }
    }

    @records.remove(key)
  }

  prove every key: RecordKey { @records.row(key)?.load != id }
  prove @liters_on(id) == 0
  @loads.remove(id)
  keys
}

// Saves a load that now has its receipt, and acts on the new evidence.
pub fn State.receive(edit self, edit tx: Tx, id: Str, load: Load) {
  spec today = time.date((old tx).now)
  claim @has_entered_judgments(old self, tx)
  claim every trap_id: Text { @is_kept_or_judged(old self, trap_id, today) }
  claim @is_all_judged(old self, id, today)
  claim @is_all_answered(id, today)
  claim every key: (Text, Text) {
    @notices.row(key) == (old @notices).row(key)
      or ((old @notices).row(key) is some(notice)
        and notice.status_on(today) == :open
        and @notices.row(key) == Notice { ..notice, is_answered: true }
        and @is_current(key.0, today))
  }

  claim if (old self).has_only_safe_exceptions() { @has_only_safe_exceptions() }
  claim every trap_id: Text {
    @is_tried_or_undisturbed(old self, trap_id, time.date(tx.now))
  }

  @loads.put(id, load)
  records = @records_on(id)
  @judge_exceptions(edit tx, records)

  // This comes second, as it goes by the interval that's in force after the receipt.
  spec judged = self
  @answer_notices(records, time.date(tx.now))
  proof same_status_is_due(judged, self, time.date(tx.now))
  proof same_endings(judged, self, time.date(tx.now))
  proof same_traps_are_current(judged, self, time.date(tx.now))
  prove every trap_id: Text {
    @is_judged(trap_id, time.date(tx.now)) or @has_no_new_evidence(old self, trap_id)
  }

  prove every trap_id: Text { @is_safe_or_undisturbed(old self, trap_id) }
}
