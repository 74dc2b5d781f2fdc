// What a decision about a trap goes by: its cleanings, its periods and the blockages below it.
part of state

// Returns every hauler's records of a trap, oldest first.
fn State.dated_records(self, trap_id: Str) -> List<DatedRecord> {
  claim every record in result {
    any id: Text { @has_record(trap_id, id, record) }
  }

  claim every date: Date {
    every id: Text {
      if @records.row((trap_id, date, id)) is not none {
        any record in result { record.date == date and @has_record(trap_id, id, record) }
      }
    }
  }

  claim buildup.are_by_date(result)

  rows = @records.all().under(trap_id).to_list()
  prove every later in 0..rows.size {
    every at in 0..later { not is_earlier(rows[later].0.1, rows[at].0.1) }
  } by {
    prove rows[at].0 < rows[later].0

    // The keys' order by year, month and day is the calendar's.
    time.epoch_day_is_monotonic(rows[at].0.1, rows[later].0.1)
  }

  prove every (key, record) in rows { @records.row((trap_id, key.1, key.2)) == record }
  rows.map((((_, date, _), record)) => DatedRecord {
    date,
    layers_mm: record.grease_mm + record.solids_mm,
    is_credible: @load_of(record).standing() == :confirmed,
  })
}

// Returns a trap's cleanings, one for each day that has records, oldest first.
pub fn State.cleanings_of(self, trap_id: Str) -> List<Cleaning> {
  claim every cleaning in result {
    @is_recorded(trap_id, cleaning.date)
      and cleaning.is_credible == @is_credible(trap_id, cleaning.date)
      and if cleaning.is_credible { @has_layers(trap_id, cleaning.date, cleaning.layers_mm) }
  }

  claim every date: Date {
    if @is_recorded(trap_id, date) { result.any(cleaning => cleaning.date == date) }
  }

  claim buildup.are_oldest_first(result)

  records = @dated_records(trap_id)
  cleanings = buildup.cleanings_of(records)
  prove every cleaning in cleanings {
    every record in records {
      if record.date == cleaning.date { cleaning.covers(record) }
    }
  }

  cleanings
}

pub fn State.evidence(self, trap_id: Str) -> Evidence {
  claim @has_evidence(trap_id, result)
  claim every days in 0..=units.max_interval {
    result.is_safe_for(days) == @is_safe_for(trap_id, days)
  } by {
    periods_decide_safety(self, trap_id, result, days)
  }

  Evidence {
    depth_mm: @trap(trap_id).depth_mm,
    periods: buildup.periods_of(@cleanings_of(trap_id)),
  }
}

// Returns the ids of the recent blockages that a trap drains through.
pub fn State.blockages_below(self, trap_id: Str, today: Date) -> List<Text> {
  claim every id: Text { result.has(id) == @is_affected_by(trap_id, id, today) }

  sewer.recent_blockages(@segments, @blockages, @trap(trap_id).segment, today)
}

pub fn State.facts(self, trap_id: Str, today: Date) -> Facts {
  claim result.today == today and result.current_days == @days_allowed(trap_id, today)
  claim result.is_overdue == @is_overdue(trap_id, today)
  claim @has_evidence(trap_id, result.evidence)
  claim every days in 0..=units.max_interval {
    result.evidence.is_safe_for(days) == @is_safe_for(trap_id, days)
  }

  claim every id: Text {
    result.blockages.has(id) == @is_affected_by(trap_id, id, today)
  }

  Facts {
    today,
    current_days: @interval(trap_id, today),
    is_overdue: @due_state(trap_id, today) == :overdue,
    evidence: @evidence(trap_id),
    blockages: @blockages_below(trap_id, today),
  }
}
