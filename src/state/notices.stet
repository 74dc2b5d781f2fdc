// Finding a trap's notices, and answering them.
part of state

// Returns a trap's notices, oldest first.
pub fn State.notices_on(self, trap_id: Str) -> List<Notice> {
  claim every notice in result {
    any id: Text { @notices.row((trap_id, id)) == notice }
  }

  claim every id: Text {
    if @notices.row((trap_id, id)) is some(notice) { result.has(notice) }
  }

  rows = @notices.all().under(trap_id).to_list()
  prove every (key, notice) in rows { @notices.row((trap_id, key.1)) == notice }
  rows.map(((_, notice)) => copy notice)
}

pub fn State.has_open_notice(self, trap_id: Str, today: Date) -> Bool {
  claim result == any id: Text { @notices.row((trap_id, id))?.status_on(today) == :open }

  @notices_on(trap_id).any(notice => notice.status_on(today) == :open)
}

// Answers the open notice of each trap that had one of these records, if the trap is current.
fn State.answer_notices(edit self, records: [RecordKey], today: Date) {
  claim every key: (Text, Text) {
    if (any record in records { record.0 == key.0 }) and (old self).is_answerable(key, today) {
      (old @notices).row(key) is some(notice)
        and @notices.row(key) == Notice { ..notice, is_answered: true }
    } else {
      @notices.row(key) == (old @notices).row(key)
    }
  }

  keys = records.flat_map(((trap_id, _, _)) => @notices_to_answer(trap_id, today))
  for done, key in keys {
    invariant every each: (Text, Text) {
      if keys[..done].has(each) and (old @notices).row(each) is some(notice) {
        @notices.row(each) == Notice { ..notice, is_answered: true }
      } else {
        @notices.row(each) == (old @notices).row(each)
      }
    }

    _ = @notices.update(key, notice => { notice.is_answered = true })
  }
}

fn State.notices_to_answer(self, trap_id: Str, today: Date) -> List<(Text, Text)> {
  claim every key: (Text, Text) {
    result.has(key) == (key.0 == trap_id and @is_answerable(key, today))
  }

  @notices.all().under(trap_id).keys().filter(key => {
    @notices.get(key)?.status_on(today) == :open and @due_state(trap_id, today) == :current
  })
}
