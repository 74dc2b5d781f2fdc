// The rules that every change to the stored data has to follow. Each topic's are in rules/, next to
// their tests, and "Rule 4" there is the rule of NOTES.md that one serves. Rule 9 needs none, since
// a due date isn't stored.
part of state

pub State is saved_state.Stored {
  keeps_members = true

  // Every rule is checked before a change is saved. Those with `keeps_rule` are proved as well.
  fn rules(before: State, after: State, edit tx: Tx) {
    // A new table won't compile until it's listed here, as a reminder to give it rules.
    State {
      roles: _,
      segments: _,
      blockages: _,
      traps: _,
      loads: _,
      records: _,
      requests: _,
      exceptions: _,
      history: _,
      notices: _,
    } = after

    check_setup_rules(before, after, edit tx)
    check_load_rules(before, after, edit tx)
    check_request_rules(before, after, edit tx)
    check_exception_rules(before, after, edit tx)
    check_notice_rules(before, after, edit tx)
    check_history_rules(before, after, edit tx)

    // Those look only at what changed. These are about every load and every trap, and are proved
    // but never run.
    if not tx.skips_proof {
      spec today = time.date(tx.now)

      // Rule 1.
      proved require if before.has_true_volumes() { after.has_true_volumes() }

      // Rule 2.
      proof exceptions_stay_safe(before, after)
      proved require if before.has_only_safe_exceptions() { after.has_only_safe_exceptions() }

      // Rule 5.
      proof exceptions_stay_tried(before, after, today)
      proved require if before.has_only_tried_exceptions() { after.has_only_tried_exceptions() }

      // Rule 6.
      proved require after.keeps_readings_of(before)

      // Rule 10.
      proved require after.has_same_misses(before, today)
    }
  }
}

pub proof fn new_state_is_valid() {
  claim State {}.has_only_safe_exceptions() and State {}.has_true_volumes()
  claim State {}.has_only_tried_exceptions()
}
