// Adding to a trap's history.
part of state

// Adds the step that the caller has just taken on a request.
pub fn State.add_step(edit self, edit tx: Tx, trap_id: Str, request_id: Str, take entry: Entry) {
  @add_event(edit tx, trap_id, Event { at: tx.now, by: tx.user_id, request: request_id, entry })
}

// A new id sorts after every earlier one, so the history is in the order saved.
fn State.add_event(edit self, edit tx: Tx, trap_id: Str, take event: Event) {
  @history.insert((trap_id, tx.new_id()), event)
}
