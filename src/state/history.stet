// Adding to a trap's history.
part of state

pub fn State.record(edit self, edit tx: Tx, trap_id: Str, request_id: Str, take entry: Entry) {
  event = Event { at: tx.now, by: tx.user_id, request: request_id, entry }
  @history.insert((trap_id, tx.new_id()), event)
}
