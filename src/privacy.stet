// Proves that a restaurant can't tell another's trap or request from one that isn't there. Every
// route that takes such an id begins with one of these lookups. Nothing calls this code.
import error
import ./access { Action }
import ./core/approval { ExceptionRequest }
import ./state { State, Trap }

type Outcome<T> = found(T) | refused(error.Error)

fn find_trap(state: State, user_id: Str, action: Action, id: Str) -> Outcome<Trap> {
  :found(access.permit(state, user_id, action).trap(state, id) catch e { return :refused(e) })
}

fn find_request(state: State, user_id: Str, action: Action, id: Str) -> Outcome<ExceptionRequest> {
  :found(access.permit(state, user_id, action).request(state, id) catch e { return :refused(e) })
}

// Removing another's trap, and a request on it, changes nothing that a restaurant can look up.
pub fn hides_other_restaurants(
  edit state: State,
  user_id: Str,
  action: Action,
  asked_id: Str,
  request_id: Str,
  trap_id: Str,
) -> ProofOnly<Bool> fails nothing {
  claim result

  is_anothers =
    state.roles.get(user_id) == :restaurant and state.traps.get(trap_id)?.restaurant != user_id
  if not is_anothers { return proof_only(true) }

  trap = find_trap(state, user_id, action, asked_id)
  request = find_request(state, user_id, action, asked_id)
  state.traps.remove(trap_id)
  if state.requests.get(request_id)?.trap == trap_id { state.requests.remove(request_id) }

  trap_after = find_trap(state, user_id, action, asked_id)
  request_after = find_request(state, user_id, action, asked_id)
  proof_only(identical(trap, trap_after) and identical(request, request_after))
}
