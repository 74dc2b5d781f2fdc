// Who may do and see what. Handlers don't test the caller themselves.
import error
import ./state { Role, State, Trap }

pub type Action = see_sewer | map_sewer | find_traps | register_trap

table may(role: Role, action: Action) -> Bool {
  :restaurant or :hauler                 | :find_traps               => true
  :inspector or :engineer or :supervisor | :find_traps or :see_sewer => true
  :inspector                             | :register_trap            => true
  :engineer                              | :map_sewer                => true
  _                                      | _                         => false
}

// Someone whose role allows what they asked to do.
pub check Viewer { id: Text, role: Role }

// In a change, pass `tx.user_id`, so that a proof of the store's rules knows who it's for.
pub fn permit(state: State, user_id: Str, action: Action) -> Viewer {
  if state.roles.get(user_id) is some(role) and may(role, action) {
    return Viewer { id: user_id, role }
  }

  fail error.forbidden("your role doesn't allow that", code: "not_allowed")
}

pub fn Viewer.may_see(self, trap: Trap) -> Bool { @role != :restaurant or trap.restaurant == @id }

// Another restaurant's trap gets 404, as if it didn't exist.
pub fn Viewer.trap(self, state: State, id: Str) -> Trap {
  claim if succeeds and @role == :restaurant { result.restaurant == @id }

  trap = error.found(state.traps.get(id))
  if not @may_see(trap) { fail error.not_found() }
  trap
}
