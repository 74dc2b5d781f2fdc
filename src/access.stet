// Who may do and see what. Handlers don't test the caller themselves.
import error
import ./state { Role, State }

pub type Action = see_sewer | map_sewer

table may(role: Role, action: Action) -> Bool {
  :inspector or :engineer or :supervisor | :see_sewer => true
  :engineer                              | :map_sewer => true
  _                                      | _          => false
}

// Someone whose role allows what they asked to do.
pub check Viewer { id: Text, role: Role }

// In a change, pass `tx.user_id`, so that a proof of the store's rules knows who it's for.
pub fn permit(state: State, user_id: Str, action: Action) -> Viewer {
  if state.roles.get(user_id) is some(role) and may(role, action) {
    return Viewer { id: user_id, role }
  }

  fail error.forbidden("your role doesn't allow that", code: "not_allowed")
}
