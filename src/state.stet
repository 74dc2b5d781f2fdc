// The stored data, and the rules that every change to it has to follow.
import server/saved_state { Tx }
import server/store
import ./core/sewer

// Each account has one role for good, so nobody takes two parts in a decision. The administrator
// has none of these, and only manages accounts.
pub type Role = restaurant | hauler | plant | inspector | engineer | supervisor

// The library's role number for the administrator.
pub const admin_role = 1

pub type State {
  pub roles: store.Table<Text, Role> = store.Table(),  // by account id
  pub segments: sewer.Segments = store.Table(),
}

pub State is store.Tables

pub const database = saved_state.Database<State>.new()

pub State is saved_state.Stored {
  keeps_members = true

  fn rules(before: State, after: State, edit tx: Tx) {
    // A new table won't compile until it's listed here.
    State { roles, segments } = after
    role = before.roles.get(tx.user_id)

    roles_are_given_once = roles.all_changes(before.roles, (_, old_role, _) => {
      old_role is none and tx.role >= admin_role
    })

    tx.guard_rule("only the administrator gives a role, and only once", roles_are_given_once)

    engineers_map = segments.all_changes(before.segments, (_, _, _) => role == :engineer)
    tx.guard_rule("only an engineer changes the map", engineers_map)

    map_drains =
      segments.all_changes(before.segments, (id, _, _) => sewer.route(segments, id) is not none)
    tx.guard_rule("every segment drains to the end of the map", map_drains)
  }
}
