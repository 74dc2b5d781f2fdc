// The stored data, and the rules that every change to it has to follow.
import server/saved_state { Tx }
import server/store
import ./core/sewer { SegmentId }
import ./core/units { DepthMm, Interval }

// Each account has one role for good, so nobody takes two parts in a decision. The administrator
// has none of these, and only manages accounts.
pub type Role = restaurant | hauler | plant | inspector | engineer | supervisor

// The library's role number for the administrator.
pub const admin_role = 1

pub type Name = Text
  where not it.is_blank() and it.char_count() <= 200, "must be 1 to 200 characters"

// `restaurant` is an account's id, and `standard_days` is the interval without an exception.
pub data Trap {
  restaurant: Text,
  name: Name,
  segment: SegmentId,
  depth_mm: DepthMm,
  standard_days: Interval,
}

pub type State {
  pub roles: store.Table<Text, Role> = store.Table(),  // by account id
  pub segments: sewer.Segments = store.Table(),
  pub traps: store.Table<Text, Trap> = store.Table(),
}

pub State is store.Tables

pub const database = saved_state.Database<State>.new()

pub State is saved_state.Stored {
  keeps_members = true

  fn rules(before: State, after: State, edit tx: Tx) {
    // A new table won't compile until it's listed here.
    State { roles, segments, traps } = after
    role = before.roles.get(tx.user_id)

    roles_are_given_once = roles.all_changes(before.roles, (_, old_role, _) => {
      old_role is none and tx.role >= admin_role
    })

    tx.guard_rule("only the administrator gives a role, and only once", roles_are_given_once)

    engineers_map = segments.all_changes(before.segments, (_, _, _) => role == :engineer)
    tx.guard_rule("only an engineer changes the map", engineers_map)

    map_drains =
      segments.all_changes(before.segments, (id, _, _) => sewer.route(segments, id) is not none)
    tx.guard_rule("every segment drains to the end of the map", map_drains)

    // A new depth would change what the trap's old measurements mean.
    traps_are_fixed = traps.all_changes(before.traps, (_, old_trap, new_trap) => {
      match (old_trap, new_trap) {
        (none, _) => role == :inspector
        (some(was), some(now)) => role == :engineer and now == Trap { ..was, segment: now.segment }
        (some(_), none) => false
      }
    })

    tx.guard_rule(
      "an inspector adds a trap, and then only an engineer can reconnect it",
      traps_are_fixed,
    )
  }
}
