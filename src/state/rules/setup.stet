// The rules on what has to be set up first: roles, the map of the sewer, its blockages and traps.
part of state

fn check_setup_rules(before: State, after: State, edit tx: Tx) {
  role = before.roles.get(tx.user_id)
  today = time.date(tx.now)

  // Rules 4 and 12. With one role for good, nobody takes two parts in a decision.
  roles_are_given_once = after.roles.all_changes(before.roles, (_, old_role, _) => {
    old_role is none and tx.role >= admin_role
  })

  kept_roles_are_given_once =
    tx.keeps_rule("only the administrator gives a role, and only once", roles_are_given_once)
  proved require kept_roles_are_given_once

  // Rule 3.
  engineers_map = after.segments.all_changes(before.segments, (_, _, _) => role == :engineer)
  kept_engineers_map = tx.keeps_rule("only an engineer changes the map", engineers_map)
  proved require kept_engineers_map

  // Rule 3.
  map_drains = after.segments.all_changes(
    before.segments,
    (id, _, _) => sewer.route(after.segments, id) is not none,
  )
  kept_map_drains = tx.keeps_rule("every segment drains to the end of the map", map_drains)
  proved require kept_map_drains

  // Rules 3 and 4.
  blockages_stay = after.blockages.all_changes(before.blockages, (_, old_blockage, _) => {
    old_blockage is none and (role == :inspector or role == :engineer)
  })

  kept_blockages_stay =
    tx.keeps_rule("an inspector or an engineer reports a blockage, and it stays", blockages_stay)
  proved require kept_blockages_stay

  // Rules 2 and 3. A new depth would change what the trap's old measurements mean.
  traps_are_fixed = after.traps.all_changes(before.traps, (_, old_trap, new_trap) => {
    match (old_trap, new_trap) {
      (none, _) => role == :inspector
      (some(was), some(now)) => role == :engineer and now == Trap { ..was, segment: now.segment }
      (some(_), none) => false
    }
  })

  kept_traps_are_fixed = tx.keeps_rule(
    "an inspector adds a trap, and then only an engineer can reconnect it",
    traps_are_fixed,
  )
  proved require kept_traps_are_fixed

  // Rule 3. A trap that's off the map has no route to look along, and such a blockage holds nobody
  // up.
  traps_are_mapped =
    after.traps.all_new_values(before.traps, row => row.segment, id => after.segments.has(id))
  blockages_are_mapped = after.blockages.all_new_values(
    before.blockages,
    row => row.segment,
    id => after.segments.has(id),
  )
  kept_places_are_mapped = tx.keeps_rule(
    "each trap and each blockage is on the map",
    traps_are_mapped and blockages_are_mapped,
  )
  proved require kept_places_are_mapped

  // Rule 3. One that's dated ahead would hold restaurants up before it happened.
  blockages_are_past =
    after.blockages.all_new_values(before.blockages, row => row.date, date => date <= today)
  kept_blockages_are_past = tx.keeps_rule("a blockage's day has come", blockages_are_past)
  proved require kept_blockages_are_past
}
