// Steps that the proofs about the stored data need.
part of state

// Two cleanings with others between them show a slower rate than the last period does.
proof fn periods_decide_safety(state: State, trap_id: Str, evidence: Evidence, days: Int) {
  require state.has_evidence(trap_id, evidence)
  claim evidence.is_safe_for(days) == state.is_safe_for(trap_id, days)

  if evidence.is_safe_for(days) {
    prove every from: Date {
      every to: Date {
        if state.is_measured(trap_id, from, to) {
          4 * state.layers_mm(trap_id, to) * days <= evidence.depth_mm * time.days_between(from, to)
        }
      }
    } by {
      if evidence.periods.first_where(each => each.to == to) is some(period) {
        prove state.has_period(trap_id, period)
        prove not period.surrounds(from)
        prove period.days() <= time.days_between(from, to)
        prove evidence.depth_mm * period.days() <= evidence.depth_mm * time.days_between(from, to)
      }
    }
  }
}
