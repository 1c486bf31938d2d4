// Learns an estimate of memory as a caller does, by being refused.
import rewind { Planner, Problem, Search, SlowStore }

pub fn refusal_of(
  step_costs: [Int],
  max_slots: Int,
  store: SlowStore?,
  limit: Int,
  search: Search,
) -> Problem {
  _ = Planner(step_costs, max_slots, store, limit, search) catch refusal { return refusal }
  panic("{step_costs.size} steps weren't refused")
}

pub fn told_estimate(
  step_costs: [Int],
  max_slots: Int,
  store: SlowStore? = none,
  search: Search = :exact,
) -> Int {
  refusal = refusal_of(step_costs, max_slots, store, 0, search)
  :over_memory_limit(estimate, 0, false) = refusal else panic("the refusal says: {refusal}")
  estimate
}

// Returns none if the planner's limit has room for the pieces.
pub fn told_pieces_estimate(planner: Planner, slots: Int, longest_advance: Int) -> Int? {
  _ = planner.plan(slots, longest_advance) catch :pieces_over_memory_limit(estimate, _) {
    return estimate
  }

  none
}
