// The least cost with a slow store, as recurrences that try every block and every segment. Those
// words are explained in slow_search.stet. None of this runs.
part proofs/slow_recurrence

import ./costs { Costs }
import ./recurrence {
  every_step_is_run, in_slots, more_slots_cost_no_more, one_run_per_state_is_enough,
  quadrangle_inequality, slot_for_each_step_is_enough,
}

// The cost that a planner has to quote.
pub spec fn least_cost(costs: Costs, slots: Int) -> Int {
  last = costs.last_state()
  if costs.slow_store is none {
    in_slots(costs, slots, 0, last)
  } else {
    with_store(costs, slots, 0, last)
  }
}

// The least cost of delivering `base..=last`, when `base` is the current state.
pub spec fn with_store(costs: Costs, slots: Int, base: Int, last: Int) -> Int {
  opaque

  decreases (max(last - base, 0), 2, 0)

  if base >= last { return 0 }
  if_saved = with_block(costs, slots, base, best_next(costs, slots, base, last, last), last)
  if slots >= 1 { min(in_slots(costs, slots, base, last), if_saved) } else { if_saved }
}

pub spec fn with_block(costs: Costs, slots: Int, base: Int, next: Int, last: Int) -> Int {
  require base < next <= last
  decreases (max(last - base, 0), 0, 0)

  block_cost(costs, slots, base, next) + with_store(costs, slots, next, last)
}

// Where the next block should start: the earliest of the best states up to `latest`.
pub spec fn best_next(costs: Costs, slots: Int, base: Int, last: Int, latest: Int) -> Int {
  opaque

  require base < latest <= last
  decreases (max(last - base, 0), 1, latest - base)
  claim base < result <= latest

  if latest == base + 1 { return latest }
  earlier = best_next(costs, slots, base, last, latest - 1)
  is_better =
    with_block(costs, slots, base, latest, last) < with_block(costs, slots, base, earlier, last)
  if is_better { latest } else { earlier }
}

// Save `base`, advance to `next`, and later come back to deliver `base..next`.
pub spec fn block_cost(costs: Costs, slots: Int, base: Int, next: Int) -> Int {
  costs.save_cost() + costs.distance(base, next) + in_block(costs, slots, base, next)
}

// The least cost of delivering `base..next`, when `base` is in the slow store.
pub spec fn in_block(costs: Costs, slots: Int, base: Int, next: Int) -> Int {
  opaque

  decreases (max(next - base, 0), 3, 0)

  if base >= next { return 0 }
  with_segment(costs, slots, base, chosen_start(costs, slots, base, next), next)
}

// Restore `base`, advance to `start`, deliver `start..next`, and then the earlier states.
pub spec fn with_segment(costs: Costs, slots: Int, base: Int, start: Int, next: Int) -> Int {
  require base <= start < next
  decreases (max(next - base, 0), 0, 0)

  costs.restore_cost()
    + costs.distance(base, start)
    + in_slots(costs, slots, start, next - 1)
    + in_block(costs, slots, base, start)
}

// Where a block's last segment starts. With no slots, a segment is a single state.
pub spec fn chosen_start(costs: Costs, slots: Int, base: Int, next: Int) -> Int {
  require base < next
  decreases (max(next - base, 0), 2, 0)
  claim base <= result < next

  if slots >= 1 { best_start(costs, slots, base, next, next - 1) } else { next - 1 }
}

// The earliest of the best starts up to `latest`.
pub spec fn best_start(costs: Costs, slots: Int, base: Int, next: Int, latest: Int) -> Int {
  opaque

  require base <= latest < next
  decreases (max(next - base, 0), 1, latest - base)
  claim base <= result <= latest

  if latest == base { return latest }
  earlier = best_start(costs, slots, base, next, latest - 1)
  is_better =
    with_segment(costs, slots, base, latest, next) < with_segment(costs, slots, base, earlier, next)
  if is_better { latest } else { earlier }
}
