part of slow_recurrence

pub proof fn empty_block_is_free(costs: Costs, slots: Int, base: Int, next: Int) {
  about in_block(costs, slots, base, next)
  claim if base >= next { in_block(costs, slots, base, next) == 0 }
}

pub proof fn last_state_is_free(costs: Costs, slots: Int, base: Int, last: Int) {
  about with_store(costs, slots, base, last)
  claim if base >= last { with_store(costs, slots, base, last) == 0 }
}

pub proof fn best_start_is_best(
  costs: Costs,
  slots: Int,
  base: Int,
  next: Int,
  latest: Int,
  start: Int,
) {
  require base <= start <= latest < next
  decreases latest - base

  best = best_start(costs, slots, base, next, latest)
  claim with_segment(costs, slots, base, best, next) + Int(start < best)
    <= with_segment(costs, slots, base, start, next)

  if start < latest {
    best_start_is_best(costs, slots, base, next, latest - 1, start)
  }
}

pub proof fn no_start_is_cheaper(costs: Costs, slots: Int, base: Int, start: Int, next: Int) {
  require base <= start < next, slots >= 1 or start == next - 1
  claim in_block(costs, slots, base, next) <= with_segment(costs, slots, base, start, next)

  best_start_is_best(costs, slots, base, next, next - 1, start)
}

proof fn best_next_is_best(costs: Costs, slots: Int, base: Int, last: Int, latest: Int, next: Int) {
  require base < next <= latest <= last
  decreases latest - base

  best = best_next(costs, slots, base, last, latest)
  claim with_block(costs, slots, base, best, last) + Int(next < best)
    <= with_block(costs, slots, base, next, last)

  if next < latest {
    best_next_is_best(costs, slots, base, last, latest - 1, next)
  }
}

pub proof fn no_block_is_cheaper(costs: Costs, slots: Int, base: Int, next: Int, last: Int) {
  require base < next <= last
  claim with_store(costs, slots, base, last) <= with_block(costs, slots, base, next, last)

  best_next_is_best(costs, slots, base, last, last, next)
}

// A longer block's last segment starts no earlier.
pub proof fn start_follows_next(
  costs: Costs,
  slots: Int,
  base: Int,
  latest: Int,
  next: Int,
  later: Int,
) {
  require slots >= 1, base <= latest < next <= later

  near = best_start(costs, slots, base, next, latest)
  far = best_start(costs, slots, base, later, latest)
  claim near <= far

  if far < near {
    best_start_is_best(costs, slots, base, next, latest, far)
    quadrangle_inequality(costs, slots, far, near, next - 1, later - 1)
  }
}

// It would be no dearer to save the start of this block's last segment than to recompute it.
pub spec fn is_too_long(costs: Costs, slots: Int, base: Int, next: Int) -> Bool {
  if base >= next { return false }
  start = chosen_start(costs, slots, base, next)
  start > base and costs.distance(base, start) >= costs.save_cost()
}

pub proof fn longer_blocks_are_too_long(
  costs: Costs,
  slots: Int,
  base: Int,
  next: Int,
  later: Int,
) {
  require is_too_long(costs, slots, base, next), next <= later
  claim is_too_long(costs, slots, base, later)

  near = chosen_start(costs, slots, base, next)
  far = chosen_start(costs, slots, base, later)
  if far < near {
    best_start_is_best(costs, slots, base, next, next - 1, far)
    best_start_is_best(costs, slots, base, later, later - 1, near)
    quadrangle_inequality(costs, slots, far, near, next - 1, later - 1)
  }
}

pub proof fn best_block_is_not_too_long(costs: Costs, slots: Int, base: Int, last: Int) {
  require base < last

  next = best_next(costs, slots, base, last, last)
  claim not is_too_long(costs, slots, base, next)

  start = chosen_start(costs, slots, base, next)
  if start > base {
    best_next_is_best(costs, slots, base, last, last, start)
    no_block_is_cheaper(costs, slots, start, next, last)
    no_start_is_cheaper(costs, slots, start, start, next)
  }
}

pub proof fn block_is_bounded(costs: Costs, slots: Int, base: Int, next: Int) {
  require base < next
  decreases next - base
  claim 0
    <= in_block(costs, slots, base, next) - costs.restore_cost()
    <= costs.dearest_runs(next - base - 1)

  start = chosen_start(costs, slots, base, next)
  one_run_per_state_is_enough(costs, slots, start, next - 1)
  if start > base { block_is_bounded(costs, slots, base, start) }
}

// Any use of the store costs a save and a restore, on top of running each step once.
pub proof fn store_is_not_free(costs: Costs, slots: Int, base: Int, last: Int) {
  require base <= last
  decreases last - base

  cost = with_store(costs, slots, base, last)
  claim cost >= costs.distance(base, last)
  claim cost == in_slots(costs, slots, base, last)
    or cost >= costs.distance(base, last) + costs.save_cost() + costs.restore_cost()

  if base < last {
    next = best_next(costs, slots, base, last, last)
    unfold with_store(costs, slots, base, last)
    block_is_bounded(costs, slots, base, next)
    store_is_not_free(costs, slots, next, last)
  }
}

pub proof fn more_slots_in_block(costs: Costs, fewer: Int, more: Int, base: Int, next: Int) {
  require fewer <= more, base <= next
  decreases next - base
  claim in_block(costs, more, base, next) <= in_block(costs, fewer, base, next)

  if base < next {
    start = chosen_start(costs, fewer, base, next)
    no_start_is_cheaper(costs, more, base, start, next)
    more_slots_cost_no_more(costs, fewer, more, start, next - 1)
    more_slots_in_block(costs, fewer, more, base, start)
  }
}

pub proof fn more_slots_with_store(costs: Costs, fewer: Int, more: Int, base: Int, last: Int) {
  require fewer <= more, base <= last
  decreases last - base
  claim with_store(costs, more, base, last) <= with_store(costs, fewer, base, last)

  if base < last {
    next = best_next(costs, fewer, base, last, last)
    no_block_is_cheaper(costs, more, base, next, last)
    more_slots_in_block(costs, fewer, more, base, next)
    more_slots_with_store(costs, fewer, more, next, last)
    if fewer >= 1 { more_slots_cost_no_more(costs, fewer, more, base, last) }
  }
}

// The cost never rises, and stops falling when each step is run once. A slot for each step does
// that.
pub proof fn cost_falls_to_one_run(costs: Costs, fewer: Int, more: Int) {
  require costs.fewest_slots() <= fewer <= more

  last = costs.last_state()
  claim costs.distance(0, last) <= least_cost(costs, more) <= least_cost(costs, fewer)
  claim if more >= last { least_cost(costs, more) == costs.distance(0, last) }

  store_is_not_free(costs, more, 0, last)
  more_slots_with_store(costs, fewer, more, 0, last)
  if fewer >= 1 { more_slots_cost_no_more(costs, fewer, more, 0, last) }
  if more >= last { slot_for_each_step_is_enough(costs, more, 0, last) }
}
