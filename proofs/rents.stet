// Why no plan collects more rent than `most_collected` says, by induction over the recurrences.
part of rents

spec fn rent(rents: [Int], runs: Int) -> Int { rents.get(min(runs, rents.size - 1)) else 0 }

// The rents end at 0, or at a restore's charge if there are no slots. This doesn't call
// `lowest_rent`, since in a caller's release the lemmas below can't tell what that returns.
spec fn are_rents(rents: [Int], costs: Costs, slots: Int) -> Bool {
  rents.last() == (if slots == 0 { costs.restore_cost() } else { 0 })
    and every amount in rents { amount >= 0 }
}

// The most that a segment's states can pay, if their steps have already been run this many times.
spec fn segment_rent(rents: [Int], slots: Int, runs: Int) -> Int {
  decreases max(slots, 0) + max(rents.size - runs, 0)

  if slots <= 0 or runs >= rents.size - 1 { return rent(rents, runs) }
  segment_rent(rents, slots - 1, runs) + segment_rent(rents, slots, runs + 1)
}

spec fn are_segment_rents(amounts: [Int], rents: [Int], slots: Int, from: Int) -> Bool {
  amounts.size == rents.size and every runs, amount in amounts {
    amount >= 0 and (runs < from or amount == segment_rent(rents, slots, runs))
  }
}

spec fn are_sums_onward(sums: [Int], amounts: [Int], from: Int) -> Bool {
  sums.size == amounts.size and every at, sum in sums {
    sum >= 0 and (at < from or sum == amounts[at] + (sums.get(at + 1) else 0))
  }
}

// The most that a block's states can pay beyond its restores.
spec fn block_rent(rents: [Int], slots: Int, restore_cost: Int, runs: Int) -> Int {
  decreases max(rents.size - runs, 0)
  claim result >= 0

  if runs >= rents.size { return 0 }
  max(segment_rent(rents, slots, runs) - restore_cost, 0)
    + block_rent(rents, slots, restore_cost, runs + 1)
}

// The least that a step can pay in runs and rent, with up to this many runs.
spec fn least_paid(rents: [Int], cost: Int, most_runs: Int) -> Int {
  decreases max(most_runs, 0)

  if most_runs <= 0 { return rent(rents, 0) }
  min(least_paid(rents, cost, most_runs - 1), most_runs * cost + rent(rents, most_runs))
}

// The least that the steps before this state pay.
spec fn paid_before(rents: [Int], costs: Costs, state: Int) -> Int {
  opaque

  decreases max(state, 0)

  if state <= 0 { return 0 }
  paid_before(rents, costs, state - 1)
    + least_paid(rents, costs.distance(state - 1, state), rents.size - 1)
}

proof fn no_runs_pay_less(rents: [Int], cost: Int, most_runs: Int, runs: Int) {
  require 0 <= runs <= most_runs
  decreases most_runs
  claim least_paid(rents, cost, most_runs) <= runs * cost + rent(rents, runs)

  if runs < most_runs { no_runs_pay_less(rents, cost, most_runs - 1, runs) }
}

spec fn fall_by(rents: [Int], drops: [Int]) -> Bool {
  rents.size == drops.size + 1
    and every runs, drop in drops { rents[runs] == rents[runs + 1] + drop }
}

// A step gains from another run for just as long as the rent drops by more than its cost.
proof fn best_runs_pay_least(rents: [Int], drops: [Int], cost: Int, best: Int, most_runs: Int) {
  require fall_by(rents, drops), 0 <= best <= drops.size, 0 <= most_runs <= drops.size
  require every runs, drop in drops { (drop > cost) == (runs < best) }
  decreases most_runs

  runs = min(best, most_runs)
  claim least_paid(rents, cost, most_runs) == runs * cost + rents[runs]
  claim runs * cost + rents[runs] <= most_runs * cost + rents[most_runs]

  if most_runs > 0 { best_runs_pay_least(rents, drops, cost, best, most_runs - 1) }
}

proof fn step_pays(rents: [Int], costs: Costs, step: Int, runs: Int) {
  require not rents.is_empty(), step >= 0, runs >= 0
  claim paid_before(rents, costs, step + 1) - paid_before(rents, costs, step)
    <= runs * costs.distance(step, step + 1) + rent(rents, runs)

  no_runs_pay_less(rents, costs.distance(step, step + 1), rents.size - 1, min(runs, rents.size - 1))
}

proof fn segment_has_a_state(rents: [Int], slots: Int, runs: Int) {
  require every amount in rents { amount >= 0 }
  decreases max(slots, 0) + max(rents.size - runs, 0)
  claim segment_rent(rents, slots, runs) >= rent(rents, runs) >= 0

  if slots > 0 and runs < rents.size - 1 {
    segment_has_a_state(rents, slots - 1, runs)
    segment_has_a_state(rents, slots, runs + 1)
  }
}

proof fn segment_pays(rents: [Int], costs: Costs, slots: Int, runs: Int, first: Int, last: Int) {
  require every amount in rents { amount >= 0 }
  require 0 <= first <= last, runs >= 0, first == last or (slots >= 1 and rents.last() == 0)
  decreases last - first
  claim paid_before(rents, costs, last) - paid_before(rents, costs, first) + rent(rents, runs)
    <= in_slots(costs, slots, first, last)
      + runs * costs.distance(first, last)
      + segment_rent(rents, slots, runs)

  segment_has_a_state(rents, slots, runs)
  if first < last {
    split = chosen_split(costs, slots, first, last)
    segment_pays(rents, costs, slots - 1, runs, split, last)
    segment_pays(rents, costs, slots, runs + 1, first, split - 1)
    step_pays(rents, costs, split - 1, runs + 1)
  }
}

proof fn block_pays(rents: [Int], costs: Costs, slots: Int, runs: Int, base: Int, next: Int) {
  require are_rents(rents, costs, slots), slots >= 0, runs >= 0, 0 <= base <= next
  decreases next - base
  claim paid_before(rents, costs, next) - paid_before(rents, costs, base)
    <= in_block(costs, slots, base, next)
      + runs * costs.distance(base, next)
      + block_rent(rents, slots, costs.restore_cost(), runs)

  if base < next {
    start = chosen_start(costs, slots, base, next)
    segment_pays(rents, costs, slots, runs, start, next - 1)
    step_pays(rents, costs, next - 1, runs)
    block_pays(rents, costs, slots, runs + 1, base, start)
  }
}

proof fn route_pays(rents: [Int], costs: Costs, slots: Int, base: Int, last: Int) {
  require are_rents(rents, costs, slots), slots >= 0, 0 <= base <= last
  require block_rent(rents, slots, costs.restore_cost(), 1) <= costs.save_cost()
  decreases last - base
  claim paid_before(rents, costs, last) - paid_before(rents, costs, base) + rent(rents, 0)
    <= with_store(costs, slots, base, last) + segment_rent(rents, slots, 0)

  if slots >= 1 or base == last { segment_pays(rents, costs, slots, 0, base, last) }
  if base < last {
    next = best_next(costs, slots, base, last, last)
    block_pays(rents, costs, slots, 1, base, next)
    route_pays(rents, costs, slots, next, last)
  }
}
