import ./costs { SlowStore }
import ./rewind { Planner }
import ./samples { slow_store_for, solved_cases, step_costs_for }
import ./test/helpers/shapes { sawtooth }

fn floor_for(step_costs: [Int], slots: Int, store: SlowStore?) -> Int {
  costs = Costs(step_costs, store)
  find_floor(costs, rank_steps(costs), slots)
}

test "the floor is between one run and the cheapest plan" (size: u8, seed: u64) {
  step_costs = step_costs_for(size % 100, seed)
  store: SlowStore? = each(none, slow_store_for(seed))
  exact = Planner(step_costs, 8, store)
  for slots in exact.fewest_slots..=8 {
    expect step_costs.sum() <= floor_for(step_costs, slots, store) <= exact.cost(slots)
  }
}

test "the solved cases' floors are at least 70% of the cheapest, and 90% with 20 slots" {
  for case in solved_cases() {
    floor = floor_for(case.step_costs, case.slots, case.store)
    percent = if case.slots == 20 { 90 } else { 70 }
    expect percent * case.least_cost <= 100 * floor and floor <= case.least_cost
  }
}

test "the floor counts both of the slow store's charges" {
  step_costs = sawtooth(300)
  store = SlowStore { save_cost: each(0, 500, 20_000), restore_cost: each(0, 500, 20_000) }
  exact = Planner(step_costs, 2, store)
  for slots in 0..=2 {
    expect 100 * floor_for(step_costs, slots, store) >= 70 * exact.cost(slots)
  }
}

test "with one slot and no store, the floor is the cheapest plan's cost" {
  expect floor_for(sawtooth(100_000), 1, none) == 252_419_200_000
}
