import random
import ./fast_slots { SplitRule }
import ./follower { follow }
import ./rewind { Planner }
import ./samples { slow_store_for, step_costs_for }
import ./schedule { write_plan }

fn expect_within(percent: Int, step_costs: [Int], store: SlowStore) {
  costs = Costs(step_costs, store)
  exact = Planner(step_costs, 4, store)
  var search = RoughSearch(costs)
  for slots in 0..=min(4, step_costs.size) {
    if slots > 0 { search = search.with_another_slot(costs) }
    setup = costs.setup(slots)
    route = route_for(rough_roles(costs, store, search), setup)
    plan = write_plan(setup, route, SplitRule.rough(search.splits, slots, proof_only(costs)))
    expect follow(plan, step_costs, slots, store) is some(cost)
      and 100 * cost <= (100 + percent) * exact.cost(slots)
  }
}

test "a rough route is the cheapest if the first grid has every range" (size: u8, seed: u64) {
  expect_within(0, step_costs_for(1 + size % 8, seed), slow_store_for(seed))
}

test "a rough route for 300 steps is within 5% of the cheapest" {
  seed = u64(each(0..40))
  expect_within(5, step_costs_for(300, seed), slow_store_for(seed))
}

// Blocks are long here, and a segment that starts just before a dear step reruns it for each state.
test "a rough route is within 5% of the cheapest with a few dear steps and a dearer save" {
  var rng = random.new(u64(each(0..200)))
  dear = 1000 << rng.below(12)
  var step_costs = List.filled_by(400 + rng.below(200), _ => 1 + rng.below(3))
  for _ in 0..=rng.below(8) { step_costs[rng.below(step_costs.size)] = dear }
  store = SlowStore { save_cost: dear << rng.below(8), restore_cost: (8 * dear) >> rng.below(10) }
  expect_within(5, step_costs, store)
}
