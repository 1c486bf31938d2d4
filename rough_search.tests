import ./fast_slots { SplitRule }
import ./follower { follow }
import ./rewind { Planner }
import ./route { Route }
import ./samples { step_costs_for }
import ./schedule { write_plan }

fn followed_cost(search: RoughSearch, step_costs: [Int]) -> Int {
  costs = Costs(step_costs)
  rule = SplitRule.rough(search.splits, search.slots, proof_only(costs))
  plan = write_plan(costs.setup(search.slots), Route.without_slow_store(), rule)
  follow(plan, step_costs, search.slots) else panic("the plan breaks a rule")
}

test "the rough search finds the cheapest plan if the first grid has every range" (
  size: u8,
  seed: u64,
) {
  step_costs = step_costs_for(1 + size % 8, seed)
  costs = Costs(step_costs)
  var search = RoughSearch(costs)
  for slots in 1..=step_costs.size {
    search = search.with_another_slot(costs)
    expect followed_cost(search, step_costs) == Planner(step_costs, slots).cost(slots)
  }
}

test "a rough plan costs no more than its search estimated" (size: u8, seed: u64) {
  step_costs = step_costs_for(6 + Int(size), seed)
  costs = Costs(step_costs)
  var search = RoughSearch(costs)
  for _ in 1..=6 {
    search = search.with_another_slot(costs)
    expect F64(followed_cost(search, step_costs) - step_costs.sum()) <= search.onward[0]
  }
}
