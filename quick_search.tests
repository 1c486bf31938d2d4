import ./costs { SlowStore }
import ./follower { follow }
import ./rewind { Planner }
import ./samples { slow_store_for, step_costs_for }

// A planner uses this search only past 1,000 steps, but it works for any number.
fn expect_rules(step_costs: [Int], max_slots: Int, store: SlowStore?) {
  costs = Costs(step_costs, store)
  quick = QuickSearch(costs, max_slots)
  expect quick.cheapest.reversed().is_sorted() and quick.floors.reversed().is_sorted()
  if max_slots >= step_costs.size { expect quick.cheapest.last() == step_costs.sum() }

  exact = Planner(step_costs, max_slots, store)
  for at, draft in quick.drafts {
    expect draft.slots == exact.fewest_slots + at
    expect follow(draft.write(costs), step_costs, draft.slots, store) == draft.cost
    expect step_costs.sum() <= quick.floors[at] <= exact.cost(draft.slots) <= quick.cheapest[at]
  }
}

test "the cheapest plan is between the floor and the cost" (size: u8, seed: u64) {
  expect_rules(step_costs_for(1 + size % 40, seed), 40, each(none, slow_store_for(seed)))
}

test "that holds when the costs are as large as is accepted" (size: u8, seed: u64) {
  steps = 1 + Int(size % 24)
  shape = step_costs_for(steps, seed)
  limit = Int.max_value() / steps
  expect_rules(shape.map(cost => cost * (limit / max(shape.sum(), 1))), steps, none)

  spare = limit - shape.sum()
  save_cost = each(0, spare / 2, spare)
  expect_rules(shape, 3, SlowStore { save_cost, restore_cost: spare - save_cost })
}

test "the averaged plan is never cheaper" (size: u8, seed: u64) {
  steps = 1 + Int(size)

  // It's hardest to beat if the steps are nearly equal.
  step_costs = step_costs_for(steps, seed).map(cost => cost + 100 * Int(seed % 2))
  store: SlowStore? = each(none, slow_store_for(seed))
  averaged = Planner(List.filled(steps, max(step_costs.sum() / steps, 1)), 5, store)
  for at, cost in QuickSearch(Costs(step_costs, store), 5).cheapest {
    plan = averaged.plan(averaged.fewest_slots + at)
    expect follow(plan.instructions, step_costs, plan.slots, store) is some(paid) and cost <= paid
  }
}

test "it does without the averaged plan if those costs are too large" {
  step_costs = List.filled(29, 0) + [1]
  store = SlowStore { save_cost: Int.max_value() / 30 - 1, restore_cost: 0 }
  expect averaged_costs(Costs(step_costs, store)) is none
  expect_rules(step_costs, 30, store)
}

// The stores go from well worth using to far too dear, since the close calls are in between.
test "a slow store never raises a cost" {
  seed = u64(each(0..20))
  step_costs = step_costs_for(500 + 25 * Int(seed), seed)
  without = QuickSearch(Costs(step_costs), 12).cheapest
  for doublings in 0..16 {
    store = SlowStore { save_cost: 3 << doublings, restore_cost: Int(seed % 4) << doublings }
    offered = QuickSearch(Costs(step_costs, store), 12).cheapest
    for at, cost in without { expect offered[min(1 + at, offered.size - 1)] <= cost }
  }
}
