import ./costs { SlowStore }
import ./exhaustive { cheapest_of_all_plans }
import ./follower { follow }
import ./rewind { Planner, Saving }
import ./samples { slow_store_for, step_costs_for }
import ./test/model/plain { plain_costs }

test "no sequence of instructions is cheaper than the exact plan" (size: u8, seed: u64) {
  step_costs = step_costs_for(1 + size % 8, seed)
  planner = Planner(step_costs, 4)
  for slots in 1..=4 {
    expect cheapest_of_all_plans(step_costs, slots) == planner.cost(slots)
  }
}

test "with a slow store, no sequence of instructions is cheaper than the exact plan" (
  size: u8,
  seed: u64,
) {
  step_costs = step_costs_for(1 + size % 7, seed)

  // Dearer charges would seldom pay on so few steps.
  drawn = slow_store_for(seed)
  limit = step_costs.sum() / 2 + 1
  store = SlowStore { save_cost: drawn.save_cost % limit, restore_cost: drawn.restore_cost % limit }
  planner = Planner(step_costs, 2, store)
  for slots in 0..=2 {
    expect cheapest_of_all_plans(step_costs, slots, store) == planner.cost(slots)
  }
}

test "no sequence of instructions is as cheap with fewer slots" (size: u8, seed: u64) {
  step_costs = step_costs_for(1 + size % 6, seed)
  store: SlowStore? = each(none, slow_store_for(seed))
  planner = Planner(step_costs, 7, store)
  for slots in planner.fewest_slots..=7 {
    plan = planner.plan(slots)
    if plan.slots > planner.fewest_slots {
      expect cheapest_of_all_plans(step_costs, plan.slots - 1, store) is some(cost)
        and cost > plan.cost
    }
  }
}

fn expect_agreement(step_costs: [Int], max_slots: Int, store: SlowStore?) {
  planner = Planner(step_costs, max_slots, store)
  least_costs = plain_costs(step_costs, max_slots, store)
  expect least_costs.find_where(cost => cost is not none) == planner.fewest_slots

  var savings = List<Saving>()
  for slots in planner.fewest_slots..=max_slots {
    plan = planner.plan(slots)
    expect least_costs[slots] == plan.cost and least_costs.find(plan.cost) == plan.slots
    expect follow(plan.instructions, step_costs, plan.slots, store) == plan.cost
    if slots > 0 and least_costs[slots - 1] is some(before) and before > step_costs.sum() {
      savings.push(Saving { slots, cost: plan.cost, saved: before - plan.cost })
    }
  }

  expect planner.savings() == savings
}

test "a plain planner agrees at every number of slots that could matter" (size: u8, seed: u64) {
  step_costs = step_costs_for(size % 30, seed)
  expect_agreement(step_costs, step_costs.size + 2, each(none, slow_store_for(seed)))
}

test "a plain planner agrees when the costs are as large as is accepted" (size: u8, seed: u64) {
  steps = 1 + Int(size % 24)
  shape = each(List.filled(steps, 1), step_costs_for(steps, seed))
  limit = Int.max_value() / steps
  expect_agreement(shape.map(cost => cost * (limit / max(shape.sum(), 1))), 4, none)

  // The save's charge takes up what rounding leaves over, so this is exactly at the limit.
  drawn = slow_store_for(seed)
  scale = limit / max(shape.sum() + drawn.save_cost + drawn.restore_cost, 1)
  step_costs = shape.map(cost => cost * scale)
  restore_cost = drawn.restore_cost * scale
  store = SlowStore { save_cost: limit - step_costs.sum() - restore_cost, restore_cost }
  expect_agreement(step_costs, 4, store)
}

test "free steps are recomputed, so as not to pay for the slow store" {
  store = SlowStore { save_cost: each(0, 3), restore_cost: each(0, 2) }
  expect_agreement(List.filled(20, 0), 3, store)
}

test "a long run of equal steps needs no table of ranges" {
  step_costs = List.filled(50_000, 2)
  store: SlowStore? = each(none, SlowStore { save_cost: 30, restore_cost: 10 })
  plan = Planner(step_costs, 6, store).plan(6)
  expect follow(plan.instructions, step_costs, 6, store) == plan.cost
}

test "with a store that takes every state, each slot saves one save's charge" {
  (steps, save_cost) = each((150_000, 1), (165_000, 0))
  planner = Planner(List.filled(steps, 1), 24, SlowStore { save_cost, restore_cost: 0 })
  for slots in 0..=24 {
    expect planner.plan(slots).cost == steps + save_cost * (steps - slots)
  }
}

test "a store that charges a few whole runs doesn't stall the search" {
  step_costs = List.filled(300_000, 1)
  store = SlowStore { save_cost: 1_000_000, restore_cost: 0 }
  expect Planner(step_costs, 20, store).plan(20) == Planner(step_costs, 20).plan(20)
}
