import ./costs { SlowStore }
import ./drafter { averaged_plan }
import ./follower { follow }
import ./rewind { Plan, Planner }
import ./samples { slow_store_for, step_costs_for }
import ./test/helpers/refusals { told_estimate }
import ./test/helpers/shapes { sawtooth }

// A planner uses this search only past 1,000 steps, but it works for any number.
fn expect_rules(step_costs: [Int], max_slots: Int, store: SlowStore?) {
  quick = QuickSearch(Costs(step_costs, store), max_slots)
  expect quick.quotes.reversed().is_sorted() and quick.floors.reversed().is_sorted()
  if max_slots >= step_costs.size { expect quick.quotes.last() == step_costs.sum() }

  exact = Planner(step_costs, max_slots, store)
  for at, draft in quick.drafts {
    slots = exact.fewest_slots + at
    expect draft.setup.slots == slots
    expect follow(quick.write(at), step_costs, slots, store) == draft.cost
    expect step_costs.sum() <= quick.floors[at] <= exact.cost(slots) <= quick.quotes[at]
  }
}

test "the cheapest plan is between the floor and the cost" (size: u8, seed: u64) {
  expect_rules(step_costs_for(1 + size % 40, seed), 40, each(none, slow_store_for(seed)))
}

test "that holds when the costs are as large as is accepted" (size: u8, seed: u64) {
  steps = 1 + Int(size % 24)
  shape = step_costs_for(steps, seed)
  limit = Int.max_value() / steps
  expect_rules(shape.map(cost => cost * (limit / max(shape.sum(), 1))), steps, none)

  spare = limit - shape.sum()
  save_cost = each(0, spare / 2, spare)
  expect_rules(shape, 3, SlowStore { save_cost, restore_cost: spare - save_cost })
}

test "the averaged plan is never cheaper" (size: u8, seed: u64) {
  steps = 1 + Int(size)

  // It's hardest to beat if the steps are nearly equal.
  step_costs = step_costs_for(steps, seed).map(cost => cost + 100 * Int(seed % 2))
  store: SlowStore? = each(none, slow_store_for(seed))
  averaged = Planner(List.filled(steps, max(step_costs.sum() / steps, 1)), 5, store)
  for at, cost in QuickSearch(Costs(step_costs, store), 5).quotes {
    plan = averaged.plan(averaged.fewest_slots + at)
    expect follow(plan.instructions, step_costs, plan.slots, store) is some(paid) and cost <= paid
  }
}

test "it does without the averaged plan if those costs are too large" {
  step_costs = List.filled(29, 0) + [1]
  store = SlowStore { save_cost: Int.max_value() / 30 - 1, restore_cost: 0 }
  expect averaged_plan(Costs(step_costs, store), 1) is none
  expect_rules(step_costs, 30, store)
}

// The stores go from well worth using to far too dear, since the close calls are in between.
test "a slow store never raises a cost" {
  seed = u64(each(0..20))
  step_costs = step_costs_for(500 + 25 * Int(seed), seed)
  without = QuickSearch(Costs(step_costs), 12).quotes
  for doublings in 0..16 {
    store = SlowStore { save_cost: 3 << doublings, restore_cost: Int(seed % 4) << doublings }
    offered = QuickSearch(Costs(step_costs, store), 12).quotes
    for at, cost in without { expect offered[min(1 + at, offered.size - 1)] <= cost }
  }
}

test "a quick plan that's cheapest without the store is the very plan that no store gives" {
  store = SlowStore { save_cost: 3000, restore_cost: 5000 }
  offered = Planner(sawtooth(2000), 17, store, search: :quick)
  without = Planner(sawtooth(2000), 17, search: :quick)
  plan = offered.plan(17)
  expect plan == without.plan(17) and plan.instructions.size == 9249 and plan.cost == 316_521
  expect offered.floor(17) == 303_326 and without.floor(17) == 303_904

  cut = offered.plan(17, longest_advance: 10)
  expect cut.instructions.size == 9615 and cut.cost == 316_521
}

test "a quick search's floor can be little more than one run, though its plan is the cheapest" {
  step_costs = [1_000_000_000] + List.filled(2999, 1)
  store = SlowStore { save_cost: 10_000_000_000_000, restore_cost: 10_000_000_000_000 }
  quick = Planner(step_costs, 1, store, search: :quick)
  expect quick.cost(1) == Planner(step_costs, 1, store).cost(1) == 3_000_004_498_500
  expect quick.floor(1) == 1_004_501_499
}

test "a quick search of 1,001 sawtooth steps has its known costs and floors" {
  step_costs = sawtooth(1001)
  expect told_estimate(step_costs, 3, search: :quick) == 16_873_016

  quick = Planner(step_costs, 3, search: :quick)
  exact = Planner(step_costs, 3)
  for (slots, cost, floor, least_cost) in [
    (1, 24_492_501, 24_492_501, 24_492_501),
    (2, 1_283_004, 1_160_334, 1_269_738),
    (3, 573_911, 518_038, 555_661),
  ] {
    expect quick.cost(slots) == cost and quick.floor(slots) == floor
    expect exact.cost(slots) == least_cost
  }

  expect quick.savings().map(row => row.saved) == [23_209_497, 709_093]
}

test "a quick search of 1,001 sawtooth steps with a store has its known plans and floors" {
  store = SlowStore { save_cost: 300, restore_cost: 200 }
  planner = Planner(sawtooth(1001), 2, store, search: :quick)
  for (slots, cost, floor, size, slow_saves) in [
    (0, 389_052, 369_165, 3524, 260),
    (1, 224_640, 202_336, 3746, 120),
    (2, 188_284, 173_456, 4140, 108),
  ] {
    expect planner.cost(slots) == cost and planner.floor(slots) == floor

    plan = planner.plan(slots).instructions
    expect plan.size == size
    expect plan.count(instruction => instruction is :save(_, :slow_store)) == slow_saves
  }
}

test "a quick search of no steps only delivers state 0, even with a store" {
  planner = Planner([], 3, SlowStore { save_cost: 5, restore_cost: 5 }, search: :quick)
  expect planner.fewest_slots == 0 and planner.last_state() == 0 and planner.has_slow_store()
  expect planner.savings().is_empty()
  for slots in 0..=3 {
    expect planner.plan(slots) == Plan { instructions: [:deliver(0)], cost: 0, slots: 0 }
    expect planner.cost(slots) == 0 and planner.floor(slots) == 0
  }
}
