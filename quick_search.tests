import ./costs { SlowStore }
import ./drafter { averaged_plan }
import ./follower { follow }
import ./rewind { Plan, Planner }
import ./samples { Solved, slow_store_for, solved_cases, step_costs_for }
import ./test/helpers/refusals { told_estimate }
import ./test/helpers/shapes { sawtooth }

// A planner uses this search only past 1,000 steps, but it works for any number.
fn expect_rules(step_costs: [Int], max_slots: Int, store: SlowStore?) {
  quick = QuickSearch(Costs(step_costs, store), max_slots)
  expect quick.quotes.reversed().is_sorted() and quick.floors.reversed().is_sorted()
  if max_slots >= step_costs.size { expect quick.quotes.last() == step_costs.sum() }

  exact = Planner(step_costs, max_slots, store)
  for at, draft in quick.drafts {
    slots = exact.fewest_slots + at
    expect draft.setup.slots == slots
    expect follow(quick.write(at), step_costs, slots, store) == draft.cost
    expect step_costs.sum() <= quick.floors[at] <= exact.cost(slots) <= quick.quotes[at]
  }
}

test "the cheapest plan is between the floor and the cost" (size: u8, seed: u64) {
  expect_rules(step_costs_for(1 + size % 40, seed), 40, each(none, slow_store_for(seed)))
}

test "the cheapest plan is between the floor and the cost, at the largest costs that are accepted" (
  size: u8,
  seed: u64,
) {
  steps = 1 + Int(size % 24)
  shape = step_costs_for(steps, seed)
  limit = Int.max_value() / steps
  expect_rules(shape.map(cost => cost * (limit / max(shape.sum(), 1))), steps, none)

  spare = limit - shape.sum()
  save_cost = each(0, spare / 2, spare)
  expect_rules(shape, 3, SlowStore { save_cost, restore_cost: spare - save_cost })
}

test "a quick search with a slot for each step runs each once" {
  planner = Planner(sawtooth(1200), 1200, search: :quick)
  plan = planner.plan(1200)
  expect plan.cost == 60_600 and planner.floor(1200) == 60_600 and plan.slots == 1200
}

test "a quick search plans with one slot, but with none only if it has a store" {
  step_costs = sawtooth(100_000)
  expect Planner(step_costs, 1, search: :quick).plan(1).cost == 252_419_200_000
  expect Planner(step_costs, 0, search: :quick) fails :too_few_slots(1)

  planner = Planner(step_costs, 0, SlowStore { save_cost: 0, restore_cost: 0 }, search: :quick)
  expect planner.plan(0).cost == 5_050_000 and planner.floor(0) == 5_050_000
}

test "a quick search of no steps only delivers state 0, even with a store" {
  planner = Planner([], 3, SlowStore { save_cost: 5, restore_cost: 5 }, search: :quick)
  expect planner.fewest_slots == 0 and planner.last_state() == 0 and planner.has_slow_store()
  expect planner.savings().is_empty()
  for slots in 0..=3 {
    expect planner.plan(slots) == Plan { instructions: [:deliver(0)], cost: 0, slots: 0 }
    expect planner.cost(slots) == 0 and planner.floor(slots) == 0
  }
}

test "a quick planner's answers agree, whatever its max_slots" {
  seed = u64(each(0..20))
  step_costs = step_costs_for(1001 + Int(seed), seed)
  store: SlowStore? = each(none, slow_store_for(seed))
  planner = Planner(step_costs, 8, store, search: :quick)
  for slots in planner.fewest_slots..=4 {
    plan = planner.plan(slots)
    expect follow(plan.instructions, step_costs, plan.slots, store) == planner.cost(slots)
    expect plan.slots == planner.fewest_slots or planner.cost(plan.slots - 1) > plan.cost

    smaller = Planner(step_costs, slots, store, search: :quick)
    expect smaller.plan(slots) == plan and smaller.floor(slots) == planner.floor(slots)
    expect smaller.savings() == planner.savings().filter(row => row.slots <= slots)
  }
}

test "the averaged plan is never cheaper than a quick one" (size: u8, seed: u64) {
  steps = 1 + Int(size)

  // It's hardest to beat if the steps are nearly equal.
  step_costs = step_costs_for(steps, seed).map(cost => cost + 100 * Int(seed % 2))
  store: SlowStore? = each(none, slow_store_for(seed))
  averaged = Planner(List.filled(steps, max(step_costs.sum() / steps, 1)), 5, store)
  for at, cost in QuickSearch(Costs(step_costs, store), 5).quotes {
    plan = averaged.plan(averaged.fewest_slots + at)
    expect follow(plan.instructions, step_costs, plan.slots, store) is some(paid) and cost <= paid
  }
}

test "a quick search does without the averaged plan if those costs are too large" {
  step_costs = List.filled(29, 0) + [1]
  store = SlowStore { save_cost: Int.max_value() / 30 - 1, restore_cost: 0 }
  expect averaged_plan(Costs(step_costs, store), 1) is none
  expect_rules(step_costs, 30, store)
}

// The stores go from well worth using to far too dear, since the close calls are in between.
test "a slow store never raises a quick search's cost, whatever it charges" {
  seed = u64(each(0..20))
  step_costs = step_costs_for(500 + 25 * Int(seed), seed)
  without = QuickSearch(Costs(step_costs), 12).quotes
  for doublings in 0..16 {
    store = SlowStore { save_cost: 3 << doublings, restore_cost: Int(seed % 4) << doublings }
    offered = QuickSearch(Costs(step_costs, store), 12).quotes
    for at, cost in without { expect offered[min(1 + at, offered.size - 1)] <= cost }
  }
}

test "offering a slow store doesn't make a quick plan of sawtooth steps dearer" {
  store = SlowStore { save_cost: 3000, restore_cost: 5000 }
  offered = Planner(sawtooth(2000), 20, store, search: :quick)
  without = Planner(sawtooth(2000), 20, search: :quick)
  for slots in 1..=20 { expect offered.cost(slots) <= without.cost(slots) }
}

test "a store that's too dear to use leaves a quick plan's cost as it is" {
  step_costs = List.filled(1000, 1) + [10_000_000]
  store: SlowStore? = each(none, SlowStore { save_cost: 40_981_036, restore_cost: 1_036_430 })
  plan = Planner(step_costs, 2, store, search: :quick).plan(2)
  expect plan.cost == 10_028_907 and follow(plan.instructions, step_costs, 2, store) == plan.cost
}

test "a quick plan that's cheapest without the store is the very plan that no store gives" {
  store = SlowStore { save_cost: 3000, restore_cost: 5000 }
  offered = Planner(sawtooth(2000), 17, store, search: :quick)
  without = Planner(sawtooth(2000), 17, search: :quick)
  plan = offered.plan(17)
  expect plan == without.plan(17) and plan.instructions.size == 9249 and plan.cost == 316_521
  expect offered.floor(17) == 303_326 and without.floor(17) == 303_904

  cut = offered.plan(17, longest_advance: 10)
  expect cut.instructions.size == 9615 and cut.cost == 316_521
}

test "quick plans are within 15% of the cheapest, and 5% on average" {
  var total_percent = 0.0
  for Solved { step_costs, slots, store, least_cost } in solved_cases() {
    planner = Planner(step_costs, slots, store, 500_000_000, :quick)
    plan = planner.plan(slots)
    expect follow(plan.instructions, step_costs, plan.slots, store) == plan.cost
    expect 100 * plan.cost <= 115 * least_cost
    total_percent += 100.0 * F64(plan.cost - least_cost) / F64(least_cost)

    floor_percent = if slots == 20 { 90 } else { 70 }
    expect floor_percent * least_cost <= 100 * planner.floor(slots) <= 100 * least_cost
  }

  expect total_percent <= 12.0 * 5.0
}

test "a quick plan for a few dear steps, one slot and a dear store is within 15% of the cheapest" {
  var step_costs = List.filled(5000, 1)
  for step in [1050, 2400, 3450, 4200, 4550] { step_costs[step] = 1_000_000 }
  (save_cost, least_cost) = each((100_000_000, 122_471_690), (30_000_000, 52_471_690))
  store = SlowStore { save_cost, restore_cost: 1_000_000 }
  plan = Planner(step_costs, 1, store, search: :quick).plan(1)
  expect follow(plan.instructions, step_costs, 1, store) == plan.cost
  expect 100 * plan.cost <= 115 * least_cost
}

test "a quick search's floor can be little more than one run, though its plan is the cheapest" {
  step_costs = [1_000_000_000] + List.filled(2999, 1)
  store = SlowStore { save_cost: 10_000_000_000_000, restore_cost: 10_000_000_000_000 }
  quick = Planner(step_costs, 1, store, search: :quick)
  expect quick.cost(1) == Planner(step_costs, 1, store).cost(1) == 3_000_004_498_500
  expect quick.floor(1) == 1_004_501_499
}

test "a quick search of 1,001 sawtooth steps has its known costs and floors" {
  step_costs = sawtooth(1001)
  expect told_estimate(step_costs, 3, search: :quick) == 16_873_016

  quick = Planner(step_costs, 3, search: :quick)
  exact = Planner(step_costs, 3)
  for (slots, cost, floor, least_cost) in [
    (1, 24_492_501, 24_492_501, 24_492_501),
    (2, 1_283_004, 1_160_334, 1_269_738),
    (3, 573_911, 518_038, 555_661),
  ] {
    expect quick.cost(slots) == cost and quick.floor(slots) == floor
    expect exact.cost(slots) == least_cost
  }

  expect quick.savings().map(row => row.saved) == [23_209_497, 709_093]
}

test "a quick search of 1,001 sawtooth steps with a store has its known plans and floors" {
  store = SlowStore { save_cost: 300, restore_cost: 200 }
  planner = Planner(sawtooth(1001), 2, store, search: :quick)
  for (slots, cost, floor, size, slow_saves) in [
    (0, 389_052, 369_165, 3524, 260),
    (1, 224_640, 202_336, 3746, 120),
    (2, 188_284, 173_456, 4140, 108),
  ] {
    expect planner.cost(slots) == cost and planner.floor(slots) == floor

    plan = planner.plan(slots).instructions
    expect plan.size == size
    expect plan.count(instruction => instruction is :save(_, :slow_store)) == slow_saves
  }
}
