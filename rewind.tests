import ./follower { follow }
import ./samples { slow_store_for, step_costs_for }

test "the state after a dear step is saved" {
  plan = Planner([1, 100, 1], 2).plan(2)
  expect plan.cost == 103 and plan.slots == 2
  expect plan.instructions == [
    :save(0, :slot(0)),
    :advance(0, 2),
    :save(2, :slot(1)),
    :advance(2, 3),
    :deliver(3),
    :restore(2, :slot(1)),
    :discard(2, :slot(1)),
    :deliver(2),
    :restore(0, :slot(0)),
    :advance(0, 1),
    :deliver(1),
    :restore(0, :slot(0)),
    :discard(0, :slot(0)),
    :deliver(0),
  ]
}

test "with no steps, the only state is delivered and no slot is needed" {
  slots = each(0, 5)
  expect Planner([], slots).plan(slots) == Plan { instructions: [:deliver(0)], cost: 0, slots: 0 }
}

test "a number of slots that has no plan is refused" {
  expect Planner([1], 0) fails :too_few_slots(1)
  expect Planner([], Int.min_value()) fails :too_few_slots(0)

  planner = Planner([1, 2, 3], 2)
  expect planner.plan(0) fails :too_few_slots(1)
  expect planner.plan(3) fails :beyond_max_slots(2)
}

test "with slots to spare, nothing is recomputed and the spare ones aren't used" {
  plan = Planner([4, 5, 6], Int.max_value()).plan(Int.max_value())
  expect plan.cost == 15 and plan.slots == 3
}

test "the largest costs that are accepted don't overflow" {
  step_costs = [Int.max_value() / 4 - 3, 1, 1, 1]
  slots = each(1..=4)
  plan = Planner(step_costs, 4).plan(slots)
  expect follow(plan.instructions, step_costs, slots) == plan.cost
}

test "every plan can be followed, at the cost that it quotes" (size: u8, seed: u64) {
  step_costs = step_costs_for(size % 100, seed)
  store: SlowStore? = each(none, slow_store_for(seed))
  planner = Planner(step_costs, 8, store)
  for slots in planner.fewest_slots..=8 {
    plan = planner.plan(slots)
    expect plan.slots <= slots
      and follow(plan.instructions, step_costs, plan.slots, store) == plan.cost
  }
}

test "savings are listed for each added slot, until there's nothing left to save" {
  planner = Planner([1, 100, 1, 1], 10)
  expect planner.cost(1) == 103 + 102 + 101 + 1
  expect planner.savings() == [
    Saving { slots: 2, cost: 105, saved: 202 },
    Saving { slots: 3, cost: 104, saved: 1 },
    Saving { slots: 4, cost: 103, saved: 1 },
  ]

  expect Planner([1, 100, 1, 1], 2).savings() == [Saving { slots: 2, cost: 105, saved: 202 }]
  expect Planner([1, 100, 1, 1], 1).savings().is_empty()
}

test "a planner with one more slot never quotes more, and agrees on the rest" (
  size: u8,
  seed: u64,
) {
  step_costs = step_costs_for(size % 60, seed)
  store: SlowStore? = each(none, slow_store_for(seed))
  for slots in 1..=5 {
    smaller = Planner(step_costs, slots, store)
    larger = Planner(step_costs, slots + 1, store)
    expect larger.plan(slots) == smaller.plan(slots)
    expect larger.plan(slots + 1).cost <= smaller.plan(slots).cost
  }
}

test "the instructions are the same whatever the planner's max_slots" (size: u8, seed: u64) {
  step_costs = step_costs_for(size % 30, seed)
  store: SlowStore? = each(none, slow_store_for(seed))
  unlimited = Planner(step_costs, Int.max_value(), store)
  for slots in unlimited.fewest_slots..=step_costs.size + 1 {
    expect Planner(step_costs, slots, store).plan(slots) == unlimited.plan(slots)
  }
}

// Every save is restored, so this limits the saves too.
test "a plan restores just once for each step" (size: u8, seed: u64) {
  step_costs = step_costs_for(size % 100, seed)
  store: SlowStore? = each(none, slow_store_for(seed))
  planner = Planner(step_costs, 8, store)
  for slots in planner.fewest_slots..=8 {
    plan = planner.plan(slots)
    expect plan.instructions.count(instruction => instruction is :restore(_, _)) == step_costs.size
  }
}

test "a slow store is enough without any slots" {
  planner = Planner([5, 5], 0, SlowStore { save_cost: 2, restore_cost: 1 })
  expect planner.plan(-1) fails :too_few_slots(0)
  expect planner.plan(0) == Plan {
    instructions: [
      :save(0, :slow_store),
      :advance(0, 1),
      :save(1, :slow_store),
      :advance(1, 2),
      :deliver(2),
      :restore(1, :slow_store),
      :discard(1, :slow_store),
      :deliver(1),
      :restore(0, :slow_store),
      :discard(0, :slow_store),
      :deliver(0),
    ],
    cost: 10 + 2 * 3,
    slots: 0,
  }
}

test "a free slow store is used in place of the slots" {
  plan = Planner([1, 1, 1], 3, SlowStore { save_cost: 0, restore_cost: 0 }).plan(3)
  expect plan.cost == Planner([1, 1, 1], 3).cost(3) and plan.slots == 0
}

test "the largest slow store charges that are accepted don't overflow" {
  step_costs = [1, 2, 1, 1]
  most = Int.max_value() / 4 - 5
  save_cost = each(0, most / 2, most)
  store = SlowStore { save_cost, restore_cost: most - save_cost }
  slots = each(0..=2)
  plan = Planner(step_costs, 2, store).plan(slots)
  expect follow(plan.instructions, step_costs, slots, store) == plan.cost
}

test "steps that are all free need only the fewest slots" {
  plan = Planner(List.filled(20, 0), 5).plan(5)
  expect plan.cost == 0 and plan.slots == 1
}
