import tasks
import ./exhaustive { cheapest_of_all_plans }
import ./follower { follow }
import ./samples { Solved, slow_store_for, solved_cases, step_costs_for }
import ./test/helpers/refusals { told_estimate }
import ./test/helpers/shapes { sawtooth }
import ./test/model/plain { plain_costs }

test "the state after a dear step is saved" {
  plan = Planner([1, 100, 1], 2).plan(2)
  expect plan.cost == 103 and plan.slots == 2
  expect plan.instructions == [
    :save(0, :slot(0)),
    :advance(0, 2),
    :save(2, :slot(1)),
    :advance(2, 3),
    :deliver(3),
    :restore(2, :slot(1)),
    :discard(2, :slot(1)),
    :deliver(2),
    :restore(0, :slot(0)),
    :advance(0, 1),
    :deliver(1),
    :restore(0, :slot(0)),
    :discard(0, :slot(0)),
    :deliver(0),
  ]
}

test "with no steps, the only state is delivered and no slot is needed" {
  slots = each(0, 5)
  expect Planner([], slots).plan(slots) == Plan { instructions: [:deliver(0)], cost: 0, slots: 0 }
}

test "a number of slots that has no plan is refused" {
  expect Planner([1], 0) fails :too_few_slots(1)
  expect Planner([], Int.min_value()) fails :too_few_slots(0)

  planner = Planner([1, 2, 3], 2)
  expect planner.plan(0) fails :too_few_slots(1)
  expect planner.plan(3) fails :beyond_max_slots(2)
}

test "with slots to spare, nothing is recomputed and the spare ones aren't used" {
  plan = Planner([4, 5, 6], Int.max_value()).plan(Int.max_value())
  expect plan.cost == 15 and plan.slots == 3
}

test "the largest costs that are accepted don't overflow" {
  step_costs = [Int.max_value() / 4 - 3, 1, 1, 1]
  slots = each(1..=4)
  plan = Planner(step_costs, 4).plan(slots)
  expect follow(plan.instructions, step_costs, slots) == plan.cost
}

test "no sequence of instructions is cheaper" (size: u8, seed: u64) {
  step_costs = step_costs_for(1 + size % 8, seed)
  planner = Planner(step_costs, 4)
  for slots in 1..=4 {
    expect cheapest_of_all_plans(step_costs, slots) == planner.cost(slots)
  }
}

test "nor is any cheaper with a slow store" (size: u8, seed: u64) {
  step_costs = step_costs_for(1 + size % 7, seed)

  // Dearer charges would seldom pay on so few steps.
  drawn = slow_store_for(seed)
  limit = step_costs.sum() / 2 + 1
  store = SlowStore { save_cost: drawn.save_cost % limit, restore_cost: drawn.restore_cost % limit }
  planner = Planner(step_costs, 2, store)
  for slots in 0..=2 {
    expect cheapest_of_all_plans(step_costs, slots, store) == planner.cost(slots)
  }
}

test "a plain planner agrees at every number of slots that could matter" (size: u8, seed: u64) {
  step_costs = step_costs_for(size % 30, seed)
  expect_agreement(step_costs, step_costs.size + 2, each(none, slow_store_for(seed)))
}

test "a plain planner agrees when the costs are as large as is accepted" (size: u8, seed: u64) {
  steps = 1 + Int(size % 24)
  shape = each(List.filled(steps, 1), step_costs_for(steps, seed))
  limit = Int.max_value() / steps
  expect_agreement(shape.map(cost => cost * (limit / max(shape.sum(), 1))), 4, none)

  // The save's charge takes up what rounding leaves over, so this is exactly at the limit.
  drawn = slow_store_for(seed)
  scale = limit / max(shape.sum() + drawn.save_cost + drawn.restore_cost, 1)
  step_costs = shape.map(cost => cost * scale)
  restore_cost = drawn.restore_cost * scale
  store = SlowStore { save_cost: limit - step_costs.sum() - restore_cost, restore_cost }
  expect_agreement(step_costs, 4, store)
}

fn expect_agreement(step_costs: [Int], max_slots: Int, store: SlowStore?) {
  planner = Planner(step_costs, max_slots, store)
  least_costs = plain_costs(step_costs, max_slots, store)
  expect least_costs.find_where(cost => cost is not none) == planner.fewest_slots

  var savings = List<Saving>()
  for slots in planner.fewest_slots..=max_slots {
    plan = planner.plan(slots)
    expect least_costs[slots] == plan.cost and least_costs.find(plan.cost) == plan.slots
    expect follow(plan.instructions, step_costs, plan.slots, store) == plan.cost
    if slots > 0 and least_costs[slots - 1] is some(before) and before > step_costs.sum() {
      savings.push(Saving { slots, cost: plan.cost, saved: before - plan.cost })
    }
  }

  expect planner.savings() == savings
}

test "no sequence of instructions is as cheap with fewer slots" (size: u8, seed: u64) {
  step_costs = step_costs_for(1 + size % 6, seed)
  store: SlowStore? = each(none, slow_store_for(seed))
  planner = Planner(step_costs, 7, store)
  for slots in planner.fewest_slots..=7 {
    plan = planner.plan(slots)
    if plan.slots > planner.fewest_slots {
      expect cheapest_of_all_plans(step_costs, plan.slots - 1, store) is some(cost)
        and cost > plan.cost
    }
  }
}

test "every plan can be followed, at the cost that it quotes" (size: u8, seed: u64) {
  step_costs = step_costs_for(size % 100, seed)
  store: SlowStore? = each(none, slow_store_for(seed))
  planner = Planner(step_costs, 8, store)
  for slots in planner.fewest_slots..=8 {
    plan = planner.plan(slots)
    expect plan.slots <= slots
      and follow(plan.instructions, step_costs, plan.slots, store) == plan.cost
  }
}

test "savings are listed for each added slot, until there's nothing left to save" {
  planner = Planner([1, 100, 1, 1], 10)
  expect planner.cost(1) == 103 + 102 + 101 + 1
  expect planner.savings() == [
    Saving { slots: 2, cost: 105, saved: 202 },
    Saving { slots: 3, cost: 104, saved: 1 },
    Saving { slots: 4, cost: 103, saved: 1 },
  ]

  expect Planner([1, 100, 1, 1], 2).savings() == [Saving { slots: 2, cost: 105, saved: 202 }]
  expect Planner([1, 100, 1, 1], 1).savings().is_empty()
}

test "a planner with one more slot never quotes more, and agrees on the rest" (
  size: u8,
  seed: u64,
) {
  step_costs = step_costs_for(size % 60, seed)
  store: SlowStore? = each(none, slow_store_for(seed))
  for slots in 1..=5 {
    smaller = Planner(step_costs, slots, store)
    larger = Planner(step_costs, slots + 1, store)
    expect larger.plan(slots) == smaller.plan(slots)
    expect larger.plan(slots + 1).cost <= smaller.plan(slots).cost
  }
}

test "the instructions are the same whatever the planner's max_slots" (size: u8, seed: u64) {
  step_costs = step_costs_for(size % 30, seed)
  store: SlowStore? = each(none, slow_store_for(seed))
  unlimited = Planner(step_costs, Int.max_value(), store)
  for slots in unlimited.fewest_slots..=step_costs.size + 1 {
    expect Planner(step_costs, slots, store).plan(slots) == unlimited.plan(slots)
  }
}

// Every save is restored, so this limits the saves too.
test "a plan restores just once for each step" (size: u8, seed: u64) {
  step_costs = step_costs_for(size % 100, seed)
  store: SlowStore? = each(none, slow_store_for(seed))
  planner = Planner(step_costs, 8, store)
  for slots in planner.fewest_slots..=8 {
    plan = planner.plan(slots)
    expect plan.instructions.count(instruction => instruction is :restore(_, _)) == step_costs.size
  }
}

// The estimate of memory relies on this.
test "a plan has at most five instructions for each step, and one more" (size: u8, seed: u64) {
  step_costs = step_costs_for(size % 100, seed)
  store: SlowStore? = each(none, slow_store_for(seed))
  planner = Planner(step_costs, 8, store)
  for slots in planner.fewest_slots..=8 {
    expect planner.plan(slots).instructions.size <= 5 * step_costs.size + 1
  }
}

test "a slow store is enough without any slots" {
  planner = Planner([5, 5], 0, SlowStore { save_cost: 2, restore_cost: 1 })
  expect planner.plan(-1) fails :too_few_slots(0)
  expect planner.plan(0) == Plan {
    instructions: [
      :save(0, :slow_store),
      :advance(0, 1),
      :save(1, :slow_store),
      :advance(1, 2),
      :deliver(2),
      :restore(1, :slow_store),
      :discard(1, :slow_store),
      :deliver(1),
      :restore(0, :slow_store),
      :discard(0, :slow_store),
      :deliver(0),
    ],
    cost: 10 + 2 * 3,
    slots: 0,
  }
}

test "a free slow store is used in place of the slots" {
  plan = Planner([1, 1, 1], 3, SlowStore { save_cost: 0, restore_cost: 0 }).plan(3)
  expect plan.cost == Planner([1, 1, 1], 3).cost(3) and plan.slots == 0
}

test "the largest slow store charges that are accepted don't overflow" {
  step_costs = [1, 2, 1, 1]
  most = Int.max_value() / 4 - 5
  save_cost = each(0, most / 2, most)
  store = SlowStore { save_cost, restore_cost: most - save_cost }
  slots = each(0..=2)
  plan = Planner(step_costs, 2, store).plan(slots)
  expect follow(plan.instructions, step_costs, slots, store) == plan.cost
}

test "steps that are all free need only the fewest slots" {
  plan = Planner(List.filled(20, 0), 5).plan(5)
  expect plan.cost == 0 and plan.slots == 1
}

test "free steps are recomputed, so as not to pay for the slow store" {
  store = SlowStore { save_cost: each(0, 3), restore_cost: each(0, 2) }
  expect_agreement(List.filled(20, 0), 3, store)
}

test "a long run of equal steps needs no table of ranges" {
  step_costs = List.filled(50_000, 2)
  store: SlowStore? = each(none, SlowStore { save_cost: 30, restore_cost: 10 })
  plan = Planner(step_costs, 6, store).plan(6)
  expect follow(plan.instructions, step_costs, 6, store) == plan.cost
}

test "with a store that takes every state, each slot saves one save's charge" {
  (steps, save_cost) = each((150_000, 1), (165_000, 0))
  planner = Planner(List.filled(steps, 1), 24, SlowStore { save_cost, restore_cost: 0 })
  for slots in 0..=24 {
    expect planner.plan(slots).cost == steps + save_cost * (steps - slots)
  }
}

test "a store that charges a few whole runs doesn't stall the search" {
  step_costs = List.filled(300_000, 1)
  store = SlowStore { save_cost: 1_000_000, restore_cost: 0 }
  expect Planner(step_costs, 20, store).plan(20) == Planner(step_costs, 20).plan(20)
}

test "equal steps take memory for each step, and not again for each slot" (
  step_cost: u8,
  max_slots: u8,
  seed: u64,
) {
  step_costs = List.filled(300, Int(step_cost))
  store: SlowStore? = each(none, slow_store_for(seed))
  slots = 1 + Int(max_slots)
  limits = tasks.Limits { memory: 1000 * step_costs.size }
  expect tasks.isolated(
    limits,
    f: () => Planner(step_costs, slots, store).plan(slots).cost,
  ) succeeds
}

// Any of these would need over 4 GB for its table of ranges alone.
test "a search that's too large is refused before it takes any memory" (
  extra_steps: u16,
  max_slots: u16,
  seed: u64,
) {
  var step_costs = step_costs_for(32_000 + Int(extra_steps), seed)
  step_costs[1 + Int(extra_steps)] = step_costs[0] + 1
  store: SlowStore? = each(none, slow_store_for(seed))
  expect tasks.isolated(limits: tasks.Limits { memory: 10_000 }, () => {
    Planner(step_costs, 1 + Int(max_slots), store).max_slots
  }) fails Problem(_)
}

test "100,000 uneven steps are over the default limit, even if only one differs" {
  step_costs = each(sawtooth(100_000), List.filled(99_999, 50) + [51])
  estimate = told_estimate(step_costs, 20)
  expect estimate > 4_000_000_000
  expect Planner(step_costs, 20) fails :over_memory_limit(estimate, 4_000_000_000, true)
}

test "20,000 uneven steps are within it" {
  store: SlowStore? = each(none, SlowStore { save_cost: 300, restore_cost: 200 })
  expect told_estimate(sawtooth(20_000), 20, store) <= 4_000_000_000
}

test "a limit equal to the estimate is enough, and any less isn't" {
  step_costs = sawtooth(1000)
  estimate = told_estimate(step_costs, 20)
  expect Planner(step_costs, 20, memory_limit: estimate).plan(20).cost == 131_390
  for limit in [estimate - 1, 1000, 0, -1, Int.min_value()] {
    expect Planner(step_costs, 20, memory_limit: limit) fails :over_memory_limit(
      estimate, limit, false,
    )
  }
}

test "the largest max_slots needs no more memory than a slot for each step" {
  plan = Planner(sawtooth(300), Int.max_value()).plan(Int.max_value())
  expect plan.cost == 15_150 and plan.slots == 300
}

test "an estimate that's too large to state is refused under any limit" {
  largest = Int.max_value()
  expect Planner(sawtooth(4_000_000), largest, memory_limit: largest) fails :over_memory_limit(
    largest, largest, true,
  )
}

test "any other problem comes before a lack of memory" {
  step_costs = sawtooth(100_000)
  expect Planner(step_costs[..99_999] + [-1], 20) fails :negative_step_cost(99_999)
  expect Planner(step_costs + [Int.max_value()], 20) fails :costs_too_large
  expect Planner(step_costs, 0, memory_limit: 0) fails :too_few_slots(1)

  store = SlowStore { save_cost: -1, restore_cost: 0 }
  expect Planner(step_costs, 20, store) fails :negative_slow_store_cost
}

test "with few steps the floor is the cost, and is refused in the same way" {
  store = SlowStore { save_cost: 25, restore_cost: 10 }
  planner = Planner([5, 40, 5, 5, 20, 5], 4, store, search: each(Search.all))
  for slots, cost in [235, 165, 130, 95, 90] {
    expect planner.cost(slots) == cost and planner.floor(slots) == cost
  }

  expect planner.floor(5) fails :beyond_max_slots(4)
  expect planner.floor(-1) fails :too_few_slots(0)
}

test "a quick search of equal steps, or of at most 1,000, is the exact one" {
  step_costs = each(sawtooth(1000), List.filled(5000, 7), List<Int>())
  store: SlowStore? = each(none, SlowStore { save_cost: 300, restore_cost: 200 })
  quick = Planner(step_costs, 3, store, search: :quick)
  exact = Planner(step_costs, 3, store)
  for slots in exact.fewest_slots..=3 {
    expect quick.plan(slots) == exact.plan(slots) and quick.floor(slots) == exact.cost(slots)
  }
}

test "quick plans are within 15% of the cheapest, and 5% on average" {
  var total_percent = 0.0
  for Solved { step_costs, slots, store, least_cost } in solved_cases() {
    planner = Planner(step_costs, slots, store, 500_000_000, :quick)
    plan = planner.plan(slots)
    expect follow(plan.instructions, step_costs, plan.slots, store) == plan.cost
    expect 100 * plan.cost <= 115 * least_cost
    total_percent += 100.0 * F64(plan.cost - least_cost) / F64(least_cost)

    floor_percent = if slots == 20 { 90 } else { 70 }
    expect floor_percent * least_cost <= 100 * planner.floor(slots) <= 100 * least_cost
  }

  expect total_percent <= 12.0 * 5.0
}

test "so is one for a few dear steps, with one slot and a dear store" {
  var step_costs = List.filled(5000, 1)
  for step in [1050, 2400, 3450, 4200, 4550] { step_costs[step] = 1_000_000 }
  (save_cost, least_cost) = each((100_000_000, 122_471_690), (30_000_000, 52_471_690))
  store = SlowStore { save_cost, restore_cost: 1_000_000 }
  plan = Planner(step_costs, 1, store, search: :quick).plan(1)
  expect follow(plan.instructions, step_costs, 1, store) == plan.cost
  expect 100 * plan.cost <= 115 * least_cost
}

test "offering a slow store doesn't make a quick plan dearer" {
  store = SlowStore { save_cost: 3000, restore_cost: 5000 }
  offered = Planner(sawtooth(2000), 20, store, search: :quick)
  without = Planner(sawtooth(2000), 20, search: :quick)
  for slots in 1..=20 { expect offered.cost(slots) <= without.cost(slots) }
}

test "nor does offering one that's too dear to use" {
  step_costs = List.filled(1000, 1) + [10_000_000]
  store: SlowStore? = each(none, SlowStore { save_cost: 40_981_036, restore_cost: 1_036_430 })
  plan = Planner(step_costs, 2, store, search: :quick).plan(2)
  expect plan.cost == 10_028_907 and follow(plan.instructions, step_costs, 2, store) == plan.cost
}

test "a quick planner's answers agree, whatever its max_slots" {
  seed = u64(each(0..20))
  step_costs = step_costs_for(1001 + Int(seed), seed)
  store: SlowStore? = each(none, slow_store_for(seed))
  planner = Planner(step_costs, 8, store, search: :quick)
  for slots in planner.fewest_slots..=4 {
    plan = planner.plan(slots)
    expect follow(plan.instructions, step_costs, plan.slots, store) == planner.cost(slots)
    expect plan.slots == planner.fewest_slots or planner.cost(plan.slots - 1) > plan.cost

    smaller = Planner(step_costs, slots, store, search: :quick)
    expect smaller.plan(slots) == plan and smaller.floor(slots) == planner.floor(slots)
    expect smaller.savings() == planner.savings().filter(row => row.slots <= slots)
  }
}

test "a quick search with a slot for each step runs each once" {
  planner = Planner(sawtooth(1200), 1200, search: :quick)
  plan = planner.plan(1200)
  expect plan.cost == 60_600 and planner.floor(1200) == 60_600 and plan.slots == 1200
}

test "a quick search with one slot or none" {
  step_costs = sawtooth(100_000)
  expect Planner(step_costs, 1, search: :quick).plan(1).cost == 252_419_200_000
  expect Planner(step_costs, 0, search: :quick) fails :too_few_slots(1)

  planner = Planner(step_costs, 0, SlowStore { save_cost: 0, restore_cost: 0 }, search: :quick)
  expect planner.plan(0).cost == 5_050_000 and planner.floor(0) == 5_050_000
}

test "a quick search has the same problems, and an estimate of its own" {
  step_costs = sawtooth(2000)
  expect Planner(step_costs + [-1], 3, none, 0, :quick) fails :negative_step_cost(2000)
  expect Planner(step_costs + [Int.max_value()], 3, none, 0, :quick) fails :costs_too_large

  store = SlowStore { save_cost: -1, restore_cost: 0 }
  expect Planner(step_costs, 3, store, 0, :quick) fails :negative_slow_store_cost

  estimate = told_estimate(step_costs, 3, search: :quick)
  expect estimate < told_estimate(step_costs, 3)
  expect Planner(step_costs, 3, none, estimate - 1, :quick) fails :over_memory_limit(
    estimate,
    estimate - 1,
    false,
  )
  expect Planner(step_costs, 3, none, estimate, :quick) succeeds
}

const six_steps = [5, 40, 5, 5, 20, 5]

fn Plan.advances(self) -> List<(Int, Int)> {
  @instructions.filter_map(instruction => {
    if instruction is :advance(from, to) { (from, to) } else { none }
  })
}

test "an advance that's too long is given in pieces" {
  planner = Planner(six_steps, 4)
  plan = planner.plan(1, longest_advance: 4)
  expect plan.cost == 310 and plan.instructions.size == 23
  expect plan.advances() == [(0, 4), (4, 6), (0, 4), (4, 5), (0, 4), (0, 3), (0, 2), (0, 1)]

  single_steps = planner.plan(1, longest_advance: 1)
  expect single_steps.instructions.size == 36 and single_steps.advances().size == 21

  uncut = planner.plan(1, longest_advance: each(6, Int.max_value()))
  expect uncut == planner.plan(1) and uncut.instructions.size == 21
}

test "so is one from the slow store" {
  store = SlowStore { save_cost: 25, restore_cost: 10 }
  plan = Planner(six_steps, 0, store).plan(0, longest_advance: 2)
  expect plan.cost == 235 and plan.instructions.size == 26
  expect plan.advances() == [(0, 2), (2, 4), (4, 5), (5, 6), (2, 4), (2, 3), (0, 1)]
}

test "and those of equal steps" {
  plan = Planner(List.filled(1000, 1), 10).plan(10, longest_advance: 1)
  expect plan.cost == 3640 and plan.instructions.size == 7071 and plan.advances().size == 3640
}

test "and those of a quick search" {
  planner = Planner(sawtooth(100_000), 20, search: :quick)
  uncut = planner.plan(20)
  expect uncut.cost == 25_883_185 and uncut.instructions.size == 452_267

  plan = planner.plan(20, longest_advance: 1000)
  expect plan.cost == 25_883_185 and plan.instructions.size == 452_402
}

test "a longest advance below 1 is refused, after any problem with the slots" {
  planner = Planner(six_steps, 4)
  longest = each(0, -1, Int.min_value())
  expect planner.plan(2, longest) fails :longest_advance_below_one
  expect planner.plan(5, longest) fails :beyond_max_slots(4)
  expect planner.plan(0, longest) fails :too_few_slots(1)
}

test "even if there are no steps" {
  planner = Planner([], 0)
  expect planner.plan(0, longest_advance: 1).instructions == [:deliver(0)]
  expect planner.plan(0, longest_advance: 0) fails :longest_advance_below_one
}

// Joins the advances that are in a row, and expects all but the last of them to be full.
fn join_pieces(plan: [Instruction], longest: Int) -> List<Instruction> {
  var whole = List<Instruction>()
  for at, instruction in plan {
    if instruction is :advance(middle, to) and whole.last() is some(:advance(from, _)) {
      expect plan[at - 1] == :advance(middle - longest, middle)
      whole[whole.size - 1] = :advance(from, to)
    } else {
      whole.push(instruction)
    }
  }

  whole
}

test "no advance is too long, and joining the pieces gives the uncut plan" (
  size: u8,
  length: u8,
  seed: u64,
) {
  step_costs = step_costs_for(each(0, 1001) + size % 40, seed)
  store: SlowStore? = each(none, slow_store_for(seed))
  planner = Planner(step_costs, 3, store, search: :quick)
  longest = 1 + Int(length) % (step_costs.size + 1)
  for slots in planner.fewest_slots..=3 {
    plan = planner.plan(slots, longest)
    expect plan.advances().all(((from, to)) => 1 <= to - from <= longest)
    expect follow(plan.instructions, step_costs, plan.slots, store) == plan.cost

    whole = join_pieces(plan.instructions, longest)
    expect Plan { ..plan, instructions: whole } == planner.plan(slots)
  }
}
