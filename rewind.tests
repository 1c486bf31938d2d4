import tasks
import ./follower { follow }
import ./samples { slow_store_for, step_costs_for }
import ./test/helpers/refusals { told_estimate }
import ./test/helpers/shapes { sawtooth }

test "the state after a dear step is saved" {
  plan = Planner([1, 100, 1], 2).plan(2)
  expect plan.cost == 103 and plan.slots == 2
  expect plan.instructions == [
    :save(0, :slot(0)),
    :advance(0, 2),
    :save(2, :slot(1)),
    :advance(2, 3),
    :deliver(3),
    :restore(2, :slot(1)),
    :discard(2, :slot(1)),
    :deliver(2),
    :restore(0, :slot(0)),
    :advance(0, 1),
    :deliver(1),
    :restore(0, :slot(0)),
    :discard(0, :slot(0)),
    :deliver(0),
  ]
}

test "with no steps, the only state is delivered and no slot is needed" {
  slots = each(0, 5)
  expect Planner([], slots).plan(slots) == Plan { instructions: [:deliver(0)], cost: 0, slots: 0 }
}

test "a number of slots that has no plan is refused" {
  expect Planner([1], 0) fails :too_few_slots(1)
  expect Planner([], Int.min_value()) fails :too_few_slots(0)

  planner = Planner([1, 2, 3], 2)
  expect planner.plan(0) fails :too_few_slots(1)
  expect planner.plan(3) fails :beyond_max_slots(2)
}

test "with slots to spare, nothing is recomputed and the spare ones aren't used" {
  plan = Planner([4, 5, 6], Int.max_value()).plan(Int.max_value())
  expect plan.cost == 15 and plan.slots == 3
}

test "the largest costs that are accepted don't overflow" {
  step_costs = [Int.max_value() / 4 - 3, 1, 1, 1]
  slots = each(1..=4)
  plan = Planner(step_costs, 4).plan(slots)
  expect follow(plan.instructions, step_costs, slots) == plan.cost
}

test "every plan can be followed, at the cost that it quotes" (size: u8, seed: u64) {
  step_costs = step_costs_for(size % 100, seed)
  store: SlowStore? = each(none, slow_store_for(seed))
  planner = Planner(step_costs, 8, store)
  for slots in planner.fewest_slots..=8 {
    plan = planner.plan(slots)
    expect plan.slots <= slots
      and follow(plan.instructions, step_costs, plan.slots, store) == plan.cost
  }
}

test "savings are listed for each added slot, until there's nothing left to save" {
  planner = Planner([1, 100, 1, 1], 10)
  expect planner.cost(1) == 103 + 102 + 101 + 1
  expect planner.savings() == [
    Saving { slots: 2, cost: 105, saved: 202 },
    Saving { slots: 3, cost: 104, saved: 1 },
    Saving { slots: 4, cost: 103, saved: 1 },
  ]

  expect Planner([1, 100, 1, 1], 2).savings() == [Saving { slots: 2, cost: 105, saved: 202 }]
  expect Planner([1, 100, 1, 1], 1).savings().is_empty()
}

test "a planner with one more slot never quotes more, and agrees on the rest" (
  size: u8,
  seed: u64,
) {
  step_costs = step_costs_for(size % 60, seed)
  store: SlowStore? = each(none, slow_store_for(seed))
  for slots in 1..=5 {
    smaller = Planner(step_costs, slots, store)
    larger = Planner(step_costs, slots + 1, store)
    expect larger.plan(slots) == smaller.plan(slots)
    expect larger.plan(slots + 1).cost <= smaller.plan(slots).cost
  }
}

test "the instructions are the same whatever the planner's max_slots" (size: u8, seed: u64) {
  step_costs = step_costs_for(size % 30, seed)
  store: SlowStore? = each(none, slow_store_for(seed))
  unlimited = Planner(step_costs, Int.max_value(), store)
  for slots in unlimited.fewest_slots..=step_costs.size + 1 {
    expect Planner(step_costs, slots, store).plan(slots) == unlimited.plan(slots)
  }
}

// Every save is restored, so this limits the saves too.
test "a plan restores just once for each step" (size: u8, seed: u64) {
  step_costs = step_costs_for(size % 100, seed)
  store: SlowStore? = each(none, slow_store_for(seed))
  planner = Planner(step_costs, 8, store)
  for slots in planner.fewest_slots..=8 {
    plan = planner.plan(slots)
    expect plan.instructions.count(instruction => instruction is :restore(_, _)) == step_costs.size
  }
}

// The estimate of memory relies on this.
test "a plan has at most five instructions for each step, and one more" (size: u8, seed: u64) {
  step_costs = step_costs_for(size % 100, seed)
  store: SlowStore? = each(none, slow_store_for(seed))
  planner = Planner(step_costs, 8, store)
  for slots in planner.fewest_slots..=8 {
    expect planner.plan(slots).instructions.size <= 5 * step_costs.size + 1
  }
}

test "a slow store is enough without any slots" {
  planner = Planner([5, 5], 0, SlowStore { save_cost: 2, restore_cost: 1 })
  expect planner.plan(-1) fails :too_few_slots(0)
  expect planner.plan(0) == Plan {
    instructions: [
      :save(0, :slow_store),
      :advance(0, 1),
      :save(1, :slow_store),
      :advance(1, 2),
      :deliver(2),
      :restore(1, :slow_store),
      :discard(1, :slow_store),
      :deliver(1),
      :restore(0, :slow_store),
      :discard(0, :slow_store),
      :deliver(0),
    ],
    cost: 10 + 2 * 3,
    slots: 0,
  }
}

test "a free slow store is used in place of the slots" {
  plan = Planner([1, 1, 1], 3, SlowStore { save_cost: 0, restore_cost: 0 }).plan(3)
  expect plan.cost == Planner([1, 1, 1], 3).cost(3) and plan.slots == 0
}

test "the largest slow store charges that are accepted don't overflow" {
  step_costs = [1, 2, 1, 1]
  most = Int.max_value() / 4 - 5
  save_cost = each(0, most / 2, most)
  store = SlowStore { save_cost, restore_cost: most - save_cost }
  slots = each(0..=2)
  plan = Planner(step_costs, 2, store).plan(slots)
  expect follow(plan.instructions, step_costs, slots, store) == plan.cost
}

test "steps that are all free need only the fewest slots" {
  plan = Planner(List.filled(20, 0), 5).plan(5)
  expect plan.cost == 0 and plan.slots == 1
}

test "equal steps take memory for each step, and not again for each slot" (
  step_cost: u8,
  max_slots: u8,
  seed: u64,
) {
  step_costs = List.filled(300, Int(step_cost))
  store: SlowStore? = each(none, slow_store_for(seed))
  slots = 1 + Int(max_slots)
  limits = tasks.Limits { memory: 1000 * step_costs.size }
  expect tasks.isolated(
    limits,
    f: () => Planner(step_costs, slots, store).plan(slots).cost,
  ) succeeds
}

// Any of these would need over 4 GB for its table of ranges alone.
test "a search that's too large is refused before it takes any memory" (
  extra_steps: u16,
  max_slots: u16,
  seed: u64,
) {
  var step_costs = step_costs_for(32_000 + Int(extra_steps), seed)
  step_costs[1 + Int(extra_steps)] = step_costs[0] + 1
  store: SlowStore? = each(none, slow_store_for(seed))
  expect tasks.isolated(limits: tasks.Limits { memory: 10_000 }, () => {
    Planner(step_costs, 1 + Int(max_slots), store).max_slots
  }) fails Problem(_)
}

test "100,000 uneven steps are over the default limit, even if only one differs" {
  step_costs = each(sawtooth(100_000), List.filled(99_999, 50) + [51])
  estimate = told_estimate(step_costs, 20)
  expect estimate > 4_000_000_000
  expect Planner(step_costs, 20) fails :over_memory_limit(estimate, 4_000_000_000, true)
}

test "20,000 uneven steps are within it" {
  store: SlowStore? = each(none, SlowStore { save_cost: 300, restore_cost: 200 })
  expect told_estimate(sawtooth(20_000), 20, store) <= 4_000_000_000
}

test "a limit equal to the estimate is enough, and any less isn't" {
  step_costs = sawtooth(1000)
  estimate = told_estimate(step_costs, 20)
  expect Planner(step_costs, 20, memory_limit: estimate).plan(20).cost == 131_390
  for limit in [estimate - 1, 1000, 0, -1, Int.min_value()] {
    expect Planner(step_costs, 20, memory_limit: limit) fails :over_memory_limit(
      estimate, limit, false,
    )
  }
}

test "the largest max_slots needs no more memory than a slot for each step" {
  plan = Planner(sawtooth(300), Int.max_value()).plan(Int.max_value())
  expect plan.cost == 15_150 and plan.slots == 300
}

test "an estimate that's too large to state is refused under any limit" {
  largest = Int.max_value()
  expect Planner(sawtooth(4_000_000), largest, memory_limit: largest) fails :over_memory_limit(
    largest, largest, true,
  )
}

test "any other problem comes before a lack of memory" {
  step_costs = sawtooth(100_000)
  expect Planner(step_costs[..99_999] + [-1], 20) fails :negative_step_cost(99_999)
  expect Planner(step_costs + [Int.max_value()], 20) fails :costs_too_large
  expect Planner(step_costs, 0, memory_limit: 0) fails :too_few_slots(1)

  store = SlowStore { save_cost: -1, restore_cost: 0 }
  expect Planner(step_costs, 20, store) fails :negative_slow_store_cost
}

test "a quick search has the same problems, and an estimate of its own" {
  step_costs = sawtooth(2000)
  expect Planner(step_costs + [-1], 3, none, 0, :quick) fails :negative_step_cost(2000)
  expect Planner(step_costs + [Int.max_value()], 3, none, 0, :quick) fails :costs_too_large

  store = SlowStore { save_cost: -1, restore_cost: 0 }
  expect Planner(step_costs, 3, store, 0, :quick) fails :negative_slow_store_cost

  estimate = told_estimate(step_costs, 3, search: :quick)
  expect estimate < told_estimate(step_costs, 3)
  expect Planner(step_costs, 3, none, estimate - 1, :quick) fails :over_memory_limit(
    estimate,
    estimate - 1,
    false,
  )
  expect Planner(step_costs, 3, none, estimate, :quick) succeeds
}

const six_steps = [5, 40, 5, 5, 20, 5]

fn Plan.advances(self) -> List<(Int, Int)> {
  @instructions.filter_map(instruction => {
    if instruction is :advance(from, to) { (from, to) } else { none }
  })
}

test "an advance that's too long is given in pieces" {
  planner = Planner(six_steps, 4)
  plan = planner.plan(1, longest_advance: 4)
  expect plan.cost == 310 and plan.instructions.size == 23
  expect plan.advances() == [(0, 4), (4, 6), (0, 4), (4, 5), (0, 4), (0, 3), (0, 2), (0, 1)]

  single_steps = planner.plan(1, longest_advance: 1)
  expect single_steps.instructions.size == 36 and single_steps.advances().size == 21

  uncut = planner.plan(1, longest_advance: each(6, Int.max_value()))
  expect uncut == planner.plan(1) and uncut.instructions.size == 21
}

test "so is one from the slow store" {
  store = SlowStore { save_cost: 25, restore_cost: 10 }
  plan = Planner(six_steps, 0, store).plan(0, longest_advance: 2)
  expect plan.cost == 235 and plan.instructions.size == 26
  expect plan.advances() == [(0, 2), (2, 4), (4, 5), (5, 6), (2, 4), (2, 3), (0, 1)]
}

test "and those of equal steps" {
  plan = Planner(List.filled(1000, 1), 10).plan(10, longest_advance: 1)
  expect plan.cost == 3640 and plan.instructions.size == 7071 and plan.advances().size == 3640
}

test "and those of a quick search" {
  planner = Planner(sawtooth(100_000), 20, search: :quick)
  uncut = planner.plan(20)
  expect uncut.cost == 25_883_185 and uncut.instructions.size == 452_267

  plan = planner.plan(20, longest_advance: 1000)
  expect plan.cost == 25_883_185 and plan.instructions.size == 452_402
}

test "a longest advance below 1 is refused, after any problem with the slots" {
  planner = Planner(six_steps, 4)
  longest = each(0, -1, Int.min_value())
  expect planner.plan(2, longest) fails :longest_advance_below_one
  expect planner.plan(5, longest) fails :beyond_max_slots(4)
  expect planner.plan(0, longest) fails :too_few_slots(1)
}

test "even if there are no steps" {
  planner = Planner([], 0)
  expect planner.plan(0, longest_advance: 1).instructions == [:deliver(0)]
  expect planner.plan(0, longest_advance: 0) fails :longest_advance_below_one
}

// Joins the advances that are in a row, and expects all but the last of them to be full.
fn join_pieces(plan: [Instruction], longest: Int) -> List<Instruction> {
  var whole = List<Instruction>()
  for at, instruction in plan {
    if instruction is :advance(middle, to) and whole.last() is some(:advance(from, _)) {
      expect plan[at - 1] == :advance(middle - longest, middle)
      whole[whole.size - 1] = :advance(from, to)
    } else {
      whole.push(instruction)
    }
  }

  whole
}

test "no advance is too long, and joining the pieces gives the uncut plan" (
  size: u8,
  length: u8,
  seed: u64,
) {
  step_costs = step_costs_for(each(0, 1001) + size % 40, seed)
  store: SlowStore? = each(none, slow_store_for(seed))
  planner = Planner(step_costs, 3, store, search: :quick)
  longest = 1 + Int(length) % (step_costs.size + 1)
  for slots in planner.fewest_slots..=3 {
    plan = planner.plan(slots, longest)
    expect plan.advances().all(((from, to)) => 1 <= to - from <= longest)
    expect follow(plan.instructions, step_costs, plan.slots, store) == plan.cost

    whole = join_pieces(plan.instructions, longest)
    expect Plan { ..plan, instructions: whole } == planner.plan(slots)
  }
}
