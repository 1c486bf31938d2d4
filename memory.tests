import tasks
import ./rewind { Planner, Problem }
import ./samples { slow_store_for, step_costs_for }
import ./test/helpers/refusals { refusal_of, told_estimate }
import ./test/helpers/shapes { sawtooth }

// The rule for an estimate.

fn usage_of(step_costs: [Int], max_slots: Int, store: SlowStore?, search: Search) -> Usage {
  planner_usage(step_costs, max_slots, store, search) else panic("the case is small")
}

fn bytes_in_use(
  step_costs: [Int],
  max_slots: Int,
  store: SlowStore?,
  search: Search = :exact,
) -> i128 {
  usage_of(step_costs, max_slots, store, search).in_use()
}

test "equal steps have the README's estimate" {
  step_costs = List.filled(1000, 50)
  expect bytes_in_use([], 20, none) == 8_000_000
  expect bytes_in_use(step_costs, 20, none) == 8_169_280

  (save_cost, root) = each((0, 1), (199, 1), (200, 2), (5000, 10))
  store = SlowStore { save_cost, restore_cost: 7 }
  expect bytes_in_use(step_costs, 20, store) == 16_169_280 + 40_000 / root
}

test "uneven steps have the README's estimate, with no table of ranges if there are no slots" {
  store = SlowStore { save_cost: 300, restore_cost: 200 }
  expect bytes_in_use(sawtooth(600), 20, each(none, store))
    == 8_102_080 + 150 * 600 * 21 + 5 * 360_000 + 20 * 60_000
  expect bytes_in_use(sawtooth(600), 0, store) == 8_100_800 + 150 * 600
}

test "a quick search has the README's estimate, or the exact search's if it's just that" {
  store: SlowStore? = each(none, SlowStore { save_cost: 300, restore_cost: 200 })
  expect planner_estimate(sawtooth(2000), 20, store, :quick)
    == 2 * (8_680_000 + 32 * 2000 * 20 + 8 * 400)
  expect bytes_in_use(sawtooth(2000), Int.max_value(), store, :quick)
    == bytes_in_use(sawtooth(2000), 2000, store, :quick)

  easy = each(sawtooth(1000), List.filled(2000, 1))
  expect planner_estimate(easy, 20, store, :quick) == planner_estimate(easy, 20, store, :exact)
}

test "slots beyond the number of steps add nothing to an estimate" {
  step_costs = each(sawtooth(300), List.filled(300, 1))
  expect bytes_in_use(step_costs, each(301, Int.max_value()), none)
    == bytes_in_use(step_costs, 300, none)
}

test "an estimate adds as much again for what the allocator keeps, up to 70 MB" {
  expect planner_estimate(List.filled(1000, 50), 20, none, :exact) == 2 * 8_169_280
  expect planner_estimate(List.filled(1_000_000, 50), 20, none, :exact) == 246_001_280
  expect planner_estimate(sawtooth(1_000_000), 20, none, :quick) == 1_058_003_200
}

test "an estimate doesn't jump where the allowance for freed memory stops growing" {
  expect told_estimate(List.filled(369_047, 1), 1) == 139_999_920
  expect told_estimate(List.filled(369_048, 1), 1) == 140_000_128
}

test "the estimate allows for five instructions a step, and others add 32 bytes each and what's kept" {
  expect plan_estimate(9_000_000, 100, each(0, 501)) == 9_000_000
  expect plan_estimate(9_000_000, 100, 503) == 9_000_128
  expect plan_estimate(9_000_000, 100, 10_000_501) == 399_000_000
  expect plan_estimate(9_000_000, 1 << 30, 1 << 59) is none
}

// That an estimate covers what planning allocates. test/peak.sh checks the whole process.

// The estimate of memory relies on this.
test "a plan has at most five instructions for each step, and one more" (size: u8, seed: u64) {
  step_costs = step_costs_for(size % 100, seed)
  store: SlowStore? = each(none, slow_store_for(seed))
  planner = Planner(step_costs, 8, store)
  for slots in planner.fewest_slots..=8 {
    expect planner.plan(slots).instructions.size <= 5 * step_costs.size + 1
  }
}

test "equal steps take memory for each step, and not again for each slot" (
  step_cost: u8,
  max_slots: u8,
  seed: u64,
) {
  step_costs = List.filled(300, Int(step_cost))
  store: SlowStore? = each(none, slow_store_for(seed))
  slots = 1 + Int(max_slots)
  limits = tasks.Limits { memory: 1000 * step_costs.size }
  expect tasks.isolated(
    limits,
    f: () => Planner(step_costs, slots, store).plan(slots).cost,
  ) succeeds
}

// The runtime's cap counts allocations and not pages, so it's held to just the lists. The rest of
// an estimate would hide any slip at these sizes, and only 30 KB of it is allowed.
fn cap_for(list_bytes: Int) -> tasks.Limits { tasks.Limits { memory: list_bytes + 30_000 } }

fn expect_within_estimate(
  step_costs: [Int],
  max_slots: Int,
  store: SlowStore?,
  search: Search = :exact,
) {
  estimate = told_estimate(step_costs, max_slots, store, search)
  usage = usage_of(step_costs, max_slots, store, search)
  expect estimate == 2 * usage.in_use()
  expect tasks.isolated(limits: cap_for(usage.lists), () => {
    planner = Planner(step_costs, max_slots, store, estimate, search)
    savings = planner.savings()
    for slots in [0, 1, 2, max_slots / 2, max_slots] {
      if planner.fewest_slots <= slots <= max_slots { _ = planner.plan(slots) }
    }

    savings.size
  }) succeeds
}

test "a search and its plans stay within the estimate" (size: u8, max_slots: u8, seed: u64) {
  store: SlowStore? = each(none, slow_store_for(seed))
  expect_within_estimate(step_costs_for(size, seed), 1 + Int(max_slots), store)
}

// A list has the most spare room just past a power of two.
test "long exact searches stay within the estimate, whatever the store charges" {
  (step_costs, max_slots) = each(
    (List.filled(4100, 0), 1),
    (List.filled(4100, 1), 3),
    (sawtooth(1030), 0),
    (sawtooth(1030), 2),
  )

  save_cost = each(0, 1, 3, 4, 100, 10_000, 100_000_000)
  restore_cost = each(0, 100, 1_000_000)
  expect_within_estimate(step_costs, max_slots, SlowStore { save_cost, restore_cost })
}

test "equal steps stay within the estimate, even with a slot for each" {
  expect_within_estimate(List.filled(66_000, 1), each(1, 66_000), none)
}

test "quick searches stay within the estimate, whatever the store charges" {
  (steps, max_slots) = each((4100, 0), (4100, 1), (4100, 2), (1030, 40))
  store = SlowStore {
    save_cost: each(0, 100, 10_000, 10_000_000_000),
    restore_cost: each(0, 100, 100_000_000),
  }

  expect_within_estimate(sawtooth(steps), max_slots, store, :quick)
}

test "a quick search stays within the estimate, even with a slot for each step" {
  expect_within_estimate(sawtooth(1030), each(1, 300, 1030), none, :quick)
}

test "the whole estimate covers the spare room of the smallest plans that have any" {
  steps = fewest_padded_instructions / instructions_per_step
  (step_costs, slots) =
    each((List.filled(steps, 1), 1), (List.filled(steps, 1), 20), (sawtooth(steps), 1))
  store: SlowStore? = each(none, SlowStore { save_cost: 0, restore_cost: 0 })
  estimate = told_estimate(step_costs, slots, store, :quick)
  expect tasks.isolated(limits: tasks.Limits { memory: estimate }, () => {
    Planner(step_costs, slots, store, estimate, :quick).plan(slots, longest_advance: steps / 2).cost
  }) succeeds
}

test "a plan in pieces stays within its estimate, and is refused with any less" (
  size: u8,
  length: u8,
  seed: u64,
) {
  step_costs = step_costs_for(each(0, 1001) + Int(size), seed)
  store: SlowStore? = each(none, slow_store_for(seed))
  slots = if store is none { each(1, 2) } else { each(0, 1) }
  longest = 1 + Int(length % 8)

  for_planner = told_estimate(step_costs, slots, store, :quick)
  plan = Planner(step_costs, slots, store, search: :quick).plan(slots, longest)
  for_pieces = 32 * max(plan.instructions.size - 5 * step_costs.size - 1, 0)
  estimate = for_planner + 2 * for_pieces
  lists = usage_of(step_costs, slots, store, :quick).lists
  expect tasks.isolated(limits: cap_for(lists + for_pieces), () => {
    Planner(step_costs, slots, store, estimate, :quick).plan(slots, longest) == plan
  })

  if estimate > for_planner {
    expect tasks.isolated(limits: cap_for(lists), () => {
      Planner(step_costs, slots, store, estimate - 1, :quick).plan(slots, longest).cost
    }) fails Problem(:pieces_over_memory_limit(estimate, estimate - 1))
  }
}

// What a limit accepts and refuses.

test "a limit equal to the estimate is enough, and any less isn't" {
  step_costs = sawtooth(1000)
  estimate = told_estimate(step_costs, 20)
  expect Planner(step_costs, 20, memory_limit: estimate).plan(20).cost == 131_390
  for limit in [estimate - 1, 1000, 0, -1, Int.min_value()] {
    expect Planner(step_costs, 20, memory_limit: limit) fails :over_memory_limit(
      estimate, limit, false,
    )
  }
}

// Any of these would need over 4 GB for its table of ranges alone.
test "a search that's too large is refused before it takes any memory" (
  extra_steps: u16,
  max_slots: u16,
  seed: u64,
) {
  var step_costs = step_costs_for(32_000 + Int(extra_steps), seed)
  step_costs[1 + Int(extra_steps)] = step_costs[0] + 1
  store: SlowStore? = each(none, slow_store_for(seed))
  expect tasks.isolated(limits: tasks.Limits { memory: 10_000 }, () => {
    Planner(step_costs, 1 + Int(max_slots), store).max_slots
  }) fails Problem(_)
}

test "100,000 uneven steps are over the default limit, even if only one differs" {
  step_costs = each(sawtooth(100_000), List.filled(99_999, 50) + [51])
  estimate = told_estimate(step_costs, 20)
  expect estimate > 4_000_000_000
  expect Planner(step_costs, 20) fails :over_memory_limit(estimate, 4_000_000_000, true)
}

test "20,000 uneven steps are within the default limit" {
  store: SlowStore? = each(none, SlowStore { save_cost: 300, restore_cost: 200 })
  expect told_estimate(sawtooth(20_000), 20, store) <= 4_000_000_000
}

test "the largest max_slots needs no more memory than a slot for each step" {
  plan = Planner(sawtooth(300), Int.max_value()).plan(Int.max_value())
  expect plan.cost == 15_150 and plan.slots == 300
}

test "an estimate that's too large to state is refused under any limit" {
  largest = Int.max_value()
  expect Planner(sawtooth(4_000_000), largest, memory_limit: largest) fails :over_memory_limit(
    largest, largest, true,
  )
}

test "any other problem comes before a lack of memory" {
  step_costs = sawtooth(100_000)
  expect Planner(step_costs[..99_999] + [-1], 20) fails :negative_step_cost(99_999)
  expect Planner(step_costs + [Int.max_value()], 20) fails :costs_too_large
  expect Planner(step_costs, 0, memory_limit: 0) fails :too_few_slots(1)

  store = SlowStore { save_cost: -1, restore_cost: 0 }
  expect Planner(step_costs, 20, store) fails :negative_slow_store_cost
}

test "a quick search refuses the same costs as the exact one, but has a lower estimate" {
  step_costs = sawtooth(2000)
  expect Planner(step_costs + [-1], 3, none, 0, :quick) fails :negative_step_cost(2000)
  expect Planner(step_costs + [Int.max_value()], 3, none, 0, :quick) fails :costs_too_large

  store = SlowStore { save_cost: -1, restore_cost: 0 }
  expect Planner(step_costs, 3, store, 0, :quick) fails :negative_slow_store_cost

  estimate = told_estimate(step_costs, 3, search: :quick)
  expect estimate < told_estimate(step_costs, 3)
  expect Planner(step_costs, 3, none, estimate - 1, :quick) fails :over_memory_limit(
    estimate,
    estimate - 1,
    false,
  )
  expect Planner(step_costs, 3, none, estimate, :quick) succeeds
}

test "five billion pieces are over the default limit, but the planner still has longer ones" {
  planner = Planner(List.filled(100_000, 1), 1)
  expect planner.plan(1, 1) fails :pieces_over_memory_limit(160_111_600_192, 4_000_000_000)
  expect planner.plan(1, 50_000).instructions.size == 350_003
}

test "with a short longest advance, trying again with the estimate can take two tries" {
  step_costs = List.filled(1000, 1)
  expect told_estimate(step_costs, 1) == 16_336_128

  limit = each(16_336_128, 48_176_255)
  planner = Planner(step_costs, 1, memory_limit: limit)
  expect planner.plan(1, longest_advance: 1) fails :pieces_over_memory_limit(48_176_256, limit)

  plan = Planner(step_costs, 1, memory_limit: 48_176_256).plan(1, longest_advance: 1)
  expect plan.cost == 500_500 and plan.instructions.size == 502_503
}

fn mentions_quick_search(
  step_costs: [Int],
  max_slots: Int,
  store: SlowStore?,
  limit: Int,
  search: Search,
) -> Bool {
  "{refusal_of(step_costs, max_slots, store, limit, search)}".contains("quick search")
}

test "a refusal mentions the quick search just when that would fit" (
  extra_steps: u16,
  extra_slots: u8,
) {
  step_costs = sawtooth(1001 + Int(extra_steps))
  slots = 1 + Int(extra_slots) * each(1, 20)
  enough = told_estimate(step_costs, slots, none, :quick)
  expect mentions_quick_search(step_costs, slots, none, enough, :exact)
  expect not mentions_quick_search(step_costs, slots, none, enough - 1, each(Search.all))
}

test "a refusal doesn't mention the quick search where that needs no less" {
  (step_costs, slots) =
    each((sawtooth(1000), 20), (List.filled(100_000, 5), 20), (sawtooth(100_000), 0))
  store = SlowStore { save_cost: 300, restore_cost: 200 }
  limit = told_estimate(step_costs, slots, store, :exact) - 1
  expect not mentions_quick_search(step_costs, slots, store, limit, each(Search.all))
}

test "a refusal mentions the quick search by its own steps and slots, and not by the exact estimate" {
  enough = told_estimate(sawtooth(1011), 321, none, :quick)
  expect not mentions_quick_search(sawtooth(1011), 321, none, enough - 1, :exact)

  (limit, fits) = each((17_477_359, false), (17_477_360, true))
  expect Planner(sawtooth(1118), 10, none, limit) fails :over_memory_limit(36_731_980, limit, fits)
  expect mentions_quick_search(sawtooth(1118), 10, none, limit, :exact) == fits
}
