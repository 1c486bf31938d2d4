// Rules about several calls. This file is only here for its proofs.
import ./costs { Costs, are_valid }
import ./drafter { averaged_plan }
import ./every_plan { store_can_go_unused }
import ./instructions { Instruction, Setup, has_just_delivered, is_correct, is_orderly }
import ./memory { planner_estimate }
import ./optimality { no_plan_has_fewer_slots, no_plan_is_cheaper }
import ./pieces { joined }
import ./quick_search { quotes_never_rise, store_never_raises_quotes }
import ./rewind { Plan, Planner, Search, SlowStore }
import ./slow_recurrence { cost_falls_to_one_run }

pub proof fn adding_slots_never_raises_the_cost(planner: Planner, fewer: Int, more: Int) {
  require planner.fewest_slots <= fewer <= more <= planner.max_slots

  claim planner.cost(more) <= planner.cost(fewer)
  claim planner.floor(more) <= planner.floor(fewer)
  claim if planner.plan(fewer) returns before and planner.plan(more) returns after {
    after.cost <= before.cost
  }

  cost_falls_to_one_run(planner.costs, fewer, more)
  quotes_never_rise(:cost, planner.costs, fewer, more)
  quotes_never_rise(:floor, planner.costs, fewer, more)
}

// That holds between two planners too, whatever their `max_slots`. So they quote the same cost and
// floor for the same slots.
pub fn planners_agree(
  step_costs: [Int],
  slow_store: SlowStore?,
  max_slots: (Int, Int),
  memory_limits: (Int, Int),
  search: Search,
  fewer: Int,
  more: Int,
) -> Bool {
  require fewer <= more
  claim if succeeds { result }

  first = Planner(step_costs, max_slots.0, slow_store, memory_limits.0, search)
  second = Planner(step_costs, max_slots.1, slow_store, memory_limits.1, search)
  before = first.plan(fewer)
  proof {
    cost_falls_to_one_run(first.costs, fewer, more)
    quotes_never_rise(:cost, first.costs, fewer, more)
    quotes_never_rise(:floor, first.costs, fewer, more)
  }

  second.plan(more).cost <= before.cost and second.floor(more) <= first.floor(fewer)
}

// Offering a slow store never raises the cost, whatever it charges.
pub fn store_against_none(
  step_costs: [Int],
  max_slots: (Int, Int),
  slots: Int,
  slow_store: SlowStore,
  memory_limits: (Int, Int),
  search: Search,
) -> Bool {
  claim if succeeds { result }

  offered = Planner(step_costs, max_slots.0, slow_store, memory_limits.0, search)
  without = Planner(step_costs, max_slots.1, none, memory_limits.1, search)
  plan = without.plan(slots)
  proof {
    store_can_go_unused(offered.costs, plan.instructions, plan.slots)
    store_never_raises_quotes(offered.costs, slots)
  }

  offered.cost(slots) <= without.cost(slots)
}

// Any two limits that are enough give the same planner, apart from the limit that it keeps.
pub fn limits_change_nothing(
  step_costs: [Int],
  max_slots: Int,
  slow_store: SlowStore?,
  memory_limits: (Int, Int),
  search: Search,
) -> ProofOnly<Bool> {
  claim if succeeds { result }

  first = Planner(step_costs, max_slots, slow_store, memory_limits.0, search)
  second = Planner(step_costs, max_slots, slow_store, memory_limits.1, search)
  proof_only(first.differs_only_in_limit(second))
}

// So they give the same answers.
pub proof fn limits_change_no_answer(
  first: Planner,
  second: Planner,
  slots: Int,
  longest_advance: Int,
) {
  require first.differs_only_in_limit(second), first.fewest_slots <= slots <= first.max_slots

  claim first.cost(slots) == second.cost(slots) and first.floor(slots) == second.floor(slots)
  claim first.savings() == second.savings()
  claim if first.plan(slots, longest_advance) returns one
      and second.plan(slots, longest_advance) returns other {
    one == other
  }
}

// The estimate in a refusal is enough as a limit, unless it was too large to state.
pub fn retry_with_estimate(
  step_costs: [Int],
  max_slots: Int,
  slow_store: SlowStore?,
  memory_limit: Int,
  search: Search,
) {
  claim succeeds

  _ = Planner(step_costs, max_slots, slow_store, memory_limit, search) catch refusal {
    if refusal is :over_memory_limit(estimate, _, _) and estimate < Int.max_value() {
      _ = Planner(step_costs, max_slots, slow_store, estimate, search)
    }
  }
}

// So is the estimate in a plan's refusal.
pub fn retry_with_estimate_for_pieces(
  step_costs: [Int],
  max_slots: Int,
  slots: Int,
  slow_store: SlowStore?,
  memory_limit: Int,
  search: Search,
  longest_advance: Int,
) {
  claim succeeds

  first = Planner(step_costs, max_slots, slow_store, memory_limit, search) catch _ { return }
  _ = first.plan(slots, longest_advance) catch refusal {
    if refusal is :pieces_over_memory_limit(estimate, _) and estimate < Int.max_value() {
      second = Planner(step_costs, max_slots, slow_store, estimate, search)
      _ = second.plan(slots, longest_advance)
    }
  }
}

// Joining the pieces gives exactly the plan that has no longest advance, at the same cost.
pub fn pieces_against_uncut(
  step_costs: [Int],
  max_slots: Int,
  slots: Int,
  slow_store: SlowStore?,
  memory_limit: Int,
  search: Search,
  longest_advance: Int,
) -> ProofOnly<Bool> {
  claim if succeeds { result }

  planner = Planner(step_costs, max_slots, slow_store, memory_limit, search)
  uncut = planner.plan(slots)
  cut = planner.plan(slots, longest_advance)
  proof bills_agree(planner.costs, cut.instructions, step_costs, slow_store)
  proof_only(
    joined(cut.instructions) == uncut.instructions
      and cut.slots == uncut.slots
      and cut.cost == uncut.cost == bill(cut.instructions, step_costs, slow_store),
  )
}

// The rules hold for the very steps, slots and store that the user gave.
pub fn plan_from_scratch(
  step_costs: [Int],
  max_slots: Int,
  slots: Int,
  slow_store: SlowStore?,
  memory_limit: Int,
  search: Search,
) -> Plan {
  spec given = Setup { last_state: step_costs.size, slots, has_slow_store: slow_store is not none }
  spec fewest_slots = if step_costs.is_empty() or given.has_slow_store { 0 } else { 1 }

  claim never panics
  claim terminates
  claim succeeds
    == (are_valid(step_costs, slow_store)
      and fewest_slots <= slots <= max_slots
      and planner_estimate(step_costs, max_slots, slow_store, search) is some(bytes)
      and bytes <= memory_limit)
  claim if succeeds {
    result.slots <= slots
      and is_correct(result.instructions, Setup { ..given, slots: result.slots })
      and is_orderly(result.instructions)
      and has_just_delivered(result.instructions)
      and result.cost == bill(result.instructions, step_costs, slow_store)
  }

  planner = Planner(step_costs, max_slots, slow_store, memory_limit, search)
  plan = planner.plan(slots)
  proof bills_agree(planner.costs, plan.instructions, step_costs, slow_store)
  plan
}

// No correct plan is cheaper than the exact search's, and none that needs fewer slots is as cheap.
pub fn plan_against_rival(
  step_costs: [Int],
  max_slots: Int,
  slots: Int,
  slow_store: SlowStore?,
  memory_limit: Int,
  rival: ProofOnly<List<Instruction>>,
  rival_slots: Int,
) -> Plan {
  spec setup = Setup {
    last_state: step_costs.size,
    slots: rival_slots,
    has_slow_store: slow_store is not none,
  }

  spec rival_cost = bill(rival, step_costs, slow_store)

  require 0 <= rival_slots <= slots
  claim if succeeds and is_correct(rival, setup) {
    result.cost < rival_cost or (result.cost == rival_cost and result.slots <= rival_slots)
  }

  planner = Planner(step_costs, max_slots, slow_store, memory_limit)
  proof if is_correct(rival, setup) {
    no_plan_is_cheaper(planner.costs, setup, rival)
    no_plan_has_fewer_slots(planner.costs, setup, rival)
    cost_falls_to_one_run(planner.costs, rival_slots, slots)
    bills_agree(planner.costs, rival, step_costs, slow_store)
  }

  planner.plan(slots)
}

// No correct plan beats the floor, which lies between one run of the steps and the quoted cost.
pub fn floor_against_rival(
  step_costs: [Int],
  max_slots: Int,
  slots: Int,
  slow_store: SlowStore?,
  memory_limit: Int,
  search: Search,
  rival: ProofOnly<List<Instruction>>,
) -> (Int, Int) {
  spec setup = Setup { last_state: step_costs.size, slots, has_slow_store: slow_store is not none }
  spec is_exact =
    search is :exact or step_costs.size <= 1000 or step_costs.min() == step_costs.max()

  claim if succeeds and is_correct(rival, setup) { result.0 <= bill(rival, step_costs, slow_store) }
  claim if succeeds { step_costs.sum() <= result.0 <= result.1 }
  claim if succeeds and is_exact { result.0 == result.1 }
  claim if succeeds and slots >= step_costs.size { result.1 == step_costs.sum() }

  planner = Planner(step_costs, max_slots, slow_store, memory_limit, search)
  floor = planner.floor(slots)
  proof if is_correct(rival, setup) {
    no_plan_is_cheaper(planner.costs, setup, rival)
    bills_agree(planner.costs, rival, step_costs, slow_store)
  }

  (floor, planner.cost(slots))
}

// With equal steps, or at most 1,000, both searches give the very same planner.
pub fn easy_searches_agree(
  step_costs: [Int],
  max_slots: Int,
  slow_store: SlowStore?,
  memory_limit: Int,
) -> ProofOnly<Bool> {
  require step_costs.size <= 1000 or step_costs.min() == step_costs.max()
  claim if succeeds { result }

  exact = Planner(step_costs, max_slots, slow_store, memory_limit)
  quick = Planner(step_costs, max_slots, slow_store, memory_limit, :quick)
  proof_only(identical(exact, quick))
}

// A quick search that isn't just the exact one never quotes more than the averaged plan would cost.
pub fn quick_against_averaged(
  step_costs: [Int],
  max_slots: (Int, Int),
  slots: Int,
  slow_store: SlowStore?,
  memory_limits: (Int, Int),
) -> ProofOnly<Bool> {
  require step_costs.size > 1000, step_costs.min() != step_costs.max()
  claim if succeeds { result }

  quick = Planner(step_costs, max_slots.0, slow_store, memory_limits.0, :quick)
  equal_costs = List.filled(step_costs.size, max(step_costs.sum() / step_costs.size, 1))
  averaged = Planner(equal_costs, max_slots.1, slow_store, memory_limits.1).plan(slots)
  cost = quick.cost(slots)
  with_its_slots = quick.cost(averaged.slots)
  same_plan = averaged_plan(quick.costs, averaged.slots)
  proof {
    prove same_plan == averaged.instructions
    quotes_never_rise(:cost, quick.costs, averaged.slots, slots)
    no_plan_is_cheaper(quick.costs, quick.costs.setup(averaged.slots), averaged.instructions)
    cost_falls_to_one_run(quick.costs, averaged.slots, averaged.slots)
    bills_agree(quick.costs, averaged.instructions, step_costs, slow_store)
  }

  proof_only(cost <= with_its_slots <= bill(averaged.instructions, step_costs, slow_store))
}

// What a user pays to follow a plan, worked out from their own numbers.
pub spec fn bill(plan: [Instruction], step_costs: [Int], slow_store: SlowStore?) -> Int {
  last = plan.last() else return 0
  bill(plan[..plan.size - 1], step_costs, slow_store) + match last {
    :advance(from, to) => cost_to_reach(to, step_costs) - cost_to_reach(from, step_costs)
    :save(_, :slow_store) => slow_store?.save_cost else 0
    :restore(_, :slow_store) => slow_store?.restore_cost else 0
    else => 0
  }
}

pub spec fn cost_to_reach(state: Int, step_costs: [Int]) -> Int {
  step_costs[..max(min(state, step_costs.size), 0)].sum()
}

proof fn bills_agree(costs: Costs, plan: [Instruction], step_costs: [Int], slow_store: SlowStore?) {
  require costs.are(step_costs, slow_store)
  claim costs.of(plan) == bill(plan, step_costs, slow_store)

  if not plan.is_empty() {
    bills_agree(costs, plan[..plan.size - 1], step_costs, slow_store)
  }
}
