// Plans which states of a long forward computation to save, so that they can be visited backward
// with limited storage and the least repeated work.
//
// Step i leads from state i to state i + 1, so n steps have the states 0 to n.

pub module

import ./costs { Costs, are_valid, check_costs, fewest_slots_for, have_problem }
import ./drafter { beats_averaging }
import ./equal_plan { equal_steps_plan }
import ./every_plan { advances_are_in_range }
import ./instructions { Setup, has_just_delivered, has_whole_advances, is_correct, is_orderly }
import ./memory { check_plan_memory, check_planner_memory, planner_estimate }
import ./pieces {
  advances_fit, all_pieces_fit, cut_advances, cutting_keeps_the_rules, in_pieces, joined,
  joining_undoes_cutting, short_advances_stay_whole, size_in_pieces,
}
import ./problem
import ./quick_search { quoted, quotes_never_rise }
import ./search { Found, run_search }
import ./slow_recurrence { cost_falls_to_one_run, least_cost }

pub type Instruction = instructions.Instruction
pub type Place = instructions.Place
pub type Problem = problem.Problem
pub type Search = search.Search
pub type SlowStore = costs.SlowStore

pub const default_memory_limit = 4_000_000_000

pub data Plan {
  instructions: List<Instruction>,

  // The cost of every step that the plan runs, including its first run through them, plus the slow
  // store's charges.
  cost: Int,

  // The plan uses the slots `0..slots`. That's fewer than it was given, if more would save nothing.
  slots: Int,
}

// What it's worth to go from `slots - 1` slots to `slots`.
pub data Saving { slots: Int, cost: Int, saved: Int }

// The result of one search, which has a plan for each number of slots up to `max_slots`.
pub type Planner {
  // This is 1, for state 0, unless there's a slow store or there are no steps.
  pub readonly fewest_slots: Int,
  pub readonly max_slots: Int,
  internal readonly costs: Costs,
  found: Found,

  // In bytes. What the estimate leaves of the limit is for plans whose advances are cut.
  estimate: Int,
  memory_limit: Int,
}
  claim @fewest_slots == @costs.fewest_slots() and @found.suits(@costs, @max_slots)
  claim @estimate <= @memory_limit

// Finds the plans for a computation with these steps. Costs may be in any unit.
//
// It refuses at once if the search and any one plan might take more than `memory_limit` bytes.
pub fn Planner.new(
  step_costs: [Int],
  max_slots: Int,
  slow_store: SlowStore? = none,
  memory_limit: Int = default_memory_limit,
  search: Search = :exact,
) -> Planner fails Problem {
  spec least_slots = if step_costs.is_empty() or slow_store is not none { 0 } else { 1 }
  spec is_valid = are_valid(step_costs, slow_store) and max_slots >= least_slots
  spec estimate = planner_estimate(step_costs, max(max_slots, 0), slow_store, search)
  spec has_room = estimate is some(bytes) and bytes <= memory_limit
  spec quick_estimate = planner_estimate(step_costs, max(max_slots, 0), slow_store, :quick)
  spec quick_has_room = quick_estimate is some(bytes) and bytes <= memory_limit

  claim never panics
  claim terminates
  claim succeeds == (is_valid and has_room)
  claim if fails Problem(reason) {
    if is_valid {
      reason == :over_memory_limit(estimate else Int.max_value(), memory_limit, quick_has_room)
    } else {
      have_problem(step_costs, slow_store, reason)
        or (max_slots < least_slots and reason == :too_few_slots(least_slots))
    }
  }

  // A refusal comes before the only calls that allocate, and the limit has no part in those.
  claim if fails { Costs.new never called and run_search never called }
  claim if succeeds {
    identical(result.costs, Costs(step_costs, slow_store))
      and identical(
        result.found,
        run_search(result.costs, max_slots, search.is_exact_for(step_costs)),
      )
  }

  claim if succeeds {
    result.costs.are(step_costs, slow_store)
      and result.max_slots == max_slots
      and result.estimate == estimate
      and result.memory_limit == memory_limit
      and result.is_exact() == search.is_exact_for(step_costs)
  }

  claim if succeeds {
    result.last_state() == step_costs.size and result.has_slow_store() == (slow_store is not none)
  }

  check_costs(step_costs, slow_store)
  fewest_slots = fewest_slots_for(step_costs.size, slow_store)
  if max_slots < fewest_slots { fail :too_few_slots(fewest_slots) }

  checked_estimate = check_planner_memory(step_costs, max_slots, slow_store, search, memory_limit)
  costs = Costs(step_costs, slow_store)
  found = run_search(costs, max_slots, search.is_exact_for(step_costs))
  Planner { fewest_slots, max_slots, costs, found, estimate: checked_estimate, memory_limit }
}

// Whether the planner was given a slow store. A plan needn't use it.
pub fn Planner.has_slow_store(self) -> Bool { @costs.slow_store is not none }

// The first state that's delivered, which is also the number of steps.
pub fn Planner.last_state(self) -> Int { @costs.last_state() }

// Whether the plans are known to be the cheapest.
pub spec fn Planner.is_exact(self) -> Bool { @found is :exact(_) }

// The planners are the very same, apart from the limits that they were given.
pub spec fn Planner.differs_only_in_limit(self, other: Planner) -> Bool {
  identical(
    (@fewest_slots, @max_slots, @costs, @found, @estimate),
    (other.fewest_slots, other.max_slots, other.costs, other.found, other.estimate),
  )
}

// What's wrong with a number of slots that's out of range.
spec fn Planner.refusal(self, slots: Int) -> Problem {
  if slots < @fewest_slots { :too_few_slots(@fewest_slots) } else { :beyond_max_slots(@max_slots) }
}

// Where the search's lists have the answers for this many slots.
fn Planner.position(self, slots: Int) -> Int fails Problem {
  if slots < @fewest_slots { fail :too_few_slots(@fewest_slots) }
  if slots > @max_slots { fail :beyond_max_slots(@max_slots) }
  min(slots - @fewest_slots, @found.quotes().size - 1)
}

// The cost of the plan for this many slots.
pub fn Planner.cost(self, slots: Int) -> Int fails Problem {
  claim never panics
  claim terminates
  claim succeeds == (@fewest_slots <= slots <= @max_slots)
  claim if fails Problem(reason) { reason == @refusal(slots) }
  claim if succeeds and @is_exact() { result == least_cost(@costs, slots) }
  claim if succeeds and not @is_exact() {
    result == quoted(:cost, @costs, slots) >= least_cost(@costs, slots)
  }

  claim if succeeds and not @is_exact() and result > @costs.distance(0, @last_state()) {
    beats_averaging(result, @costs, slots)
  }

  claim if succeeds and slots >= @last_state() { result == @costs.distance(0, @last_state()) }

  at = @position(slots)
  proof { cost_falls_to_one_run(@costs, @fewest_slots + at, slots) }

  @found.quotes()[at]
}

// A cost that no correct plan with this many slots can beat.
pub fn Planner.floor(self, slots: Int) -> Int fails Problem {
  claim never panics
  claim terminates
  claim succeeds == (@fewest_slots <= slots <= @max_slots)
  claim if fails Problem(reason) { reason == @refusal(slots) }
  claim if succeeds {
    @costs.distance(0, @last_state()) <= result <= least_cost(@costs, slots)
  }

  claim if succeeds and @is_exact() { result == @cost(slots) }
  claim if succeeds and not @is_exact() { result == quoted(:floor, @costs, slots) }

  at = @position(slots)

  // If the search ended early, the slots that it left out would have changed nothing.
  proof {
    cost_falls_to_one_run(@costs, @fewest_slots + at, slots)
    quotes_never_rise(:floor, @costs, @fewest_slots + at, slots)
  }

  @found.floors()[at]
}

// The cheapest plan that the search found for this many slots.
//
// An advance of more than `longest_advance` steps is given as several in a row. Each runs that many
// steps, and the last runs what's left. The plan is refused if those pieces might take it over the
// planner's memory limit.
pub fn Planner.plan(self, slots: Int, longest_advance: Int = Int.max_value()) -> Plan
    fails Problem {
  spec has_slots = @fewest_slots <= slots <= @max_slots

  claim never panics
  claim terminates
  claim succeeds
    == (has_slots and longest_advance >= 1 and @bytes_for(slots, longest_advance) <= @memory_limit)
  claim if has_slots and longest_advance >= max(@last_state(), 1) { succeeds }
  claim if fails { cut_advances never called }
  claim if fails Problem(reason) {
    if not has_slots {
      reason == @refusal(slots)
    } else if longest_advance < 1 {
      reason == :longest_advance_below_one
    } else {
      reason is :pieces_over_memory_limit(estimate, limit)
        and estimate == min(@bytes_for(slots, longest_advance), Int.max_value())
        and limit == @memory_limit
    }
  }

  claim if succeeds {
    result.slots <= slots and is_correct(result.instructions, @costs.setup(result.slots))
  }

  claim if succeeds {
    is_orderly(result.instructions) and has_just_delivered(result.instructions)
  }

  claim if succeeds {
    result.cost == @cost(slots) == @costs.of(result.instructions)
  }

  // With any fewer slots than the plan asks for, the cost would be higher.
  claim if succeeds {
    @cost(result.slots) == result.cost
      and every fewer in @fewest_slots..result.slots { @cost(fewer) > result.cost }
  }

  // No advance is too long, and nothing else differs from the uncut plan.
  claim if succeeds { advances_fit(result.instructions, longest_advance) }
  claim if succeeds {
    uncut = @uncut_plan(slots)
    result.instructions == in_pieces(uncut.instructions, longest_advance)
      and joined(result.instructions) == uncut.instructions
      and result.slots == uncut.slots
  }

  claim if succeeds and longest_advance >= @last_state() { result == @uncut_plan(slots) }

  _ = @position(slots)  // A problem with the slots comes first.
  if longest_advance < 1 { fail :longest_advance_below_one }

  var plan = @uncut_plan(slots)
  proof {
    advances_are_in_range(@costs, plan.instructions, @costs.setup(plan.slots))
    cutting_keeps_the_rules(plan.instructions, longest_advance, @costs.setup(plan.slots), @costs)
    all_pieces_fit(plan.instructions, longest_advance)
    joining_undoes_cutting(plan.instructions, longest_advance)
    if longest_advance >= @last_state() {
      short_advances_stay_whole(plan.instructions, longest_advance)
    }
  }

  if longest_advance >= @last_state() { return plan }

  size = size_in_pieces(plan.instructions, longest_advance)
  check_plan_memory(@estimate, @last_state(), size, @memory_limit)
  cut_advances(edit plan.instructions, longest_advance)
  plan
}

// The estimate for the search and this plan, as README.md gives it.
spec fn Planner.bytes_for(self, slots: Int, longest_advance: Int) -> Int {
  if longest_advance < @last_state() and @uncut_plan(slots) returns uncut {
    size = in_pieces(uncut.instructions, longest_advance).size
    in_use = 32 * max(size - (5 * @last_state() + 1), 0)
    return @estimate + in_use + min(in_use, 70_000_000)
  }

  @estimate
}

fn Planner.uncut_plan(self, slots: Int) -> Plan fails Problem {
  claim never panics
  claim terminates
  claim succeeds == (@fewest_slots <= slots <= @max_slots)
  claim if fails Problem(reason) { reason == @refusal(slots) }
  claim if succeeds {
    result.slots <= slots and is_correct(result.instructions, @costs.setup(result.slots))
  }

  claim if succeeds {
    is_orderly(result.instructions) and has_just_delivered(result.instructions)
  }

  claim if succeeds {
    result.cost == @cost(slots) == @costs.of(result.instructions)
  }

  claim if succeeds { has_whole_advances(result.instructions) }
  claim if succeeds and @is_exact() and @costs.cost_of_every_step is not none {
    @fewest_slots <= result.slots <= @last_state()
      and result.instructions == equal_steps_plan(@costs, result.slots)
  }

  // With any fewer slots than the plan asks for, the cost would be higher.
  claim if succeeds {
    @cost(result.slots) == result.cost
      and every fewer in @fewest_slots..result.slots { @cost(fewer) > result.cost }
  }

  cost = @cost(slots)
  extra_slots = @found.quotes().find(cost) else panic("the cost came from this list")
  needed = @fewest_slots + extra_slots
  prove every fewer in @fewest_slots..needed { @found.quotes()[fewer - @fewest_slots] > cost } by {
    cost_falls_to_one_run(@costs, fewer, needed)
    quotes_never_rise(:cost, @costs, fewer, needed)
  }

  written = match @found {
    :exact(exact) => exact.write(extra_slots, @costs)
    :quick(quick) => quick.write(extra_slots)
  }

  Plan { instructions: written, cost, slots: needed }
}

// What each slot after `fewest_slots` saves. The list ends at `max_slots`, or sooner if the cost is
// down to that of running each step once, since no later slot can save anything.
pub fn Planner.savings(self) -> List<Saving> {
  claim never panics
  claim terminates
  claim every at, row in result {
    row.slots == @fewest_slots + 1 + at
      and row.cost == @cost(row.slots)
      and row.saved == @cost(row.slots - 1) - row.cost
      and row.saved >= 0
  }

  // No slot that saves something is left out.
  claim @cost(@fewest_slots + result.size) == @cost(@max_slots)
  claim @fewest_slots + result.size == @max_slots
    or @cost(@max_slots) == @costs.distance(0, @last_state())

  // No slot is listed once there's nothing left to save.
  claim every row in result { row.cost + row.saved > @costs.distance(0, @last_state()) }

  quotes = @found.quotes()
  prove every at in 1..quotes.size { 0 <= quotes[at] <= quotes[at - 1] } by {
    cost_falls_to_one_run(@costs, @fewest_slots + at - 1, @fewest_slots + at)
  }

  List.filled_by(quotes.size - 1, at => {
    cost = quotes[at + 1]
    Saving { slots: @fewest_slots + 1 + at, cost, saved: quotes[at] - cost }
  })
}
