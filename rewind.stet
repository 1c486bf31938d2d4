// Plans which states of a long forward computation to save, so that they can be visited backward
// with limited storage and the least repeated work.
//
// Step i leads from state i to state i + 1, so n steps have the states 0 to n.

pub module

import ./costs { Costs, are_valid, check_costs, fewest_slots_for, have_problem }
import ./draft { advances_are_in_range }
import ./equal_plan { equal_steps_plan }
import ./fast_slots { FastSlots, SplitRule }
import ./instructions { Setup, has_just_delivered, has_whole_advances, is_correct, is_orderly }
import ./memory {
  exact_bytes_in_use, is_easy, is_within, plan_estimate_bytes, quick_bytes_in_use, with_bytes_kept,
}
import ./pieces {
  advances_fit, all_pieces_fit, cut_advances, cutting_keeps_the_rules, in_pieces, joined,
  joining_undoes_cutting, short_advances_stay_whole, size_in_pieces,
}
import ./problem
import ./quick_search { QuickSearch, beats_averaging, quoted, quotes_never_rise }
import ./route { Route }
import ./schedule { write_plan }
import ./slow_recurrence { cost_falls_to_one_run, least_cost }
import ./slow_search { Choice, cheapest_route }

pub type Instruction = instructions.Instruction
pub type Place = instructions.Place
pub type Problem = problem.Problem
pub type SlowStore = costs.SlowStore

pub const default_memory_limit = 4_000_000_000

pub type Search =
  // Finds the cheapest plans. For uneven steps, its time and memory grow as steps².
  | exact
  // Finds good plans, with time and memory that grow as the steps do. It's exact if the steps are
  // equal, or if there are at most 1,000.
  | quick

pub data Plan {
  instructions: List<Instruction>,

  // The cost of every step that the plan runs, including its first run through them, plus the slow
  // store's charges.
  cost: Int,

  // The plan uses the slots `0..slots`. That's fewer than it was given, if more would save nothing.
  slots: Int,
}

// What it's worth to go from `slots - 1` slots to `slots`.
pub data Saving { slots: Int, cost: Int, saved: Int }

// The result of one search, which has a plan for each number of slots up to `max_slots`.
pub type Planner {
  // This is 1, for state 0, unless there's a slow store or there are no steps.
  pub readonly fewest_slots: Int,
  pub readonly max_slots: Int,
  internal readonly costs: Costs,

  // The cost with `fewest_slots`, and then with each slot more, until there's nothing left to save.
  cheapest: List<Int>,
  found: Found,

  // In bytes. What the estimate leaves of the limit is for plans whose advances are cut.
  estimate: Int,
  memory_limit: Int,
}
  claim @fewest_slots == @costs.fewest_slots() and @costs.search_ends_with(@cheapest, @max_slots)
  claim @found.explains(@cheapest, @costs)
  claim @estimate <= @memory_limit

// What's needed to write the plan for each of a planner's costs.
type Found =
  // The routes say how the slow store is used, if the steps are uneven. Equal steps have no table
  // of ranges, so routes would be most of their memory, and one is quick to find again.
  | exact(routes: List<Route>, split_rule: SplitRule)
  | quick(QuickSearch)

spec fn Found.explains(self, cheapest: [Int], costs: Costs) -> Bool {
  match self {
    :exact(routes, split_rule) => {
      are_least(cheapest, costs)
        and are_best(routes, costs)
        and routes.size == (if costs.cost_of_every_step is none { cheapest.size } else { 0 })
        and identical(split_rule.costs, costs)
        and split_rule.is_exact()
        and split_rule.max_slots == costs.fewest_slots() + cheapest.size - 1
    }
    :quick(quick) => identical(quick.costs, costs) and quick.cheapest == cheapest
  }
}

spec fn are_least(cheapest: [Int], costs: Costs) -> Bool {
  every at, cost in cheapest {
    slots = costs.fewest_slots() + at
    slots <= costs.last_state() and cost == least_cost(costs, slots)
  }
}

spec fn are_best(routes: [Route], costs: Costs) -> Bool {
  every at, route in routes { is_best(route, costs, costs.fewest_slots() + at) }
}

spec fn is_best(route: Route, costs: Costs, slots: Int) -> Bool {
  route.suits(costs.setup(slots)) and route.cost(costs, slots) == least_cost(costs, slots)
}

// Whether this search finds the cheapest plans for these steps.
internal fn Search.is_exact_for(self, step_costs: [Int]) -> Bool {
  self is :exact or is_easy(step_costs)
}

internal fn Search.estimate(
  self,
  step_costs: [Int],
  max_slots: Int,
  slow_store: SlowStore?,
) -> Int? {
  require max_slots >= 0
  claim never allocates

  in_use = if @is_exact_for(step_costs) {
    exact_bytes_in_use(step_costs, max_slots, slow_store)
  } else {
    quick_bytes_in_use(step_costs.size, max_slots)
  }

  Int.of(with_bytes_kept(try in_use))
}

// Finds the plans for a computation with these steps. Costs may be in any unit.
//
// It refuses at once if the search and any one plan might take more than `memory_limit` bytes.
pub fn Planner.new(
  step_costs: [Int],
  max_slots: Int,
  slow_store: SlowStore? = none,
  memory_limit: Int = default_memory_limit,
  search: Search = :exact,
) -> Planner fails Problem {
  spec needed = if step_costs.is_empty() or slow_store is not none { 0 } else { 1 }
  spec is_valid = are_valid(step_costs, slow_store) and max_slots >= needed
  spec estimate = search.estimate(step_costs, max(max_slots, 0), slow_store)
  spec has_room = estimate is some(bytes) and bytes <= memory_limit
  spec quick_estimate = Search.quick.estimate(step_costs, max(max_slots, 0), slow_store)
  spec quick_has_room = quick_estimate is some(bytes) and bytes <= memory_limit

  claim never panics
  claim terminates
  claim succeeds == (is_valid and has_room)
  claim if fails Problem(reason) {
    if is_valid {
      reason == :over_memory_limit(estimate else Int.max_value(), memory_limit, quick_has_room)
    } else {
      have_problem(step_costs, slow_store, reason)
        or (max_slots < needed and reason == :too_few_slots(needed))
    }
  }

  // A refusal comes before the only calls that allocate, and the limit has no part in those.
  claim if fails { Costs.new never called and run_search never called }
  claim if succeeds {
    identical(result.costs, Costs(step_costs, slow_store))
      and identical(
        (result.cheapest, result.found),
        run_search(result.costs, max_slots, search.is_exact_for(step_costs)),
      )
  }

  claim if succeeds {
    result.costs.are(step_costs, slow_store)
      and result.max_slots == max_slots
      and result.estimate == estimate
      and result.memory_limit == memory_limit
      and result.is_exact() == search.is_exact_for(step_costs)
  }

  claim if succeeds {
    result.last_state() == step_costs.size and result.has_slow_store() == (slow_store is not none)
  }

  check_costs(step_costs, slow_store)
  fewest_slots = fewest_slots_for(step_costs.size, slow_store)
  if max_slots < fewest_slots { fail :too_few_slots(fewest_slots) }

  needs = search.estimate(step_costs, max_slots, slow_store)
  bytes = needs else Int.max_value()
  if not is_within(needs, memory_limit) {
    quick_fits = is_within(Search.quick.estimate(step_costs, max_slots, slow_store), memory_limit)
    fail :over_memory_limit(bytes, memory_limit, quick_fits)
  }

  costs = Costs(step_costs, slow_store)
  (cheapest, found) = run_search(costs, max_slots, search.is_exact_for(step_costs))
  Planner { fewest_slots, max_slots, costs, cheapest, found, estimate: bytes, memory_limit }
}

// Returns a planner's `cheapest` and `found`.
fn run_search(costs: Costs, max_slots: Int, is_exact: Bool) -> (List<Int>, Found) {
  proved require max_slots >= costs.fewest_slots() and (is_exact or costs.last_state() >= 1)
  claim never panics
  claim costs.search_ends_with(result.0, max_slots) and result.1.explains(result.0, costs)
  claim (result.1 is :exact(_, _)) == is_exact

  if is_exact { return search_exactly(costs, max_slots) }

  quick = QuickSearch(costs, max_slots)
  (quick.cheapest, :quick(quick))
}

fn search_exactly(costs: Costs, max_slots: Int) -> (List<Int>, Found) {
  proved require max_slots >= costs.fewest_slots()
  claim never panics
  claim costs.search_ends_with(result.0, max_slots) and result.1.explains(result.0, costs)
  claim result.1 is :exact(_, _)

  fewest_slots = costs.fewest_slots()
  one_run = costs.between(0, costs.last_state())
  var fast = FastSlots(costs), cheapest = List<Int>(), routes = List<Route>()
  for slots in fewest_slots..=max_slots {
    // Each smaller number of slots has its answer.
    invariant are_least(cheapest, costs) and are_best(routes, costs)
    invariant routes.size == if costs.cost_of_every_step is none { cheapest.size } else { 0 }
    invariant fewest_slots + cheapest.size == slots <= costs.last_state()
    invariant identical(fast.costs, costs) and fast.slots == max(slots - 1, 0)

    if slots > 0 { fast.add_slot(costs) }
    Choice { cost, route } = best_choice(costs, fast)
    cheapest.push(cost)
    if costs.cost_of_every_step is none { routes.push(route) }
    proof cost_falls_to_one_run(costs, slots, slots)
    if cost == one_run { break }
  }

  (cheapest, :exact(routes, fast.into_split_rule()))
}

fn best_choice(costs: Costs, fast: FastSlots) -> Choice {
  proved require identical(fast.costs, costs) and fast.slots >= costs.fewest_slots()
  claim never panics
  claim result.cost == least_cost(costs, fast.slots) and is_best(result.route, costs, fast.slots)

  if costs.slow_store is some(store) { return cheapest_route(costs, store, fast) }

  Choice { cost: fast.cost(0, costs.last_state()), route: Route.without_slow_store() }
}

// Whether the planner was given a slow store. A plan needn't use it.
pub fn Planner.has_slow_store(self) -> Bool { @costs.slow_store is not none }

// The first state that's delivered, which is also the number of steps.
pub fn Planner.last_state(self) -> Int { @costs.last_state() }

// Whether the plans are known to be the cheapest.
pub spec fn Planner.is_exact(self) -> Bool { @found is :exact(_, _) }

// The planners are the very same, apart from the limits that they were given.
pub spec fn Planner.differs_only_in_limit(self, other: Planner) -> Bool {
  identical(
    (@fewest_slots, @max_slots, @costs, @cheapest, @found, @estimate),
    (other.fewest_slots, other.max_slots, other.costs, other.cheapest, other.found, other.estimate),
  )
}

// What's wrong with a number of slots that's out of range.
spec fn Planner.refusal(self, slots: Int) -> Problem {
  if slots < @fewest_slots { :too_few_slots(@fewest_slots) } else { :beyond_max_slots(@max_slots) }
}

// Where the search's lists have the answers for this many slots.
fn Planner.position(self, slots: Int) -> Int fails Problem {
  if slots < @fewest_slots { fail :too_few_slots(@fewest_slots) }
  if slots > @max_slots { fail :beyond_max_slots(@max_slots) }
  min(slots - @fewest_slots, @cheapest.size - 1)
}

// The cost of the plan for this many slots.
pub fn Planner.cost(self, slots: Int) -> Int fails Problem {
  claim never panics
  claim terminates
  claim succeeds == (@fewest_slots <= slots <= @max_slots)
  claim if fails Problem(reason) { reason == @refusal(slots) }
  claim if succeeds and @is_exact() { result == least_cost(@costs, slots) }
  claim if succeeds and not @is_exact() {
    result == quoted(:cost, @costs, slots) >= least_cost(@costs, slots)
  }

  claim if succeeds and not @is_exact() and result > @costs.distance(0, @last_state()) {
    beats_averaging(result, @costs, slots)
  }

  claim if succeeds and slots >= @last_state() { result == @costs.distance(0, @last_state()) }

  at = @position(slots)
  proof {
    cost_falls_to_one_run(@costs, @fewest_slots + at, slots)
    quotes_never_rise(:cost, @costs, @fewest_slots + at, slots)
  }

  @cheapest[at]
}

// A cost that no correct plan with this many slots can beat.
pub fn Planner.floor(self, slots: Int) -> Int fails Problem {
  claim never panics
  claim terminates
  claim succeeds == (@fewest_slots <= slots <= @max_slots)
  claim if fails Problem(reason) { reason == @refusal(slots) }
  claim if succeeds {
    @costs.distance(0, @last_state()) <= result <= least_cost(@costs, slots)
  }

  claim if succeeds and @is_exact() { result == @cost(slots) }
  claim if succeeds and not @is_exact() { result == quoted(:floor, @costs, slots) }

  at = @position(slots)

  // If the search ended early, the slots that it left out would have changed nothing.
  proof {
    cost_falls_to_one_run(@costs, @fewest_slots + at, slots)
    quotes_never_rise(:floor, @costs, @fewest_slots + at, slots)
  }

  if @found is :quick(quick) { quick.floors[at] } else { @cheapest[at] }
}

// The cheapest plan that the search found for this many slots.
//
// An advance of more than `longest_advance` steps is given as several in a row. Each runs that many
// steps, and the last runs what's left. The plan is refused if those pieces might take it over the
// planner's memory limit.
pub fn Planner.plan(self, slots: Int, longest_advance: Int = Int.max_value()) -> Plan
    fails Problem {
  spec has_slots = @fewest_slots <= slots <= @max_slots

  claim never panics
  claim terminates
  claim succeeds
    == (has_slots and longest_advance >= 1 and @bytes_for(slots, longest_advance) <= @memory_limit)
  claim if has_slots and longest_advance >= max(@last_state(), 1) { succeeds }
  claim if fails { cut_advances never called }
  claim if fails Problem(reason) {
    if not has_slots {
      reason == @refusal(slots)
    } else if longest_advance < 1 {
      reason == :longest_advance_below_one
    } else {
      reason is :pieces_over_memory_limit(estimate, limit)
        and estimate == min(@bytes_for(slots, longest_advance), Int.max_value())
        and limit == @memory_limit
    }
  }

  claim if succeeds {
    result.slots <= slots and is_correct(result.instructions, @costs.setup(result.slots))
  }

  claim if succeeds {
    is_orderly(result.instructions) and has_just_delivered(result.instructions)
  }

  claim if succeeds {
    result.cost == @cost(slots) == @costs.of(result.instructions)
  }

  // With any fewer slots than the plan asks for, the cost would be higher.
  claim if succeeds {
    @cost(result.slots) == result.cost
      and every fewer in @fewest_slots..result.slots { @cost(fewer) > result.cost }
  }

  // No advance is too long, and nothing else differs from the uncut plan.
  claim if succeeds { advances_fit(result.instructions, longest_advance) }
  claim if succeeds {
    uncut = @uncut_plan(slots)
    result.instructions == in_pieces(uncut.instructions, longest_advance)
      and joined(result.instructions) == uncut.instructions
      and result.slots == uncut.slots
  }

  claim if succeeds and longest_advance >= @last_state() { result == @uncut_plan(slots) }

  _ = @position(slots)  // A problem with the slots comes first.
  if longest_advance < 1 { fail :longest_advance_below_one }

  var plan = @uncut_plan(slots)
  proof {
    advances_are_in_range(@costs, plan.instructions, @costs.setup(plan.slots))
    cutting_keeps_the_rules(plan.instructions, longest_advance, @costs.setup(plan.slots), @costs)
    all_pieces_fit(plan.instructions, longest_advance)
    joining_undoes_cutting(plan.instructions, longest_advance)
    if longest_advance >= @last_state() {
      short_advances_stay_whole(plan.instructions, longest_advance)
    }
  }

  if longest_advance >= @last_state() { return plan }

  size = size_in_pieces(plan.instructions, longest_advance)
  needs = plan_estimate_bytes(@estimate, @last_state(), size)
  if not is_within(needs, @memory_limit) {
    fail :pieces_over_memory_limit(needs else Int.max_value(), @memory_limit)
  }

  cut_advances(edit plan.instructions, longest_advance)
  plan
}

// The estimate for the search and this plan, as README.md gives it.
spec fn Planner.bytes_for(self, slots: Int, longest_advance: Int) -> Int {
  if longest_advance < @last_state() and @uncut_plan(slots) returns uncut {
    size = in_pieces(uncut.instructions, longest_advance).size
    in_use = 32 * max(size - (5 * @last_state() + 1), 0)
    return @estimate + in_use + min(in_use, 70_000_000)
  }

  @estimate
}

fn Planner.uncut_plan(self, slots: Int) -> Plan fails Problem {
  claim never panics
  claim terminates
  claim succeeds == (@fewest_slots <= slots <= @max_slots)
  claim if fails Problem(reason) { reason == @refusal(slots) }
  claim if succeeds {
    result.slots <= slots and is_correct(result.instructions, @costs.setup(result.slots))
  }

  claim if succeeds {
    is_orderly(result.instructions) and has_just_delivered(result.instructions)
  }

  claim if succeeds {
    result.cost == @cost(slots) == @costs.of(result.instructions)
  }

  claim if succeeds { has_whole_advances(result.instructions) }
  claim if succeeds and @is_exact() and @costs.cost_of_every_step is not none {
    @fewest_slots <= result.slots <= @last_state()
      and result.instructions == equal_steps_plan(@costs, result.slots)
  }

  // With any fewer slots than the plan asks for, the cost would be higher.
  claim if succeeds {
    @cost(result.slots) == result.cost
      and every fewer in @fewest_slots..result.slots { @cost(fewer) > result.cost }
  }

  cost = @cost(slots)
  extra_slots = @cheapest.find(cost) else panic("the cost came from this list")
  needed = @fewest_slots + extra_slots
  prove every fewer in @fewest_slots..needed { @cheapest[fewer - @fewest_slots] > cost } by {
    cost_falls_to_one_run(@costs, fewer, needed)
    quotes_never_rise(:cost, @costs, fewer, needed)
  }

  written = match @found {
    :exact(_, _) if @costs.cost_of_every_step is not none => equal_steps_plan(@costs, needed)
    :exact(routes, split_rule) => write_plan(@costs.setup(needed), routes[extra_slots], split_rule)
    :quick(quick) => quick.drafts[extra_slots].write(@costs)
  }

  Plan { instructions: written, cost, slots: needed }
}

// What each slot after `fewest_slots` saves. The list ends at `max_slots`, or sooner if the cost is
// down to that of running each step once, since no later slot can save anything.
pub fn Planner.savings(self) -> List<Saving> {
  claim never panics
  claim terminates
  claim every at, row in result {
    row.slots == @fewest_slots + 1 + at
      and row.cost == @cost(row.slots)
      and row.saved == @cost(row.slots - 1) - row.cost
      and row.saved >= 0
  }

  // No slot that saves something is left out.
  claim @cost(@fewest_slots + result.size) == @cost(@max_slots)
  claim @fewest_slots + result.size == @max_slots
    or @cost(@max_slots) == @costs.distance(0, @last_state())

  // No slot is listed once there's nothing left to save.
  claim every row in result { row.cost + row.saved > @costs.distance(0, @last_state()) }

  prove every at in 1..@cheapest.size { 0 <= @cheapest[at] <= @cheapest[at - 1] } by {
    cost_falls_to_one_run(@costs, @fewest_slots + at - 1, @fewest_slots + at)
  }

  List.filled_by(@cheapest.size - 1, at => {
    cost = @cheapest[at + 1]
    Saving { slots: @fewest_slots + 1 + at, cost, saved: @cheapest[at] - cost }
  })
}
