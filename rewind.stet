// Plans which states of a long forward computation to save, so that they can be visited backward
// with limited storage and the least repeated work.
//
// Step i leads from state i to state i + 1, so n steps have the states 0 to n.

pub module

import ./costs { Costs }
import ./fast_slots { FastSlots, SplitRule }
import ./instructions { Setup, is_correct, is_orderly }
import ./problem
import ./route { Route }
import ./schedule { write_plan }
import ./slow_search { Choice, cheapest_route }

pub type Instruction = instructions.Instruction
pub type Place = instructions.Place
pub type Problem = problem.Problem
pub type SlowStore = costs.SlowStore

pub data Plan {
  instructions: List<Instruction>,

  // The cost of every step that the plan runs, including its first run through them, plus the slow
  // store's charges.
  cost: Int,

  // The plan uses the slots `0..slots`. That's fewer than it was given, if more would save nothing.
  slots: Int,
}

// What it's worth to go from `slots - 1` slots to `slots`.
pub data Saving { slots: Int, cost: Int, saved: Int }

// The result of one search, which has the cheapest plan for each number of slots up to `max_slots`.
pub type Planner {
  // This is 1, for state 0, unless there's a slow store or there are no steps.
  pub readonly fewest_slots: Int,
  pub readonly max_slots: Int,
  costs: Costs,

  // The cost with `fewest_slots`, and then with each slot more, until there's nothing left to save.
  cheapest: List<Int>,

  // How the slow store is used, for each of those.
  routes: List<Route>,
  split_rule: SplitRule,
}
  claim not @cheapest.is_empty() and never_rises(@cheapest) and @routes.size == @cheapest.size
  claim 0 <= @fewest_slots <= 1 and @fewest_slots + @cheapest.size - 1 <= @max_slots

spec fn never_rises(amounts: [Int]) -> Bool {
  every later in 0..amounts.size {
    every earlier in 0..later { amounts[later] <= amounts[earlier] }
  }
}

// Finds the cheapest plans for a computation with these steps. Costs may be in any unit.
pub fn Planner.new(step_costs: [Int], max_slots: Int, slow_store: SlowStore? = none) -> Planner
    fails Problem {
  claim if succeeds {
    result.last_state() == step_costs.size
      and result.max_slots == max_slots
      and result.has_slow_store() == (slow_store is not none)
  }

  costs = Costs(step_costs, slow_store)
  fewest_slots = costs.fewest_slots()
  if max_slots < fewest_slots { fail :too_few_slots(fewest_slots) }

  var fast = FastSlots(costs), cheapest = List<Int>(), routes = List<Route>()
  for slots in fewest_slots..=max_slots {
    invariant never_rises(cheapest) and fewest_slots + cheapest.size == slots

    if slots > 0 { fast.add_slot(costs) }
    Choice { cost, route } = best_choice(costs, fast)
    routes.push(route)

    // A plan may leave the new slot empty, and does unless using it is cheaper.
    cheapest.push(min(cost, cheapest.last() else cost))
    if cost == costs.between(0, costs.last_state()) { break }
  }

  Planner { fewest_slots, max_slots, costs, cheapest, routes, split_rule: fast.into_split_rule() }
}

fn best_choice(costs: Costs, fast: FastSlots) -> Choice {
  if costs.slow_store is some(store) { return cheapest_route(costs, store, fast) }

  Choice { cost: fast.cost(0, costs.last_state()), route: Route.without_slow_store() }
}

// Whether the planner was given a slow store. A plan uses it only where that pays.
pub fn Planner.has_slow_store(self) -> Bool { @costs.slow_store is not none }

// The first state that's delivered, which is also the number of steps.
pub fn Planner.last_state(self) -> Int { @costs.last_state() }

// The cost of the cheapest plan with this many slots.
pub fn Planner.cost(self, slots: Int) -> Int fails Problem {
  claim succeeds == (@fewest_slots <= slots <= @max_slots)

  if slots < @fewest_slots { fail :too_few_slots(@fewest_slots) }
  if slots > @max_slots { fail :beyond_max_slots(@max_slots) }
  @cheapest[min(slots - @fewest_slots, @cheapest.size - 1)]
}

// The cheapest plan with this many slots.
pub fn Planner.plan(self, slots: Int) -> Plan fails Problem {
  claim succeeds == (@fewest_slots <= slots <= @max_slots)
  claim if succeeds {
    result.slots <= slots and is_correct(result.instructions, @setup(result.slots))
  }

  claim if succeeds {
    is_orderly(result.instructions) and result.cost == @cost(slots)
  }

  // With any fewer slots than the plan asks for, the cost would be higher.
  claim if succeeds {
    every fewer in @fewest_slots..result.slots { @cost(fewer) > result.cost }
  }

  cost = @cost(slots)
  extra_slots = @cheapest.find(cost) else panic("the cost came from this list")
  needed = @fewest_slots + extra_slots
  written = write_plan(@setup(needed), @routes[extra_slots], (free, first, last) => {
    @split_rule.split(free, first, last)
  })

  if written.sum(instruction => @costs.of(instruction)) != cost {
    panic("the instructions don't cost what the search said")
  }

  Plan { instructions: written, cost, slots: needed }
}

// What each slot after `fewest_slots` saves. The list ends at `max_slots`, or sooner if the cost is
// down to that of running each step once, since no later slot can save anything.
pub fn Planner.savings(self) -> List<Saving> {
  claim every at, row in result {
    row.slots == @fewest_slots + 1 + at
      and row.cost == @cost(row.slots)
      and row.saved == @cost(row.slots - 1) - row.cost
      and row.saved >= 0
  }

  // No slot that saves something is left out.
  claim @cost(@fewest_slots + result.size) == @cost(@max_slots)

  List.filled_by(@cheapest.size - 1, at => {
    cost = @cheapest[at + 1]
    Saving { slots: @fewest_slots + 1 + at, cost, saved: @cheapest[at] - cost }
  })
}

fn Planner.setup(self, slots: Int) -> Setup {
  Setup { last_state: @last_state(), slots, has_slow_store: @has_slow_store() }
}
