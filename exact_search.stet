// Finds the cheapest plan for each number of slots, by adding one slot at a time.
import ./costs { Costs }
import ./equal_plan { equal_steps_plan }
import ./fast_slots { FastSlots, SplitRule }
import ./instructions {
  Instruction, has_just_delivered, has_whole_advances, is_correct, is_orderly,
}
import ./route { Route }
import ./schedule { write_plan }
import ./slow_recurrence { cost_falls_to_one_run, least_cost }
import ./slow_search { Choice, cheapest_route }

pub type ExactSearch {
  pub readonly costs: ProofOnly<Costs>,

  // The cost with the fewest slots, and then with each slot more, until there's nothing left to
  // save.
  pub readonly cheapest: List<Int>,
  plans: Plans,
}
  claim are_least(@cheapest, @costs) and @plans.suit(@cheapest.size, @costs)

// What's kept in order to write the plans.
type Plans =
  // Equal steps have no table of ranges, so routes would be most of their memory, and one is quick
  // to find again.
  | equal_steps
  // There's a route for each of the search's costs.
  | uneven_steps(routes: List<Route>, split_rule: SplitRule)

spec fn Plans.suit(self, count: Int, costs: Costs) -> Bool {
  match self {
    :equal_steps => costs.cost_of_every_step is not none
    :uneven_steps(routes, split_rule) => {
      costs.cost_of_every_step is none
        and routes.size == count
        and are_best(routes, costs)
        and identical(split_rule.costs, costs)
        and split_rule.is_exact()
        and split_rule.max_slots == costs.fewest_slots() + count - 1
    }
  }
}

spec fn are_least(cheapest: [Int], costs: Costs) -> Bool {
  every at, cost in cheapest {
    slots = costs.fewest_slots() + at
    slots <= costs.last_state() and cost == least_cost(costs, slots)
  }
}

spec fn are_best(routes: [Route], costs: Costs) -> Bool {
  every at, route in routes { is_best(route, costs, costs.fewest_slots() + at) }
}

spec fn is_best(route: Route, costs: Costs, slots: Int) -> Bool {
  route.suits(costs.setup(slots)) and route.cost(costs, slots) == least_cost(costs, slots)
}

pub fn ExactSearch.new(costs: Costs, max_slots: Int) -> ExactSearch {
  proved require max_slots >= costs.fewest_slots()
  claim never panics
  claim identical(result.costs, costs) and costs.search_ends_with(result.cheapest, max_slots)

  is_uneven = costs.cost_of_every_step is none
  one_run = costs.between(0, costs.last_state())
  var fast = FastSlots(costs), cheapest = List<Int>(), routes = List<Route>()
  for slots in costs.fewest_slots()..=max_slots {
    // Each smaller number of slots has its answer.
    invariant are_least(cheapest, costs) and are_best(routes, costs)
    invariant if is_uneven { routes.size == cheapest.size }
    invariant costs.fewest_slots() + cheapest.size == slots <= costs.last_state()
    invariant identical(fast.costs, costs) and fast.slots == max(slots - 1, 0)

    if slots > 0 { fast.add_slot(costs) }
    Choice { cost, route } = best_choice(costs, fast)
    cheapest.push(cost)
    if is_uneven { routes.push(route) }
    proof cost_falls_to_one_run(costs, slots, slots)
    if cost == one_run { break }
  }

  plans: Plans = if is_uneven {
    :uneven_steps(routes, fast.into_split_rule())
  } else {
    :equal_steps
  }

  ExactSearch { costs: proof_only(costs), cheapest, plans }
}

fn best_choice(costs: Costs, fast: FastSlots) -> Choice {
  proved require identical(fast.costs, costs) and fast.slots >= costs.fewest_slots()
  claim never panics
  claim result.cost == least_cost(costs, fast.slots) and is_best(result.route, costs, fast.slots)

  if costs.slow_store is some(store) { return cheapest_route(costs, store, fast) }

  Choice { cost: fast.cost(0, costs.last_state()), route: Route.without_slow_store() }
}

// The plan that costs `cheapest[at]`.
pub fn ExactSearch.write(self, at: Int, costs: Costs) -> List<Instruction> {
  spec slots = costs.fewest_slots() + at
  proved require identical(@costs, costs) and 0 <= at < @cheapest.size
  claim never panics
  claim is_correct(result, costs.setup(slots)) and is_orderly(result) and has_just_delivered(result)
  claim has_whole_advances(result) and costs.of(result) == @cheapest[at]
  claim if costs.cost_of_every_step is not none { result == equal_steps_plan(costs, slots) }

  setup = costs.setup(costs.fewest_slots() + at)
  match @plans {
    :equal_steps => equal_steps_plan(costs, setup.slots)
    :uneven_steps(routes, split_rule) => write_plan(setup, routes[at], split_rule)
  }
}
