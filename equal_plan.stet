// Equal steps need no table of ranges, so a plan for them can be found from their costs alone.
import ./costs { Costs }
import ./fast_slots { FastSlots, SplitRule }
import ./instructions {
  Instruction, has_just_delivered, has_whole_advances, is_correct, is_orderly,
}
import ./route { Route }
import ./schedule { always_fits, write_plan }
import ./slow_recurrence { least_cost }
import ./slow_search { cheapest_route }

pub fn equal_steps_plan(costs: Costs, slots: Int) -> List<Instruction> {
  proved require costs.cost_of_every_step is not none
  proved require costs.fewest_slots() <= slots <= costs.last_state()
  claim never panics
  claim is_correct(result, costs.setup(slots)) and is_orderly(result) and has_just_delivered(result)
  claim has_whole_advances(result)
  claim costs.of(result) == least_cost(costs, slots) and always_fits(result, costs.last_state())

  route = equal_steps_route(costs, slots)
  write_plan(costs.setup(slots), route, SplitRule.for_equal_steps(slots, costs))
}

// Searches the slow store for just this number of slots.
fn equal_steps_route(costs: Costs, slots: Int) -> Route {
  proved require costs.cost_of_every_step is not none
  proved require costs.fewest_slots() <= slots <= costs.last_state()
  claim never panics
  claim result.suits(costs.setup(slots)) and result.cost(costs, slots) == least_cost(costs, slots)

  store = costs.slow_store else return Route.without_slow_store()
  var fast = FastSlots(costs)
  for added in 0..slots {
    invariant identical(fast.costs, costs) and fast.slots == added

    fast.add_slot(costs)
  }

  cheapest_route(costs, store, fast).route
}
