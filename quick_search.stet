// Finds a good plan and a floor for each number of slots, in time that's linear in the steps.
//
// Each number of slots has two drafts, the rough search's and the averaged plan. It's quoted the
// cheapest of those and of all the drafts with fewer slots, so a slot never raises the cost.
import ./costs { Costs, check_costs }
import ./draft { Draft }
import ./floor { find_floor, rank_steps }
import ./rough_route { Role, rough_roles }
import ./rough_search { RoughSearch }

// Each list has an item for the fewest slots, and then for each slot more, until there's nothing
// left to save.
pub type QuickSearch {
  pub readonly drafts: List<Draft>,
  pub readonly cheapest: List<Int>,
  pub readonly floors: List<Int>,
}

pub fn QuickSearch.new(costs: Costs, max_slots: Int) -> QuickSearch {
  one_run = costs.between(0, costs.last_state())
  averaged = averaged_costs(costs)
  ranked = rank_steps(costs)
  var rough = RoughSearch(costs), cost = Int.max_value(), floor = Int.max_value()
  var drafts = List<Draft>(), cheapest = List<Int>(), floors = List<Int>()
  for slots in costs.fewest_slots()..=max_slots {
    if slots > 0 { rough = rough.with_another_slot(costs) }
    draft = best_draft(costs, averaged, rough)
    cost = min(cost, draft.cost)
    floor = min(floor, find_floor(costs, ranked, slots))
    drafts.push(draft)
    cheapest.push(cost)
    floors.push(floor)
    if cost == one_run { break }
  }

  QuickSearch { drafts, cheapest, floors }
}

// Gives every step the average cost, but at least 1. Returns none if that makes the costs too
// large.
fn averaged_costs(costs: Costs) -> Frozen<Costs>? {
  steps = costs.last_state()
  step_costs = List.filled(steps, max(costs.between(0, steps) / steps, 1))
  check_costs(step_costs, costs.slow_store) catch _ { return none }
  Frozen.of(Costs(step_costs, costs.slow_store))
}

fn best_draft(costs: Costs, averaged: Frozen<Costs>?, rough: RoughSearch) -> Draft {
  slots = rough.slots

  // With a slot for each step, the slow store has nothing to offer.
  roles = if costs.slow_store is some(store) and slots < costs.last_state() {
    rough_roles(costs, store, rough)
  } else {
    List<Role>()
  }

  found = Draft(:rough(roles, rough.splits), slots, costs)
  equal_costs = averaged else return found
  rival = Draft(:averaged(equal_costs), slots, costs)
  if rival.cost < found.cost { rival } else { found }
}
