// Chooses between the two searches, and holds what either one found.
import ./costs { Costs, common_cost }
import ./exact_search { ExactSearch }
import ./quick_search { QuickSearch }

// Up to this many steps, the exact search is cheap enough to stand in for the quick one.
const most_exact_steps = 1000

pub type Search =
  // Finds the cheapest plans. For uneven steps, its time and memory grow as steps².
  | exact
  // Finds good plans, with time and memory that grow as the steps do. It's exact if the steps are
  // equal, or if there are at most 1,000.
  | quick

// Whether this search finds the cheapest plans for these steps.
internal fn Search.is_exact_for(self, step_costs: [Int]) -> Bool {
  self is :exact or step_costs.size <= most_exact_steps or common_cost(step_costs) is not none
}

// What a search found for the fewest slots, and then for each slot more, until there's nothing left
// to save.
pub type Found = exact(ExactSearch) | quick(QuickSearch)

pub spec fn Found.suits(self, costs: Costs, max_slots: Int) -> Bool {
  costs.search_ends_with(@quotes(), max_slots) and match self {
    :exact(exact) => identical(exact.costs, costs)
    :quick(quick) => identical(quick.costs, costs)
  }
}

pub fn Found.quotes(self) -> [Int] {
  match self {
    :exact(exact) => exact.cheapest
    :quick(quick) => quick.quotes
  }
}

pub fn Found.floors(self) -> [Int] {
  match self {
    :exact(exact) => exact.cheapest
    :quick(quick) => quick.floors
  }
}

pub fn run_search(costs: Costs, max_slots: Int, is_exact: Bool) -> Found {
  proved require max_slots >= costs.fewest_slots() and (is_exact or costs.last_state() >= 1)
  claim never panics
  claim result.suits(costs, max_slots) and (result is :exact(_)) == is_exact

  if is_exact {
    :exact(ExactSearch(costs, max_slots))
  } else {
    :quick(QuickSearch(costs, max_slots))
  }
}
