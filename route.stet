// How a plan uses the slow store, and what that costs.
import ./costs { Costs }
import ./instructions { Setup }
import ./recurrence { in_slots }

// A plan's first run forward saves the states in `slow_saves`. It then delivers the segments from
// last to first with the fast slots, and reaches the start of each from the nearest of those saves.
// Both lists are in rising order. The last segment starts after the last save, which would
// otherwise never be restored.
pub data Route { slow_saves: List<Int>, segment_starts: List<Int> }

pub fn Route.without_slow_store() -> Route { Route { slow_saves: [], segment_starts: [0] } }

// A plan has a delivery for each state, an advance and a restore for each step, and a discard for
// each save. A state goes in a slot at most once, and the last of a segment never does.
pub fn Route.most_instructions(self, steps: Size) -> Int {
  states = steps + 1
  most_saves = @slow_saves.size + states - @segment_starts.size
  states + 2 * steps + 2 * most_saves
}

pub spec fn Route.suits(self, setup: Setup) -> Bool {
  first = @segment_starts.last() else return false
  (setup.has_slow_store or @slow_saves.is_empty())
    and is_segment(setup.slots, first, setup.last_state)
    and leads_back(setup.slots, @slow_saves, all_but_last(@segment_starts), first)
}

pub spec fn Route.cost(self, costs: Costs, slots: Int) -> Int {
  first = @segment_starts.last() else return 0
  costs.distance(0, first)
    + in_slots(costs, slots, first, costs.last_state())
    + cost_back(costs, slots, @slow_saves, all_but_last(@segment_starts), first)
}

pub spec fn is_segment(slots: Int, first: Int, last: Int) -> Bool {
  0 <= first <= last and (slots >= 1 or first == last)
}

// These segments cover the states `0..end`, and each save starts one of them.
pub spec fn leads_back(slots: Int, saves: [Int], starts: [Int], end: Int) -> Bool {
  decreases starts.size
  claim if result {
    saves.is_empty() == (end == 0) and (saves.first() else 0) == 0
  }

  claim if result {
    every state in saves { 0 <= state < end }
  }

  claim if result {
    every at in 1..saves.size { saves[at - 1] < saves[at] }
  }

  first = starts.last() else return saves.is_empty() and end == 0
  base = saves.last() else return false
  base <= first
    and is_segment(slots, first, end - 1)
    and leads_back(
      slots,
      if first == base { all_but_last(saves) } else { saves },
      all_but_last(starts),
      first,
    )
}

// What those segments and saves cost, apart from the steps of the first run forward.
pub spec fn cost_back(costs: Costs, slots: Int, saves: [Int], starts: [Int], end: Int) -> Int {
  decreases starts.size

  first = starts.last() else return 0
  base = saves.last() else return 0
  earlier = if first == base {
    costs.save_cost() + cost_back(costs, slots, all_but_last(saves), all_but_last(starts), first)
  } else {
    cost_back(costs, slots, saves, all_but_last(starts), first)
  }

  costs.restore_cost()
    + costs.distance(base, first)
    + in_slots(costs, slots, first, end - 1)
    + earlier
}

pub spec fn all_but_last(states: [Int]) -> [Int] { states[..max(states.size - 1, 0)] }
