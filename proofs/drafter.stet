// What a drafter's drafts cost, for claims. None of this runs.
part of drafter

spec fn Drafter.made(self, draft: Draft, rough: RoughSearch) -> Bool {
  identical(draft.costs, @costs)
    and draft.setup.slots == rough.slots
    and draft.cost >= @costs.distance(0, @costs.last_state())
}

// A draft that was made without the slow store still does for a caller who has one.
pub spec fn is_draft_for(draft: Draft, costs: Costs, slots: Int) -> Bool {
  (identical(draft.costs, costs) or identical(draft.costs, costs.without_slow_store()))
    and draft.setup.slots == slots
    and draft.cost >= costs.distance(0, costs.last_state())
    and draft.cost >= least_cost(costs, slots)
}

// The first is for these costs, and the last is for those without the store.
pub spec fn are_drafters_for(drafters: [Drafter], costs: Costs) -> Bool {
  drafters.size == (if costs.slow_store is none { 1 } else { 2 })
    and drafters[0].is_for(costs)
    and drafters[drafters.size - 1].is_for(costs.without_slow_store())
}

spec fn Drafter.is_for(self, costs: Costs) -> Bool {
  identical(@costs, costs) and known_drafter(costs) is some(same) and identical(self, same)
}

// This is the largest Int if there are no drafts.
spec fn lowest_cost(drafts: [Draft]) -> Int {
  claim every draft in drafts { result <= draft.cost }
  claim if drafts.is_empty() {
    result == Int.max_value()
  } else {
    any draft in drafts { draft.cost == result }
  }

  last = drafts.last() else return Int.max_value()
  min(lowest_cost(drafts[..drafts.size - 1]), last.cost)
}

// A spec function can only use the search's code through functions whose results are optional,
// which stand for its running out of memory.
fn known_drafter(costs: Costs) -> Drafter? {
  claim if result is some(drafter) { identical(drafter.costs, costs) }

  if costs.last_state() == 0 { none } else { Drafter(costs) }
}

fn known_drafts(drafter: Drafter, rough: RoughSearch) -> List<Draft>? {
  claim if result is some(drafts) {
    every draft in drafts { drafter.made(draft, rough) }
  }

  if not (rough.slots <= rough.splits.grids.last_state == drafter.costs.last_state()) {
    return none
  }

  drafter.drafts(rough)
}

spec fn Drafter.lowest(self, rough: RoughSearch) -> Int {
  claim @costs.distance(0, @costs.last_state()) <= result <= Int.max_value()

  if known_drafts(self, rough) is some(drafts) { lowest_cost(drafts) } else { Int.max_value() }
}

// The cheapest of the drafts for just these costs.
pub spec fn lowest_drafted(costs: Costs, rough: RoughSearch) -> Int {
  opaque

  claim costs.distance(0, costs.last_state()) <= result <= Int.max_value()

  if known_drafter(costs) is some(drafter) { drafter.lowest(rough) } else { Int.max_value() }
}

spec fn lowest_of_all(drafters: [Drafter], rough: RoughSearch) -> Int {
  last = drafters.last() else return Int.max_value()
  min(lowest_of_all(drafters[..drafters.size - 1], rough), last.lowest(rough))
}

pub fn averaged_plan(costs: Costs, slots: Int) -> List<Instruction>? {
  if costs.last_state() == 0 or not (costs.fewest_slots() <= slots <= costs.last_state()) {
    return none
  }

  equal_costs = try averaged_costs(costs)
  equal_steps_plan(equal_costs.value, slots)
}

pub spec fn beats_averaging(cost: Int, costs: Costs, slots: Int) -> Bool {
  if averaged_plan(costs, slots) is some(plan) { cost <= costs.of(plan) } else { true }
}
