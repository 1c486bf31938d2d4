// What a quick search quotes, as a function of just the costs and the slots.
part of quick_search

pub type Figure = cost | floor

// A spec function can only use the search's code through functions whose results are optional,
// which stand for its running out of memory. These never run.
fn first_rough(costs: Costs) -> RoughSearch? { RoughSearch(costs) }

fn next_rough(rough: RoughSearch, costs: Costs) -> RoughSearch? {
  if not (rough.slots < rough.splits.grids.last_state == costs.last_state()) { return none }
  rough.with_another_slot(costs)
}

fn known_floor(costs: Costs, slots: Int) -> Int? {
  claim if result is some(floor) { floor >= costs.distance(0, costs.last_state()) }

  if slots < costs.fewest_slots() { none } else { find_floor(costs, rank_steps(costs), slots) }
}

spec fn rough_with(costs: Costs, slots: Int) -> RoughSearch? {
  opaque

  decreases max(slots, 0)

  if slots <= 0 { first_rough(costs) } else { next_rough(try rough_with(costs, slots - 1), costs) }
}

// The figure that's found for just this number of slots.
spec fn found_with(figure: Figure, costs: Costs, slots: Int) -> Int? {
  opaque

  claim if result is some(amount) { amount >= costs.distance(0, costs.last_state()) }

  // A spec's numbers have no limit, so ordinary code is given the search's own count of slots.
  rough = try rough_with(costs.without_slow_store(), slots)
  match figure {
    :cost => lowest_drafted(costs, rough)
    :floor => try known_floor(costs, rough.slots)
  }
}

pub spec fn quoted(figure: Figure, costs: Costs, slots: Int) -> Int {
  decreases max(slots + 1, 0)
  claim result >= costs.distance(0, costs.last_state())

  if slots < costs.fewest_slots() { return Int.max_value() }
  least =
    min(quoted(figure, costs, slots - 1), found_with(figure, costs, slots) else Int.max_value())
  if figure is :floor { return least }
  min(least, found_with(:cost, costs.without_slow_store(), slots) else Int.max_value())
}

pub spec fn are_quoted(amounts: [Int], figure: Figure, costs: Costs) -> Bool {
  every at, amount in amounts { amount == quoted(figure, costs, costs.fewest_slots() + at) }
}

pub proof fn quotes_never_rise(figure: Figure, costs: Costs, fewer: Int, more: Int) {
  require fewer <= more
  decreases more - fewer
  claim quoted(figure, costs, more) <= quoted(figure, costs, fewer)

  if fewer < more { quotes_never_rise(figure, costs, fewer, more - 1) }
}

pub proof fn store_never_raises_quotes(costs: Costs, slots: Int) {
  decreases max(slots + 1, 0)
  claim quoted(:cost, costs, slots) <= quoted(:cost, costs.without_slow_store(), slots)

  if slots >= 0 { store_never_raises_quotes(costs, slots - 1) }
}

// Each cost is its own draft's, unless it's the same as the one before.
spec fn are_drafted(quotes: [Int], drafts: [Draft], costs: Costs) -> Bool {
  drafts.size == quotes.size and every at, draft in drafts {
    is_draft_for(draft, costs, costs.fewest_slots() + at)
      and beats_averaging(draft.cost, costs, draft.setup.slots)
      and quotes[at] == if at == 0 { draft.cost } else { min(quotes[at - 1], draft.cost) }
  }
}

spec fn enclose_least_costs(floors: [Int], quotes: [Int], costs: Costs) -> Bool {
  floors.size == quotes.size and every at, floor in floors {
    floor <= least_cost(costs, costs.fewest_slots() + at) <= quotes[at]
  }
}
