import ./costs { SlowStore }
import ./rewind { Planner }
import ./test/helpers/shapes { sawtooth }

test "with few steps either search's floor is its cost, and slots out of range have no floor" {
  store = SlowStore { save_cost: 25, restore_cost: 10 }
  planner = Planner([5, 40, 5, 5, 20, 5], 4, store, search: each(Search.all))
  for slots, cost in [235, 165, 130, 95, 90] {
    expect planner.cost(slots) == cost and planner.floor(slots) == cost
  }

  expect planner.floor(5) fails :beyond_max_slots(4)
  expect planner.floor(-1) fails :too_few_slots(0)
}

test "a quick search of equal steps, or of at most 1,000, is the exact one" {
  step_costs = each(sawtooth(1000), List.filled(5000, 7), List<Int>())
  store: SlowStore? = each(none, SlowStore { save_cost: 300, restore_cost: 200 })
  quick = Planner(step_costs, 3, store, search: :quick)
  exact = Planner(step_costs, 3, store)
  for slots in exact.fewest_slots..=3 {
    expect quick.plan(slots) == exact.plan(slots) and quick.floor(slots) == exact.cost(slots)
  }
}
