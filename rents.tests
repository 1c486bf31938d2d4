import ./costs { SlowStore }
import ./samples { slow_store_for, step_costs_for }
import ./test/model/plain { plain_costs }

// This is the example in Griewank and Walther's paper on Revolve.
test "the right rents show that nine steps with three slots take fifteen runs" {
  expect floor_from_rents([1, 1], Costs(List.filled(9, 1)), 3) == 15
}

test "rents that would make a profit on the slow store are no use" {
  costs = Costs(List.filled(9, 5), SlowStore { save_cost: 3, restore_cost: 1 })
  expect are_affordable([5, 4], costs, 1) and floor_from_rents([5, 4], costs, 1) == 45 + 8 * 4
  expect not are_affordable([5, 5], costs, 1) and floor_from_rents([5, 5], costs, 1) is none
}

test "no rents give a floor above the cheapest plan" (amounts: List<u8>, size: u8, seed: u64) {
  step_costs = step_costs_for(size % 20, seed)
  store: SlowStore? = each(none, slow_store_for(seed))
  drops = amounts.first_items(5).sorted().reversed().map(amount => Int(amount) / 8)
  for slots, least_cost in plain_costs(step_costs, 3, store) {
    least = least_cost else continue
    if floor_from_rents(drops, Costs(step_costs, store), slots) is some(floor) {
      expect floor <= least
    }
  }
}
