test "advancing costs the steps between the two states" {
  costs = Costs([3, 0, 5, 7])
  expect costs.last_state() == 4
  expect costs.between(0, 4) == 15 and costs.between(1, 3) == 5 and costs.between(2, 2) == 0
}

test "a computation may have no steps" { expect Costs([]).last_state() == 0 }

test "a negative cost is refused, and its step is named" {
  expect check_costs([1, 0, -1, -2]) fails :negative_step_cost(2)
}

test "costs that could overflow are refused" {
  largest = Int.max_value()
  expect check_costs([largest]) succeeds
  expect check_costs([largest, 1]) fails :costs_too_large
  expect check_costs([largest / 2, 0]) succeeds
  expect check_costs([largest / 2, 1]) fails :costs_too_large
}

test "a slow store's charges are refused if they're negative or too large" {
  expect check_costs([1], SlowStore { save_cost: 0, restore_cost: 0 }) succeeds
  expect check_costs([1], SlowStore {
    save_cost: -1,
    restore_cost: 0,
  }) fails :negative_slow_store_cost

  expect check_costs([1], SlowStore {
    save_cost: 0,
    restore_cost: -1,
  }) fails :negative_slow_store_cost

  half = Int.max_value() / 2
  expect check_costs([1], SlowStore { save_cost: half, restore_cost: half }) succeeds
  expect check_costs([2], SlowStore { save_cost: half, restore_cost: half }) fails :costs_too_large
  expect check_costs([0, 1], SlowStore { save_cost: 0, restore_cost: half }) fails :costs_too_large
}

test "a negative charge isn't mistaken for costs that are too large" {
  store = SlowStore { save_cost: Int.max_value(), restore_cost: -1 }
  expect check_costs([1], store) fails :negative_slow_store_cost
  expect check_costs([Int.max_value(), 1], SlowStore {
    ..store,
    save_cost: 0,
  }) fails :negative_slow_store_cost
}

test "equal steps are noticed" {
  expect Costs([4, 4, 4]).cost_of_every_step == 4
  expect Costs(each([4, 4, 5], [4, 3, 4], [0, 4, 4])).cost_of_every_step is none
}
