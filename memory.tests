import ./samples { sawtooth }

test "equal steps have the README's estimate" {
  step_costs = List.filled(1000, 50)
  expect estimate_bytes([], 20, none) == 8_000_000
  expect estimate_bytes(step_costs, 20, none) == 8_169_280

  (save_cost, extra) = each((0, 24_000), (199, 24_000), (200, 12_000), (5000, 2400))
  store = SlowStore { save_cost, restore_cost: 7 }
  expect estimate_bytes(step_costs, 20, store) == 8_169_280 + extra
}

test "so do uneven ones, which have no table of ranges if there are no slots" {
  store = SlowStore { save_cost: 300, restore_cost: 200 }
  expect estimate_bytes(sawtooth(600), 20, each(none, store))
    == 8_102_080 + 150 * 600 * 21 + 5 * 360_000 + 20 * 60_000
  expect estimate_bytes(sawtooth(600), 0, store) == 8_100_800 + 150 * 600
}

test "slots beyond the number of steps don't count" {
  step_costs = each(sawtooth(300), List.filled(300, 1))
  expect estimate_bytes(step_costs, each(301, Int.max_value()), none)
    == estimate_bytes(step_costs, 300, none)
}
