test "each problem says what's wrong" {
  expect "{Problem.negative_step_cost(3)}" == "step 3 has a negative cost"
  expect "{Problem.negative_slow_store_cost}" == "the slow store has a negative charge"
  expect "{Problem.costs_too_large}"
    == "a plan's cost might not fit in an Int, so give costs in a coarser unit"
  expect "{Problem.too_few_slots(1)}" == "a plan needs at least 1 slot"
  expect "{Problem.beyond_max_slots(4)}" == "the planner was made with a max_slots of only 4"
}
