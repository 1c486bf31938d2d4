test "each problem says what's wrong" {
  expect "{Problem.negative_step_cost(3)}" == "step 3 has a negative cost"
  expect "{Problem.too_few_slots(1)}" == "a plan needs at least 1 slot"
  expect "{Problem.beyond_max_slots(4)}" == "the planner was made with a max_slots of only 4"
}
