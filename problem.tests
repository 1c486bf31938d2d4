test "each problem says what's wrong" {
  expect "{Problem.negative_step_cost(3)}" == "step 3 has a negative cost"
  expect "{Problem.negative_slow_store_cost}" == "the slow store has a negative charge"
  expect "{Problem.costs_too_large}"
    == "a plan's cost might not fit in an Int, so give costs in a coarser unit"
  expect "{Problem.too_few_slots(1)}" == "a plan needs at least 1 slot"
  expect "{Problem.beyond_max_slots(4)}" == "the planner was made with a max_slots of only 4"
  expect "{Problem.longest_advance_below_one}" == "the longest advance must be at least 1"
}

test "a refusal for memory says what to do about it" {
  expect "{Problem.over_memory_limit(9_000_000, 1000, false)}"
    == "planning may take 9,000,000 bytes, but the limit is 1,000, "
      + "so raise memory_limit, or use fewer steps or slots"
  expect "{Problem.over_memory_limit(Int.max_value(), each(1000, 4_000_000_000), false)}"
    == "planning needs more memory than any limit allows, so use fewer steps or slots"
}

test "a refusal's message mentions the quick search if that would fit" {
  expect "{Problem.over_memory_limit(31_536_192, 20_000_000, true)}"
    == "planning may take 31,536,192 bytes, but the limit is 20,000,000, "
      + "so raise memory_limit, or use fewer steps or slots, or try the quick search"
  expect "{Problem.over_memory_limit(Int.max_value(), Int.max_value(), true)}"
    == "planning needs more memory than any limit allows, "
      + "so use fewer steps or slots, or try the quick search"
}

test "a plan with too many pieces suggests longer ones" {
  expect "{Problem.pieces_over_memory_limit(9_000_000, 8_500_000)}"
    == "the plan may take 9,000,000 bytes, but the limit is 8,500,000, "
      + "so raise memory_limit or longest_advance"
  expect "{Problem.pieces_over_memory_limit(Int.max_value(), Int.max_value())}"
    == "the plan needs more memory than any limit allows, so raise longest_advance"
}
