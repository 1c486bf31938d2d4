part of equal_steps

// C(slots + runs, runs), by Pascal's rule.
spec fn reach_of(slots: Int, runs: Int) -> Int {
  opaque

  decreases max(slots, 0) + max(runs, 0)
  claim if runs < 0 {
    result == 0
  } else if slots <= 0 or runs == 0 {
    result == 1
  } else {
    result >= slots + runs
  }

  if runs < 0 { return 0 }
  if slots <= 0 or runs == 0 { return 1 }
  reach_of(slots - 1, runs) + reach_of(slots, runs - 1)
}

spec fn reaches_before(slots: Int, runs: Int) -> Int {
  opaque

  claim if runs <= 0 {
    result == 0
  } else if slots <= 0 or runs == 1 {
    result == runs
  } else {
    result >= runs
  }

  if runs <= 0 { 0 } else { reaches_before(slots, runs - 1) + reach_of(slots, runs - 1) }
}

// The closed form. It's a lower bound for any number of runs, and is exact if `needs_runs` holds.
spec fn steps_run(slots: Int, runs: Int, states: Int) -> Int {
  runs * states - reaches_before(slots, runs)
}

spec fn needs_runs(slots: Int, runs: Int, states: Int) -> Bool {
  runs >= 0 and reach_of(slots, runs - 1) <= states <= reach_of(slots, runs)
}

// How many states come before the split.
spec fn head_size(slots: Int, runs: Int, states: Int) -> Int {
  max(max(states - reach_of(slots - 1, runs), reach_of(slots, runs - 2)), 1)
}

proof fn ratio_of_reaches(slots: Int, runs: Int) {
  require slots >= 0, runs >= 1
  decreases slots + runs
  claim reach_of(slots, runs) * runs == reach_of(slots, runs - 1) * (slots + runs)

  if slots >= 1 {
    ratio_of_reaches(slots - 1, runs)
    if runs >= 2 { ratio_of_reaches(slots, runs - 1) }
  }
}

proof fn steps_add_up(slots: Int, runs: Int, head: Int, tail: Int, step_cost: Int) {
  require slots >= 1, runs >= 1
  claim steps_run(slots, runs, head + tail) * step_cost
    == head * step_cost
      + steps_run(slots - 1, runs, tail) * step_cost
      + steps_run(slots, runs - 1, head) * step_cost
}

proof fn closed_form_is_lower_bound(
  costs: Costs,
  step_cost: Int,
  slots: Int,
  runs: Int,
  first: Int,
  last: Int,
) {
  require costs.cost_of_every_step == step_cost, 0 <= first <= last <= costs.last_state(), runs >= 0
  require slots >= 1 or first == last
  decreases last - first
  claim in_slots(costs, slots, first, last) >= steps_run(slots, runs, last - first + 1) * step_cost

  if first < last and runs >= 1 {
    to = chosen_split(costs, slots, first, last)
    takes_chosen_split(costs, slots, first, last)
    closed_form_is_lower_bound(costs, step_cost, slots - 1, runs, to, last)
    closed_form_is_lower_bound(costs, step_cost, slots, runs - 1, first, to - 1)
    steps_add_up(slots, runs, to - first, last - to + 1, step_cost)
  }
}

proof fn closed_form_is_exact(
  costs: Costs,
  step_cost: Int,
  slots: Int,
  runs: Int,
  first: Int,
  last: Int,
) {
  require costs.cost_of_every_step == step_cost, 0 <= first <= last <= costs.last_state()
  require slots >= 1 or first == last, needs_runs(slots, runs, last - first + 1)
  decreases last - first

  to = first + head_size(slots, runs, last - first + 1)
  claim in_slots(costs, slots, first, last) == steps_run(slots, runs, last - first + 1) * step_cost
  claim first == last or is_best_split(costs, slots, first, to, last)

  closed_form_is_lower_bound(costs, step_cost, slots, runs, first, last)
  if first < last {
    no_split_is_cheaper(costs, slots, first, to, last)
    closed_form_is_exact(costs, step_cost, slots - 1, runs, to, last)
    closed_form_is_exact(costs, step_cost, slots, runs - 1, first, to - 1)
    steps_add_up(slots, runs, to - first, last - to + 1, step_cost)
    prove costs.distance(first, to) == (to - first) * step_cost
  }
}

// Steps that aren't free are only accepted if the square of their number fits in an Int.
proof fn few_enough_steps(costs: Costs) {
  require has_equal_paid_steps(costs)
  claim costs.last_state() <= 3_037_000_499
}
