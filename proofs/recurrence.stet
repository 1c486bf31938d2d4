part of recurrence

// The split that `in_slots` takes.
pub spec fn chosen_split(costs: Costs, slots: Int, first: Int, last: Int) -> Int {
  opaque

  require first < last
  claim first < result <= last and (slots > 1 or result == last)

  if slots <= 1 { last } else { best_split(costs, slots, first, last, last) }
}

pub proof fn one_state_is_free(costs: Costs, slots: Int, first: Int, last: Int) {
  about in_slots(costs, slots, first, last)
  claim if first >= last { in_slots(costs, slots, first, last) == 0 }
}

pub proof fn takes_chosen_split(costs: Costs, slots: Int, first: Int, last: Int) {
  require first < last
  claim in_slots(costs, slots, first, last)
    == with_split(costs, slots, first, chosen_split(costs, slots, first, last), last)
}

proof fn best_split_is_best(
  costs: Costs,
  slots: Int,
  first: Int,
  last: Int,
  latest: Int,
  split: Int,
) {
  require first < split <= latest <= last
  decreases latest - first

  best = best_split(costs, slots, first, last, latest)
  claim with_split(costs, slots, first, best, last) + Int(split < best)
    <= with_split(costs, slots, first, split, last)

  if split < latest {
    best_split_is_best(costs, slots, first, last, latest - 1, split)
  }
}

// No split is cheaper than the chosen one, and each earlier one is dearer.
pub proof fn no_split_is_cheaper(costs: Costs, slots: Int, first: Int, split: Int, last: Int) {
  require first < split <= last, slots > 1 or split == last
  claim in_slots(costs, slots, first, last) + Int(split < chosen_split(costs, slots, first, last))
    <= with_split(costs, slots, first, split, last)

  if slots > 1 { best_split_is_best(costs, slots, first, last, last, split) }
}

pub proof fn every_step_is_run(costs: Costs, slots: Int, first: Int, last: Int) {
  require first <= last
  decreases last - first
  claim in_slots(costs, slots, first, last) >= costs.distance(first, last)

  if first < last {
    split = chosen_split(costs, slots, first, last)
    every_step_is_run(costs, slots - 1, split, last)
    every_step_is_run(costs, slots, first, split - 1)
  }
}

pub proof fn more_slots_cost_no_more(costs: Costs, fewer: Int, more: Int, first: Int, last: Int) {
  require first <= last, fewer <= more, fewer >= 1 or first == last
  decreases last - first
  claim in_slots(costs, more, first, last) <= in_slots(costs, fewer, first, last)

  if first < last {
    split = chosen_split(costs, fewer, first, last)
    no_split_is_cheaper(costs, more, first, split, last)
    more_slots_cost_no_more(costs, fewer - 1, more - 1, split, last)
    more_slots_cost_no_more(costs, fewer, more, first, split - 1)
  }
}

// Two ranges that overlap cost no more than their union and their overlap do. Each search's
// shortcuts rest on this.
pub proof fn quadrangle_inequality(costs: Costs, slots: Int, a: Int, b: Int, c: Int, d: Int) {
  require a <= b <= c <= d, slots >= 1
  decreases d - a
  claim in_slots(costs, slots, a, c) + in_slots(costs, slots, b, d)
    <= in_slots(costs, slots, a, d) + in_slots(costs, slots, b, c)

  if a == b or c == d { return }
  outer = chosen_split(costs, slots, a, d)
  if outer > c {
    no_split_is_cheaper(costs, slots, b, outer, d)
    quadrangle_inequality(costs, slots, a, b, c, outer - 1)
    return
  }

  if b == c {
    no_split_is_cheaper(costs, slots, a, outer, c)
    more_slots_cost_no_more(costs, slots - 1, slots, b, d)
    quadrangle_inequality(costs, slots - 1, outer, b, c, d)
    return
  }

  // The left range takes the earlier of the two splits, and the right range takes the later.
  inner = chosen_split(costs, slots, b, c)
  no_split_is_cheaper(costs, slots, a, min(inner, outer), c)
  no_split_is_cheaper(costs, slots, b, max(inner, outer), d)
  if outer <= inner {
    quadrangle_inequality(costs, slots - 1, outer, inner, c, d)
  } else {
    quadrangle_inequality(costs, slots, a, b, inner - 1, outer - 1)
  }
}

// Knuth's bounds: moving either end of a range to the right never moves its split to the left.
pub proof fn split_follows_last(costs: Costs, slots: Int, first: Int, last: Int) {
  require first < last - 1, slots >= 2

  shorter = chosen_split(costs, slots, first, last - 1)
  split = chosen_split(costs, slots, first, last)
  claim shorter <= split

  if split < shorter {
    no_split_is_cheaper(costs, slots, first, split, last - 1)
    no_split_is_cheaper(costs, slots, first, shorter, last)
    quadrangle_inequality(costs, slots - 1, split, shorter, last - 1, last)
  }
}

pub proof fn split_follows_first(costs: Costs, slots: Int, first: Int, last: Int) {
  require first + 1 < last, slots >= 2

  shorter = chosen_split(costs, slots, first + 1, last)
  split = chosen_split(costs, slots, first, last)
  claim split <= shorter

  if shorter < split {
    no_split_is_cheaper(costs, slots, first + 1, split, last)
    no_split_is_cheaper(costs, slots, first, shorter, last)
    quadrangle_inequality(costs, slots, first, first + 1, shorter - 1, split - 1)
  }
}

// No state costs more than one whole run. This is why the searches' sums can't overflow.
pub proof fn one_run_per_state_is_enough(costs: Costs, slots: Int, first: Int, last: Int) {
  require first <= last
  decreases last - first
  claim 0 <= in_slots(costs, slots, first, last) <= costs.dearest_runs(last - first)

  if first < last {
    split = chosen_split(costs, slots, first, last)
    one_run_per_state_is_enough(costs, slots - 1, split, last)
    one_run_per_state_is_enough(costs, slots, first, split - 1)
  }
}

// Any split's cost fits in an Int, even counting the advance from state 0.
pub proof fn split_fits(costs: Costs, slots: Int, first: Int, split: Int, last: Int) {
  require 0 <= first < split <= last <= costs.last_state()

  tail = in_slots(costs, slots - 1, split, last)
  head = in_slots(costs, slots, first, split - 1)
  claim tail >= 0 and head >= 0 and costs.to_reach(split) + tail + head <= Int.max_value()

  one_run_per_state_is_enough(costs, slots - 1, split, last)
}

pub proof fn free_steps_cost_nothing(costs: Costs, slots: Int, first: Int, last: Int) {
  require costs.cost_of_every_step == 0, first <= last
  decreases last - first
  claim in_slots(costs, slots, first, last) == 0

  if first < last {
    split = chosen_split(costs, slots, first, last)
    free_steps_cost_nothing(costs, slots - 1, split, last)
    free_steps_cost_nothing(costs, slots, first, split - 1)
  }
}

pub proof fn slot_for_each_step_is_enough(costs: Costs, slots: Int, first: Int, last: Int) {
  require 0 <= last - first <= slots
  decreases last - first
  claim in_slots(costs, slots, first, last) <= costs.distance(first, last)

  if first < last {
    no_split_is_cheaper(costs, slots, first, first + 1, last)
    slot_for_each_step_is_enough(costs, slots - 1, first + 1, last)
  }
}

pub proof fn saving_every_state_is_best(costs: Costs, slots: Int, first: Int, last: Int) {
  require 1 <= last - first <= slots
  claim is_best_split(costs, slots, first, first + 1, last)

  slot_for_each_step_is_enough(costs, slots - 1, first + 1, last)
  every_step_is_run(costs, slots, first, last)
}
