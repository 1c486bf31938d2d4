// What the searches have to find, written as recurrences that try every choice. None of this runs.
part proofs/recurrence

import ./costs { Costs }

// The least cost of delivering `first..=last` with only fast slots, when `first` is the current
// state. With no slots, this means something only if `first == last`.
pub spec fn in_slots(costs: Costs, slots: Int, first: Int, last: Int) -> Int {
  opaque

  decreases (max(last - first, 0), 2, 0)

  if first >= last { return 0 }

  // A single slot holds `first`, so there's nowhere to save a state on the way.
  split = if slots <= 1 { last } else { best_split(costs, slots, first, last, last) }
  with_split(costs, slots, first, split, last)
}

// Save `first`, advance to `split`, deliver the states from there on, and then the earlier ones.
pub spec fn with_split(costs: Costs, slots: Int, first: Int, split: Int, last: Int) -> Int {
  require first < split <= last
  decreases (max(last - first, 0), 0, 0)

  costs.distance(first, split)
    + in_slots(costs, slots - 1, split, last)
    + in_slots(costs, slots, first, split - 1)
}

// The earliest of the cheapest splits that are no later than `latest`.
pub spec fn best_split(costs: Costs, slots: Int, first: Int, last: Int, latest: Int) -> Int {
  opaque

  require first < latest <= last
  decreases (max(last - first, 0), 1, latest - first)
  claim first < result <= latest

  if latest == first + 1 { return latest }
  earlier = best_split(costs, slots, first, last, latest - 1)
  is_better =
    with_split(costs, slots, first, latest, last) < with_split(costs, slots, first, earlier, last)
  if is_better { latest } else { earlier }
}

pub spec fn is_best_split(costs: Costs, slots: Int, first: Int, split: Int, last: Int) -> Bool {
  first < split <= last
    and with_split(costs, slots, first, split, last) == in_slots(costs, slots, first, last)
}
