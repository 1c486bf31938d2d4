// Finds the cheapest way to deliver each range of states with only fast slots, adding one slot at a
// time.
//
// To deliver `first..=last`, a plan saves `first` and advances to some split point. It delivers
// `split..=last` with one slot fewer, restores `first`, and delivers `first..split` with them all.
import ./costs { Costs }
import ./recurrence {
  chosen_split, in_slots, no_split_is_cheaper, split_fits, split_follows_first, split_follows_last,
  takes_chosen_split,
}
import ./staircase { Staircase }

pub type SlotSearch {
  slots: Int = 0,
  pub readonly splits: Splits = Splits { by_slots: [] },

  // `cheapest[last][first]` is the cost with all of the slots so far, when `first` is the current
  // state. Each new slot overwrites it, so only one such table is ever in memory.
  cheapest: List<List<Int>> = [[0]],
}

// The best split points with 2 slots, and then with each slot more.
pub type Splits { by_slots: List<List<Staircase>> }

// The search has the recurrence's costs for this many slots, and its splits for up to this many.
pub spec fn SlotSearch.is_exact(self, costs: Costs, slots: Int) -> Bool {
  @slots == slots >= 0
    and @splits.are_exact(costs, slots)
    and @splits.by_slots.size == max(slots - 1, 0)
    and @cheapest.size == (if slots == 0 { 1 } else { costs.totals.size })
    and has_least_costs(@cheapest, costs, slots)
}

pub spec fn Splits.are_exact(self, costs: Costs, slots: Int) -> Bool {
  slots - 1 <= @by_slots.size and every extra, by_last in @by_slots {
    by_last.size == costs.totals.size and has_best_splits(by_last, costs, extra + 2)
  }
}

spec fn has_least_costs(cheapest: [List<Int>], costs: Costs, slots: Int) -> Bool {
  every last, column in cheapest { is_column(column, costs, slots, last) }
}

spec fn is_column(column: [Int], costs: Costs, slots: Int, last: Int) -> Bool {
  column.size == last + 1
    and every first, cost in column { cost == in_slots(costs, slots, first, last) }
}

spec fn has_best_splits(by_last: [Staircase], costs: Costs, slots: Int) -> Bool {
  every last, splits in by_last { are_best_splits(splits.values, costs, slots, last) }
}

spec fn are_best_splits(splits: [Int], costs: Costs, slots: Int, last: Int) -> Bool {
  splits.size == last
    and every first, split in splits { split == chosen_split(costs, slots, first, last) }
}

pub fn Splits.of_range(self, slots: Int, first: Int, last: Int) -> Int {
  proved require @by_slots.get(slots - 2) is some(by_last)
    and by_last.get(last) is some(splits)
    and 0 <= first < splits.values.size

  @by_slots[slots - 2][last].item(first)
}

// Starts with no slots, which is enough only for a computation with no steps.
pub fn SlotSearch.new() -> SlotSearch { SlotSearch {} }

pub fn SlotSearch.cost(self, first: Int, last: Int) -> Int { @cheapest[last][first] }

pub fn SlotSearch.add_slot(edit self, costs: Costs) {
  proved require @is_exact(costs, @slots) and @slots < costs.last_state()
  claim never panics
  claim @is_exact(costs, old @slots + 1)

  if @slots == 0 {
    add_first_slot(edit @cheapest, costs)
  } else {
    @splits.by_slots.push(add_later_slot(edit @cheapest, costs, proof_only(@slots + 1)))
  }

  @slots += 1
}

// One slot leaves no choice: every state is recomputed from the first.
fn add_first_slot(edit cheapest: List<List<Int>>, costs: Costs) {
  proved require cheapest.size == 1 and has_least_costs(cheapest, costs, 0)
  claim never panics
  claim cheapest.size == costs.totals.size and has_least_costs(cheapest, costs, 1)

  for last in 1..=costs.last_state() {
    invariant cheapest.size == last and has_least_costs(cheapest, costs, 1)

    prove every first in 0..last {
      cost = costs.distance(first, last) + cheapest[last - 1][first]
      cost == in_slots(costs, 1, first, last) and 0 <= cost <= Int.max_value()
    } by {
      takes_chosen_split(costs, 1, first, last)
      split_fits(costs, 1, first, last, last)
    }

    column = List.filled_by(last + 1, first => {
      if first == last { 0 } else { costs.between(first, last) + cheapest[last - 1][first] }
    })

    cheapest.push(column)
  }
}

// The costs meet the quadrangle inequality, so moving either end of a range to the right never
// moves its earliest best split to the left. That bounds each split by those of two shorter ranges
// (Knuth's method), and a slot takes quadratic time instead of cubic.
fn add_later_slot(
  edit cheapest: [List<Int>],
  costs: Costs,
  slots: ProofOnly<Int>,
) -> List<Staircase> {
  proved require slots >= 2 and cheapest.size == costs.totals.size
  proved require has_least_costs(cheapest, costs, slots - 1)
  claim never panics
  claim has_least_costs(cheapest, costs, slots)
  claim result.size == costs.totals.size and has_best_splits(result, costs, slots)

  var by_last: List<Staircase> = [Staircase([])]

  // For each `first`, the best split of the longest range so far that starts there.
  var splits = List<Int>()

  // For each split, the cost of reaching it from state 0 and delivering the states from it on.
  var tails = List<Int>()

  for last in 1..cheapest.size {
    invariant every end, column in cheapest {
      is_column(column, costs, if end < last { slots } else { slots - 1 }, end)
    }

    // The ranges that end one state earlier have their best splits, which bound the new ones.
    invariant are_best_splits(splits, costs, slots, last - 1)

    // The column still has the costs for one slot fewer, which nothing else needs.
    tails.clear()
    for split, cost in cheapest[last] {
      invariant every at, tail in tails {
        tail == costs.totals[at] + in_slots(costs, slots - 1, at, last)
      }

      tails.push(costs.totals[split] + cost)
    }

    splits.push(last)
    var latest = last
    for first in reverse 0..last {
      invariant splits.size == last and cheapest[last].size == last + 1
      invariant every end, column in cheapest {
        end == last or is_column(column, costs, if end < last { slots } else { slots - 1 }, end)
      }

      invariant every start in first..=last {
        cheapest[last][start] == in_slots(costs, slots, start, last)
      }

      invariant every start, split in splits {
        split == chosen_split(
          costs,
          slots,
          start,
          if start >= min(first, last - 1) { last } else { last - 1 },
        )
      }

      // The splits never fall, so a Staircase can hold them.
      invariant every start in first + 1..last { splits[start - 1] <= splits[start] }
      invariant latest == if first == last { last } else { splits[first] }

      spec chosen = chosen_split(costs, slots, first, last)
      prove first < splits[first] <= chosen <= latest <= last by {
        if first + 1 < last {
          split_follows_last(costs, slots, first, last)
          split_follows_first(costs, slots, first, last)
        }
      }

      spec least = costs.totals[first] + in_slots(costs, slots, first, last)
      prove every split in first + 1..=last {
        cost = tails[split] + cheapest[split - 1][first]
        0 <= cost <= Int.max_value()
          and if split == chosen { cost == least } else { cost >= least + Int(split < chosen) }
      } by {
        no_split_is_cheaper(costs, slots, first, split, last)
        split_fits(costs, slots, first, split, last)
      }

      var best_split = splits[first], best = tails[best_split] + cheapest[best_split - 1][first]
      for split in splits[first] + 1..=latest {
        invariant if split > chosen { best == least and best_split == chosen } else { best > least }

        cost = tails[split] + cheapest[split - 1][first]
        if cost < best { (best, best_split) = (cost, split) }
      }

      cheapest[last][first] = best - costs.totals[first]
      splits[first] = best_split
      latest = best_split
    }

    by_last.push(Staircase(splits))
  }

  by_last
}
