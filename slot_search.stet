// Finds the cheapest way to deliver each range of states with only fast slots, adding one slot at a
// time.
//
// To deliver `first..=last`, a plan saves `first` and advances to some split point. It delivers
// `split..=last` with one slot fewer, restores `first`, and delivers `first..split` with them all.
import ./costs { Costs }
import ./staircase { Staircase }

pub type SlotSearch {
  slots: Int = 0,
  pub readonly splits: Splits = Splits { by_slots: [] },

  // `cheapest[last][first]` is the cost with all of the slots so far, when `first` is the current
  // state. Each new slot overwrites it, so only one such table is ever in memory.
  cheapest: List<List<Int>> = [[0]],
}

// The best split points with 2 slots, and then with each slot more.
pub type Splits { by_slots: List<List<Staircase>> }

pub fn Splits.of_range(self, slots: Int, first: Int, last: Int) -> Int {
  @by_slots[slots - 2][last].item(first)
}

// Starts with no slots, which is enough only for a computation with no steps.
pub fn SlotSearch.new() -> SlotSearch { SlotSearch {} }

pub fn SlotSearch.cost(self, first: Int, last: Int) -> Int { @cheapest[last][first] }

pub fn SlotSearch.add_slot(edit self, costs: Costs) {
  if @slots == 0 {
    add_first_slot(edit @cheapest, costs)
  } else {
    @splits.by_slots.push(add_later_slot(edit @cheapest, costs))
  }

  @slots += 1
}

// One slot leaves no choice: every state is recomputed from the first.
fn add_first_slot(edit cheapest: List<List<Int>>, costs: Costs) {
  for last in 1..=costs.last_state() {
    column = List.filled_by(last + 1, first => {
      if first == last { 0 } else { costs.between(first, last) + cheapest[last - 1][first] }
    })

    cheapest.push(column)
  }
}

// The costs meet the quadrangle inequality, so moving either end of a range to the right never
// moves its earliest best split to the left. That bounds each split by those of two shorter ranges
// (Knuth's method), and a slot takes quadratic time instead of cubic.
fn add_later_slot(edit cheapest: [List<Int>], costs: Costs) -> List<Staircase> {
  var by_last: List<Staircase> = [Staircase([])]

  // For each `first`, the best split of the longest range so far that starts there.
  var splits = List<Int>()

  // For each split, the cost of reaching it from state 0 and delivering the states from it on.
  var tails = List<Int>()

  for last in 1..cheapest.size {
    // The column still has the costs for one slot fewer, which nothing else needs.
    tails.clear()
    for split, cost in cheapest[last] { tails.push(costs.totals[split] + cost) }

    splits.push(last)
    var latest = last
    for first in reverse 0..last {
      var best_split = splits[first], best = tails[best_split] + cheapest[best_split - 1][first]
      for split in splits[first] + 1..=latest {
        cost = tails[split] + cheapest[split - 1][first]
        if cost < best { (best, best_split) = (cost, split) }
      }

      cheapest[last][first] = best - costs.totals[first]
      splits[first] = best_split
      latest = best_split
    }

    by_last.push(Staircase(splits))
  }

  by_last
}
