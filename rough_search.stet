// Finds a good way to use the fast slots, adding one at a time. It's the search of
// slot_search.stet, but only for the grids' ranges and for those that end at the final state.
import ./costs { Costs }
import ./grids { Grids }
import ./range_table { RangeTable, find_split, one_by_one, split_ranges }

pub type RoughSearch {
  pub readonly slots: Int = 0,
  pub readonly splits: RoughSplits,

  // The cost of each range with all of the slots so far. This is empty while there are none.
  pub readonly estimates: List<F32> = [],

  // For each state, the cost of delivering it and all the later ones, beyond their first run.
  pub readonly onward: List<F64>,
}
  claim @slots >= 0 and @splits.max_slots() == max(@slots, 1)
  claim @slots == 0 or @estimates.size == @splits.grids.cells()
  claim @onward.size == @splits.grids.last_state + 1

// The split points with 2 slots, and then with each slot more. A copy shares their tables.
pub type RoughSplits { pub readonly grids: Frozen<Grids>, by_slots: List<Frozen<Layer>> }
  claim every layer in @by_slots {
    layer.shifts.size == @grids.cells()
      and are_onward_splits(layer.onward_splits, @grids.last_state)
  }

// `onward_splits` is for the ranges that end at the final state, and says how many steps on each is
// split. Ints here would take a million steps with 20 slots past 1 GB.
data Layer { shifts: List<u8>, onward_splits: List<u32> }

spec fn are_onward_splits(splits: [u32], last: Int) -> Bool {
  splits.size == last and every first, steps in splits { 1 <= steps <= last - first }
}

pub spec fn RoughSearch.suits(self, costs: Costs) -> Bool { @splits.cover(@slots, costs) }

// Starts with no slots, which can deliver only the final state.
pub fn RoughSearch.new(costs: Costs) -> RoughSearch {
  claim never panics
  claim result.slots == 0 and result.suits(costs)

  last = costs.last_state()
  var onward = List.filled(last + 1, F64.infinity())
  onward[last] = 0.0
  RoughSearch { splits: RoughSplits { grids: Frozen.of(Grids(costs)), by_slots: [] }, onward }
}

pub fn RoughSearch.with_another_slot(self, costs: Costs) -> RoughSearch {
  proved require @suits(costs) and @slots < costs.last_state()
  claim never panics
  claim result.slots == @slots + 1 and result.suits(costs)

  grids = @splits.grids.value
  last = costs.last_state()
  slots = @slots + 1
  var onward = List.filled(last + 1, 0.0), splits = copy @splits

  // One slot leaves no choice: every state is recomputed from the first.
  if slots == 1 {
    for first in reverse 0..last {
      onward[first] =
        onward[first + 1] + F64(costs.between(first, first + 1)) * F64(last - first - 1)
    }

    return RoughSearch { slots, splits, estimates: one_by_one(0, grids, costs), onward }
  }

  RangeTable { estimates, shifts } = split_ranges(@estimates, :in_slot(slots), grids, costs)
  var onward_splits = List.filled(last, u32(1))
  for first in 0..last {
    (cost, split) = best_range_from(first, estimates, @onward, grids)
    onward[first] = cost
    onward_splits[first] = u32(split - first)
  }

  splits.by_slots.push(Frozen.of(Layer { shifts, onward_splits }))
  RoughSearch { slots, splits, estimates, onward }
}

// The least total of a range that starts at `first` and all that follows, and that range's end.
pub fn best_range_from(first: Int, estimates: [F32], onward: [F64], grids: Grids) -> (F64, Int) {
  proved require 0 <= first < grids.last_state < onward.size and estimates.size == grids.cells()
  claim never panics
  claim first < result.1 <= min(grids.last_state, first + u32.max_value())

  var best = F64.infinity(), best_end = first + 1
  for grid in grids.finest_first {
    row = grid.row_of(first) else break
    for width in 1..=grid.widest(row) {
      invariant first < best_end <= min(grids.last_state, first + u32.max_value())

      end = grid.marks[row + width]
      if end - first > u32.max_value() { break }
      cost = F64(estimates[grid.cell(row, width)]) + onward[end]
      if cost < best { (best, best_end) = (cost, end) }
    }
  }

  (best, best_end)
}

pub spec fn RoughSplits.max_slots(self) -> Int { @by_slots.size + 1 }

pub spec fn RoughSplits.cover(self, slots: Int, costs: Costs) -> Bool {
  slots <= @max_slots() and slots <= @grids.last_state == costs.last_state()
}

// A range that lies between two marks has no split of its own, so it's treated as with one slot.
pub fn RoughSplits.of_range(self, slots: Int, first: Int, last: Int) -> Int {
  proved require 2 <= slots <= @max_slots() and 0 <= first < last <= @grids.last_state
  claim never panics
  claim first < result <= last and (last - first > slots or result == first + 1)

  if last - first <= slots { return first + 1 }
  layer = @by_slots[slots - 2]
  if last == @grids.last_state { return first + layer.onward_splits[first] }
  find_split(layer.shifts, @grids.value, first, last + 1) else last
}
