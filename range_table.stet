// Estimates the cost of delivering each of the grids' ranges, and finds where to split it. The
// estimates only guide a search and are never quoted, so they're floats of half an Int's size.
import ./costs { Costs }
import ./grids { Grid, Grids, table_size }

// Where a range's first state is kept while the range is delivered. `slots` counts that one.
pub type Base = in_slot(slots: Int) | in_slow_store(restore_cost: Int)

// `shifts` says how many marks later each range is split than the one that's a mark shorter.
pub data RangeTable { estimates: List<F32>, shifts: List<u8> }

// The estimates if every state of a range is recomputed from the first, after a restore.
pub fn one_by_one(restore_cost: Int, grids: Grids, costs: Costs) -> List<F32> {
  proved require grids.last_state == costs.last_state()
  claim never panics
  claim result.size == grids.cells()

  var estimates = List.filled(grids.cells(), F32(0))
  for grid in grids.finest_first {
    marks = grid.marks
    for row in reverse 0..marks.size - 1 {
      var cost = 0.0
      for state in marks[row]..marks[row + 1] {
        cost += F64(restore_cost) + F64(costs.between(marks[row], state))
      }

      for width in 1..=grid.widest(row) {
        if width > 1 {
          at = row + width - 1
          cost += F64(marks[at + 1] - marks[at]) * F64(costs.between(marks[row], marks[at]))
          cost += F64(estimates[grid.cell(at, 1)])
        }

        estimates[grid.cell(row, width)] = F32(cost)
      }
    }
  }

  estimates
}

// Finds each range's best split, given the estimates for the part from the split on.
pub fn split_ranges(tails: [F32], base: Base, grids: Grids, costs: Costs) -> RangeTable {
  proved require grids.last_state == costs.last_state() and tails.size == grids.cells()
  claim never panics
  claim result.estimates.size == result.shifts.size == grids.cells()

  var estimates = List.filled(grids.cells(), F32(0)), shifts = List.filled(grids.cells(), u8(0))
  for level, grid in grids.finest_first {
    var offsets = List.filled(grid.span + 1, 0)
    for row in reverse 0..grid.marks.size - 1 {
      known = if level == 0 {
        0
      } else {
        copy_row(
          edit estimates,
          grids.finest_first[level - 1],
          grid,
          row,
          proof_only(grids.last_state),
        )
      }

      split_row(edit estimates, edit shifts, edit offsets, tails, base, grid, row, known, costs)
    }
  }

  RangeTable { estimates, shifts }
}

// A row's shortest ranges are in the finer grid too, which knows better. Returns how many there
// are.
fn copy_row(
  edit estimates: [F32],
  finer: Grid,
  grid: Grid,
  row: Int,
  last_state: ProofOnly<Int>,
) -> Int {
  proved require finer.suits(last_state) and grid.suits(last_state)
  proved require estimates.size == table_size(last_state) and 0 <= row < grid.marks.size
  claim never panics

  finer_row = finer.row_of(grid.marks[row]) else return 0
  for width in 1..=grid.widest(row) {
    finer_width = finer.width_to(finer_row, grid.marks[row + width]) else return width - 1
    estimates[grid.cell(row, width)] = estimates[finer.cell(finer_row, finer_width)]
  }

  grid.widest(row)
}

// `offsets` has the next row's splits, counted in marks from its start, and is left with this
// row's.
fn split_row(
  edit estimates: [F32],
  edit shifts: [u8],
  edit offsets: [Int],
  tails: [F32],
  base: Base,
  grid: Grid,
  row: Int,
  known: Int,
  costs: Costs,
) {
  proved require grid.suits(costs.last_state()) and 0 <= row < grid.marks.size
  proved require estimates.size == shifts.size == tails.size == table_size(costs.last_state())
  proved require offsets.size > grid.span
  claim never panics

  first = grid.marks[row]
  restore_cost = if base is :in_slow_store(charge) { F32(charge) } else { F32(0) }
  var earliest = 0, in_next_row = 0
  for width in 1..=grid.widest(row) {
    (low, high, stride) = base.offsets_to_try(width, earliest, in_next_row)

    // Strides only show where to stop looking. The offset just after a dear step can be far better
    // than its neighbors, and if it's passed over, no longer range can go back to it.
    var (best, best_offset) =
      cheapest_split(low, high, stride, estimates, tails, grid, row, width, costs)
    if stride > 1 {
      (best, best_offset) =
        cheapest_split(earliest, best_offset, 1, estimates, tails, grid, row, width, costs)
    }

    cell = grid.cell(row, width)
    if width > known {
      last = grid.marks[row + width] - 1
      saves_every_state = base is :in_slot(slots) and 0 <= last - first <= slots
      estimates[cell] = if saves_every_state {
        F32(costs.between(first, last))
      } else {
        best + restore_cost
      }
    }

    shifts[cell] = u8(best_offset - earliest)
    earliest = best_offset
    in_next_row = replace(edit offsets[width], best_offset)
  }
}

// The least estimate for a range that's split at one of these offsets, and that offset.
inline fn cheapest_split(
  low: Int,
  high: Int,
  stride: Int,
  estimates: [F32],
  tails: [F32],
  grid: Grid,
  row: Int,
  width: Int,
  costs: Costs,
) -> (F32, Int) {
  proved require grid.suits(costs.last_state()) and 0 <= row < grid.marks.size
  proved require estimates.size == tails.size == table_size(costs.last_state())
  proved require 0 <= low <= high < width <= grid.widest(row) and 1 <= stride <= 16
  claim never panics
  claim low <= result.1 <= high

  first = grid.marks[row]
  var best = F32.infinity(), best_offset = low
  for offset in low..=high by stride {
    head = if offset == 0 { F32(0) } else { estimates[grid.cell(row, offset)] }
    advance = F32(costs.between(first, grid.marks[row + offset]))
    cost = head + advance + tails[grid.cell(row + offset, width - offset)]
    if cost < best { (best, best_offset) = (cost, offset) }
  }

  (best, best_offset)
}

// The lowest and highest offsets, and the stride between them, given the splits of the two ranges
// that are a mark shorter.
fn Base.offsets_to_try(self, width: Int, earliest: Int, in_next_row: Int) -> (Int, Int, Int) {
  proved require 0 <= earliest < width <= 1 << 56
  claim never panics
  claim earliest <= result.0 <= result.1 < min(width, earliest + 256) and 1 <= result.2 <= 16

  latest = min(width - 1, earliest + Int(u8.max_value()))
  match self {
    // These are the bounds of slot_search.stet. Only a range of one mark is left whole.
    :in_slot(_) => {
      low = min(max(earliest, 1), latest)
      (low, max(low, min(in_next_row, latest - 1) + 1), 1)
    }
    // A block has no such upper bound, since one more state can make another restore worthwhile.
    // The strides end at the latest offset, which may be the only one that's past a dear step.
    :in_slow_store(_) => {
      stride = 1 + (latest - earliest) / 16
      (earliest + (latest - earliest) % stride, latest, stride)
    }
  }
}

// Where `first..end` is split in the finest grid that has it. Returns none if it's left whole.
pub fn find_split(shifts: [u8], grids: Grids, first: Int, end: Int) -> Int? {
  proved require shifts.size == grids.cells()
  claim never panics
  claim if result is some(split) { first < split < end }

  for grid in grids.finest_first {
    row = try grid.row_of(first)
    width = grid.width_to(row, end) else continue
    offset = shifts[grid.cell(row, 1)..=grid.cell(row, width)].sum(shift => Int(shift))
    split = try grid.marks.get(row + offset)
    return if first < split < end { split } else { none }
  }

  none
}
