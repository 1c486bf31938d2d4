// Estimates the cost of delivering each of the grids' ranges, and finds where to split it. The
// estimates only guide a search and are never quoted, so they're floats of half an Int's size.
import ./costs { Costs }
import ./grids { Grid, Grids, table_size }

// Where a range's first state is kept while the range is delivered. `slots` counts that one.
pub type Base = in_slot(slots: Int) | in_slow_store(restore_cost: Int)

// `shifts` says how many marks later each range is split than the one that's a mark shorter.
pub data RangeTable { estimates: List<F32>, shifts: List<u8> }

// A shift is kept in a byte.
const longest_shift = 255

// A block's split is first sought at up to this many offsets, which are a stride apart. It's the
// square root of the 256 offsets that a shift can reach, which keeps both the number of strides and
// their length small.
const most_strides = 16

// The estimates if every state of a range is recomputed from the first, after a restore.
pub fn one_by_one(restore_cost: Int, grids: Grids, costs: Costs) -> List<F32> {
  proved require grids.last_state == costs.last_state()
  claim never panics
  claim result.size == grids.cells()

  var estimates = List.filled(grids.cells(), F32(0))
  for grid in grids.finest_first {
    marks = grid.marks
    for row in reverse 0..marks.size - 1 {
      var cost = 0.0
      for state in marks[row]..marks[row + 1] {
        cost += F64(restore_cost) + F64(costs.between(marks[row], state))
      }

      for width in 1..=grid.widest(row) {
        if width > 1 {
          at = row + width - 1
          cost += F64(marks[at + 1] - marks[at]) * F64(costs.between(marks[row], marks[at]))
          cost += F64(estimates[grid.cell(at, 1)])
        }

        estimates[grid.cell(row, width)] = F32(cost)
      }
    }
  }

  estimates
}

// Finds each range's best split, given the estimates for the part from the split on.
pub fn split_ranges(tails: [F32], base: Base, grids: Grids, costs: Costs) -> RangeTable {
  proved require grids.last_state == costs.last_state() and tails.size == grids.cells()
  claim never panics
  claim result.estimates.size == result.shifts.size == grids.cells()

  var estimates = List.filled(grids.cells(), F32(0)), shifts = List.filled(grids.cells(), u8(0))
  for level, grid in grids.finest_first {
    var offsets = List.filled(grid.span + 1, 0)
    for number in reverse 0..grid.marks.size - 1 {
      row = Row { grid, number, base, tails, costs }
      known = if level == 0 {
        0
      } else {
        row.copy_from(grids.finest_first[level - 1], edit estimates)
      }

      row.split_each(known, edit estimates, edit shifts, edit offsets)
    }
  }

  RangeTable { estimates, shifts }
}

// The ranges of a grid that start at one mark, and what it takes to price a split of them. A range
// is named by its width and a split by its offset, and both count marks from that start.
type Row { grid: read Grid, number: Int, base: Base, tails: [F32], costs: read Costs }
  claim @grid.suits(@costs.last_state()) and 0 <= @number < @grid.marks.size
  claim @tails.size == table_size(@costs.last_state())

// An offset of 0 leaves the range whole.
data Split { offset: Int, estimate: F32 }

fn Row.widest(self) -> Int { @grid.widest(@number) }

// The shortest ranges are in the finer grid too, which knows better. Returns how many there are.
fn Row.copy_from(self, finer: Grid, edit estimates: [F32]) -> Int {
  proved require finer.suits(@costs.last_state()) and estimates.size == @tails.size
  claim never panics

  finer_row = finer.row_of(@grid.marks[@number]) else return 0
  for width in 1..=@widest() {
    finer_width = finer.width_to(finer_row, @grid.marks[@number + width]) else return width - 1
    estimates[@grid.cell(@number, width)] = estimates[finer.cell(finer_row, finer_width)]
  }

  @widest()
}

// The first `known` ranges already have their estimates. `offsets` has the next row's splits, and
// is left with this row's.
fn Row.split_each(self, known: Int, edit estimates: [F32], edit shifts: [u8], edit offsets: [Int]) {
  proved require estimates.size == shifts.size == @tails.size and offsets.size > @grid.span
  claim never panics

  first = @grid.marks[@number]
  restore_cost = if @base is :in_slow_store(charge) { F32(charge) } else { F32(0) }

  var earliest = 0, in_next_row = 0
  for width in 1..=@widest() {
    split = @best_split(width, earliest, in_next_row, estimates)
    cell = @grid.cell(@number, width)
    if width > known {
      last = @grid.marks[@number + width] - 1
      saves_every_state = @base is :in_slot(slots) and 0 <= last - first <= slots
      estimates[cell] = if saves_every_state {
        F32(@costs.between(first, last))
      } else {
        split.estimate + restore_cost
      }
    }

    shifts[cell] = u8(split.offset - earliest)
    earliest = split.offset
    in_next_row = replace(edit offsets[width], split.offset)
  }
}

// Chooses which offsets to try, given the splits of the two ranges that are a mark shorter.
inline fn Row.best_split(
  self,
  width: Int,
  earliest: Int,
  in_next_row: Int,
  estimates: [F32],
) -> Split {
  proved require 0 <= earliest < width <= @widest() and estimates.size == @tails.size
  claim never panics
  claim earliest <= result.offset < width and result.offset - earliest <= longest_shift

  latest = earliest + min(width - 1 - earliest, longest_shift)
  (low, high, stride) = match @base {
    // These are the bounds of slot_search.stet. Only a range of one mark is left whole.
    :in_slot(_) => {
      least = min(max(earliest, 1), latest)
      (least, max(least, min(in_next_row, latest - 1) + 1), 1)
    }
    // A block has no such upper bound, since one more state can make another restore worthwhile.
    // The strides end at the latest offset, which may be the only one that's past a dear step.
    :in_slow_store(_) => {
      length = 1 + (latest - earliest) / most_strides
      (earliest + (latest - earliest) % length, latest, length)
    }
  }

  split = @cheapest_split(width, low, high, stride, estimates)
  if stride == 1 { return split }

  // Strides only show where to stop looking. The offset just after a dear step can be far better
  // than its neighbors, and if it's passed over, no longer range can go back to it.
  @cheapest_split(width, earliest, split.offset, 1, estimates)
}

// The earliest of the cheapest splits at these offsets.
inline fn Row.cheapest_split(
  self,
  width: Int,
  low: Int,
  high: Int,
  stride: Int,
  estimates: [F32],
) -> Split {
  proved require 0 <= low <= high < width <= @widest() and estimates.size == @tails.size
  proved require 1 <= stride <= width
  claim never panics
  claim low <= result.offset <= high

  first = @grid.marks[@number]
  var best = Split { offset: low, estimate: F32.infinity() }
  for offset in low..=high by stride {
    head = if offset == 0 { F32(0) } else { estimates[@grid.cell(@number, offset)] }
    advance = F32(@costs.between(first, @grid.marks[@number + offset]))
    estimate = head + advance + @tails[@grid.cell(@number + offset, width - offset)]
    if estimate < best.estimate { best = Split { offset, estimate } }
  }

  best
}

// Where `first..end` is split in the finest grid that has it. Returns none if it's left whole.
pub fn find_split(shifts: [u8], grids: Grids, first: Int, end: Int) -> Int? {
  proved require shifts.size == grids.cells()
  claim never panics
  claim if result is some(split) { first < split < end }

  for grid in grids.finest_first {
    row = try grid.row_of(first)
    width = grid.width_to(row, end) else continue
    offset = shifts[grid.cell(row, 1)..=grid.cell(row, width)].sum(shift => Int(shift))
    split = try grid.marks.get(row + offset)
    return if first < split < end { split } else { none }
  }

  none
}
