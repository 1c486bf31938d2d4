// Chooses the ranges of states that a quick search looks at. The longer a range is, the less it
// matters just where it's split. So the first grid marks every state and has only short ranges, and
// each later one has a quarter of the marks, and ranges that pass twice as many of them.
import ./costs { Costs }
import ./order { is_rising }

// The first grid has 8 ranges for each state, the next 4, and so on. The last has 2.
const cells_per_state = 18

// A round of thinning keeps three quarters of the marks, so it takes five to get down to a quarter.
const thinning_rounds = 5

// Has the range `marks[row]..marks[row + width]`, for each width up to `span`. A table has a cell
// for each range of each grid, and this grid's start at `first_cell`.
pub data Grid { marks: List<Int>, span: Int, first_cell: Int }

pub type Grids { pub readonly last_state: Int, pub readonly finest_first: List<Grid> }
  // No list is longer than 1 << 56, and so the size of a table fits in an Int.
  claim 0 <= @last_state <= 1 << 56 and every grid in @finest_first { grid.suits(@last_state) }

pub spec fn Grid.suits(self, last_state: Int) -> Bool {
  are_marks(@marks, last_state)
    and @span >= 0
    and @first_cell >= 0
    and @first_cell + @marks.size * @span <= table_size(last_state)
}

spec fn are_marks(marks: [Int], last_state: Int) -> Bool {
  not marks.is_empty() and is_rising(marks) and every mark in marks { 0 <= mark <= last_state }
}

pub spec fn table_size(last_state: Int) -> Int { cells_per_state * (last_state + 1) }

pub fn Grids.new(costs: Costs) -> Grids {
  claim never panics
  claim result.last_state == costs.last_state()

  states = costs.totals.size
  coarsest_marks = (2 * states).isqrt()
  var grids = List<Grid>(), marks = List.filled_by(states, state => state)
  var cells = 8 * states, first_cell = 0
  while cells > 0 {
    invariant are_marks(marks, costs.last_state())
    invariant every grid in grids { grid.suits(costs.last_state()) }
    invariant first_cell >= 0 and cells >= 0 and first_cell + 2 * cells <= 16 * states
    decreases cells

    coarser = thinned(marks, max(marks.size / 4, coarsest_marks), costs)
    grids.push(Grid { span: cells / marks.size, marks, first_cell })
    first_cell += cells
    cells /= 2
    marks = coarser
    if marks.size <= coarsest_marks { break }
  }

  // This one has every range, and enough marks for the lopsided splits that two slots need.
  grids.push(Grid { span: 2 * states / marks.size, marks, first_cell })
  Grids { last_state: costs.last_state(), finest_first: grids }
}

// Drops the marks at which a save would be worth least. A mark's worth depends on its neighbors, so
// each round drops only a quarter of the marks, and no two that are next to each other.
fn thinned(take marks: List<Int>, size: Int, costs: Costs) -> List<Int> {
  proved require are_marks(marks, costs.last_state()) and size >= 0
  claim never panics
  claim are_marks(result, costs.last_state())

  for _ in 0..thinning_rounds {
    invariant are_marks(marks, costs.last_state())

    var to_drop = min(marks.size.ceil_div(4), marks.size - size)
    if to_drop <= 0 { break }
    var by_worth = List<(Int, Int)>()
    by_worth.reserve(marks.size)
    for at in 1..marks.size - 1 {
      invariant every entry in by_worth { 1 <= entry.1 < marks.size - 1 }

      by_worth.push((save_worth(marks[at - 1], marks[at], marks[at + 1], costs), at))
    }

    by_worth.sort_by_int(((worth, _)) => worth)
    var is_kept = List.filled(marks.size, true)
    for (_, at) in by_worth {
      invariant is_kept.size == marks.size and is_kept[0]

      if to_drop > 0 and is_kept[at - 1] and is_kept[at + 1] {
        is_kept[at] = false
        to_drop -= 1
      }
    }

    var kept = List<Int>()
    for at, mark in marks {
      invariant if at == 0 { kept.is_empty() } else { are_marks(kept, marks[at - 1]) }

      if is_kept[at] { kept.push(mark) }
    }

    marks = kept
  }

  marks
}

// What it saves to reach the states `mark..next` from `mark`, and not from `previous`.
fn save_worth(previous: Int, mark: Int, next: Int, costs: Costs) -> Int {
  proved require 0 <= previous <= mark <= next <= costs.last_state()
  claim never panics

  prove costs.distance(previous, mark) * (next - mark) <= costs.dearest_runs(next - mark)
  costs.between(previous, mark) * (next - mark)
}

// The size of a table.
pub fn Grids.cells(self) -> Int { cells_per_state * (@last_state + 1) }

pub fn Grid.widest(self, row: Int) -> Int { min(@span, @marks.size - 1 - row) }

pub inline fn Grid.cell(self, row: Int, width: Int) -> Int {
  proved require 0 <= row < @marks.size and 1 <= width <= @span
  proved require 0 <= @first_cell <= Int.max_value() - @marks.size * @span
  claim never panics
  claim @first_cell <= result < @first_cell + @marks.size * @span

  @first_cell + row * @span + width - 1
}

pub fn Grid.row_of(self, state: Int) -> Int? {
  claim if result is some(found) { @marks.get(found) == state }

  row = @marks.partition_point(mark => mark < state)
  if @marks.get(row) == state { row } else { none }
}

// The width of the range from this row to `end`, if the grid has it.
pub fn Grid.width_to(self, row: Int, end: Int) -> Int? {
  proved require 0 <= row < @marks.size and @span >= 0
  claim never panics
  claim if result is some(width) { 1 <= width <= @widest(row) }

  ends = @marks[row + 1..row + 1 + @widest(row)]
  at = ends.partition_point(mark => mark < end)
  if ends.get(at) == end { at + 1 } else { none }
}
