import ./samples { step_costs_for }
import ./test/helpers/shapes { spikes }

test "each range has a cell of its own, and can be found by its ends" (size: u8, seed: u64) {
  grids = Grids(Costs(step_costs_for(size, seed)))
  var is_used = List.filled(grids.cells(), false)
  for grid in grids.finest_first {
    for row, first in grid.marks {
      expect grid.row_of(first) == row
      for width in 1..=grid.widest(row) {
        expect grid.width_to(row, grid.marks[row + width]) == width
        expect not replace(edit is_used[grid.cell(row, width)], true)
      }
    }
  }
}

test "the grids get coarser and wider, until one has every range" {
  grids = Grids(Costs(step_costs_for(4095, u64(each(0..8)))))
  expect grids.finest_first.map(grid => (grid.marks.size, grid.span))
    == [(4096, 8), (1024, 16), (256, 32), (90, 91)]
}

test "the ends, and the state after each dear step, stay marked" {
  for grid in Grids(Costs(spikes(10_000))).finest_first {
    expect grid.marks.first() == 0 and grid.marks.last() == 10_000
    for state in 251..10_000 by 500 { expect grid.row_of(state) is not none }
  }
}
