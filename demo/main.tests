import system { FakeLog, FakeStdout }

test "every plan gives the derivative that keeping all the months would" {
  var population = first_population, slopes = List<F64>()
  for month in 0..ticks_by_month.size {
    (next, slope) = run_month(month, population)
    population = next
    slopes.push(slope)
  }

  var expected = 1.0
  for slope in reverse slopes { expected *= slope }

  store: SlowStore? = each(none, SlowStore { save_cost: 30, restore_cost: 10 })
  planner = Planner(ticks_by_month, 12, store)
  for count in planner.fewest_slots..=12 {
    expect derivative(planner.plan(count).instructions) == expected
  }
}

test "the demo runs" {
  var stdout = FakeStdout.new()
  code = with Console = edit stdout, Log = FakeLog.new() { main() }
  expect code == 0
  expect stdout.out.utf8_lossy().contains("with 2 slots and a disk")
}
