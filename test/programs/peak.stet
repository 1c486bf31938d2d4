// Plans one case with its estimate as the limit, and fails if the process's peak memory grows by
// more than that. The runtime's cap can't show this, as it leaves out what the allocator keeps.
import rewind { Planner, Search, SlowStore }
import unix { Process }

type Shape = equal | sawtooth

data Case {
  shape: Shape,
  steps: Size,
  max_slots: Int,
  store: SlowStore?,
  search: Search,

  // The slots of each plan that's asked for. Each plan is dropped before the next.
  requests: List<Int>,
}

// These ask for each of their plans in turn.
fn fixed_case(number: Int) -> Case? {
  (shape, steps, max_slots, save_cost, restore_cost) = try [
    (Shape.sawtooth, 205_000, 8, 30, 0),
    (Shape.sawtooth, 205_000, 20, 30, 0),
    (Shape.sawtooth, 200_000, 10, 20, 10),
    (Shape.equal, 150_000, 24, 1, 0),
    (Shape.equal, 165_000, 24, 0, 0),
  ].get(number)

  Case {
    shape,
    steps,
    max_slots,
    store: SlowStore { save_cost, restore_cost },
    search: if shape is :equal { :exact } else { :quick },
    requests: List.filled_by(max_slots + 1, slots => slots),
  }
}

fn Case.planner(self, step_costs: [Int], limit: Int) -> Planner {
  Planner(step_costs, @max_slots, @store, limit, @search)
}

fn Case.estimate(self, step_costs: [Int]) -> Int {
  _ = @planner(step_costs, 0) catch refusal {
    if refusal is :over_memory_limit(bytes, _, _) { return bytes }
  }

  panic("a limit of 0 is too small")
}

fn peak_bytes() -> Int {
  :ok(_, _, peak) = Process.resource_usage() else panic("the peak memory can't be read")
  peak
}

fn Case.stays_within_estimate(self) -> Bool {
  step_costs = List.filled_by(@steps, step => if @shape is :equal { 1 } else { 1 + step % 100 })
  estimate = @estimate(step_costs)
  before = peak_bytes()
  planner = @planner(step_costs, estimate)
  for slots in @requests {
    if planner.plan(slots).instructions.last() != :deliver(0) { panic("a plan is unfinished") }
  }

  taken = peak_bytes() - before
  Console.print("{taken} bytes taken, {estimate} estimated: {self}")
  taken <= estimate
}

fn main() -> u8 {
  [number] = Env.args().filter_map(arg => arg.to_int()) else {
    Log.line("usage: peak CASE_NUMBER")
    return 2
  }

  case = fixed_case(number) else panic("there's no such case")
  if case.stays_within_estimate() { 0 } else { 1 }
}
