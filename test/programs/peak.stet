// Plans one case with its estimate as the limit, and fails if the process's peak memory grows by
// more than that. The runtime's cap can't show this, as it leaves out what the allocator keeps.
import random
import rewind { Planner, Search, SlowStore }
import /test/helpers/process { peak_bytes }
import /test/helpers/refusals { told_estimate, told_pieces_estimate }
import /test/helpers/shapes { sawtooth }

type Shape = equal(cost: Int) | sawtooth

data Request { slots: Int, longest_advance: Int = Int.max_value() }

data Case {
  shape: Shape,
  steps: Size,
  max_slots: Int,
  store: SlowStore?,
  search: Search,

  // Each round asks for all of these plans, and drops each before the next.
  requests: List<Request>,
  rounds: Int = 1,

  // How far the limit is above the planner's estimate. Any plan that needs more is refused.
  bytes_for_pieces: Int = 0,
}

// These ask for each of their plans in turn.
fn fixed_case(number: Int) -> Case? {
  (shape, steps, max_slots, save_cost, restore_cost) = try [
    (Shape.sawtooth, 205_000, 8, 30, 0),
    (Shape.sawtooth, 205_000, 20, 30, 0),
    (Shape.sawtooth, 200_000, 10, 20, 10),
    (Shape.equal(1), 150_000, 24, 1, 0),
    (Shape.equal(1), 165_000, 24, 0, 0),
    (Shape.equal(50), 124_615, 11, 1, 39),
  ].get(number)

  Case {
    shape,
    steps,
    max_slots,
    store: SlowStore { save_cost, restore_cost },
    search: if shape is :equal(_) { :exact } else { :quick },
    requests: List.filled_by(max_slots + 1, slots => Request { slots }),
    rounds: if shape is :equal(_) { 8 } else { 1 },
  }
}

// The allocator keeps the most when plans of 8 to 32 MB alternate with lists of other sizes. Those
// are a cheap store's long routes, or plans that are cut to other lengths.
fn drawn_case(seed: u64) -> Case {
  var rng = random.new(seed)
  is_cut = rng.below(3) == 0
  shape: Shape = if rng.below(3) == 0 { :sawtooth } else { :equal(1) }
  max_slots = 1 + rng.below(if is_cut { 3 } else { 8 })
  store = SlowStore {
    save_cost: rng.below(1 << rng.below(6)),
    restore_cost: rng.below(1 << rng.below(6)),
  }

  requests = List.filled_by(2 + rng.below(9), _ => Request {
    slots: 1 + rng.below(max_slots),
    longest_advance: if is_cut { 1 + rng.below(1 << rng.below(8)) } else { Int.max_value() },
  })

  Case {
    shape,
    steps: if is_cut {
      1001 + rng.below(1000 << rng.below(7))
    } else {
      50_000 + rng.below(200_000)
    },
    max_slots,
    store: if is_cut { none } else { store },
    search: :quick,
    requests,
    rounds: 8,
    bytes_for_pieces: if is_cut { 60_000_000 } else { 0 },
  }
}

fn Case.planner(self, step_costs: [Int], limit: Int) -> Planner {
  Planner(step_costs, @max_slots, @store, limit, @search)
}

// The largest estimate of a plan that was given, as a planner with no room for pieces tells it.
fn Case.estimate_with_pieces(self, step_costs: [Int], estimate: Int) -> Int {
  if @bytes_for_pieces == 0 { return estimate }

  planner = @planner(step_costs, estimate)
  var largest = estimate
  for request in @requests {
    bytes = told_pieces_estimate(planner, request.slots, request.longest_advance) else continue
    if bytes <= estimate + @bytes_for_pieces { largest = max(largest, bytes) }
  }

  largest
}

fn Case.stays_within_estimate(self) -> Bool {
  step_costs = if @shape is :equal(cost) { List.filled(@steps, cost) } else { sawtooth(@steps) }
  estimate = told_estimate(step_costs, @max_slots, @store, @search)
  before = peak_bytes()
  planner = @planner(step_costs, estimate + @bytes_for_pieces)
  for _ in 0..@rounds {
    for request in @requests {
      plan = planner.plan(
        request.slots, request.longest_advance,
      ) catch :pieces_over_memory_limit(_, _) {
        continue
      }

      if plan.instructions.last() != :deliver(0) { panic("a plan is unfinished") }
    }
  }

  taken = peak_bytes() - before
  allowed = @estimate_with_pieces(step_costs, estimate)
  Console.print("{taken} bytes taken, {allowed} estimated")
  if taken > allowed { Console.print("{self}") }
  taken <= allowed
}

fn main() -> u8 {
  [number] = Env.args().filter_map(arg => arg.to_int()) else {
    Log.line("usage: peak CASE_NUMBER")
    return 2
  }

  case = fixed_case(number) else drawn_case(u64(number))
  if case.stays_within_estimate() { 0 } else { 1 }
}
