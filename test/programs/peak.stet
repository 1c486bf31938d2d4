// Plans one case with its estimate as the limit, and fails if the process's peak memory grows by
// more than that. The runtime's cap can't show this, as it leaves out what the allocator keeps.
import random
import rewind { Planner, Search, SlowStore }
import /test/helpers/process { peak_bytes }
import /test/helpers/refusals { told_estimate, told_pieces_estimate }
import /test/helpers/shapes { sawtooth }

type Shape = equal(cost: Int) | sawtooth

data Request { slots: Int, longest_advance: Int = Int.max_value() }

data Case {
  shape: Shape,
  steps: Size,
  max_slots: Int,
  store: SlowStore?,
  search: Search,

  // Each round asks for all of these plans, and drops each before the next.
  requests: List<Request>,
  rounds: Int = 1,

  // How far the limit is above the planner's estimate. Any plan that needs more is refused.
  bytes_for_pieces: Int = 0,
}

// Cases like each of these have gone over an earlier estimate in a development build.
fn fixed_cases() -> List<Case> {
  [
    // With a cheap store, the search itself frees many long lists, which the allocator may keep.
    quick_sawtooth(205_000, max_slots: 8, store: SlowStore { save_cost: 30, restore_cost: 0 }),
    quick_sawtooth(205_000, max_slots: 20, store: SlowStore { save_cost: 30, restore_cost: 0 }),
    quick_sawtooth(200_000, max_slots: 10, store: SlowStore { save_cost: 20, restore_cost: 10 }),

    // These two searches are small, but their stores take nearly every state. So each plan has a
    // long route, and the allocator keeps dropped plans while the next route is found.
    many_plans(150_000, step_cost: 1, max_slots: 24, store: SlowStore {
      save_cost: 1,
      restore_cost: 0,
    }),
    many_plans(165_000, step_cost: 1, max_slots: 24, store: SlowStore {
      save_cost: 0,
      restore_cost: 0,
    }),

    // This one's dropped plans would pass even the whole estimate, but for `room_for_plan`.
    many_plans(124_615, step_cost: 50, max_slots: 11, store: SlowStore {
      save_cost: 1,
      restore_cost: 39,
    }),
  ]
}

fn quick_sawtooth(steps: Size, max_slots: Size, store: SlowStore) -> Case {
  Case { shape: :sawtooth, steps, max_slots, store, search: :quick, requests: each_plan(max_slots) }
}

fn many_plans(steps: Size, step_cost: Int, max_slots: Size, store: SlowStore) -> Case {
  requests = each_plan(max_slots)
  Case { shape: :equal(step_cost), steps, max_slots, store, search: :exact, requests, rounds: 8 }
}

fn each_plan(max_slots: Size) -> List<Request> {
  List.filled_by(max_slots + 1, slots => Request { slots })
}

// The allocator keeps the most when plans of 8 to 32 MB alternate with lists of other sizes. Those
// are a cheap store's long routes, or plans that are cut to other lengths.
fn drawn_case(seed: u64) -> Case {
  var rng = random.new(seed)
  is_cut = rng.below(3) == 0
  shape: Shape = if rng.below(3) == 0 { :sawtooth } else { :equal(1) }
  max_slots = 1 + rng.below(if is_cut { 3 } else { 8 })
  store = SlowStore {
    save_cost: rng.below(1 << rng.below(6)),
    restore_cost: rng.below(1 << rng.below(6)),
  }

  requests = List.filled_by(2 + rng.below(9), _ => Request {
    slots: 1 + rng.below(max_slots),
    longest_advance: if is_cut { 1 + rng.below(1 << rng.below(8)) } else { Int.max_value() },
  })

  Case {
    shape,
    steps: if is_cut {
      1001 + rng.below(1000 << rng.below(7))
    } else {
      50_000 + rng.below(200_000)
    },
    max_slots,
    store: if is_cut { none } else { store },
    search: :quick,
    requests,
    rounds: 8,
    bytes_for_pieces: if is_cut { 60_000_000 } else { 0 },
  }
}

fn Case.planner(self, step_costs: [Int], limit: Int) -> Planner {
  Planner(step_costs, @max_slots, @store, limit, @search)
}

// The largest estimate of a plan that was given, as a planner with no room for pieces tells it.
fn Case.estimate_with_pieces(self, step_costs: [Int], estimate: Int) -> Int {
  if @bytes_for_pieces == 0 { return estimate }

  planner = @planner(step_costs, estimate)
  var largest = estimate
  for request in @requests {
    bytes = told_pieces_estimate(planner, request.slots, request.longest_advance) else continue
    if bytes <= estimate + @bytes_for_pieces { largest = max(largest, bytes) }
  }

  largest
}

fn Case.stays_within_estimate(self) -> Bool {
  step_costs = if @shape is :equal(cost) { List.filled(@steps, cost) } else { sawtooth(@steps) }
  estimate = told_estimate(step_costs, @max_slots, @store, @search)
  before = peak_bytes()
  planner = @planner(step_costs, estimate + @bytes_for_pieces)
  for _ in 0..@rounds {
    for request in @requests {
      plan = planner.plan(
        request.slots, request.longest_advance,
      ) catch :pieces_over_memory_limit(_, _) {
        continue
      }

      if plan.instructions.last() != :deliver(0) { panic("a plan is unfinished") }
    }
  }

  taken = peak_bytes() - before
  allowed = @estimate_with_pieces(step_costs, estimate)
  Console.print("{taken} bytes taken, {allowed} estimated")
  if taken > allowed { Console.print("{self}") }
  taken <= allowed
}

fn main() -> u8 {
  [number] = Env.args().filter_map(arg => arg.to_int()) else {
    Log.line("usage: peak CASE_NUMBER")
    return 2
  }

  case = fixed_cases().get(number) else drawn_case(u64(number))
  if case.stays_within_estimate() { 0 } else { 1 }
}
