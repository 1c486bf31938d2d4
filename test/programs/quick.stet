// Runs the quick search on long computations, under the memory limit and the time that it promises.
import rewind { Planner, default_memory_limit }
import tasks
import /test/helpers/refusals { refusal_of, told_estimate }
import /test/helpers/shapes { sawtooth, spikes }

fn plan_within(time: Duration, step_costs: [Int]) -> Int {
  start = Clock.monotonic()
  cost = tasks.isolated(limits: tasks.Limits { memory: 1_000_000_000 }, () => {
    Planner(step_costs, 20, none, 1_200_000_000, :quick).plan(20).cost
  })

  taken = Clock.monotonic() - start
  Console.print("{step_costs.size} steps cost {cost}, and took {taken}")
  if taken > time { panic("that should take at most {time}") }
  cost
}

fn plan_spikes() {
  step_costs = spikes(100_000)
  if plan_within(10s, step_costs) > 3_000_000 { panic("the plan for spikes is too dear") }
  refusal = refusal_of(step_costs, 20, none, default_memory_limit, :exact)
  if refusal is not :over_memory_limit(_, _, _) or not "{refusal}".contains("quick search") {
    panic("the refusal only says: {refusal}")
  }
}

// The larger planner has only its own estimate as its limit.
fn compare_values_of_max_slots() {
  step_costs = sawtooth(100_000)
  larger = Planner(step_costs, 20, none, told_estimate(step_costs, 20, search: :quick), :quick)
  smaller = Planner(step_costs, 5, search: :quick)
  for slots in 1..=5 {
    if larger.cost(slots) != smaller.cost(slots) or larger.floor(slots) != smaller.floor(slots) {
      panic("the answers for {slots} slots depend on max_slots")
    }
  }
}

fn main() {
  plan_spikes()
  compare_values_of_max_slots()
  if plan_within(10s, List.filled(99_999, 50) + [51]) != 26_711_301 {
    panic("nearly equal steps should cost what the averaged plan does")
  }

  _ = plan_within(1m, sawtooth(1_000_000))
}
