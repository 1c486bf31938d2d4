// Runs the quick search on long computations, under the memory limit and the time that it promises.
import rewind { Planner, Search, default_memory_limit }
import tasks

fn sawtooth(steps: Size) -> List<Int> { List.filled_by(steps, step => 1 + step % 100) }

fn plan_within(time: Duration, step_costs: [Int]) -> Int {
  start = Clock.monotonic()
  cost = tasks.isolated(limits: tasks.Limits { memory: 1_000_000_000 }, () => {
    Planner(step_costs, 20, none, 1_200_000_000, :quick).plan(20).cost
  })

  taken = Clock.monotonic() - start
  Console.print("{step_costs.size} steps cost {cost}, and took {taken}")
  if taken > time { panic("that should take at most {time}") }
  cost
}

// The estimate and the message with which 20 slots are refused.
fn refusal_of(step_costs: [Int], limit: Int, search: Search) -> (Int, Text) {
  _ = Planner(step_costs, 20, none, limit, search) catch refusal {
    if refusal is :over_memory_limit(estimate, _, _) { return (estimate, "{refusal}") }
  }

  panic("{step_costs.size} steps weren't refused for memory")
}

fn plan_spikes() {
  spikes = List.filled_by(100_000, step => if step % 500 == 250 { 5000 } else { 1 })
  if plan_within(10s, spikes) > 3_000_000 { panic("the plan for spikes is too dear") }
  (_, message) = refusal_of(spikes, default_memory_limit, :exact)
  if not message.contains("quick search") { panic("the refusal only says: {message}") }
}

fn retry_with_estimate() {
  step_costs = sawtooth(100_000)
  (estimate, _) = refusal_of(step_costs, 1000, :quick)
  larger = Planner(step_costs, 20, none, estimate, :quick)
  smaller = Planner(step_costs, 5, search: :quick)
  for slots in 1..=5 {
    if larger.cost(slots) != smaller.cost(slots) or larger.floor(slots) != smaller.floor(slots) {
      panic("the answers for {slots} slots depend on max_slots")
    }
  }
}

fn main() {
  plan_spikes()
  retry_with_estimate()
  if plan_within(10s, List.filled(99_999, 50) + [51]) != 26_711_301 {
    panic("nearly equal steps should cost what the averaged plan does")
  }

  _ = plan_within(1m, sawtooth(1_000_000))
}
