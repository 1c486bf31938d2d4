// Plans under a cap on memory that the runtime enforces, as a caller who is short of it might.
import rewind { Planner, Problem, SlowStore }
import tasks

// Returns none if the planner refuses. Going over the cap fails the script.
fn cost_within(bytes: Int, step_costs: [Int], slots: Int, store: SlowStore?) -> Int? {
  Console.print("{step_costs.size} steps and {slots} slots, in {bytes} bytes")
  tasks.isolated(limits: tasks.Limits { memory: bytes }, () => {
    Planner(step_costs, slots, store).plan(slots).cost
  }) catch Problem(_) {
    return none
  }
}

fn main() {
  cheap_store = SlowStore { save_cost: 300, restore_cost: 200 }
  cost = cost_within(200_000_000, List.filled(100_000, 1000), 1000, cheap_store)
  if cost != 149_500_000 { panic("that should cost 149,500,000") }

  sawtooth = List.filled_by(100_000, step => 1 + step % 100)
  if cost_within(10_000, sawtooth, 20, none) is not none { panic("that should be refused") }
}
