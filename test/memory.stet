// Plans under a cap on memory that the runtime enforces, as a caller who is short of it might.
import rewind { Planner, SlowStore }
import tasks

fn cost_within(bytes: Int, step_costs: [Int], slots: Int, store: SlowStore?) -> Int {
  Console.print("{step_costs.size} steps and {slots} slots, in {bytes} bytes")
  tasks.isolated(limits: tasks.Limits { memory: bytes }, () => {
    Planner(step_costs, slots, store).plan(slots).cost
  })
}

fn main() {
  cheap_store = SlowStore { save_cost: 300, restore_cost: 200 }
  cost = cost_within(200_000_000, List.filled(100_000, 1000), 1000, cheap_store)
  if cost != 149_500_000 { panic("the plan costs {cost}") }
}
