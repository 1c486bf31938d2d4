// Plans long computations through the built package. Each plan is priced against its search as it's
// made, so this mostly guards against a search that has become too slow or too large.
import random
import rewind { Planner, SlowStore }

fn check(step_costs: [Int], slots: Int, store: SlowStore?) {
  plan = Planner(step_costs, slots, store).plan(slots)
  var due = step_costs.size
  for instruction in plan.instructions {
    if instruction is :deliver(state) {
      if state != due { panic("state {state} was delivered when {due} was due") }
      due -= 1
    }
  }

  if due != -1 { panic("state {due} was never delivered") }
  Console.print("{step_costs.size} steps and {slots} slots cost {plan.cost}")
}

fn main() {
  var rng = random.new(1)
  uneven = List.filled_by(3000, _ => 1 + rng.below(100))
  equal = List.filled(1_000_000, 50)
  disk = SlowStore { save_cost: 5000, restore_cost: 2000 }

  check(uneven, 10, none)
  check(uneven, 10, disk)
  check(equal, 20, none)
  check(equal, 10, disk)
  check(equal, Int.max_value(), none)
}
