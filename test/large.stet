// Plans long computations through the built package, to catch a search that has become too slow or
// too large, or that goes wrong only at scale.
import random
import rewind { Planner, SlowStore }
import ./model/plain { plain_costs }

fn check(step_costs: [Int], slots: Int, store: SlowStore?, least_cost: Int) {
  plan = Planner(step_costs, slots, store).plan(slots)
  var due = step_costs.size, spent = 0
  for instruction in plan.instructions {
    match instruction {
      :advance(from, to) => spent += step_costs[from..to].sum()
      :save(_, :slow_store) => spent += store?.save_cost else panic("there's no slow store")
      :restore(_, :slow_store) => spent += store?.restore_cost else panic("there's no slow store")
      :deliver(state) if state == due => due -= 1
      :deliver(state) => panic("state {state} was delivered when {due} was due")
      else => {}
    }
  }

  if due != -1 { panic("state {due} was never delivered") }
  if plan.cost != least_cost or spent != least_cost {
    panic("the plan quotes {plan.cost} and costs {spent}, but the least is {least_cost}")
  }

  Console.print("{step_costs.size} steps and {slots} slots cost {plan.cost}")
}

fn compare_with_plain(step_costs: [Int], max_slots: Int, store: SlowStore?) {
  planner = Planner(step_costs, max_slots, store)
  for slots, least_cost in plain_costs(step_costs, max_slots, store) {
    if least_cost is some(least) and planner.cost(slots) != least {
      panic("{slots} slots cost {planner.cost(slots)}, but the least is {least}")
    }
  }
}

fn main() {
  var rng = random.new(1)
  uneven = List.filled_by(3000, _ => 1 + rng.below(100))
  spiky = List.filled_by(400, _ => (1 << rng.below(16)) - 1)
  equal = List.filled(1_000_000, 50)
  disk = SlowStore { save_cost: 5000, restore_cost: 2000 }

  stores: List<SlowStore?> = [none, disk, SlowStore { save_cost: 400, restore_cost: 10 }]
  for store in stores {
    for step_costs in [uneven[..400], spiky[..], equal[..400]] {
      compare_with_plain(step_costs, 20, store)
    }
  }

  // These costs were worked out without the planner: the uneven ones by `plain_costs`, which takes
  // minutes, and the equal ones from the formula in Griewank and Walther's paper on Revolve.
  check(uneven, 10, none, least_cost: 659_849)
  check(uneven, 10, disk, least_cost: 586_934)
  check(equal, 20, none, least_cost: 340_798_400)
  check(equal, 10, disk, least_cost: 210_810_400)
  check(equal, Int.max_value(), none, least_cost: equal.sum())
}
