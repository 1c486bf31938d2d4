// Measures the time and memory of one search and one plan. The uneven steps cost from 1 to 100
// each, and the equal ones 50. `quick` is the quick search of the uneven ones.
import random
import rewind { Planner, Search, SlowStore }
import /test/helpers/process { peak_bytes }
import /test/helpers/refusals { told_estimate, told_pieces_estimate }

fn main() -> u8 {
  args = Env.args()
  [shape, ..] = args else return usage()
  numbers = args[1..].filter_map(arg => arg.to_int())
  if numbers.size != args.size - 1
      or (shape != "uneven" and shape != "equal" and shape != "quick") {
    return usage()
  }

  store: SlowStore? = match numbers {
    [_, _] | [_, _, _] => none
    [_, _, save_cost, restore_cost] | [_, _, save_cost, restore_cost, _] => SlowStore {
      save_cost,
      restore_cost,
    }
    else => return usage()
  }

  steps = Size.of(numbers[0]) else return usage()
  slots = numbers[1]
  longest_advance = if numbers.size % 2 == 1 { numbers[numbers.size - 1] } else { Int.max_value() }
  var rng = random.new(1)
  step_costs = List.filled_by(steps, _ => if shape == "equal" { 50 } else { 1 + rng.below(100) })

  search: Search = if shape == "quick" { :quick } else { :exact }
  start = Clock.monotonic()
  plan = Planner(step_costs, slots, store, search: search).plan(slots, longest_advance)
  time = Clock.monotonic() - start
  Console.print("cost {plan.cost}, {plan.instructions.size} instructions, in {time}")

  taken = peak_bytes() - 8 * step_costs.size  // The list of costs is the caller's own.
  var estimated = told_estimate(step_costs, slots, store, search)
  if longest_advance < steps {
    planner = Planner(step_costs, slots, store, estimated, search)
    estimated = told_pieces_estimate(planner, slots, longest_advance) else estimated
  }

  Console.print("{taken} bytes taken, {estimated} estimated")
  0
}

fn usage() -> u8 {
  Log.line("usage: bench uneven|equal|quick STEPS SLOTS [SAVE_COST RESTORE_COST] [LONGEST_ADVANCE]")
  2
}
