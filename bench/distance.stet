// Measures how far the quick search's costs and floors are from the cheapest, for several shapes of
// costs. Each line has the worst of all the numbers of slots, in percent.
import random
import rewind { Planner, SlowStore }
import /test/helpers/shapes { burst, ramp, sawtooth, spikes }

type Shape =
  | sawtooth
  | ramp
  | burst
  | spikes
  | uniform
  | powers
  | random_spikes
  | heavy_tail
  | falling
  | doubling
  | halving
  | mostly_free
  | alternating

fn Shape.step_costs(self, steps: Size) -> List<Int> {
  var rng = random.new(1)
  match self {
    :sawtooth => sawtooth(steps)
    :ramp => ramp(steps)
    :burst => burst(steps)
    :spikes => spikes(steps)
    :uniform => List.filled_by(steps, _ => 1 + rng.below(100))
    :powers => List.filled_by(steps, _ => 1 << rng.below(16))
    :random_spikes => List.filled_by(steps, _ => if rng.below(10) == 0 { 5000 } else { 1 })
    :heavy_tail => List.filled_by(steps, _ => 1_000_000 / (1 + rng.below(1_000_000)))
    :falling => List.filled_by(steps, step => steps - step)
    :doubling => List.filled_by(steps, step => 1 << (24 * step / steps))
    :halving => List.filled_by(steps, step => 1 << (24 - 24 * step / steps))
    :mostly_free => List.filled_by(steps, _ => Int(rng.below(4) == 0))
    :alternating => List.filled_by(steps, step => if step % 2 == 0 { 1000 } else { 1 })
  }
}

fn percent(part: Int, whole: Int) -> F64 { 100.0 * F64(part) / F64(whole) }

fn compare(step_costs: [Int], max_slots: Int, store: SlowStore?) -> Text {
  exact = Planner(step_costs, max_slots, store)
  quick = Planner(step_costs, max_slots, store, search: :quick)
  var highest = (0.0, 0), lowest = (100.0, 0)
  for slots in exact.fewest_slots..=max_slots {
    least = exact.cost(slots)
    above = percent(quick.cost(slots) - least, least)
    floor = percent(quick.floor(slots), least)
    if above > highest.0 { highest = (above, slots) }
    if floor < lowest.0 { lowest = (floor, slots) }
  }

  "cost +{highest.0.to_fixed(1)} with {highest.1} slots, floor {lowest.0.to_fixed(1)} with {lowest.1}"
}

fn main() -> u8 {
  [steps, max_slots] = Env.args().filter_map(arg => Size.of(try arg.to_int())) else {
    Log.line("usage: distance STEPS MAX_SLOTS")
    return 2
  }

  for shape in Shape.all {
    step_costs = shape.step_costs(steps)
    Console.print("{shape}: {compare(step_costs, max_slots, none)}")

    average = step_costs.sum() / max(steps, 1) + 1
    for (save, restore) in [(3, 1), (60, 40), (1000, 0), (0, 1000), (100_000, 100)] {
      store = SlowStore { save_cost: save * average, restore_cost: restore * average }
      Console.print(
        "  charging {save} and {restore} steps: {compare(step_costs, max_slots, store)}"
      )
    }
  }

  0
}
