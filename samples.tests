// Costs for tests.
import random
import ./costs { SlowStore }
import ./test/helpers/shapes { burst, ramp, sawtooth, spikes }

// Each seed gives one of several shapes, so that ties, free steps and spikes are all common.
pub fn step_costs_for(steps: Int, seed: u64) -> List<Int> {
  var rng = random.new(seed)
  shape = rng.below(7)
  List.filled_by(steps, step => match shape {
    0 => rng.below(2)
    1 => 1 + rng.below(3)
    2 => rng.below(100)
    3 => 1 << rng.below(10)
    4 => step + 1
    5 => 3
    else => steps - step
  })
}

// Charges that range from nothing to the cost of hundreds of steps.
pub fn slow_store_for(seed: u64) -> SlowStore {
  var rng = random.new(~seed)
  SlowStore { save_cost: rng.below(1 << rng.below(11)), restore_cost: rng.below(1 << rng.below(9)) }
}

pub data Solved { step_costs: List<Int>, slots: Int, store: SlowStore?, least_cost: Int }

// Long computations whose least costs are known. The exact search takes minutes for them.
pub fn solved_cases() -> List<Solved> {
  store = SlowStore { save_cost: 3000, restore_cost: 2000 }
  var cases = List<Solved>()
  for (step_costs, with_five, with_twenty, with_store) in [
    (sawtooth(20_000), 12_523_643, 4_126_678, 4_823_393),
    (ramp(20_000), 124_823_520, 40_995_931, 30_452_414),
    (burst(20_000), 10_345_240, 3_790_750, 3_991_720),
    (spikes(20_000), 1_022_745, 404_704, 512_440),
  ] {
    cases.push(Solved { step_costs, slots: 5, store: none, least_cost: with_five })
    cases.push(Solved { step_costs, slots: 20, store: none, least_cost: with_twenty })
    cases.push(Solved { step_costs, slots: 5, store, least_cost: with_store })
  }

  cases
}
