// Costs for tests.
import random
import ./costs { SlowStore }

// Each seed gives one of several shapes, so that ties, free steps and spikes are all common.
pub fn step_costs_for(steps: Int, seed: u64) -> List<Int> {
  var rng = random.new(seed)
  shape = rng.below(7)
  List.filled_by(steps, step => match shape {
    0 => rng.below(2)
    1 => 1 + rng.below(3)
    2 => rng.below(100)
    3 => 1 << rng.below(10)
    4 => step + 1
    5 => 3
    else => steps - step
  })
}

// Charges that range from nothing to the cost of hundreds of steps.
pub fn slow_store_for(seed: u64) -> SlowStore {
  var rng = random.new(~seed)
  SlowStore { save_cost: rng.below(1 << rng.below(11)), restore_cost: rng.below(1 << rng.below(9)) }
}

pub fn sawtooth(steps: Int) -> List<Int> { List.filled_by(steps, step => 1 + step % 100) }
