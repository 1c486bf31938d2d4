// Checks that the time to plan with a slow store grows no faster than README.md says. Times are
// compared with that of an ordinary case, so the machine's speed doesn't matter.
import random
import rewind { Planner, SlowStore }

const average_step_cost = 50

// A case may take this many times as long as the ordinary one, for the same work.
const tolerance = 5

// The charges are in average steps.
data Case { is_uneven: Bool, steps: Size, slots: Int, save_steps: Size, restore_steps: Size }

// What the README says that the time is in proportion to.
fn Case.work(self) -> Int {
  if @is_uneven { return @steps * @steps * @slots }
  @steps * (@slots + (@save_steps + @restore_steps).isqrt())
}

fn Case.seconds_per_work(self) -> F64 {
  var rng = random.new(1)
  step_costs = List.filled_by(@steps, _ => {
    if @is_uneven { rng.below(2 * average_step_cost + 1) } else { average_step_cost }
  })

  store = SlowStore {
    save_cost: @save_steps * average_step_cost,
    restore_cost: @restore_steps * average_step_cost,
  }

  start = Clock.monotonic()
  plan = Planner(step_costs, @slots, store).plan(@slots)
  time = Clock.monotonic() - start
  Console.print("{self} costs {plan.cost}, and took {time}")
  time.float_seconds() / F64(@work())
}

fn Case.is_too_slow(self) -> Bool {
  ordinary = Case {
    is_uneven: false,
    steps: 100_000,
    slots: 20,
    save_steps: 100,
    restore_steps: 100,
  }

  @seconds_per_work() > F64(tolerance) * ordinary.seconds_per_work()
}

fn main() {
  for (is_uneven, steps, slots) in [(false, 100_000, 20), (false, 3000, 3000), (true, 1000, 20)] {
    // These go from nothing to more than the whole computation.
    charges = [0, steps / 100, steps, 3 * steps]
    for save_steps in charges {
      for restore_steps in charges {
        case = Case { is_uneven, steps, slots, save_steps, restore_steps }

        // A busy machine can hold up one run, so a slow case is timed again.
        if case.is_too_slow() and case.is_too_slow() { panic("that case is too slow") }
      }
    }
  }
}
