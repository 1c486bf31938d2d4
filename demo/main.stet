// Works out how a population's final size depends on its first. That derivative is found by going
// backward through the months, and there's room to keep only a few of them.
import rewind { Instruction, Place, Planner, SlowStore }

// The simulation needs more ticks in summer, so those months cost more to run again.
const ticks_by_month: List<Int> = [10, 10, 20, 40, 80, 160, 160, 80, 40, 20, 10, 10]
const growth_per_tick = 0.01
const first_population = 0.02
const slots = 2

// Returns the population after a month, and how much that changes with the one before.
fn run_month(month: Int, start: F64) -> (F64, F64) {
  var population = start, slope = 1.0
  for _ in 0..ticks_by_month[month] {
    slope *= 1.0 + growth_per_tick * (1.0 - 2.0 * population)
    population += growth_per_tick * population * (1.0 - population)
  }

  (population, slope)
}

// A real program would keep the states for :slow_store in files.
fn derivative(plan: [Instruction]) -> F64 {
  var population = first_population, saved = Map<(Int, Place), F64>(), product = 1.0
  for instruction in plan {
    match instruction {
      :advance(from, to) => for month in from..to { population = run_month(month, population).0 }
      :save(state, place) => saved[(state, place)] = population
      :restore(state, place) => population = saved.get((state, place)) else panic("it's saved")
      :discard(state, place) => _ = saved.swap_remove((state, place))
      :deliver(state) => if state < ticks_by_month.size {
        product *= run_month(state, population).1
      }
    }
  }

  product
}

fn main() {
  planner = Planner(ticks_by_month, max_slots: 6)
  Console.print("One run takes {ticks_by_month.sum()} ticks. Going backward takes:")
  Console.print("  {planner.cost(1)} with 1 slot")
  for row in planner.savings() {
    Console.print("  {row.cost} with {row.slots} slots, which saves {row.saved}")
  }

  disk = SlowStore { save_cost: 30, restore_cost: 10 }
  plan = Planner(ticks_by_month, slots, disk).plan(slots)
  Console.print("  {plan.cost} with {slots} slots and a disk, by a plan that begins:")
  for instruction in plan.instructions.first_items(8) { Console.print("    {instruction}") }
  Console.print("The derivative is {derivative(plan.instructions).to_fixed(6)}")
}
