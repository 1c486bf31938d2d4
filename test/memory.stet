// Plans under a cap on memory that the runtime enforces, as a caller who is short of it might.
import rewind { Planner, Problem, SlowStore }
import tasks
import ./helpers/shapes { sawtooth }

fn plan_with_cheap_store() {
  step_costs = List.filled(100_000, 1000)
  store = SlowStore { save_cost: 300, restore_cost: 200 }
  limit = 200_000_000
  is_right = tasks.isolated(limits: tasks.Limits { memory: limit }, () => {
    planner = Planner(step_costs, 1000, store, limit)
    savings = planner.savings()
    planner.plan(1000).cost == 149_500_000
      and planner.plan(20).cost == 149_990_000
      and savings.size == 1000
      and savings.all(row => row.saved == 500)
  })

  if not is_right { panic("a cost or a saving with the cheap store is wrong") }
}

fn plan_a_million_steps() {
  cost = Planner(List.filled(1_000_000, 1000), 20).plan(20).cost
  if cost != 6_815_968_000 { panic("a million steps cost {cost}") }
}

fn refuse_at_once(step_costs: [Int]) {
  start = Clock.monotonic()
  _ = tasks.isolated(limits: tasks.Limits { memory: 10_000 }, () => {
    Planner(step_costs, 20).max_slots
  }) catch Problem(refusal) {
    Console.print("{refusal}")
    if Clock.monotonic() - start > 1s { panic("the refusal took over a second") }
    return
  }

  panic("{step_costs.size} uneven steps weren't refused")
}

fn main() {
  plan_with_cheap_store()
  plan_a_million_steps()
  refuse_at_once(sawtooth(100_000))
  refuse_at_once(List.filled(99_999, 50) + [51])
}
