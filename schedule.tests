import ./costs { SlowStore }
import ./follower { follow }
import ./fast_slots { FastSlots }
import ./samples { step_costs_for }

const store = SlowStore { save_cost: 1, restore_cost: 1 }

fn plan_for(step_costs: [Int], slots: Int, route: Route) -> List<Instruction> {
  costs = Costs(step_costs, store)
  var fast = FastSlots(costs)
  for _ in 0..min(slots, step_costs.size) { fast.add_slot(costs) }
  setup = costs.setup(fast.slots)
  write_plan(setup, route, fast.into_split_rule())
}

test "with one slot, each state is recomputed from the start" {
  expect plan_for([1, 1], 1, Route.without_slow_store()) == [
    :save(0, :slot(0)),
    :advance(0, 2),
    :deliver(2),
    :restore(0, :slot(0)),
    :advance(0, 1),
    :deliver(1),
    :restore(0, :slot(0)),
    :discard(0, :slot(0)),
    :deliver(0),
  ]
}

test "any costs' split points give a plan that can be followed" (steps: u8, seed: u64) {
  slots = each(1, 2, 3, 300)
  step_costs = step_costs_for(steps, seed)
  plan = plan_for(step_costs, slots, Route.without_slow_store())
  expect follow(plan, step_costs, slots) is not none
}

test "with no slots, each state is recomputed from the nearest slow save" {
  route = Route { slow_saves: [0, 2], segment_starts: [0, 1, 2, 3] }
  expect plan_for([1, 1, 1], 0, route) == [
    :save(0, :slow_store),
    :advance(0, 2),
    :save(2, :slow_store),
    :advance(2, 3),
    :deliver(3),
    :restore(2, :slow_store),
    :discard(2, :slow_store),
    :deliver(2),
    :restore(0, :slow_store),
    :advance(0, 1),
    :deliver(1),
    :restore(0, :slow_store),
    :discard(0, :slow_store),
    :deliver(0),
  ]
}

type Role = inside_segment | segment_start | slow_save

test "any route gives a plan that can be followed" (roles: List<Role>, seed: u64) {
  var route = Route { slow_saves: [0], segment_starts: [0] }
  for step, role in roles {
    if role is not :inside_segment { route.segment_starts.push(step + 1) }
    if role is :slow_save { route.slow_saves.push(step + 1) }
  }

  // The last segment is reached by the first run forward, so a route never saves its start.
  if route.slow_saves.last() == route.segment_starts.last() { _ = route.slow_saves.pop() }

  step_costs = step_costs_for(roles.size, seed)
  plan = plan_for(step_costs, 2, route)
  expect follow(plan, step_costs, 2, store) is not none
  expect plan.size <= route.most_instructions(step_costs.size)
}
