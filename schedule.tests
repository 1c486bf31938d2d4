import ./costs { SlowStore }
import ./follower { follow }

test "with one slot, each state is recomputed from the start" {
  setup = Setup { last_state: 2, slots: 1, has_slow_store: false }
  expect write_plan(
    setup,
    Route.without_slow_store(),
    (_, _, _) => panic("there's nothing to choose"),
  )
    == [
      :save(0, :slot(0)),
      :advance(0, 2),
      :deliver(2),
      :restore(0, :slot(0)),
      :advance(0, 1),
      :deliver(1),
      :restore(0, :slot(0)),
      :discard(0, :slot(0)),
      :deliver(0),
    ]
}

test "any split points give a plan that can be followed" (steps: u8, seed: u8) {
  slots = each(1, 2, 3, 300)
  setup = Setup { last_state: steps, slots, has_slow_store: false }
  plan = write_plan(
    setup,
    Route.without_slow_store(),
    (_, first, last) => first + 1 + Int(seed) % (last - first),
  )
  expect follow(plan, List.filled(steps, 1), slots) is not none
}

test "with no slots, each state is recomputed from the nearest slow save" {
  setup = Setup { last_state: 3, slots: 0, has_slow_store: true }
  route = Route { slow_saves: [0, 2], segment_starts: [0, 1, 2, 3] }
  expect write_plan(setup, route, (_, _, _) => panic("there's nothing to choose")) == [
    :save(0, :slow_store),
    :advance(0, 2),
    :save(2, :slow_store),
    :advance(2, 3),
    :deliver(3),
    :restore(2, :slow_store),
    :discard(2, :slow_store),
    :deliver(2),
    :restore(0, :slow_store),
    :advance(0, 1),
    :deliver(1),
    :restore(0, :slow_store),
    :discard(0, :slow_store),
    :deliver(0),
  ]
}

type Role = inside_segment | segment_start | slow_save

test "any route gives a plan that can be followed" (roles: List<Role>) {
  var route = Route { slow_saves: [0], segment_starts: [0] }
  for step, role in roles {
    if role is not :inside_segment { route.segment_starts.push(step + 1) }
    if role is :slow_save { route.slow_saves.push(step + 1) }
  }

  // The last segment is reached by the first run forward, so a route never saves its start.
  if route.slow_saves.last() == route.segment_starts.last() { _ = route.slow_saves.pop() }

  setup = Setup { last_state: roles.size, slots: 2, has_slow_store: true }
  plan = write_plan(setup, route, (_, first, last) => (first + last + 1) / 2)
  slow_store = SlowStore { save_cost: 1, restore_cost: 1 }
  expect follow(plan, List.filled(roles.size, 1), 2, slow_store) is not none
}
