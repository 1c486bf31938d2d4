import ./follower { follow }

test "with one slot, each state is recomputed from the start" {
  setup = Setup { last_state: 2, slots: 1, has_slow_store: false }
  expect write_plan(setup, (_, _, _) => panic("there's nothing to choose")) == [
    :save(0, :slot(0)),
    :advance(0, 2),
    :deliver(2),
    :restore(0, :slot(0)),
    :advance(0, 1),
    :deliver(1),
    :restore(0, :slot(0)),
    :discard(0, :slot(0)),
    :deliver(0),
  ]
}

test "any split points give a plan that can be followed" (steps: u8, seed: u8) {
  slots = each(1, 2, 3, 300)
  setup = Setup { last_state: steps, slots, has_slow_store: false }
  plan = write_plan(setup, (_, first, last) => first + 1 + Int(seed) % (last - first))
  expect follow(plan, List.filled(steps, 1), slots) is not none
}
