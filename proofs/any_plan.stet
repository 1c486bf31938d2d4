// Every correct plan has a cover that costs no more. It's built by reading the plan from its end.
part of optimality

// The state that was last saved in each slot, or -1.
spec fn slot_contents(done: [Instruction], slots: Int) -> [Int] {
  claim result.size == max(slots, 0)

  last = done.last() else return range_list(0, slots).map(_ => -1)
  before = slot_contents(done[..done.size - 1], slots)
  if last is :save(state, :slot(slot)) and 0 <= slot < slots {
    before.with_item_at(slot, state)
  } else {
    before
  }
}

spec fn slow_saves(done: [Instruction]) -> [Int] {
  last = done.last() else return []
  before = slow_saves(done[..done.size - 1])
  if last is :save(state, :slow_store) { before + [state] } else { before }
}

spec fn cost_without_saves(costs: Costs, done: [Instruction]) -> Int {
  claim result == costs.of(done) - slow_saves(done).size * costs.save_cost()

  last = done.last() else return 0
  cost_without_saves(costs, done[..done.size - 1])
    + if last is :save(_, _) { 0 } else { costs.price(last) }
}

proof fn saved_state_is_listed(done: [Instruction], setup: Setup, state: Int, place: Place) {
  require can_follow_all(done, setup), is_saved(done, state, place)
  decreases done.size
  claim match place {
    :slot(slot) => slot_contents(done, setup.slots).get(slot) == state
    :slow_store => slow_saves(done).has(state)
  }

  before = done[..done.size - 1]
  if is_saved(before, state, place) { saved_state_is_listed(before, setup, state, place) }
}

proof fn slow_saves_need_a_store(done: [Instruction], setup: Setup) {
  require can_follow_all(done, setup)
  decreases done.size
  claim setup.has_slow_store or slow_saves(done).is_empty()

  if not done.is_empty() { slow_saves_need_a_store(done[..done.size - 1], setup) }
}

proof fn no_way_back_without_storage(done: [Instruction], setup: Setup) {
  require can_follow_all(done, setup), setup.slots == 0, not setup.has_slow_store
  decreases done.size
  claim never_falls(delivered(done))
    and every state in delivered(done) { state <= current_state(done) }

  if done.is_empty() { return }
  before = done[..done.size - 1]
  no_way_back_without_storage(before, setup)
  slow_saves_need_a_store(before, setup)
  if done[done.size - 1] is :restore(state, place) {
    saved_state_is_listed(before, setup, state, place)
  }
}

// Any state that's at hand has been reached from state 0.
pub proof fn reaching_was_paid_for(
  costs: Costs,
  setup: Setup,
  done: [Instruction],
  state: Int,
  place: Place,
) {
  require can_follow_all(done, setup), state == current_state(done) or is_saved(done, state, place)
  decreases done.size
  claim state >= 0 and costs.to_reach(state) <= cost_without_saves(costs, done)

  if done.is_empty() { return }
  before = done[..done.size - 1]
  reaching_was_paid_for(costs, setup, before, current_state(before), place)
  if is_saved(before, state, place) { reaching_was_paid_for(costs, setup, before, state, place) }
  if done[done.size - 1] is :restore(restored, site) {
    reaching_was_paid_for(costs, setup, before, restored, site)
  }
}

// A plan that's up against ours. `stored` is all that it ever saves in the slow store.
spec data Rival { costs: Costs, setup: Setup, stored: List<Int> }

spec fn Rival.can_begin(self, done: [Instruction]) -> Bool {
  @setup.slots >= 0
    and @setup.last_state == @costs.last_state()
    and (@costs.slow_store is not none or @stored.is_empty())
    and can_follow_all(done, @setup)
    and (every state in slow_saves(done) { @stored.has(state) })
    and every turn, state in delivered(done) { state == @setup.last_state - turn }
}

spec fn Rival.has_at_hand(self, done: [Instruction], source: Source) -> Bool {
  if source.is_slow { return @stored.has(source.state) }
  source.state == current_state(done) or slot_contents(done, @setup.slots).has(source.state)
}

spec fn Rival.states_left(self, done: [Instruction]) -> Int {
  @setup.last_state + 1 - delivered(done).size
}

spec fn Rival.can_finish(self, done: [Instruction], cover: [Segment]) -> Bool {
  is_cover(@costs, @setup.slots, cover, @states_left(done))
    and every segment in cover { @has_at_hand(done, segment.source) }
}

spec fn Rival.cost(self, done: [Instruction], cover: [Segment]) -> Int {
  cost_without_saves(@costs, done) + cover_cost(@costs, @setup.slots, cover, @states_left(done))
}

// Turns a cover for the moment after an instruction into one for the moment before it.
spec fn undone(costs: Costs, instruction: Instruction, cover: [Segment]) -> [Segment] {
  match instruction {
    :advance(from, to) => rerouted(costs, cover, fast(to), fast(from))
    :restore(state, :slow_store) =>
      rerouted(costs, cover, fast(state), Source { state, is_slow: true })
    :deliver(state) => extended(costs, cover, Segment { first: state, source: fast(state) })
    :save(_, _) | :restore(_, :slot(_)) | :discard(_, _) => cover
  }
}

spec fn fast(state: Int) -> Source { Source { state, is_slow: false } }

proof fn undoing_costs_no_more(rival: Rival, done: [Instruction], cover: [Segment]) {
  require not done.is_empty(), rival.can_begin(done), rival.can_finish(done, cover)

  before = done[..done.size - 1]
  last = done[done.size - 1]
  earlier_cover = undone(rival.costs, last, cover)
  claim rival.can_finish(before, earlier_cover)
  claim rival.cost(before, earlier_cover) <= rival.cost(done, cover)

  costs = rival.costs
  slots = rival.setup.slots
  end = rival.states_left(done)
  reaching_was_paid_for(costs, rival.setup, before, current_state(before), :slow_store)
  if last is :advance(from, to) {
    rerouting_pays_once(costs, slots, cover, end, fast(to), fast(from))
  }

  if last is :restore(state, place) {
    saved_state_is_listed(before, rival.setup, state, place)
    reaching_was_paid_for(costs, rival.setup, before, state, place)
    rerouting_pays_once(costs, slots, cover, end, fast(state), Source { state, is_slow: true })
  }

  // Every source is earlier than the current state here, so each fast one has a slot of its own.
  if last is :deliver(state) {
    prove state == end
    kept_states_fit(costs, slots, cover, end, false, slot_contents(done, slots))
    extending_costs_no_more(
      costs,
      slots,
      cover,
      Segment { first: state, source: fast(state) },
      end + 1,
    )
  }
}

proof fn undo_to_first_delivery(rival: Rival, done: [Instruction], cover: [Segment]) {
  costs = rival.costs
  slots = rival.setup.slots

  require rival.can_begin(done), rival.can_finish(done, cover), not delivered(done).is_empty()
  decreases done.size

  claim least_cost(costs, slots) <= rival.cost(done, cover) + rival.stored.size * costs.save_cost()

  before = done[..done.size - 1]
  if not delivered(before).is_empty() {
    undoing_costs_no_more(rival, done, cover)
    undo_to_first_delivery(rival, before, undone(costs, done[done.size - 1], cover))
    return
  }

  end = costs.last_state()
  reaching_was_paid_for(costs, rival.setup, done, end, :slow_store)
  kept_states_fit(costs, slots, cover, end, false, slot_contents(done, slots))
  kept_states_fit(costs, slots, cover, end, true, rival.stored)
  no_cover_is_cheaper(costs, slots, cover, end)
}
