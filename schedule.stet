// Turns a search's route and split points into instructions.
import ./costs { Costs }
import ./fast_slots { SplitRule }
import ./instructions {
  Instruction, Setup, has_just_advanced, has_just_delivered, has_whole_advances, is_correct,
  is_first_run, is_orderly,
}
import ./memory { room_for_plan }
import ./order { is_rising }
import ./recurrence { in_slots, takes_chosen_split }
import ./route { Route, all_but_last, cost_back, is_segment, leads_back }
import ./writer { Writer }

// The plan's cost fits in an Int at any valid costs, and not just at those that it was made for.
pub spec fn always_fits(plan: [Instruction], steps: Int) -> Bool {
  every prices: Costs { prices.of(plan) <= prices.dearest_runs(steps) }
}

pub fn write_plan(setup: Setup, route: Route, rule: SplitRule) -> List<Instruction> {
  spec costs = rule.costs
  require route.slow_saves.last() != route.segment_starts.last()
  proved require route.suits(setup) and rule.covers(setup)
  claim never panics
  claim is_correct(result, setup) and is_orderly(result) and has_just_delivered(result)
  claim has_whole_advances(result)
  claim if rule.is_best_for(setup) { costs.of(result) == route.cost(costs, setup.slots) }
  claim always_fits(result, setup.last_state)

  var writer = Writer(setup)
  writer.reserve(room_for_plan(route.most_instructions(setup.last_state)), route.slow_saves.size)
  for at, state in route.slow_saves {
    invariant (writer.in_slow_store.last() else 0) == writer.current
    invariant is_first_run(writer.written) and writer.in_slow_store == route.slow_saves[..at]
    invariant not has_just_advanced(writer.written)
    invariant every prices: Costs {
      prices.of(writer.written) == prices.distance(0, writer.current) + at * prices.save_cost()
    }

    if at > 0 { writer.advance(state) }
    writer.save_in_slow_store()
  }

  starts = route.segment_starts
  last_start = starts[starts.size - 1]
  if last_start > 0 { writer.advance(last_start) }
  deliver_segment(edit writer, rule)

  for at in reverse 0..starts.size - 1 {
    spec saves = writer.in_slow_store

    invariant leads_back(setup.slots, saves, starts[..at], writer.due + 1)

    // The saves that remain are in both terms on the left.
    invariant if rule.is_best_for(setup) {
      costs.of(writer.written) + cost_back(costs, setup.slots, saves, starts[..at], writer.due + 1)
        == route.cost(costs, setup.slots) + saves.size * costs.save_cost()
    }

    invariant every prices: Costs {
      prices.of(writer.written)
        <= prices.dearest_runs(setup.last_state - writer.due - 1)
          + prices.to_reach(writer.due + 1)
          + saves.size * prices.save_cost()
    }

    go_back(edit writer, starts[at])
    deliver_segment(edit writer, rule)
  }

  writer.finish()
}

// Reaches a state from the latest slow save, which isn't needed again if it's that very state.
fn go_back(edit writer: Writer, to: Int) {
  spec saves = old writer.in_slow_store
  spec base = saves[saves.size - 1]
  proved require not saves.is_empty() and base <= to <= writer.due
  proved require has_just_delivered(writer.written)
  claim never panics
  claim not has_just_delivered(writer.written)
  claim writer.current == to
    and writer.in_slow_store == if to == base { all_but_last(saves) } else { saves }
  claim every prices: Costs {
    prices.of(writer.written)
      == prices.of(old writer.written) + prices.restore_cost() + prices.distance(base, to)
  }

  writer.restore_from_slow_store()
  if to > writer.current { writer.advance(to) } else { writer.discard_from_slow_store() }
}

// The cost of delivering the states before `end`, back to the first of these, which fill the lowest
// slots.
spec fn cost_from_slots(costs: Costs, slots: Int, saved: [Int], end: Int) -> Int {
  decreases saved.size

  top = saved.last() else return 0
  cost_from_slots(costs, slots, all_but_last(saved), top)
    + in_slots(costs, slots - saved.size + 1, top, end - 1)
}

spec fn cost_to_finish_segment(writer: Writer, costs: Costs) -> Int {
  slots = writer.setup.slots
  if writer.in_slots.last() == writer.current {
    return cost_from_slots(costs, slots, writer.in_slots, writer.due + 1)
  }

  cost_from_slots(costs, slots, writer.in_slots, writer.current)
    + in_slots(costs, slots - writer.in_slots.size, writer.current, writer.due)
}

// Delivers the states from the one that's due back to the current one, using only the fast slots.
fn deliver_segment(edit writer: Writer, rule: SplitRule) {
  spec costs = rule.costs
  spec setup = old writer.setup
  spec total =
    costs.of(old writer.written) + in_slots(costs, setup.slots, old writer.current, old writer.due)
  proved require writer.in_slots.is_empty() and is_segment(setup.slots, writer.current, writer.due)
  proved require rule.covers(setup) and not has_just_delivered(writer.written)
  claim never panics
  claim writer.due == old writer.current - 1 and writer.in_slots.is_empty()
  claim writer.setup == setup and writer.in_slow_store == old writer.in_slow_store
  claim has_just_delivered(writer.written)
  claim if rule.is_best_for(setup) { costs.of(writer.written) == total }
  claim every prices: Costs {
    prices.of(writer.written)
      <= prices.of(old writer.written) + prices.dearest_runs(old writer.due - old writer.current)
  }

  spec first = writer.current
  loop {
    invariant first <= writer.current <= writer.due
      and (writer.in_slots.first() else writer.current) == first
    invariant is_rising(writer.in_slots) and not has_just_delivered(writer.written)
    invariant every state in writer.in_slots { state <= writer.current and state < writer.due }
    invariant writer.in_slots.size <= max(writer.setup.slots, 0)
    invariant if has_just_advanced(writer.written) { writer.in_slots.last() != writer.current }

    // Whenever the current state has to be saved, a slot is free. That's because a plan that has
    // filled the last slot advances all the way to the state that's due.
    invariant writer.in_slots.size < writer.setup.slots
      or writer.in_slots.last() == writer.current
      or writer.current == writer.due
    invariant if rule.is_best_for(setup) {
      costs.of(writer.written) + cost_to_finish_segment(writer, costs) == total
    }

    // With a slot for each step, there's still one for each step that's left.
    invariant every slot, state in writer.in_slots { slot <= state }

    // No state has cost more than one whole run.
    invariant every prices: Costs {
      prices.of(writer.written)
        <= prices.of(old writer.written)
          + prices.dearest_runs(old writer.due - writer.due)
          + prices.distance(first, writer.current)
    }

    decreases (writer.due, writer.due - writer.current)

    if writer.current < writer.due {
      if writer.in_slots.last() != writer.current { writer.save_in_slot() }
      slots = writer.setup.slots - writer.in_slots.size + 1
      to = if slots == 1 { writer.due } else { rule.split(slots, writer.current, writer.due) }
      proof takes_chosen_split(costs, slots, writer.current, writer.due)
      writer.advance(to)
    } else {
      writer.deliver()
      if writer.in_slots.is_empty() { return }
      writer.restore_from_slot()
      if writer.current == writer.due { writer.discard_from_slot() }
    }
  }
}
