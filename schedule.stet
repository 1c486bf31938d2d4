// Turns a search's split points into instructions. The proofs here hold whichever are chosen. So a
// mistake in a search may cause a panic, but can't lead to a plan that breaks a rule.
import ./instructions { Instruction, Setup, is_correct, is_first_run, is_orderly }
import ./route { Route }
import ./writer { Writer, is_rising }

// `split(slots, first, last)` says where to advance to from `first`, when the states `first..=last`
// are still to be delivered. Its `slots` counts the one that holds `first`, and is at least 2.
pub fn write_plan(
  setup: Setup,
  route: Route,
  split: fn(Int, Int, Int) -> Int,
) -> List<Instruction> {
  require setup.last_state >= 0
  require route.slow_saves.is_empty() or (setup.has_slow_store and route.slow_saves[0] == 0)
  require route.slow_saves.last() != route.segment_starts.last()
  claim is_correct(result, setup) and is_orderly(result)

  var writer = Writer(setup)
  for at, state in route.slow_saves {
    invariant (writer.in_slow_store.last() else 0) == writer.current
      and 0 <= writer.current <= writer.due
    invariant is_first_run(writer.written) and writer.in_slow_store == route.slow_saves[..at]

    if at > 0 {
      if not (writer.current < state <= writer.due) { panic("the slow saves are out of order") }
      writer.advance(state)
    }

    writer.save_in_slow_store()
  }

  for at, first in reverse route.segment_starts {
    invariant (writer.in_slow_store.first() else writer.current) == 0
    invariant (writer.in_slow_store.last() else 0) == writer.current
    invariant if at == route.segment_starts.size {
      writer.in_slow_store == route.slow_saves
    } else {
      writer.written.last() == :restore(writer.current, :slow_store)
    }

    if not (writer.current <= first <= writer.due and (setup.slots >= 1 or first == writer.due)) {
      panic("a segment is outside its range")
    }

    if first > writer.current {
      writer.advance(first)
    } else if not writer.in_slow_store.is_empty() {
      writer.discard_from_slow_store()
    }

    deliver_segment(edit writer, split)
    if first == 0 { return writer.finish() }
    if writer.in_slow_store.is_empty() { break }
    writer.restore_from_slow_store()
  }

  panic("the route doesn't lead back to state 0")
}

// Delivers the states from the one that's due back to the current one, using only the fast slots.
fn deliver_segment(edit writer: Writer, split: fn(Int, Int, Int) -> Int) {
  proved require writer.in_slots.is_empty() and 0 <= writer.current <= writer.due
  proved require writer.setup.slots >= 1 or writer.current == writer.due
  claim writer.due == old writer.current - 1 and writer.in_slots.is_empty()
  claim writer.setup == old writer.setup and writer.in_slow_store == old writer.in_slow_store

  spec first = writer.current
  loop {
    invariant writer.current <= writer.due
      and (writer.in_slots.first() else writer.current) == first
    invariant is_rising(writer.in_slots)
    invariant every state in writer.in_slots { state <= writer.current and state < writer.due }
    invariant writer.in_slots.size <= max(writer.setup.slots, 0)

    // Whenever the current state has to be saved, a slot is free. That's because a plan that has
    // filled the last slot advances all the way to the state that's due.
    invariant writer.in_slots.size < writer.setup.slots
      or writer.in_slots.last() == writer.current
      or writer.current == writer.due

    if writer.current < writer.due {
      if writer.in_slots.last() != writer.current { writer.save_in_slot() }
      slots = writer.setup.slots - writer.in_slots.size + 1
      to = if slots == 1 { writer.due } else { split(slots, writer.current, writer.due) }
      if not (writer.current < to <= writer.due) { panic("a split point is outside its range") }
      writer.advance(to)
    } else {
      writer.deliver()
      if writer.in_slots.is_empty() { return }
      writer.restore_from_slot()
      if writer.current == writer.due { writer.discard_from_slot() }
    }
  }
}
