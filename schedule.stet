// Turns a search's split points into instructions. The proofs here hold whichever split points are
// chosen, so a mistake in a search can't lead to a plan that breaks a rule.
import ./instructions { Instruction, Setup, is_correct }
import ./writer { Writer, is_rising }

// `split(slots, first, last)` says where to advance to from `first`, when the states `first..=last`
// are still to be delivered. Its `slots` counts the one that holds `first`, and is at least 2.
pub fn write_plan(setup: Setup, split: fn(Int, Int, Int) -> Int) -> List<Instruction> {
  require setup.last_state >= 0, setup.slots >= 1 or setup.last_state == 0
  claim is_correct(result, setup)

  var writer = Writer(setup)
  deliver_segment(edit writer, split)
  writer.finish()
}

// Delivers the states from the one that's due back to the current one, using only the fast slots.
fn deliver_segment(edit writer: Writer, split: fn(Int, Int, Int) -> Int) {
  proved require writer.in_slots.is_empty() and 0 <= writer.current <= writer.due
  proved require writer.setup.slots >= 1 or writer.current == writer.due
  claim writer.due == old writer.current - 1 and writer.in_slots.is_empty()
  claim writer.setup == old writer.setup and writer.in_slow_store == old writer.in_slow_store

  spec first = writer.current
  loop {
    invariant writer.setup == old writer.setup and writer.in_slow_store == old writer.in_slow_store
    invariant writer.current <= writer.due
      and (writer.in_slots.first() else writer.current) == first
    invariant is_rising(writer.in_slots)
    invariant every state in writer.in_slots { state <= writer.current and state < writer.due }
    invariant writer.in_slots.size <= max(writer.setup.slots, 0)
    invariant writer.in_slots.size < writer.setup.slots
      or writer.in_slots.last() == writer.current
      or writer.current == writer.due

    if writer.current < writer.due {
      if writer.in_slots.last() != writer.current { writer.save_in_slot() }
      slots = writer.setup.slots - writer.in_slots.size + 1
      to = if slots == 1 { writer.due } else { split(slots, writer.current, writer.due) }
      if not (writer.current < to <= writer.due) { panic("a split point is outside its range") }
      writer.advance(to)
    } else {
      writer.deliver()
      if writer.in_slots.is_empty() { return }
      writer.restore_from_slot()
      if writer.current == writer.due { writer.discard_from_slot() }
    }
  }
}
