// Writes a plan one instruction at a time, and keeps track of what following it would do. Each
// method's callers have to prove that its instruction can be followed at that point.
import ./instructions {
  Instruction, Setup, can_follow_all, current_state, delivered, has_just_advanced,
  has_just_delivered, has_whole_advances, is_correct, is_first_run, is_orderly, is_saved,
}
import ./order { is_rising }

// Both stores are used as stacks. `due` is the next state to deliver, and is -1 at the end.
pub type Writer {
  pub readonly setup: Setup,
  pub readonly current: Int = 0,
  pub readonly due: Int,
  pub readonly in_slots: List<Int> = [],
  pub readonly in_slow_store: List<Int> = [],
  pub readonly written: List<Instruction> = [],
}
  claim can_follow_all(@written, @setup) and is_orderly(@written) and has_whole_advances(@written)
  claim @current == current_state(@written)
  claim @due == @setup.last_state - delivered(@written).size
  claim every turn, state in delivered(@written) { state == @setup.last_state - turn }
  claim every state: Int {
    every slot: Int {
      is_saved(@written, state, :slot(slot))
        == (0 <= slot < @in_slots.size and @in_slots[slot] == state)
    }
  }
  claim every state: Int {
    is_saved(@written, state, :slow_store) == @in_slow_store.has(state)
  }
  claim is_rising(@in_slow_store)

pub fn Writer.new(setup: Setup) -> Writer { Writer { setup, due: setup.last_state } }

// Makes room for a whole plan, since a list that grows by doubling can take three times as much.
pub fn Writer.reserve(edit self, instructions: Int, slow_saves: Int) {
  claim identical(self, old self)

  @written.reserve(instructions)
  @in_slow_store.reserve(slow_saves)
}

pub fn Writer.advance(edit self, to: Int) {
  proved require @current < to <= @due and not has_just_delivered(@written)
  proved require not has_just_advanced(@written)

  @written.push(:advance(@current, to))
  @current = to
}

pub fn Writer.deliver(edit self) {
  proved require @current == @due and not has_just_delivered(@written)

  @written.push(:deliver(@current))
  @due -= 1
}

pub fn Writer.save_in_slot(edit self) {
  proved require @in_slots.size < @setup.slots and not has_just_delivered(@written)

  @written.push(:save(@current, :slot(@in_slots.size)))
  @in_slots.push(@current)
}

pub fn Writer.restore_from_slot(edit self) {
  proved require not @in_slots.is_empty() and has_just_delivered(@written)

  slot = @in_slots.size - 1
  @current = @in_slots[slot]
  @written.push(:restore(@current, :slot(slot)))
}

pub fn Writer.discard_from_slot(edit self) {
  proved require @in_slots.last() is some(state)
    and @written.last() == :restore(state, :slot(@in_slots.size - 1))

  slot = @in_slots.size - 1
  @written.push(:discard(@in_slots[slot], :slot(slot)))
  @in_slots.truncate(slot)
}

pub fn Writer.save_in_slow_store(edit self) {
  proved require @setup.has_slow_store and every state in @in_slow_store { state < @current }
  proved require is_first_run(@written)

  @written.push(:save(@current, :slow_store))
  @in_slow_store.push(@current)
}

pub fn Writer.restore_from_slow_store(edit self) {
  proved require not @in_slow_store.is_empty() and has_just_delivered(@written)

  @current = @in_slow_store[@in_slow_store.size - 1]
  @written.push(:restore(@current, :slow_store))
}

pub fn Writer.discard_from_slow_store(edit self) {
  proved require @in_slow_store.last() is some(state)
    and @written.last() == :restore(state, :slow_store)

  top = @in_slow_store.size - 1
  @written.push(:discard(@in_slow_store[top], :slow_store))
  @in_slow_store.truncate(top)
}

pub fn Writer.finish(take self) -> List<Instruction> {
  proved require @due == -1 and @in_slots.is_empty() and @in_slow_store.is_empty()
  claim is_correct(result, (old self).setup) and is_orderly(result) and has_whole_advances(result)

  take @written
}
