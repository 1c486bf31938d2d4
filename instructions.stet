// The instructions that a plan is made of, and the rules that every plan has to keep.
//
// Whoever follows a plan has one current state, which is state 0 at first and needs no slot.

// The fast slots are numbered from 0.
pub type Place = slot(Int) | slow_store

pub type Instruction =
  // Run the steps `from..to` on the current state, which is `from` and becomes `to`.
  | advance(from: Int, to: Int)
  // Copy the current state to an empty slot, or to the slow store.
  | save(state: Int, place: Place)
  // Replace the current state with a copy of a saved one, which stays saved.
  | restore(state: Int, place: Place)
  // Forget a saved state.
  | discard(state: Int, place: Place)
  // Hand the current state to whatever is visiting the computation backward.
  | deliver(state: Int)

// What a plan has to work with.
pub data Setup { last_state: Int, slots: Int, has_slow_store: Bool }

// A plan is correct if each instruction can be followed when its turn comes, the states are
// delivered once each from last to first, and nothing is left in storage.
pub spec fn is_correct(plan: [Instruction], setup: Setup) -> Bool {
  can_follow_all(plan, setup)
    and delivered(plan).size == setup.last_state + 1
    and (every turn, state in delivered(plan) { state == setup.last_state - turn })
    and (every state: Int {
      every place: Place { not is_saved(plan, state, place) }
    })
}

pub spec fn can_follow_all(plan: [Instruction], setup: Setup) -> Bool {
  last = plan.last() else return true
  before = plan[..plan.size - 1]
  can_follow_all(before, setup) and can_follow(before, last, setup)
}

// Whether `next` makes sense after the instructions in `done`.
pub spec fn can_follow(done: [Instruction], next: Instruction, setup: Setup) -> Bool {
  match next {
    :advance(from, to) => from == current_state(done) and from < to <= setup.last_state
    :save(state, place) => state == current_state(done) and has_room(done, state, place, setup)
    :restore(state, place) | :discard(state, place) => is_saved(done, state, place)
    :deliver(state) => state == current_state(done)
  }
}

pub spec fn has_room(done: [Instruction], state: Int, place: Place, setup: Setup) -> Bool {
  match place {
    :slot(slot) => 0 <= slot < setup.slots and every other: Int { not is_saved(done, other, place) }
    :slow_store => setup.has_slow_store and not is_saved(done, state, place)
  }
}

// What our plans promise beyond being correct, so that a caller's storage can be simple.
pub spec fn is_orderly(plan: [Instruction]) -> Bool {
  last = plan.last() else return true
  before = plan[..plan.size - 1]
  is_orderly(before)
    and restores_after_deliveries(before, last)
    and discards_promptly(before, last)
    and stacks_slow_saves(before, last)
}

// Only a restore follows a delivery, so a caller can use up the state that it's handed. There's no
// other restore, even from a slot, where it would cost nothing.
pub spec fn restores_after_deliveries(done: [Instruction], next: Instruction) -> Bool {
  (next is :restore(_, _)) == has_just_delivered(done)
}

pub spec fn has_just_delivered(done: [Instruction]) -> Bool { done.last() is some(:deliver(_)) }

// A state is discarded only right after it's restored, so a caller can move it instead of copying.
pub spec fn discards_promptly(done: [Instruction], next: Instruction) -> Bool {
  :discard(state, place) = next else return true
  done.last() is some(:restore(which, site)) and which == state and site == place
}

// The slow store is written only on the first run forward, and only its latest state is read or
// discarded.
pub spec fn stacks_slow_saves(done: [Instruction], next: Instruction) -> Bool {
  match next {
    :save(_, :slow_store) => is_first_run(done)
    :restore(state, :slow_store) | :discard(state, :slow_store) => every other: Int {
      if is_saved(done, other, :slow_store) { other <= state }
    }
    else => true
  }
}

pub spec fn is_first_run(done: [Instruction]) -> Bool {
  every instruction in done { instruction is :advance(_, _) | :save(_, _) }
}

// No advance follows another, unless a caller asks for them in pieces.
pub spec fn has_whole_advances(plan: [Instruction]) -> Bool {
  if plan.is_empty() { return true }
  before = plan[..plan.size - 1]
  has_whole_advances(before) and not (has_just_advanced(before) and has_just_advanced(plan))
}

pub spec fn has_just_advanced(done: [Instruction]) -> Bool { done.last() is some(:advance(_, _)) }

pub spec fn current_state(done: [Instruction]) -> Int {
  last = done.last() else return 0
  match last {
    :advance(_, state) | :restore(state, _) => state
    :save(_, _) | :discard(_, _) | :deliver(_) => current_state(done[..done.size - 1])
  }
}

pub spec fn is_saved(done: [Instruction], state: Int, place: Place) -> Bool {
  last = done.last() else return false
  match last {
    :save(which, site) if which == state and site == place => true
    :discard(which, site) if which == state and site == place => false
    else => is_saved(done[..done.size - 1], state, place)
  }
}

pub spec fn delivered(done: [Instruction]) -> [Int] {
  last = done.last() else return []
  before = delivered(done[..done.size - 1])
  if last is :deliver(state) { before + [state] } else { before }
}
