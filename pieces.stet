// Gives each of a plan's long advances as several in a row.
part proofs/pieces

import ./costs { Costs }
import ./instructions {
  Instruction, Place, Setup, can_follow, can_follow_all, current_state, delivered,
  has_just_advanced, has_just_delivered, has_whole_advances, is_first_run, is_orderly, is_saved,
}

// The plan with each instruction replaced by its pieces.
pub spec fn in_pieces(plan: [Instruction], longest: Int) -> [Instruction] {
  claim result.size >= plan.size

  last = plan.last() else return []
  in_pieces(plan[..plan.size - 1], longest) + pieces_of(last, longest)
}

// Counting from an advance's start, each piece runs `longest` steps, and the last runs what's left.
pub spec fn pieces_of(instruction: Instruction, longest: Int) -> [Instruction] {
  decreases steps_run(instruction)
  claim result.size >= 1

  if instruction is :advance(from, to) and 1 <= longest < to - from {
    return [Instruction.advance(from, from + longest)]
      + pieces_of(:advance(from + longest, to), longest)
  }

  [instruction]
}

pub spec fn steps_run(instruction: Instruction) -> Int {
  if instruction is :advance(from, to) { to - from } else { 0 }
}

// No advance is empty, or runs more than this many steps.
pub spec fn advances_fit(plan: [Instruction], longest: Int) -> Bool {
  every instruction in plan {
    if instruction is :advance(from, to) { 0 <= from < to <= from + longest }
  }
}

// The plan with each advance joined to the one before it, if it starts where that ended.
pub spec fn joined(plan: [Instruction]) -> [Instruction] {
  last = plan.last() else return []
  before = joined(plan[..plan.size - 1])
  if before.last() is some(:advance(from, end)) and last is :advance(start, to) and start == end {
    return before[..before.size - 1] + [Instruction.advance(from, to)]
  }

  before + [last]
}

// How many instructions the plan has once its advances are cut. That can be about steps² / 2.
pub fn size_in_pieces(plan: [Instruction], longest: Int) -> i128 {
  proved require longest >= 1 and advances_fit(plan, Int.max_value())
  claim never panics
  claim result == in_pieces(plan, longest).size <= plan.size * Int.max_value()

  var size: i128 = 0
  for instruction in plan { size += piece_count(instruction, longest) }
  size
}

fn piece_count(instruction: Instruction, longest: Int) -> Int {
  proved require longest >= 1 and advances_fit([instruction], Int.max_value())
  claim never panics
  claim result == pieces_of(instruction, longest).size

  :advance(from, to) = instruction else return 1
  proof pieces_are_evenly_spaced(from, to, longest, 0)
  (to - from).ceil_div(longest)
}

// The estimate of memory has no room for a second list. So this lengthens the one that it's given,
// and fills it from the end, where it overwrites only what it has already moved.
pub fn cut_advances(edit plan: List<Instruction>, longest: Int) {
  spec whole = old plan
  spec cut = in_pieces(whole, longest)
  proved require longest >= 1 and advances_fit(plan, Int.max_value())
  proved require in_pieces(plan, longest).size <= Int.max_value()
  claim never panics
  claim plan == cut

  whole_size = plan.size
  var end = Int(size_in_pieces(plan, longest))
  plan.reserve_exact(end - whole_size)
  plan.grow_to(end, :deliver(0))
  for at in reverse 0..whole_size {
    // The instructions before `at` haven't moved, and those from `end` on are finished.
    invariant every before in 0..at { plan[before] == whole[before] }
    invariant cut[..end] == in_pieces(whole[..at], longest)
    invariant every after in end..cut.size { plan[after] == cut[after] }

    instruction = plan[at]
    count = piece_count(instruction, longest)
    end -= count
    for number in reverse 0..count { plan[end + number] = piece(instruction, longest, number) }
  }
}

fn piece(instruction: Instruction, longest: Int, number: Int) -> Instruction {
  proved require longest >= 1 and advances_fit([instruction], Int.max_value())
  proved require 0 <= number < pieces_of(instruction, longest).size
  claim never panics
  claim result == pieces_of(instruction, longest)[number]

  :advance(from, to) = instruction else return instruction
  proof pieces_are_evenly_spaced(from, to, longest, number)
  start = from + number * longest
  :advance(start, start + min(longest, to - start))
}
