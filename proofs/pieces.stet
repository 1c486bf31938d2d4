// Why a plan in pieces keeps every rule that the uncut plan keeps.
part of pieces

proof fn pieces_are_evenly_spaced(from: Int, to: Int, longest: Int, number: Int) {
  spec pieces = pieces_of(:advance(from, to), longest)

  require 0 <= from < to <= Int.max_value(), longest >= 1, 0 <= number < pieces.size
  decreases to - from

  claim (pieces.size - 1) * longest < to - from <= pieces.size * longest
  claim pieces[number] is :advance(start, end)
    and start == from + number * longest
    and start < end
    and end == min(start + longest, to)

  if to - from > longest {
    pieces_are_evenly_spaced(from + longest, to, longest, max(number - 1, 0))
  }
}

// Whoever has followed one of these is just where they'd be after the other.
pub spec fn end_alike(plan: [Instruction], other: [Instruction]) -> Bool {
  current_state(plan) == current_state(other)
    and delivered(plan) == delivered(other)
    and is_first_run(plan) == is_first_run(other)
    and has_just_delivered(plan) == has_just_delivered(other)
    and (every state: Int {
      every place: Place {
        is_saved(plan, state, place) == is_saved(other, state, place)
      }
    })
}

pub proof fn cutting_keeps_the_rules(
  plan: [Instruction],
  longest: Int,
  setup: Setup,
  costs: Costs,
) {
  spec cut = in_pieces(plan, longest)

  require longest >= 1, can_follow_all(plan, setup), is_orderly(plan)
  decreases plan.size

  claim can_follow_all(cut, setup) and is_orderly(cut) and end_alike(cut, plan)
  claim costs.of(cut) == costs.of(plan)
  claim plan.last() is some(:advance(_, _)) or cut.last() == plan.last()

  last = plan.last() else return
  before = plan[..plan.size - 1]
  cutting_keeps_the_rules(before, longest, setup, costs)
  if last is :advance(_, _) {
    pieces_act_as_one(in_pieces(before, longest), last, longest, setup, costs)
  }
}

proof fn pieces_act_as_one(
  done: [Instruction],
  next: Instruction,
  longest: Int,
  setup: Setup,
  costs: Costs,
) {
  spec cut = done + pieces_of(next, longest)

  require longest >= 1, next is :advance(_, _), can_follow(done, next, setup)
  require can_follow_all(done, setup), is_orderly(done), not has_just_delivered(done)
  decreases steps_run(next)

  claim can_follow_all(cut, setup) and is_orderly(cut) and end_alike(cut, done + [next])
  claim costs.of(cut) == costs.of(done) + costs.price(next)

  if next is :advance(from, to) and to - from > longest {
    first = Instruction.advance(from, from + longest)
    rest = Instruction.advance(from + longest, to)
    prove cut == done + [first] + pieces_of(rest, longest)
    pieces_act_as_one(done + [first], rest, longest, setup, costs)
  }
}

pub proof fn short_advances_stay_whole(plan: [Instruction], longest: Int) {
  require advances_fit(plan, longest)
  decreases plan.size
  claim in_pieces(plan, longest) == plan

  if not plan.is_empty() { short_advances_stay_whole(plan[..plan.size - 1], longest) }
}

pub proof fn joining_undoes_cutting(plan: [Instruction], longest: Int) {
  require has_whole_advances(plan)
  decreases plan.size
  claim joined(in_pieces(plan, longest)) == plan

  last = plan.last() else return
  before = plan[..plan.size - 1]
  joining_undoes_cutting(before, longest)
  pieces_join_as_one(in_pieces(before, longest), last, longest)
}

proof fn pieces_join_as_one(done: [Instruction], next: Instruction, longest: Int) {
  decreases steps_run(next)
  claim joined(done + pieces_of(next, longest)) == joined(done + [next])

  if next is :advance(from, to) and 1 <= longest < to - from {
    first = Instruction.advance(from, from + longest)
    rest = Instruction.advance(from + longest, to)
    pieces_join_as_one(done + [first], rest, longest)

    // The first piece and the rest join to make the whole advance.
    prove joined(done + [first] + [rest]) == joined(done + [next])
  }
}

pub proof fn all_pieces_fit(plan: [Instruction], longest: Int) {
  require longest >= 1, advances_fit(plan, Int.max_value())
  decreases plan.size
  claim advances_fit(in_pieces(plan, longest), longest)

  last = plan.last() else return
  all_pieces_fit(plan[..plan.size - 1], longest)
  pieces_fit(last, longest)
}

proof fn pieces_fit(instruction: Instruction, longest: Int) {
  require longest >= 1, advances_fit([instruction], Int.max_value())
  decreases steps_run(instruction)
  claim advances_fit(pieces_of(instruction, longest), longest)

  if instruction is :advance(from, to) and to - from > longest {
    pieces_fit(:advance(from + longest, to), longest)
  }
}
