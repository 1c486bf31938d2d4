// Why no plan of any shape is cheaper than the recurrences say. This file is only here for its
// proofs.
//
// The argument has three parts. proofs/covers.stet defines a loose outline of a plan,
// proofs/any_plan.stet finds one in every correct plan, and proofs/reordering.stet shows that none
// beats the recurrences.
part proofs/any_plan, proofs/covers, proofs/reordering

import ./costs { Costs }
import ./instructions {
  Instruction, Place, Setup, can_follow_all, current_state, delivered, is_correct, is_saved,
}
import ./order { is_rising, never_falls }
import ./recurrence { in_slots, more_slots_cost_no_more, no_split_is_cheaper }
import ./route { is_segment }
import ./slow_recurrence {
  best_next, block_cost, chosen_start, in_block, least_cost, no_block_is_cheaper,
  no_start_is_cheaper, with_store,
}

// The plan needn't be orderly, so it may save any state in any place at any time.
pub proof fn no_plan_is_cheaper(costs: Costs, setup: Setup, plan: [Instruction]) {
  require setup == costs.setup(setup.slots), setup.slots >= 0, is_correct(plan, setup)
  claim least_cost(costs, setup.slots) <= costs.of(plan)

  slow_saves_need_a_store(plan, setup)
  undo_to_first_delivery(Rival { costs, setup, stored: slow_saves(plan) }, plan, [])
}

// A request is refused for too few slots only if there's no plan at all.
pub proof fn no_plan_has_fewer_slots(costs: Costs, setup: Setup, plan: [Instruction]) {
  require setup == costs.setup(setup.slots), setup.slots >= 0, is_correct(plan, setup)
  claim setup.slots >= costs.fewest_slots()

  if setup.slots < costs.fewest_slots() { no_way_back_without_storage(plan, setup) }
}
