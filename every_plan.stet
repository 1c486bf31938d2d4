// Facts about every plan that can be followed, whichever search made it. This file is only here for
// its proofs.
import ./costs { Costs }
import ./instructions { Instruction, Setup, can_follow_all, current_state, is_saved }
import ./optimality { reaching_was_paid_for }

pub spec fn stays_in_range(plan: [Instruction], last_state: Int) -> Bool {
  every instruction in plan {
    if instruction is :advance(from, to) { 0 <= from < to <= last_state }
  }
}

pub proof fn advances_are_in_range(costs: Costs, plan: [Instruction], setup: Setup) {
  require can_follow_all(plan, setup)
  decreases plan.size
  claim stays_in_range(plan, setup.last_state)

  if plan.is_empty() { return }
  before = plan[..plan.size - 1]
  advances_are_in_range(costs, before, setup)
  reaching_was_paid_for(costs, setup, before, current_state(before), :slow_store)
}

pub proof fn no_part_costs_more(costs: Costs, plan: [Instruction], size: Int) {
  require stays_in_range(plan, costs.last_state()), 0 <= size <= plan.size
  decreases plan.size
  claim costs.of(plan[..size]) <= costs.of(plan)

  if size < plan.size { no_part_costs_more(costs, plan[..plan.size - 1], size) }
}

pub proof fn store_can_go_unused(costs: Costs, plan: [Instruction], slots: Int) {
  storeless = costs.without_slow_store()

  require can_follow_all(plan, storeless.setup(slots))
  decreases plan.size

  claim can_follow_all(plan, costs.setup(slots)) and costs.of(plan) == storeless.of(plan)
  claim every state: Int { not is_saved(plan, state, :slow_store) }

  if not plan.is_empty() { store_can_go_unused(costs, plan[..plan.size - 1], slots) }
}
