// Rules about several calls. This file is only here for its proofs.
import ./instructions { Setup, is_correct }
import ./rewind { Plan, Planner, SlowStore }

pub proof fn adding_slots_never_raises_the_cost(planner: Planner, fewer: Int, more: Int) {
  require planner.fewest_slots <= fewer <= more <= planner.max_slots

  claim planner.cost(more) <= planner.cost(fewer)
  claim if planner.plan(fewer) returns before and planner.plan(more) returns after {
    after.cost <= before.cost
  }
}

// The rules hold for the very steps, slots and store that the user gave.
pub fn plan_from_scratch(
  step_costs: [Int],
  max_slots: Int,
  slots: Int,
  slow_store: SlowStore?,
) -> Plan {
  spec given = Setup {
    last_state: step_costs.size,
    slots: 0,
    has_slow_store: slow_store is not none,
  }

  claim if succeeds {
    result.slots <= slots
      and is_correct(result.instructions, Setup { ..given, slots: result.slots })
  }

  Planner(step_costs, max_slots, slow_store).plan(slots)
}
