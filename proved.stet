// Rules that compare several calls. This file is only here for its proofs.
import ./rewind { Planner }

pub proof fn adding_slots_never_raises_the_cost(planner: Planner, fewer: Int, more: Int) {
  require planner.fewest_slots <= fewer <= more <= planner.max_slots

  claim planner.cost(more) <= planner.cost(fewer)
  claim if planner.plan(fewer) returns before and planner.plan(more) returns after {
    after.cost <= before.cost
  }
}
