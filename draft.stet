// A plan that a quick search has found. It's kept as an outline, and is written out once to price
// it and again whenever it's asked for. So its cost doesn't rest on any of the search's estimates.
import ./costs { Costs }
import ./equal_plan { equal_steps_plan }
import ./every_plan { advances_are_in_range, no_part_costs_more, stays_in_range }
import ./fast_slots { SplitRule }
import ./instructions {
  Instruction, Setup, has_just_delivered, has_whole_advances, is_correct, is_orderly,
}
import ./optimality { no_plan_is_cheaper }
import ./recurrence { slot_for_each_step_is_enough }
import ./rough_route { Role, are_roles, route_for }
import ./rough_search { RoughSplits }
import ./schedule { write_plan }
import ./slow_recurrence { least_cost }

pub type Outline =
  // The cheapest plan for these other costs, whose steps are equal.
  | averaged(Frozen<Costs>)
  | rough(roles: List<Role>, splits: RoughSplits)

pub type Draft {
  pub readonly costs: ProofOnly<Costs>,
  pub readonly setup: Setup,
  pub readonly cost: Int,
  outline: Outline,
}
  claim @setup == @costs.setup(@setup.slots)
    and @outline.suits(@setup.slots, @costs)
    and if @outline.write(@setup, @costs) returns plan { @cost == @costs.of(plan) }
  claim @cost >= least_cost(@costs, @setup.slots)

pub spec fn Outline.suits(self, slots: Int, costs: Costs) -> Bool {
  costs.fewest_slots() <= slots <= costs.last_state() and match self {
    :averaged(equal_costs) => can_stand_in(equal_costs.value, costs)
    :rough(roles, splits) => are_roles(roles, costs.setup(slots)) and splits.cover(slots, costs)
  }
}

pub spec fn can_stand_in(equal_costs: Costs, costs: Costs) -> Bool {
  equal_costs.cost_of_every_step is not none
    and equal_costs.last_state() == costs.last_state()
    and equal_costs.slow_store == costs.slow_store
}

pub spec fn Outline.saves_every_state(self, slots: Int, costs: Costs) -> Bool {
  self is :rough(roles, _) and roles.is_empty() and slots == costs.last_state()
}

pub fn Draft.new(take outline: Outline, slots: Int, costs: Costs) -> Draft {
  proved require outline.suits(slots, costs)
  claim never panics
  claim identical(result.costs, costs) and result.setup.slots == slots
  claim if (old outline).saves_every_state(slots, costs) { result.cost <= costs.distance(0, slots) }
  claim if old outline is :averaged(equal_costs) {
    result.cost == costs.of(equal_steps_plan(equal_costs.value, slots))
  }

  setup = costs.setup(slots)
  plan = outline.write(setup, proof_only(costs))
  proof {
    no_plan_is_cheaper(costs, setup, plan)
    advances_are_in_range(costs, plan, setup)
  }

  Draft { costs: proof_only(costs), setup, cost: add_up(plan, costs), outline }
}

pub fn Draft.write(self) -> List<Instruction> {
  claim never panics
  claim is_correct(result, @setup) and is_orderly(result) and has_just_delivered(result)
  claim has_whole_advances(result)
  claim @costs.of(result) == @cost

  @outline.write(@setup, @costs)
}

fn Outline.write(self, setup: Setup, costs: ProofOnly<Costs>) -> List<Instruction> {
  spec slots = setup.slots
  proved require setup == costs.setup(slots) and @suits(slots, costs)
  claim never panics
  claim is_correct(result, setup) and is_orderly(result) and has_just_delivered(result)
  claim has_whole_advances(result)
  claim costs.of(result) <= Int.max_value()
  claim if @saves_every_state(slots, costs) { costs.of(result) <= costs.distance(0, slots) }

  proof slot_for_each_step_is_enough(costs, slots, 0, slots)
  match self {
    :averaged(equal_costs) => equal_steps_plan(equal_costs.value, setup.slots)
    :rough(roles, splits) =>
      write_plan(setup, route_for(roles, setup), SplitRule.rough(splits, setup.slots, costs))
  }
}

fn add_up(plan: [Instruction], costs: Costs) -> Int {
  proved require stays_in_range(plan, costs.last_state()) and costs.of(plan) <= Int.max_value()
  claim never panics
  claim result == costs.of(plan)

  var total = 0
  for at, instruction in plan {
    invariant total == costs.of(plan[..at])

    proof no_part_costs_more(costs, plan, at + 1)
    total += match (instruction, costs.slow_store) {
      (:advance(from, to), _) => costs.between(from, to)
      (:save(_, :slow_store), some(store)) => store.save_cost
      (:restore(_, :slow_store), some(store)) => store.restore_cost
      else => 0
    }
  }

  total
}
