// A plan that a quick search has found. It's kept as an outline, and is written out once to price
// it and again whenever it's asked for. So its cost doesn't rest on any of the search's estimates.
import ./costs { Costs }
import ./equal_plan { equal_steps_plan }
import ./fast_slots { SplitRule }
import ./instructions { Instruction }
import ./rough_route { Role, route_for }
import ./rough_search { RoughSplits }
import ./schedule { write_plan }

pub type Outline =
  // The cheapest plan for these other costs, whose steps are equal.
  | averaged(Frozen<Costs>)
  | rough(roles: List<Role>, splits: RoughSplits)

pub type Draft { pub readonly slots: Int, pub readonly cost: Int, outline: Outline }

pub fn Draft.new(take outline: Outline, slots: Int, costs: Costs) -> Draft {
  Draft { slots, cost: add_up(outline.write(slots, costs), costs), outline }
}

pub fn Draft.write(self, costs: Costs) -> List<Instruction> { @outline.write(@slots, costs) }

fn Outline.write(self, slots: Int, costs: Costs) -> List<Instruction> {
  setup = costs.setup(slots)
  match self {
    :averaged(equal_costs) => equal_steps_plan(equal_costs.value, slots)
    :rough(roles, splits) =>
      write_plan(setup, route_for(roles, setup), SplitRule.rough(splits, slots, costs))
  }
}

fn add_up(plan: [Instruction], costs: Costs) -> Int {
  var total = 0
  for instruction in plan {
    total += match (instruction, costs.slow_store) {
      (:advance(from, to), _) => costs.between(from, to)
      (:save(_, :slow_store), some(store)) => store.save_cost
      (:restore(_, :slow_store), some(store)) => store.restore_cost
      else => 0
    }
  }

  total
}
