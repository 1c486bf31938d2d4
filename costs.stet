// What a computation costs to run. Step i leads from state i to state i + 1, so a computation of n
// steps has the states 0 to n.
import ./instructions { Instruction }
import ./problem { Problem }

// A second store, which holds any number of states, and charges for each save and each restore.
// Its charges are in the same unit as the steps' costs.
pub data SlowStore { save_cost: Int, restore_cost: Int }

pub type Costs {
  // `totals[i]` is the cost of reaching state i from state 0.
  pub readonly totals: List<Int>,

  // This is none unless there are steps, and they all cost the same.
  pub readonly cost_of_every_step: Int?,
  pub readonly slow_store: SlowStore?,
} where totals.size >= 1

pub fn Costs.new(step_costs: [Int], slow_store: SlowStore? = none) -> Costs fails Problem {
  if step_costs.find_where(cost => cost < 0) is some(step) { fail :negative_step_cost(step) }

  var totals: List<Int> = [0], total = 0
  for cost in step_costs {
    total = total.checked_add(cost) else fail :costs_too_large
    totals.push(total)
  }

  var dearest_run = total
  if slow_store is some(store) {
    for charge in [store.save_cost, store.restore_cost] {
      if charge < 0 { fail :negative_slow_store_cost }
      dearest_run = dearest_run.checked_add(charge) else fail :costs_too_large
    }
  }

  // Even the worst plan that a search looks at has only one advance, one save and one restore for
  // each step. So if this fits, none of the search's sums can overflow.
  if dearest_run.checked_mul(step_costs.size) is none { fail :costs_too_large }

  are_equal = step_costs.min() == step_costs.max()
  Costs {
    totals,
    cost_of_every_step: if are_equal { step_costs.first() } else { none },
    slow_store,
  }
}

// The number of the final state, which is also the number of steps.
pub fn Costs.last_state(self) -> Int { @totals.size - 1 }

// The cost of advancing from one state to a later one.
pub fn Costs.between(self, from: Int, to: Int) -> Int { @totals[to] - @totals[from] }

// What it costs to follow one instruction. The fast slots are free to use.
pub fn Costs.of(self, instruction: Instruction) -> Int {
  match instruction {
    :advance(from, to) => @between(from, to)
    :save(_, :slow_store) => @slow_store?.save_cost else panic("there's no slow store")
    :restore(_, :slow_store) => @slow_store?.restore_cost else panic("there's no slow store")
    :save(_, :slot(_)) | :restore(_, :slot(_)) | :discard(_, _) | :deliver(_) => 0
  }
}
