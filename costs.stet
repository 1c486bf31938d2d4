// What a computation costs to run. Step i leads from state i to state i + 1, so a computation of n
// steps has the states 0 to n.
import ./instructions { Instruction, Setup }
import ./order { never_falls }
import ./problem { Problem }

// A second store, which holds any number of states, and charges for each save and each restore.
// Its charges are in the same unit as the steps' costs.
pub data SlowStore { save_cost: Int, restore_cost: Int }

pub type Costs {
  // `totals[i]` is the cost of reaching state i from state 0.
  pub readonly totals: List<Int>,

  // This is none unless there are steps, and they all cost the same.
  pub readonly cost_of_every_step: Int?,
  pub readonly slow_store: SlowStore?,
} where totals.size >= 1
  claim @totals[0] == 0 and never_falls(@totals)
  claim if @cost_of_every_step is some(cost) {
    cost >= 0 and every state, total in @totals { total == state * cost }
  }
  claim has_valid_charges(@slow_store)
  claim fits(@totals[@totals.size - 1] + round_trip(@slow_store), @totals.size - 1)

pub spec fn are_valid(step_costs: [Int], slow_store: SlowStore?) -> Bool {
  (every cost in step_costs { cost >= 0 })
    and has_valid_charges(slow_store)
    and fits(step_costs.sum() + round_trip(slow_store), step_costs.size)
}

// The problem is true of these costs.
pub spec fn have_problem(step_costs: [Int], slow_store: SlowStore?, problem: Problem) -> Bool {
  match problem {
    :negative_step_cost(step) => step_costs.get(step) is some(cost) and cost < 0
    :negative_slow_store_cost => not has_valid_charges(slow_store)
    :costs_too_large => not fits(step_costs.sum() + round_trip(slow_store), step_costs.size)
    :too_few_slots(_) | :beyond_max_slots(_) | :longest_advance_below_one => false
    :over_memory_limit(_, _, _) | :pieces_over_memory_limit(_, _) => false
  }
}

pub spec fn has_valid_charges(slow_store: SlowStore?) -> Bool {
  store = slow_store else return true
  store.save_cost >= 0 and store.restore_cost >= 0
}

pub spec fn round_trip(slow_store: SlowStore?) -> Int {
  store = slow_store else return 0
  store.save_cost + store.restore_cost
}

pub spec fn fits(dearest_run: Int, steps: Int) -> Bool {
  dearest_run <= Int.max_value() and dearest_run * steps <= Int.max_value()
}

pub fn check_costs(step_costs: [Int], slow_store: SlowStore? = none) fails Problem {
  claim never panics
  claim never allocates
  claim succeeds == are_valid(step_costs, slow_store)
  claim if fails Problem(problem) { have_problem(step_costs, slow_store, problem) }

  if step_costs.find_where(cost => cost < 0) is some(step) { fail :negative_step_cost(step) }
  if slow_store is some(store) and (store.save_cost < 0 or store.restore_cost < 0) {
    fail :negative_slow_store_cost
  }

  var dearest_run = 0
  for cost in step_costs {
    dearest_run = dearest_run.checked_add(cost) else fail :costs_too_large
  }

  if slow_store is some(store) {
    for charge in [store.save_cost, store.restore_cost] {
      dearest_run = dearest_run.checked_add(charge) else fail :costs_too_large
    }
  }

  // Even the worst plan that a search looks at has only one advance, one save and one restore for
  // each step. So if this fits, none of the search's sums can overflow.
  if dearest_run.checked_mul(step_costs.size) is none { fail :costs_too_large }
}

pub fn Costs.new(step_costs: [Int], slow_store: SlowStore? = none) -> Costs {
  proved require are_valid(step_costs, slow_store)
  claim never panics
  claim result.are(step_costs, slow_store)

  var totals: List<Int> = [0], total = 0
  totals.reserve(step_costs.size)
  for step, cost in step_costs {
    // The total is part of a sum that fits. A caller's release needs to be told that.
    prove total + cost == step_costs[..step + 1].sum() <= step_costs.sum()
    total += cost
    totals.push(total)
  }

  Costs { totals, cost_of_every_step: common_cost(step_costs), slow_store }
}

// What every step costs, if there are steps and they all cost the same.
pub fn common_cost(step_costs: [Int]) -> Int? {
  if step_costs.min() == step_costs.max() { step_costs.first() } else { none }
}

// These are the costs that the user gave.
pub spec fn Costs.are(self, step_costs: [Int], slow_store: SlowStore?) -> Bool {
  @totals.size == step_costs.size + 1
    and @slow_store == slow_store
    and (every state, total in @totals { total == step_costs[..state].sum() })
    and @cost_of_every_step
      == if step_costs.min() == step_costs.max() { step_costs.first() } else { none }
}

pub fn Costs.without_slow_store(self) -> Costs { Costs { ..self, slow_store: none } }

// The number of the final state, which is also the number of steps.
pub fn Costs.last_state(self) -> Int { @totals.size - 1 }

// State 0 needs a slot, unless it can go in the slow store or is the only state.
pub fn fewest_slots_for(steps: Int, slow_store: SlowStore?) -> Int {
  if steps == 0 or slow_store is not none { 0 } else { 1 }
}

pub fn Costs.fewest_slots(self) -> Int { fewest_slots_for(@last_state(), @slow_store) }

// A search has a cost for the fewest slots, and then for each slot more. It stops early just when
// it reaches the cost of running each step once.
pub spec fn Costs.search_ends_with(self, cheapest: [Int], max_slots: Int) -> Bool {
  one_run = @distance(0, @last_state())
  last = cheapest.last() else return false
  slots = @fewest_slots() + cheapest.size - 1
  (every at in 0..cheapest.size - 1 { cheapest[at] > one_run })
    and (slots == max_slots or (slots < max_slots and last == one_run))
}

pub fn Costs.setup(self, slots: Int) -> Setup {
  Setup { last_state: @last_state(), slots, has_slow_store: @slow_store is not none }
}

// The cost of advancing from one state to a later one.
pub fn Costs.between(self, from: Int, to: Int) -> Int { @totals[to] - @totals[from] }

// What it costs to follow these instructions. The fast slots are free to use.
pub spec fn Costs.of(self, plan: [Instruction]) -> Int {
  last = plan.last() else return 0
  @of(plan[..plan.size - 1]) + @price(last)
}

pub spec fn Costs.price(self, instruction: Instruction) -> Int {
  match instruction {
    :advance(from, to) => @distance(from, to)
    :save(_, :slow_store) => @save_cost()
    :restore(_, :slow_store) => @restore_cost()
    :save(_, :slot(_)) | :restore(_, :slot(_)) | :discard(_, _) | :deliver(_) => 0
  }
}

// The cost of reaching a state from state 0. This and `distance` are for claims, so they take any
// numbers.
pub spec fn Costs.to_reach(self, state: Int) -> Int {
  claim 0 <= result <= @totals[@totals.size - 1]

  if state < 0 { 0 } else { @totals[min(state, @totals.size - 1)] }
}

pub spec fn Costs.distance(self, from: Int, to: Int) -> Int {
  claim if from <= to { result >= 0 }

  @to_reach(to) - @to_reach(from)
}

pub spec fn Costs.save_cost(self) -> Int { @slow_store?.save_cost else 0 }
pub spec fn Costs.restore_cost(self) -> Int { @slow_store?.restore_cost else 0 }

// The cost of running every step, and paying both charges, this many times.
pub spec fn Costs.dearest_runs(self, count: Int) -> Int {
  claim if count < @totals.size { result <= Int.max_value() }

  count * (@totals[@totals.size - 1] + round_trip(@slow_store))
}
