// When all steps cost the same, the cheapest use of the fast slots has a closed form (Griewank's
// binomial checkpointing), so no table of ranges is needed.
//
// With s slots, and no step run more than t times, a plan can deliver at most C(s + t, t) states.
// That number is called its reach here.
part proofs/equal_steps

import ./costs { Costs }
import ./recurrence {
  chosen_split, every_step_is_run, in_slots, is_best_split, no_split_is_cheaper,
  one_run_per_state_is_enough, takes_chosen_split,
}

// `reaches[t]` is the reach with t runs, up to the first that covers the whole computation, and
// `earlier_reaches[t]` is the sum of those before it.
pub type EqualSteps { slots: Int, step_cost: Int, reaches: List<Int>, earlier_reaches: List<Int> }

pub spec fn has_equal_paid_steps(costs: Costs) -> Bool {
  costs.cost_of_every_step is some(cost) and cost > 0
}

pub spec fn EqualSteps.is_exact(self, costs: Costs, slots: Int) -> Bool {
  has_equal_paid_steps(costs)
    and costs.cost_of_every_step == @step_cost
    and @slots == slots >= 0
    and 1 <= @reaches.size == @earlier_reaches.size
    and @reaches.size <= costs.totals.size
    and (slots == 0 or @reaches[@reaches.size - 1] > costs.last_state())
    and are_reaches(@reaches, @earlier_reaches, slots)
}

spec fn are_reaches(reaches: [Int], earlier_reaches: [Int], slots: Int) -> Bool {
  (every runs, reach in reaches { reach == reach_of(slots, runs) })
    and every runs, sum in earlier_reaches { sum == reaches_before(slots, runs) }
}

// Starts with no slots, which is enough only for a computation with no steps.
pub fn EqualSteps.new(step_cost: Int) -> EqualSteps {
  EqualSteps { slots: 0, step_cost, reaches: [1], earlier_reaches: [0] }
}

pub fn EqualSteps.add_slot(edit self, costs: Costs) {
  proved require @is_exact(costs, @slots) and @slots < costs.last_state()
  claim never panics
  claim @is_exact(costs, old @slots + 1)

  proof few_enough_steps(costs)
  @slots += 1
  @reaches = [1]
  @earlier_reaches = [0]
  var runs = 0
  while @reaches[runs] <= costs.last_state() {
    invariant 0 <= runs <= costs.last_state() and @reaches.size == @earlier_reaches.size == runs + 1
    invariant are_reaches(@reaches, @earlier_reaches, @slots)
    invariant @earlier_reaches[runs] <= runs * costs.last_state()
    decreases costs.last_state() - runs

    proof ratio_of_reaches(@slots, runs + 1)
    @earlier_reaches.push(@earlier_reaches[runs] + @reaches[runs])
    @reaches.push(next_reach(@reaches[runs], @slots, runs + 1))
    runs += 1
  }
}

// The cost of delivering `first..=last`, when `first` is the current state.
pub fn EqualSteps.cost(self, first: Int, last: Int, costs: ProofOnly<Costs>) -> Int {
  proved require @is_exact(costs, @slots)
    and (@slots >= 1 or last == 0)
    and 0 <= first <= last <= costs.last_state()
  claim never panics
  claim result == in_slots(costs, @slots, first, last)

  states = last - first + 1
  runs = @reaches.partition_point(reach => reach < states)
  proof {
    few_enough_steps(costs)
    closed_form_is_exact(costs, @step_cost, @slots, runs, first, last)
    one_run_per_state_is_enough(costs, @slots, first, last)
  }

  (runs * states - @earlier_reaches[runs]) * @step_cost
}

// The earliest best split point of `first..=last`.
pub fn split(slots: Int, first: Int, last: Int, costs: ProofOnly<Costs>) -> Int {
  proved require has_equal_paid_steps(costs)
  proved require 1 <= slots <= costs.last_state() and 0 <= first < last <= costs.last_state()
  claim never panics
  claim is_best_split(costs, slots, first, result, last)

  proof few_enough_steps(costs)

  // These end up as the reach that covers the range, and the reaches with one and two runs fewer.
  var reach = 1, one_fewer = 0, two_fewer = 0, runs = 0
  states = last - first + 1
  while reach < states {
    invariant runs >= 0 and reach == reach_of(slots, runs) and one_fewer < states
    invariant one_fewer == reach_of(slots, runs - 1) and two_fewer == reach_of(slots, runs - 2)
    decreases max(states - runs, 0)

    runs += 1
    proof ratio_of_reaches(slots, runs)
    (reach, one_fewer, two_fewer) = (next_reach(reach, slots, runs), reach, one_fewer)
  }

  proof closed_form_is_exact(costs, costs.cost_of_every_step else never, slots, runs, first, last)

  // The states from the split on have a slot fewer, which by Pascal's rule leaves them this reach.
  tail_reach = reach - one_fewer
  first + max(max(states - tail_reach, two_fewer), 1)
}

// Returns C(slots + runs, runs), given the reach with one run fewer.
fn next_reach(reach: Int, slots: Int, runs: Int) -> Int { reach * (slots + runs) / runs }
