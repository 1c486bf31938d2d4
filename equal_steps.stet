// When all steps cost the same, the cheapest use of the fast slots has a closed form (Griewank's
// binomial checkpointing), so no table of ranges is needed.
//
// With s slots, and no step run more than t times, a plan can deliver at most C(s + t, t) states.
// That number is called its reach here.
import ./costs { Costs }

// `reaches[t]` is the reach with t runs, up to the first that covers the whole computation, and
// `earlier_reaches[t]` is the sum of those before it.
pub type EqualSteps { slots: Int, step_cost: Int, reaches: List<Int>, earlier_reaches: List<Int> }

// Starts with no slots, which is enough only for a computation with no steps.
pub fn EqualSteps.new(step_cost: Int) -> EqualSteps {
  EqualSteps { slots: 0, step_cost, reaches: [1], earlier_reaches: [0] }
}

pub fn EqualSteps.add_slot(edit self, costs: Costs) {
  @slots += 1
  @reaches = [1]
  @earlier_reaches = [0]
  var runs = 0
  while @reaches[runs] <= costs.last_state() {
    @earlier_reaches.push(@earlier_reaches[runs] + @reaches[runs])
    @reaches.push(next_reach(@reaches[runs], @slots, runs + 1))
    runs += 1
  }
}

// The cost of delivering `first..=last`, when `first` is the current state.
pub fn EqualSteps.cost(self, first: Int, last: Int) -> Int {
  states = last - first + 1
  runs = @reaches.partition_point(reach => reach < states)
  (runs * states - @earlier_reaches[runs]) * @step_cost
}

// The earliest best split point of `first..=last`.
pub fn split(slots: Int, first: Int, last: Int) -> Int {
  // These end up as the reach that covers the range, and the reaches with one and two runs fewer.
  var reach = 1, one_fewer = 0, two_fewer = 0, runs = 0
  states = last - first + 1
  while reach < states {
    runs += 1
    (reach, one_fewer, two_fewer) = (next_reach(reach, slots, runs), reach, one_fewer)
  }

  // The states from the split on have a slot fewer, which by Pascal's rule leaves them this reach.
  tail_reach = reach - one_fewer
  first + max(max(states - tail_reach, two_fewer), 1)
}

// Returns C(slots + runs, runs), given the reach with one run fewer.
fn next_reach(reach: Int, slots: Int, runs: Int) -> Int { reach * (slots + runs) / runs }
