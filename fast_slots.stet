// Chooses between the ways of finding what the fast slots can do.
import ./costs { Costs }
import ./equal_steps { EqualSteps, has_equal_paid_steps }
import ./instructions { Setup }
import ./recurrence { free_steps_cost_nothing, in_slots, is_best_split, saving_every_state_is_best }
import ./rough_search { RoughSplits }
import ./slot_search { SlotSearch, Splits }

// Free steps need no search. The limit on costs doesn't bound their number, so the closed form's
// counts could overflow.
type Method = free | equal(EqualSteps) | uneven(SlotSearch)

pub type FastSlots { pub readonly costs: ProofOnly<Costs>, pub readonly slots: Int, method: Method }
  claim 0 <= @slots < @costs.totals.size
  claim match @method {
    :free => @costs.cost_of_every_step == 0
    :equal(steps) => steps.is_exact(@costs, @slots)
    :uneven(search) => search.is_exact(@costs, @slots)
  }

type Source = anywhere | closed_form | searched(Splits) | rough(RoughSplits)

// What a plan still needs when the search is over.
pub type SplitRule {
  pub readonly costs: ProofOnly<Costs>,
  pub readonly max_slots: Int,
  source: Source,
}
  claim @max_slots < @costs.totals.size
  claim match @source {
    :anywhere => @costs.cost_of_every_step == 0
    :closed_form => has_equal_paid_steps(@costs)
    :searched(splits) => splits.are_exact(@costs, @max_slots)
    :rough(splits) => splits.cover(@max_slots, @costs)
  }

// Starts with no slots.
pub fn FastSlots.new(costs: Costs) -> FastSlots {
  method: Method = match costs.cost_of_every_step {
    some(0) => :free
    some(cost) => :equal(EqualSteps(cost))
    none => :uneven(SlotSearch())
  }

  FastSlots { costs: proof_only(costs), slots: 0, method }
}

pub fn FastSlots.add_slot(edit self, costs: Costs) {
  proved require identical(@costs, costs) and @slots < costs.last_state()
  claim never panics
  claim identical(@costs, costs) and @slots == old @slots + 1

  match edit @method {
    :free => {}
    :equal(steps) => steps.add_slot(costs)
    :uneven(search) => search.add_slot(costs)
  }

  @slots += 1
}

// The cost of delivering `first..=last`, when `first` is the current state.
pub fn FastSlots.cost(self, first: Int, last: Int) -> Int {
  proved require (@slots >= 1 or last == 0) and 0 <= first <= last <= @costs.last_state()
  claim never panics
  claim result == in_slots(@costs, @slots, first, last)

  match @method {
    :free => {
      proof free_steps_cost_nothing(@costs, @slots, first, last)
      0
    }
    :equal(steps) => steps.cost(first, last, @costs)
    :uneven(search) => search.cost(first, last)
  }
}

pub fn FastSlots.into_split_rule(take self) -> SplitRule {
  claim identical(result.costs, @costs) and result.max_slots == @slots and result.is_exact()

  source: Source = match take @method {
    :free => :anywhere
    :equal(_) => :closed_form
    :uneven(search) => :searched(search.splits)
  }

  SplitRule { costs: @costs, max_slots: @slots, source }
}

pub fn SplitRule.for_equal_steps(max_slots: Int, costs: Costs) -> SplitRule {
  proved require costs.cost_of_every_step is not none and max_slots <= costs.last_state()

  source: Source = if costs.cost_of_every_step == 0 { :anywhere } else { :closed_form }
  SplitRule { costs: proof_only(costs), max_slots, source }
}

pub fn SplitRule.rough(
  take splits: RoughSplits,
  max_slots: Int,
  costs: ProofOnly<Costs>,
) -> SplitRule {
  proved require splits.cover(max_slots, costs)

  SplitRule { costs, max_slots, source: :rough(splits) }
}

pub spec fn SplitRule.is_exact(self) -> Bool { @source is not :rough(_) }

// Even a rough rule gives the best splits if there's a slot for each step.
pub spec fn SplitRule.is_best_for(self, setup: Setup) -> Bool {
  @is_exact() or setup.slots >= setup.last_state
}

pub spec fn SplitRule.covers(self, setup: Setup) -> Bool {
  setup.slots <= @max_slots and setup.last_state == @costs.last_state()
}

// Where to advance to from `first`, when the states `first..=last` are still to be delivered.
// `slots` counts the one that holds `first`.
pub fn SplitRule.split(self, slots: Int, first: Int, last: Int) -> Int {
  proved require 2 <= slots <= @max_slots and 0 <= first < last <= @costs.last_state()
  claim never panics
  claim first < result <= last
  claim if @is_exact() or last - first <= slots {
    is_best_split(@costs, slots, first, result, last)
  }

  proof if last - first <= slots { saving_every_state_is_best(@costs, slots, first, last) }
  match @source {
    :anywhere => {
      proof free_steps_cost_nothing(@costs, slots, first, last)
      last
    }
    :closed_form => equal_steps.split(slots, first, last, @costs)
    :searched(splits) => splits.of_range(slots, first, last)
    :rough(splits) => splits.of_range(slots, first, last)
  }
}
