// Chooses between the two ways of finding what the fast slots can do.
import ./costs { Costs }
import ./equal_steps { EqualSteps }
import ./slot_search { SlotSearch, Splits }

pub type FastSlots = equal(EqualSteps) | uneven(SlotSearch)

// What a plan still needs when the search is over.
pub type SplitRule = closed_form | searched(Splits)

// Starts with no slots.
pub fn FastSlots.new(costs: Costs) -> FastSlots {
  if costs.cost_of_every_step is some(cost) {
    :equal(EqualSteps(cost))
  } else {
    :uneven(SlotSearch())
  }
}

pub fn FastSlots.add_slot(edit self, costs: Costs) {
  match edit self {
    :equal(steps) => steps.add_slot(costs)
    :uneven(search) => search.add_slot(costs)
  }
}

// The cost of delivering `first..=last`, when `first` is the current state.
pub fn FastSlots.cost(self, first: Int, last: Int) -> Int {
  match self {
    :equal(steps) => steps.cost(first, last)
    :uneven(search) => search.cost(first, last)
  }
}

pub fn FastSlots.into_split_rule(take self) -> SplitRule {
  match take self {
    :equal(_) => :closed_form
    :uneven(search) => :searched(search.splits)
  }
}

pub fn SplitRule.split(self, slots: Int, first: Int, last: Int) -> Int {
  match self {
    :closed_form => equal_steps.split(slots, first, last)
    :searched(splits) => splits.of_range(slots, first, last)
  }
}
