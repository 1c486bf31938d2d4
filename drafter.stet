// Makes the drafts for one number of slots, and chooses among them.
//
// There are up to four. If several are the cheapest, the first of them in this order wins:
// 1. The rough search's plan, with the slow store.
// 2. The averaged plan, with the slow store.
// 3. The rough search's plan, without it.
// 4. The averaged plan, without it.
//
// A caller who has no store gets just the last two, so offering one never raises the cost.
part proofs/drafter

import ./costs { Costs, check_costs }
import ./draft { Draft, can_stand_in }
import ./equal_plan { equal_steps_plan }
import ./instructions { Instruction }
import ./rough_route { Role, rough_roles }
import ./rough_search { RoughSearch }
import ./slow_recurrence { cost_falls_to_one_run, least_cost }

// Makes the drafts that have the slow store, or those that don't.
pub type Drafter { costs: read Costs, averaged: Frozen<Costs>? }
  claim @costs.last_state() >= 1 and identical(@averaged, averaged_costs(@costs))
  claim if @averaged is some(equal_costs) { can_stand_in(equal_costs.value, @costs) }

pub fn drafters_for(costs: Costs, storeless: Costs) -> List<Drafter> {
  proved require identical(storeless, costs.without_slow_store()) and costs.last_state() >= 1
  claim never panics
  claim are_drafters_for(result, costs)

  if costs.slow_store is none { [Drafter(storeless)] } else { [Drafter(costs), Drafter(storeless)] }
}

pub fn best_draft(drafters: [Drafter], rough: RoughSearch, costs: ProofOnly<Costs>) -> Draft {
  spec storeless = costs.without_slow_store()
  spec one_run = costs.distance(0, costs.last_state())
  proved require are_drafters_for(drafters, costs)
  proved require rough.suits(costs) and rough.slots >= costs.fewest_slots()
  claim never panics
  claim is_draft_for(result, costs, rough.slots)
  claim beats_averaging(result.cost, costs, rough.slots)
  claim rough.slots < costs.last_state() or result.cost == one_run
  claim result.cost == min(lowest_drafted(costs, rough), lowest_drafted(storeless, rough))

  var drafts = List<Draft>()
  for at, drafter in drafters {
    invariant every draft in drafts { is_draft_for(draft, costs, rough.slots) }
    invariant lowest_cost(drafts) == lowest_of_all(drafters[..at], rough)
    invariant if at > 0 {
      not drafts.is_empty() and beats_averaging(lowest_cost(drafts), costs, rough.slots)
    }

    invariant if at > 0 and rough.slots >= costs.last_state() { lowest_cost(drafts) <= one_run }

    drafts.append(drafter.drafts(rough))
  }

  proof {
    unfold lowest_of_all(drafters, rough) 3
    unfold lowest_drafted(costs, rough)
    unfold lowest_drafted(storeless, rough)
  }

  first_cheapest = drafts.find_min_by(draft => draft.cost) else panic("the first drafter has one")
  drafts.swap_remove(first_cheapest)
}

pub fn Drafter.new(costs: Costs) -> Drafter {
  proved require costs.last_state() >= 1

  Drafter { costs, averaged: averaged_costs(costs) }
}

// Gives every step the average cost, but at least 1. Returns none if that makes the costs too
// large.
fn averaged_costs(costs: Costs) -> Frozen<Costs>? {
  proved require costs.last_state() >= 1
  claim never panics
  claim if result is some(equal_costs) { can_stand_in(equal_costs.value, costs) }

  steps = costs.last_state()
  step_costs = List.filled(steps, max(costs.between(0, steps) / steps, 1))
  check_costs(step_costs, costs.slow_store) catch _ { return none }
  Frozen.of(Costs(step_costs, costs.slow_store))
}

// There are none if there's neither a slot nor a store.
fn Drafter.drafts(self, rough: RoughSearch) -> List<Draft> {
  proved require rough.suits(@costs)
  claim never panics
  claim result.is_empty() == (rough.slots < @costs.fewest_slots())
  claim every draft in result { @made(draft, rough) }
  claim result.is_empty() or beats_averaging(lowest_cost(result), @costs, rough.slots)
  claim rough.slots < @costs.last_state()
    or lowest_cost(result) <= @costs.distance(0, @costs.last_state())

  slots = rough.slots
  if slots < @costs.fewest_slots() { return [] }
  proof cost_falls_to_one_run(@costs, slots, slots)

  // With a slot for each step, the slow store has nothing to offer.
  roles = if @costs.slow_store is some(store) and slots < @costs.last_state() {
    rough_roles(@costs, store, rough)
  } else {
    List<Role>()
  }

  var drafts: List<Draft> = [Draft(:rough(roles, rough.splits), slots, @costs)]
  if @averaged is some(equal_costs) { drafts.push(Draft(:averaged(equal_costs), slots, @costs)) }
  drafts
}
