// Finds a good plan and a floor for each number of slots, in time that's linear in the steps.
//
// Each number of slots is quoted the cheapest of its own drafts and of all those with fewer slots,
// so a slot never raises the cost.
part proofs/quick_search

import ./costs { Costs }
import ./draft { Draft }
import ./drafter { beats_averaging, best_draft, drafters_for, is_draft_for, lowest_drafted }
import ./every_plan { store_can_go_unused }
import ./floor { find_floor, rank_steps }
import ./instructions {
  Instruction, has_just_delivered, has_whole_advances, is_correct, is_orderly,
}
import ./rough_search { RoughSearch }
import ./slow_recurrence { cost_falls_to_one_run, least_cost }

// Each list has an item for the fewest slots, and then for each slot more, until there's nothing
// left to save.
pub type QuickSearch {
  pub readonly costs: ProofOnly<Costs>,
  pub readonly drafts: List<Draft>,
  pub readonly quotes: List<Int>,
  pub readonly floors: List<Int>,
}
  claim are_drafted(@quotes, @drafts, @costs) and enclose_least_costs(@floors, @quotes, @costs)
  claim are_quoted(@quotes, :cost, @costs) and are_quoted(@floors, :floor, @costs)

  // A slot for each step leaves nothing to save.
  claim every at, cost in @quotes {
    @costs.fewest_slots() + at < @costs.last_state()
      or cost == @costs.distance(0, @costs.last_state())
  }

pub fn QuickSearch.new(costs: Costs, max_slots: Int) -> QuickSearch {
  proved require max_slots >= costs.fewest_slots() and costs.last_state() >= 1
  claim never panics
  claim identical(result.costs, costs) and costs.search_ends_with(result.quotes, max_slots)

  one_run = costs.between(0, costs.last_state())
  storeless = costs.without_slow_store()  // The rough search is only about the fast slots.
  drafters = drafters_for(costs, storeless)
  ranked = rank_steps(costs)
  var rough = RoughSearch(storeless), cost = Int.max_value(), floor = Int.max_value()
  var drafts = List<Draft>(), quotes = List<Int>(), floors = List<Int>()
  for slots in costs.fewest_slots()..=max_slots {
    invariant costs.fewest_slots() + quotes.size == slots <= costs.last_state()
    invariant every earlier in quotes { earlier > one_run }
    invariant rough.suits(costs) and rough.slots == max(slots - 1, 0)
    invariant rough_with(storeless, rough.slots) is some(same) and identical(rough, same)
    invariant cost == quoted(:cost, costs, slots - 1) and floor == quoted(:floor, costs, slots - 1)
    invariant are_drafted(quotes, drafts, costs) and enclose_least_costs(floors, quotes, costs)
    invariant are_quoted(quotes, :cost, costs) and are_quoted(floors, :floor, costs)

    if slots > 0 { rough = rough.with_another_slot(storeless) }
    draft = best_draft(drafters, rough, proof_only(costs))
    cost = min(cost, draft.cost)
    floor = min(floor, find_floor(costs, ranked, slots))
    proof {
      unfold rough_with(storeless, slots)
      unfold found_with(:cost, storeless, slots)
      unfold found_with(:cost, costs, slots)
      unfold found_with(:floor, costs, slots)
      prove cost == quoted(:cost, costs, slots)
      prove floor == quoted(:floor, costs, slots)
      cost_falls_to_one_run(costs, max(slots - 1, costs.fewest_slots()), slots)
      prove floor <= least_cost(costs, slots) <= cost
      prove slots < costs.last_state() or cost == one_run
    }

    drafts.push(draft)
    quotes.push(cost)
    floors.push(floor)
    if cost == one_run { break }
  }

  QuickSearch { costs: proof_only(costs), drafts, quotes, floors }
}

// The plan of `drafts[at]`. One that was drafted without the slow store does just as well with it.
pub fn QuickSearch.write(self, at: Int) -> List<Instruction> {
  spec slots = @costs.fewest_slots() + at
  proved require 0 <= at < @drafts.size
  claim never panics
  claim is_correct(result, @costs.setup(slots))
    and is_orderly(result)
    and has_just_delivered(result)
  claim has_whole_advances(result) and @costs.of(result) == @drafts[at].cost

  plan = @drafts[at].write()
  proof if not @drafts[at].setup.has_slow_store { store_can_go_unused(@costs, plan, slots) }
  plan
}
