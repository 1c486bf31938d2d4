// Works out a cost that no plan can beat, from the fact that few steps can be run only a few times.
//
// Suppose that each step also had to pay a rent, which is higher the fewer times it's run. It would
// then pay at least its best total of runs and rent. But the slots limit how many steps can have
// each number of runs, and so how much rent any plan collects. The rest must be the plan's own
// cost. That holds for any rents, so they're free to be guessed.
part proofs/rents

import ./costs { Costs }
import ./recurrence { chosen_split, in_slots }
import ./slow_recurrence { best_next, chosen_start, in_block, least_cost, with_store }

pub spec fn are_drops(drops: [Int]) -> Bool {
  every later, drop in drops {
    drop >= 0 and every earlier in 0..later { drops[earlier] >= drop }
  }
}

// `drops[runs]` is how much the rent falls if a step that's run that many times is run once more.
// Returns none if the slow store could collect more rent than it charges, or a sum is too large.
pub fn floor_from_rents(drops: [Int], costs: Costs, slots: Int) -> Int? {
  proved require are_drops(drops) and slots >= costs.fewest_slots()
  claim never panics
  claim if result is some(floor) { floor <= least_cost(costs, slots) }

  rents = try rents_for(drops, costs, slots)
  collected = try most_collected(rents, costs, slots)

  // The final state has no step to run, so it pays the rent for no runs.
  var paid = i128(rents[0])
  for step in 0..costs.last_state() {
    invariant paid == rents[0] + paid_before(rents, costs, step)

    cost = costs.between(step, step + 1)
    runs = drops.partition_point(drop => drop > cost)
    proof best_runs_pay_least(rents, drops, cost, runs, drops.size)
    paid += try Int.of(i128(runs) * cost + rents[runs])
  }

  proof if costs.slow_store is none {
    segment_pays(rents, costs, slots, 0, 0, costs.last_state())
  } else {
    route_pays(rents, costs, slots, 0, costs.last_state())
  }

  Int.of(paid - collected)
}

// Whether `floor_from_rents` can use these. This doesn't take time for each step, as that does.
pub fn are_affordable(drops: [Int], costs: Costs, slots: Int) -> Bool {
  proved require are_drops(drops) and slots >= 0
  claim never panics

  rents_for(drops, costs, slots) is some(rents) and most_collected(rents, costs, slots) is not none
}

// With no slots every step needs a restore, however often it's run.
fn lowest_rent(costs: Costs, slots: Int) -> Int {
  if slots == 0 and costs.slow_store is some(store) { store.restore_cost } else { 0 }
}

// The rent for each number of runs. The last one is also for any more runs.
fn rents_for(drops: [Int], costs: Costs, slots: Int) -> List<Int>? {
  proved require are_drops(drops)
  claim never panics
  claim if result is some(found) { are_rents(found, costs, slots) and fall_by(found, drops) }

  var rents = copy drops
  rents.push(lowest_rent(costs, slots))
  sums_onward(rents)
}

// The most rent that a plan can collect, less what it pays to the slow store.
fn most_collected(rents: [Int], costs: Costs, slots: Int) -> Int? {
  proved require are_rents(rents, costs, slots) and slots >= 0
  claim never panics
  claim if result is some(most) {
    most == segment_rent(rents, slots, 0)
      and (costs.slow_store is none
        or block_rent(rents, slots, costs.restore_cost(), 1) <= costs.save_cost())
  }

  // This is for a segment whose steps have already been run some number of times.
  var by_segment = copy rents
  for added in 0..slots {
    invariant are_segment_rents(by_segment, rents, added, 0)

    by_segment = try sums_onward(by_segment)
  }

  if costs.slow_store is some(store) {
    // A block's last segment has been run once, the one before it twice, and so on.
    var by_block = 0
    for runs in reverse 1..by_segment.size {
      invariant by_block == block_rent(rents, slots, store.restore_cost, runs)

      by_block = try by_block.checked_add(max(by_segment[runs] - store.restore_cost, 0))
    }

    if by_block > store.save_cost { return none }
  }

  by_segment[0]
}

// Adds all the later amounts to each one.
fn sums_onward(take amounts: List<Int>) -> List<Int>? {
  proved require not amounts.is_empty() and every amount in amounts { amount >= 0 }
  claim never panics
  claim if result is some(sums) { are_sums_onward(sums, old amounts, 0) }

  for at in reverse 1..amounts.size {
    amounts[at - 1] = try amounts[at - 1].checked_add(amounts[at])
  }

  amounts
}
