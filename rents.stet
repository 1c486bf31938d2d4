// Works out a cost that no plan can beat, from the fact that few steps can be run only a few times.
//
// Suppose that each step also had to pay a rent, which is higher the fewer times it's run. It would
// then pay at least its best total of runs and rent. But the slots limit how many steps can have
// each number of runs, and so how much rent any plan collects. The rest must be the plan's own
// cost. That holds for any rents, so they're free to be guessed.
import ./costs { Costs }

// `drops[runs]` is how much the rent falls if a step that's run that many times is run once more.
// Returns none if the slow store could collect more rent than it charges, or a sum is too large.
pub fn floor_from_rents(drops: [Int], costs: Costs, slots: Int) -> Int? {
  rents = try rents_for(drops, costs, slots)
  collected = try most_collected(rents, costs, slots)

  // The final state has no step to run, so it pays the rent for no runs.
  var paid = i128(rents[0])
  for step in 0..costs.last_state() {
    cost = costs.between(step, step + 1)
    runs = drops.partition_point(drop => drop > cost)
    paid += try Int.of(i128(runs) * cost + rents[runs])
  }

  Int.of(paid - collected)
}

// Whether `floor_from_rents` can use these. This doesn't take time for each step, as that does.
pub fn are_affordable(drops: [Int], costs: Costs, slots: Int) -> Bool {
  rents_for(drops, costs, slots) is some(rents) and most_collected(rents, costs, slots) is not none
}

// With no slots every step needs a restore, however often it's run.
fn lowest_rent(costs: Costs, slots: Int) -> Int {
  if slots == 0 and costs.slow_store is some(store) { store.restore_cost } else { 0 }
}

// The rent for each number of runs. The last one is also for any more runs.
fn rents_for(drops: [Int], costs: Costs, slots: Int) -> List<Int>? {
  var rents = copy drops
  rents.push(lowest_rent(costs, slots))
  sums_onward(rents)
}

// The most rent that a plan can collect, less what it pays to the slow store.
fn most_collected(rents: [Int], costs: Costs, slots: Int) -> Int? {
  // This is for a segment whose steps have already been run some number of times.
  var by_segment = copy rents
  for _ in 0..slots { by_segment = try sums_onward(by_segment) }

  if costs.slow_store is some(store) {
    // A block's last segment has been run once, the one before it twice, and so on.
    var by_block = 0
    for runs in reverse 1..by_segment.size {
      by_block = try by_block.checked_add(max(by_segment[runs] - store.restore_cost, 0))
    }

    if by_block > store.save_cost { return none }
  }

  by_segment[0]
}

// Adds all the later amounts to each one.
fn sums_onward(take amounts: List<Int>) -> List<Int>? {
  for at in reverse 1..amounts.size {
    amounts[at - 1] = try amounts[at - 1].checked_add(amounts[at])
  }

  amounts
}
