// Finds a floor without searching for the cheapest plan. It guesses the rents of rents.stet by
// supposing that the dearest steps get the fewest runs, wherever they are.
import ./costs { Costs }
import ./recurrence { in_slots, one_run_per_state_is_enough }
import ./rents { are_affordable, are_drops, floor_from_rents }
import ./slow_recurrence { cost_falls_to_one_run, least_cost }

// This settles the number of blocks to within a small part of one step's rank.
const halvings = 36

// This only keeps `1 << doublings` in range. The doubling stops once a block has about as many
// segments as there are steps, and 2^47 steps wouldn't fit in memory.
const most_doublings = 48

pub fn rank_steps(costs: Costs) -> List<Int> {
  var ranked = List.filled_by(costs.last_state(), step => costs.between(step, step + 1))
  ranked.sort_by_int(cost => cost)
  ranked.reverse()
  ranked
}

// `ranked` has the steps' costs, dearest first.
pub fn find_floor(costs: Costs, ranked: [Int], slots: Int) -> Int {
  proved require slots >= costs.fewest_slots()
  claim never panics
  claim costs.distance(0, costs.last_state()) <= result <= least_cost(costs, slots)

  proof cost_falls_to_one_run(costs, slots, slots)
  if slots == 1 and costs.slow_store is none { return cost_with_one_slot(costs) }

  one_run = costs.between(0, costs.last_state())
  if floor_from_rents(guess_drops(ranked, slots, 0.0, 1), costs, slots) is some(floor) {
    return max(floor, one_run)
  }

  // The slow store is worth using, so this tries blocks with more and more segments.
  var best = one_run
  for doublings in 0..most_doublings {
    segments = if slots == 0 { costs.totals.size } else { 1 << doublings }
    drops = affordable_drops(costs, ranked, slots, segments)
    if floor_from_rents(drops, costs, slots) is some(floor) { best = max(best, floor) }
    if segments >= drops.size - 1 { break }
  }

  best
}

// There's only one way to go: each state is recomputed from the first.
fn cost_with_one_slot(costs: Costs) -> Int {
  claim never panics
  claim result == in_slots(costs, 1, 0, costs.last_state())

  var cost = 0
  for last in 1..costs.totals.size {
    invariant cost == in_slots(costs, 1, 0, last - 1)

    proof one_run_per_state_is_enough(costs, 1, 0, last)

    cost += costs.between(0, last)
  }

  cost
}

// More blocks mean lower rents, so this looks for the fewest whose rents can be used.
fn affordable_drops(costs: Costs, ranked: [Int], slots: Int, segments: Int) -> List<Int> {
  proved require slots >= 0 and segments >= 1
  claim never panics
  claim are_drops(result)

  var enough = F64(ranked.size), too_few = 1.0 / enough
  for _ in 0..halvings {
    blocks = (too_few * enough).sqrt()
    if are_affordable(guess_drops(ranked, slots, blocks, segments), costs, slots) {
      enough = blocks
    } else {
      too_few = blocks
    }
  }

  guess_drops(ranked, slots, enough, segments)
}

// For each number of runs, the cost of the dearest step that would need more, if the slow store had
// this many blocks of this many segments each.
fn guess_drops(ranked: [Int], slots: Int, blocks: F64, segments: Int) -> List<Int> {
  proved require segments >= 1
  claim never panics
  claim are_drops(result)

  var drops = List<Int>(), reaches = List<F64>(), reach = 1.0, in_block = 0.0
  for runs in 0..ranked.size {
    invariant are_drops(drops) and reaches.size == runs

    rank = reach - 1.0 + blocks * in_block
    at = rank.to_int(0, ranked.size - 1) else break

    // A rank that's between two steps gets a cost between theirs, so that no rent jumps.
    gap = F64(ranked[at]) - F64(ranked.get(at + 1) else 0)
    cost = F64(ranked[at]) - gap * (rank - F64(at))
    drops.push(cost.to_int_clamped(0, drops.last() else Int.max_value()))

    reaches.push(reach)
    in_block += reach
    if runs >= segments { in_block -= reaches[runs - segments] }
    reach = reach * (F64(slots) + F64(runs + 1)) / F64(runs + 1)
  }

  drops
}
