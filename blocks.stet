// Finds the cheapest way to cut each block into segments. Those words are explained in
// slow_search.stet.
part proofs/blocks

import ./costs { Costs, SlowStore }
import ./fast_slots { FastSlots }
import ./recurrence { in_slots, one_run_per_state_is_enough }
import ./slow_recurrence {
  best_start, best_start_is_best, block_is_bounded, chosen_start, in_block, is_too_long,
  longer_blocks_are_too_long, start_follows_next, with_segment,
}

// The cheapest way to deliver one block, from the moment that its first state has been restored.
// The offset is from that state to the start of the block's last segment.
pub data Block { size: Int, cost: Int, last_segment_offset: Int }

// A state at which a block's last segment could start. `other_costs` is for reaching it and for the
// earlier segments. It's the best start so far for blocks that end at `best_from` or later.
data Candidate { start: Int, other_costs: Int, best_from: Int }

pub spec fn is_block(block: Block, costs: Costs, slots: Int, base: Int) -> Bool {
  next = base + block.size
  base < next
    and block.cost >= 0
    and block.cost == in_block(costs, slots, base, next) - costs.restore_cost()
    and block.last_segment_offset == chosen_start(costs, slots, base, next) - base
    and not is_too_long(costs, slots, base, next)
}

// These have the recurrence's costs, and any that's left out is too long.
pub spec fn are_all_blocks(blocks: [Block], costs: Costs, slots: Int, base: Int) -> Bool {
  (every at, block in blocks { block.size == at + 1 and is_block(block, costs, slots, base) })
    and every next in base + blocks.size + 1..costs.totals.size {
      is_too_long(costs, slots, base, next)
    }
}

// The blocks of 1, 2, 3 or more states that start at `base`, for as long as one could be part of a
// cheapest plan. The final state is in no block, since the first run forward delivers it.
pub fn blocks_from(base: Int, costs: Costs, store: SlowStore, fast: FastSlots) -> List<Block> {
  proved require identical(fast.costs, costs)
    and costs.slow_store == store
    and 0 <= base <= costs.last_state()
  claim never panics
  claim are_all_blocks(result, costs, fast.slots, base) and base + result.size <= costs.last_state()

  end = costs.last_state()
  spec contest = Contest { costs, slots: fast.slots, base }
  var blocks = List<Block>(), candidates = Deque<Candidate>()
  for last in base..end {
    invariant blocks.size == last - base
    invariant every at, block in blocks {
      block.size == at + 1 and is_block(block, costs, fast.slots, base)
    }

    invariant if fast.slots > 0 {
      candidates.is_empty() == (last == base)
        and contest.is_queue(candidates.items(), last - 1, last - 1, end)
    }

    proof if last > base { block_is_bounded(costs, fast.slots, base, last) }
    other_costs = if blocks.last() is some(shorter) {
      costs.between(base, last) + store.restore_cost + shorter.cost
    } else {
      0
    }

    var start = last, cost = other_costs
    if fast.slots > 0 {
      latest = Candidate { start: last, other_costs, best_from: last }
      offer(edit candidates, latest, end, fast, proof_only(contest))
      drop_expired(edit candidates, last, proof_only(contest))
      start = candidates[0].start
      cost = candidates[0].cost_to(last, fast, proof_only(contest))
    }

    proof {
      prove start == chosen_start(costs, fast.slots, base, last + 1)
      unfold in_block(costs, fast.slots, base, last + 1)
      block_is_bounded(costs, fast.slots, base, last + 1)
    }

    // It's no dearer to save that start than to recompute it, which makes two blocks of this one.
    // The same goes for every longer block, as its last segment starts no earlier.
    if start > base and costs.between(base, start) >= store.save_cost {
      prove every next in last + 1..=end { is_too_long(costs, fast.slots, base, next) } by {
        longer_blocks_are_too_long(costs, fast.slots, base, last + 1, next)
      }

      break
    }

    blocks.push(Block { size: last - base + 1, cost, last_segment_offset: start - base })
  }

  blocks
}

// Adds the latest start to the queue, if it's the best for any block that ends before `end`. By the
// quadrangle inequality, once a later start beats an earlier one it does so for all longer blocks.
fn offer(
  edit candidates: Deque<Candidate>,
  latest: Candidate,
  end: Int,
  fast: FastSlots,
  contest: ProofOnly<Contest>,
) {
  proved require contest.uses(fast) and contest.has(latest) and end == contest.costs.last_state()
  proved require latest.best_from == latest.start < end
  proved require candidates.is_empty() == (latest.start == contest.base)
  proved require contest.is_queue(candidates.items(), latest.start - 1, latest.start - 1, end)
  claim never panics
  claim not candidates.is_empty()
    and contest.is_queue(candidates.items(), latest.start, latest.start - 1, end)

  // The latest start is known to be the best for the blocks that end here or later.
  spec var won_from = if candidates.is_empty() { latest.start } else { end }
  while candidates.last() is some(rival) {
    invariant won_from <= end and (won_from <= latest.start or not candidates.is_empty())
    invariant contest.is_queue(candidates.items(), latest.start - 1, latest.start - 1, won_from)
    invariant every last in max(won_from, latest.start)..end { contest.wins(latest.start, last) }
    decreases candidates.size

    var low = max(rival.best_from, latest.start), high = end - 1
    if beats(latest, rival, low, fast, contest) {
      proof keeps_winning(contest, latest.start, low)
      spec won_from = rival.best_from
      candidates.pop_back()
      continue
    }

    if not beats(latest, rival, high, fast, contest) {
      proof keeps_earlier_ends(contest, candidates.items(), latest.start, high)
      return
    }

    while high - low > 1 {
      invariant max(rival.best_from, latest.start) <= low < high < end
        and not contest.wins(latest.start, low)

      middle = (low + high) / 2
      if beats(latest, rival, middle, fast, contest) { high = middle } else { low = middle }
    }

    proof takes_later_ends(
      contest,
      candidates.items(),
      Candidate { ..latest, best_from: high },
      won_from,
    )
    candidates.push_back(Candidate { ..latest, best_from: high })
    return
  }

  candidates.push_back(latest)
}

// Leaves the best start for the block that ends at `last` at the front of the queue.
fn drop_expired(edit candidates: Deque<Candidate>, last: Int, contest: ProofOnly<Contest>) {
  spec end = contest.costs.last_state()
  proved require not candidates.is_empty()
    and last < end
    and contest.is_queue(candidates.items(), last, last - 1, end)
  claim never panics
  claim not candidates.is_empty() and contest.is_queue(candidates.items(), last, last, end)
  claim contest.has(candidates[0]) and candidates[0].start == contest.winner(last, last)

  if candidates.size > 1 and candidates[1].best_from == last { candidates.pop_front() }
}

fn beats(
  latest: Candidate,
  rival: Candidate,
  last: Int,
  fast: FastSlots,
  contest: ProofOnly<Contest>,
) -> Bool {
  proved require contest.uses(fast) and contest.has(latest) and contest.has(rival)
  proved require rival.start < latest.start <= last < contest.costs.last_state()
  claim never panics
  claim if contest.wins(latest.start, last) { result }
  claim if result and rival.start == contest.winner(latest.start - 1, last) {
    contest.wins(latest.start, last)
  }

  proof {
    best_start_is_best(
      contest.costs,
      contest.slots,
      contest.base,
      last + 1,
      latest.start,
      rival.start,
    )
  }

  latest.cost_to(last, fast, contest) < rival.cost_to(last, fast, contest)
}

// The cost of the block that ends at `last`, if its last segment starts here.
fn Candidate.cost_to(self, last: Int, fast: FastSlots, contest: ProofOnly<Contest>) -> Int {
  proved require contest.uses(fast)
    and contest.has(self)
    and @start <= last < fast.costs.last_state()
  claim never panics
  claim result + fast.costs.restore_cost()
    == with_segment(fast.costs, fast.slots, contest.base, @start, last + 1)

  proof segment_fits(contest, self, last)
  @other_costs + fast.cost(@start, last)
}
