// Finds the cheapest way to use the slow store, given what the fast slots can do alone.
//
// The store has no limit, so any state that's worth saving there may as well be saved on the first
// run forward. Those saves cut the states into blocks. A block is cut again into segments, each of
// which costs one restore of the block's first state and is then delivered with the fast slots.
import ./costs { Costs, SlowStore }
import ./schedule { Route }

pub data Choice { cost: Int, route: Route }

// The cheapest way to deliver one block, from the moment that its first state has been restored.
// The offset is from that state to the start of the block's last segment.
data Block { size: Int, cost: Int, last_segment_offset: Int }

// A state at which a block's last segment could start. `other_costs` is for reaching it and for the
// earlier segments. It's the best start so far for blocks that end at `best_from` or later.
data Candidate { start: Int, other_costs: Int, best_from: Int }

// `in_slots(first, last)` is the cost of delivering `first..=last` with the fast slots, and has to
// meet the quadrangle inequality. If there are no slots, it's never called.
pub fn cheapest_route(
  costs: Costs,
  store: SlowStore,
  has_slots: Bool,
  in_slots: fn(Int, Int) -> Int,
) -> Choice {
  last = costs.last_state()
  round_trip = store.save_cost + store.restore_cost

  // Any use of the store costs at least this much on top of running each step once.
  if has_slots and in_slots(0, last) <= costs.between(0, last) + round_trip {
    return Choice { cost: in_slots(0, last), route: Route.without_slow_store() }
  }

  // If the steps are equal, these blocks do for every state, and can be taken in any order. So the
  // one block that may not be a corner can be the first.
  is_uneven = costs.cost_of_every_step is none
  var blocks = blocks_from(0, costs, store, has_slots, in_slots)
  corners = corners_of(blocks)

  // For each state, the cost of delivering it and all the later ones, once the first run forward
  // has reached it. If that state should be saved, this also has the size of its block.
  var cheapest = List.filled(last + 1, 0), block_sizes = List<Int?>.filled(last + 1, none)
  for base in reverse 0..last {
    var best: Int? = if has_slots { in_slots(base, last) } else { none }
    if is_uneven {
      blocks = blocks_from(base, costs, store, has_slots, in_slots)
    }

    worth_trying = if is_uneven or base == 0 { blocks[..] } else { corners[..] }
    for block in worth_trying {
      next = base + block.size
      if next > last { break }
      cost = costs.between(base, next) + cheapest[next] + round_trip + block.cost
      if best is some(so_far) and so_far <= cost { continue }
      best = cost
      block_sizes[base] = block.size
    }

    cheapest[base] = best else panic("a block of one state is always possible")
  }

  var route = Route { slow_saves: [], segment_starts: [] }, base = 0
  while block_sizes[base] is some(size) {
    route.slow_saves.push(base)
    if is_uneven {
      blocks = blocks_from(base, costs, store, has_slots, in_slots)
    }

    route.segment_starts.append(segment_starts(base, blocks[..size]))
    base += size
  }

  route.segment_starts.push(base)
  Choice { cost: cheapest[0], route }
}

// The blocks of 1, 2, 3 or more states that start at `base`, for as long as one could be part of a
// cheapest plan. The final state is in no block, since the first run forward delivers it.
fn blocks_from(
  base: Int,
  costs: Costs,
  store: SlowStore,
  has_slots: Bool,
  in_slots: fn(Int, Int) -> Int,
) -> List<Block> {
  end = costs.last_state()
  var blocks = List<Block>(), candidates = Deque<Candidate>()
  for last in base..end {
    other_costs = if blocks.last() is some(shorter) {
      costs.between(base, last) + store.restore_cost + shorter.cost
    } else {
      0
    }

    var start = last, cost = other_costs
    if has_slots {
      offer(edit candidates, Candidate { start: last, other_costs, best_from: last }, end, in_slots)
      if candidates.size > 1 and candidates[1].best_from == last { candidates.pop_front() }
      start = candidates[0].start
      cost = candidates[0].other_costs + in_slots(start, last)
    }

    // It's no dearer to save that start than to recompute it, which makes two blocks of this one.
    // The same goes for every longer block, as its last segment starts no earlier.
    if start > base and costs.between(base, start) >= store.save_cost { break }
    blocks.push(Block { size: last - base + 1, cost, last_segment_offset: start - base })
  }

  blocks
}

// The smallest block, the largest, and those at which the cost of one more state goes up. Given two
// equal-step blocks that aren't corners, states can move from one to the other for no extra cost
// until one is. So some cheapest plan has at most one such block.
fn corners_of(blocks: [Block]) -> List<Block> {
  blocks.filter(block => {
    at = block.size - 1
    at == 0
      or at == blocks.size - 1
      or blocks[at + 1].cost - block.cost > block.cost - blocks[at - 1].cost
  })
}

// Adds the latest start to the queue, if it's the best for any block that ends before `end`. By the
// quadrangle inequality, once a later start beats an earlier one it does so for all longer blocks.
fn offer(
  edit candidates: Deque<Candidate>,
  latest: Candidate,
  end: Int,
  in_slots: fn(Int, Int) -> Int,
) {
  while candidates.last() is some(rival) {
    var low = max(rival.best_from, latest.start), high = end - 1
    if beats(latest, rival, low, in_slots) {
      candidates.pop_back()
      continue
    }

    if not beats(latest, rival, high, in_slots) { return }
    while high - low > 1 {
      middle = (low + high) / 2
      if beats(latest, rival, middle, in_slots) { high = middle } else { low = middle }
    }

    candidates.push_back(Candidate { ..latest, best_from: high })
    return
  }

  candidates.push_back(latest)
}

fn beats(a: Candidate, b: Candidate, last: Int, in_slots: fn(Int, Int) -> Int) -> Bool {
  a.other_costs + in_slots(a.start, last) < b.other_costs + in_slots(b.start, last)
}

// Where each segment of the longest of these blocks starts, in rising order.
fn segment_starts(base: Int, blocks: [Block]) -> List<Int> {
  var starts = List<Int>(), size = blocks.size
  while size > 0 {
    size = blocks[size - 1].last_segment_offset
    starts.push(base + size)
  }

  starts.reverse()
  starts
}
