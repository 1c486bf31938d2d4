// Finds the cheapest way to use the slow store, given what the fast slots can do alone.
//
// The store has no limit, so any state that's worth saving there may as well be saved on the first
// run forward. Those saves cut the states into blocks. A block is cut again into segments, each of
// which costs one restore of the block's first state and is then delivered with the fast slots.
part proofs/corners, proofs/slow_search

import ./blocks { Block, are_all_blocks, blocks_from, is_block }
import ./costs { Costs, SlowStore }
import ./fast_slots { FastSlots }
import ./recurrence {
  chosen_split, in_slots, no_split_is_cheaper, one_run_per_state_is_enough, takes_chosen_split,
}
import ./route { Route, all_but_last, cost_back, leads_back }
import ./slow_recurrence {
  best_block_is_not_too_long, best_next, best_start_is_best, block_cost, block_is_bounded,
  chosen_start, in_block, is_too_long, longer_blocks_are_too_long, no_block_is_cheaper,
  store_is_not_free, with_segment, with_store,
}

pub data Choice { cost: Int, route: Route }

// For each state, the cost of delivering it and all the later ones, once the first run forward has
// reached it. If that state should be saved, this also has the size of its block.
data Onward { cheapest: List<Int>, block_sizes: List<Int?> }

pub fn cheapest_route(costs: Costs, store: SlowStore, fast: FastSlots) -> Choice {
  proved require identical(fast.costs, costs) and costs.slow_store == store
  claim never panics
  claim result.cost == with_store(costs, fast.slots, 0, costs.last_state())
  claim result.route.suits(costs.setup(fast.slots))
    and result.route.cost(costs, fast.slots) == result.cost

  last = costs.last_state()
  round_trip = store.save_cost + store.restore_cost

  // Any use of the store costs at least this much on top of running each step once.
  if fast.slots > 0 and fast.cost(0, last) <= costs.between(0, last) + round_trip {
    proof store_is_not_free(costs, fast.slots, 0, last)
    return Choice { cost: fast.cost(0, last), route: Route.without_slow_store() }
  }

  first_blocks = blocks_from(0, costs, store, fast)
  onward = search_onward(first_blocks, costs, store, fast)
  proof table_is_exact(onward, costs, fast.slots)
  Choice { cost: onward.cheapest[0], route: onward.route(first_blocks, costs, store, fast) }
}

fn search_onward(first_blocks: [Block], costs: Costs, store: SlowStore, fast: FastSlots) -> Onward {
  proved require identical(fast.costs, costs) and costs.slow_store == store
  proved require are_first_blocks(first_blocks, costs, fast.slots)
  claim never panics
  claim is_table(result.cheapest, result.block_sizes, costs, fast.slots, 0)

  // If the steps are equal, the first blocks do for every state, and can be taken in any order. So
  // the one block that may not be a corner can be the first.
  is_uneven = costs.cost_of_every_step is none
  corners = corners_worth_trying(first_blocks, store)

  last = costs.last_state()
  var cheapest = List.filled(last + 1, 0), block_sizes = List<Int?>.filled(last + 1, none)
  var blocks = List<Block>()
  for base in reverse 0..last {
    invariant is_table(cheapest, block_sizes, costs, fast.slots, base)

    if is_uneven { blocks = blocks_from(base, costs, store, fast) }
    proof if not is_uneven and base > 0 {
      corners_do_anywhere(first_blocks, corners, costs, store, fast.slots, base)
    }

    worth_trying = if is_uneven {
      blocks[..]
    } else if base == 0 {
      first_blocks
    } else {
      corners[..]
    }

    (cost, size) = best_block(base, worth_trying, cheapest, costs, store, fast)
    cheapest[base] = cost
    block_sizes[base] = size
  }

  Onward { cheapest, block_sizes }
}

// Returns the cost from `base` on, and the size of its block if it's worth saving.
inline fn best_block(
  base: Int,
  blocks: [Block],
  cheapest: [Int],
  costs: Costs,
  store: SlowStore,
  fast: FastSlots,
) -> (Int, Int?) {
  proved require identical(fast.costs, costs) and costs.slow_store == store
  proved require 0 <= base < costs.last_state()
    and are_worth_trying(blocks, costs, fast.slots, base)
  proved require cheapest.size == costs.totals.size
  proved require every next in base + 1..cheapest.size { is_bounded(cheapest[next], costs, next) }
  claim never panics
  claim is_entry(result.0, result.1, cheapest, costs, fast.slots, base)

  last = costs.last_state()
  round_trip = store.save_cost + store.restore_cost
  proof one_run_per_state_is_enough(costs, fast.slots, base, last)
  var best: Int? = if fast.slots > 0 { fast.cost(base, last) } else { none }
  var best_size: Int? = none
  for at, block in blocks {
    invariant if best is some(cost) {
      is_attained(cost, best_size, cheapest, costs, fast.slots, base)
        and (fast.slots == 0 or cost <= in_slots(costs, fast.slots, base, last))
        and every tried in blocks[..at] {
          cost <= cost_onward(cheapest, costs, fast.slots, base, tried.size)
        }
    } else {
      at == 0 and fast.slots == 0
    }

    next = base + block.size
    if next > last { break }
    proof block_fits(costs, fast.slots, base, next, cheapest[next])
    cost = costs.between(base, next) + cheapest[next] + round_trip + block.cost
    if best is some(so_far) and so_far <= cost { continue }
    best = cost
    best_size = block.size
  }

  (best else panic("a block of one state is always possible"), best_size)
}

// The corners are the smallest block, the largest, and those at which the cost of one more state
// goes up. Given two equal-step blocks that aren't corners, states can move from one to the other
// for no extra cost until one is. So some cheapest plan has at most one such block.
fn corners_worth_trying(blocks: [Block], store: SlowStore) -> List<Block> {
  proved require every at, block in blocks { block.size == at + 1 and block.cost >= 0 }
  claim never panics
  claim are_corners(result, blocks, store)

  var corners = List<Block>()
  for at, block in blocks {
    invariant are_in_order(corners)
      and every corner in corners { 1 <= corner.size <= at and blocks[corner.size - 1] == corner }

    if has_cheaper_halves(blocks, at, store) { continue }
    is_end = at == 0 or at == blocks.size - 1
    if is_end or blocks[at + 1].cost - block.cost > block.cost - blocks[at - 1].cost {
      corners.push(block)
    }
  }

  corners
}

// No cheapest plan has such a block. With no slots every block is a corner, and leaving these out
// cuts their number from the save's charge, counted in steps, to about twice its square root.
fn has_cheaper_halves(blocks: [Block], at: Int, store: SlowStore) -> Bool {
  if at == 0 { return false }
  halves = i128(blocks[(at - 1) / 2].cost) + blocks[at / 2].cost
  halves + store.save_cost + store.restore_cost < blocks[at].cost
}

fn Onward.route(
  self,
  first_blocks: [Block],
  costs: Costs,
  store: SlowStore,
  fast: FastSlots,
) -> Route {
  proved require identical(fast.costs, costs) and costs.slow_store == store
  proved require are_first_blocks(first_blocks, costs, fast.slots)
  proved require is_table(@cheapest, @block_sizes, costs, fast.slots, 0)
  claim never panics
  claim result.suits(costs.setup(fast.slots)) and result.cost(costs, fast.slots) == @cheapest[0]

  is_uneven = costs.cost_of_every_step is none
  var saves = List<Int>(), starts = List<Int>(), blocks = List<Block>(), base = 0
  while @block_sizes[base] is some(size) {
    // The route so far delivers all the states before `base`.
    invariant 0 <= base <= costs.last_state() and leads_back(fast.slots, saves, starts, base)
    invariant cost_back(costs, fast.slots, saves, starts, base)
      == @cheapest[0] - @cheapest[base] - costs.distance(0, base)
    decreases costs.last_state() - base

    prove is_attained(@cheapest[base], size, @cheapest, costs, fast.slots, base)
    if is_uneven { blocks = blocks_from(base, costs, store, fast) }
    proof if not is_uneven { blocks_do_anywhere(first_blocks, costs, fast.slots, base) }
    up_to_size = if is_uneven { blocks[..size] } else { first_blocks[..size] }
    proof route_gains_block(saves, starts, up_to_size, costs, fast.slots, base, size)
    saves.push(base)
    starts.append(segment_starts(base, up_to_size))
    base += size
  }

  starts.push(base)
  saves.shrink_to_fit()
  starts.shrink_to_fit()
  Route { slow_saves: saves, segment_starts: starts }
}

// Where each segment of the longest of these blocks starts, in rising order.
fn segment_starts(base: Int, blocks: [Block]) -> List<Int> {
  proved require 0 <= base <= Int.max_value() - blocks.size and has_offsets(blocks)
  claim never panics
  claim result == starts_in(base, blocks, blocks.size)

  var starts = List<Int>(), size = blocks.size
  while size > 0 {
    invariant starts_in(base, blocks, size) + starts.reversed()
      == starts_in(base, blocks, blocks.size)
    decreases size

    size = blocks[size - 1].last_segment_offset
    starts.push(base + size)
  }

  starts.reverse()
  starts
}
