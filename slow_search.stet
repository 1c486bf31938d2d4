// Finds the cheapest way to use the slow store, given what the fast slots can do alone.
//
// The store has no limit, so any state that's worth saving there may as well be saved on the first
// run forward. Those saves cut the states into blocks. A block is cut again into segments, each of
// which costs one restore of the block's first state and is then delivered with the fast slots.
import ./blocks { Block, blocks_from }
import ./costs { Costs, SlowStore }
import ./fast_slots { FastSlots }
import ./schedule { Route }

pub data Choice { cost: Int, route: Route }

pub fn cheapest_route(costs: Costs, store: SlowStore, fast: FastSlots) -> Choice {
  has_slots = fast.slots > 0
  last = costs.last_state()
  round_trip = store.save_cost + store.restore_cost

  // Any use of the store costs at least this much on top of running each step once.
  if has_slots and fast.cost(0, last) <= costs.between(0, last) + round_trip {
    return Choice { cost: fast.cost(0, last), route: Route.without_slow_store() }
  }

  // If the steps are equal, these blocks do for every state, and can be taken in any order. So the
  // one block that may not be a corner can be the first.
  is_uneven = costs.cost_of_every_step is none
  var blocks = blocks_from(0, costs, store, fast)
  corners = corners_of(blocks)

  // For each state, the cost of delivering it and all the later ones, once the first run forward
  // has reached it. If that state should be saved, this also has the size of its block.
  var cheapest = List.filled(last + 1, 0), block_sizes = List<Int?>.filled(last + 1, none)
  for base in reverse 0..last {
    var best: Int? = if has_slots { fast.cost(base, last) } else { none }
    if is_uneven { blocks = blocks_from(base, costs, store, fast) }

    worth_trying = if is_uneven or base == 0 { blocks[..] } else { corners[..] }
    for block in worth_trying {
      next = base + block.size
      if next > last { break }
      cost = costs.between(base, next) + cheapest[next] + round_trip + block.cost
      if best is some(so_far) and so_far <= cost { continue }
      best = cost
      block_sizes[base] = block.size
    }

    cheapest[base] = best else panic("a block of one state is always possible")
  }

  var route = Route { slow_saves: [], segment_starts: [] }, base = 0
  while block_sizes[base] is some(size) {
    route.slow_saves.push(base)
    if is_uneven { blocks = blocks_from(base, costs, store, fast) }

    route.segment_starts.append(segment_starts(base, blocks[..size]))
    base += size
  }

  route.segment_starts.push(base)
  Choice { cost: cheapest[0], route }
}

// The smallest block, the largest, and those at which the cost of one more state goes up. Given two
// equal-step blocks that aren't corners, states can move from one to the other for no extra cost
// until one is. So some cheapest plan has at most one such block.
fn corners_of(blocks: [Block]) -> List<Block> {
  blocks.filter(block => {
    at = block.size - 1
    at == 0
      or at == blocks.size - 1
      or blocks[at + 1].cost - block.cost > block.cost - blocks[at - 1].cost
  })
}

// Where each segment of the longest of these blocks starts, in rising order.
fn segment_starts(base: Int, blocks: [Block]) -> List<Int> {
  var starts = List<Int>(), size = blocks.size
  while size > 0 {
    size = blocks[size - 1].last_segment_offset
    starts.push(base + size)
  }

  starts.reverse()
  starts
}
