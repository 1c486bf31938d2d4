part of slow_search

spec fn are_first_blocks(blocks: [Block], costs: Costs, slots: Int) -> Bool {
  are_all_blocks(blocks, costs, slots, 0) and blocks.size <= costs.last_state()
}

spec fn is_usable(costs: Costs, slots: Int, base: Int, size: Int) -> Bool {
  base < base + size <= costs.last_state() and not is_too_long(costs, slots, base, base + size)
}

spec fn is_tried(costs: Costs, slots: Int, base: Int, size: Int) -> Bool {
  is_usable(costs, slots, base, size)
    and (costs.cost_of_every_step is none
      or base == 0
      or (is_corner(costs, slots, size) and not is_better_halved(costs, slots, size)))
}

spec fn are_in_order(blocks: [Block]) -> Bool {
  every later in 0..blocks.size {
    every earlier in 0..later { blocks[earlier].size < blocks[later].size }
  }
}

spec fn are_worth_trying(blocks: [Block], costs: Costs, slots: Int, base: Int) -> Bool {
  last = costs.last_state()
  are_in_order(blocks)
    and (every block in blocks {
      block.size <= last and (base + block.size > last or is_block(block, costs, slots, base))
    })
    and every size in 1..=last {
      if is_tried(costs, slots, base, size) {
        any block in blocks { block.size == size }
      }
    }
}

spec fn cost_onward(cheapest: [Int], costs: Costs, slots: Int, base: Int, size: Int) -> Int {
  block_cost(costs, slots, base, base + size) + (cheapest.get(base + size) else 0)
}

spec fn is_bounded(cost: Int, costs: Costs, base: Int) -> Bool {
  0 <= cost <= costs.dearest_runs(costs.last_state() - base)
}

// The cost is that of a block of this size, or else of using only the fast slots.
spec fn is_attained(
  cost: Int,
  size: Int?,
  cheapest: [Int],
  costs: Costs,
  slots: Int,
  base: Int,
) -> Bool {
  last = costs.last_state()
  is_bounded(cost, costs, base)
    and if size is some(states) {
      is_usable(costs, slots, base, states)
        and cost == cost_onward(cheapest, costs, slots, base, states)
    } else {
      (slots >= 1 or base == last) and cost == in_slots(costs, slots, base, last)
    }
}

// The cost is also the least of those that the search tries.
spec fn is_entry(
  cost: Int,
  size: Int?,
  cheapest: [Int],
  costs: Costs,
  slots: Int,
  base: Int,
) -> Bool {
  is_attained(cost, size, cheapest, costs, slots, base)
    and (slots < 1 or cost <= in_slots(costs, slots, base, costs.last_state()))
    and every other in 1..=costs.last_state() {
      if is_tried(costs, slots, base, other) {
        cost <= cost_onward(cheapest, costs, slots, base, other)
      }
    }
}

spec fn is_table(cheapest: [Int], sizes: [Int?], costs: Costs, slots: Int, from: Int) -> Bool {
  cheapest.size == sizes.size == costs.totals.size and every base in max(from, 0)..cheapest.size {
    is_entry(cheapest[base], sizes[base], cheapest, costs, slots, base)
  }
}

proof fn block_fits(costs: Costs, slots: Int, base: Int, next: Int, rest: Int) {
  require 0 <= base < next <= costs.last_state(), is_bounded(rest, costs, next)

  cost = block_cost(costs, slots, base, next) + rest
  claim is_bounded(cost, costs, base) and cost <= Int.max_value()

  block_is_bounded(costs, slots, base, next)
}

proof fn table_is_exact(onward: Onward, costs: Costs, slots: Int) {
  require is_table(onward.cheapest, onward.block_sizes, costs, slots, 0)
  claim onward.cheapest[0] == with_store(costs, slots, 0, costs.last_state())

  table_is_attained(onward, costs, slots, 0)
  one_free_choice_is_enough(onward, costs, slots, 0, onward.cheapest[0])
}

proof fn table_is_attained(onward: Onward, costs: Costs, slots: Int, base: Int) {
  last = costs.last_state()

  require is_table(onward.cheapest, onward.block_sizes, costs, slots, 0), 0 <= base <= last
  decreases last - base

  claim onward.cheapest[base] >= with_store(costs, slots, base, last)

  if onward.block_sizes[base] is some(size) {
    no_block_is_cheaper(costs, slots, base, base + size, last)
    table_is_attained(onward, costs, slots, base + size)
  }
}

spec fn has_offsets(blocks: [Block]) -> Bool {
  every at, block in blocks { 0 <= block.last_segment_offset <= at }
}

spec fn starts_in(base: Int, blocks: [Block], size: Int) -> [Int] {
  require has_offsets(blocks), 0 <= size <= blocks.size
  decreases size

  if size == 0 { return [] }
  offset = blocks[size - 1].last_segment_offset
  starts_in(base, blocks, offset) + [base + offset]
}

proof fn route_gains_block(
  saves: [Int],
  starts: [Int],
  blocks: [Block],
  costs: Costs,
  slots: Int,
  base: Int,
  size: Int,
) {
  require 1 <= size <= blocks.size, base >= 0, leads_back(slots, saves, starts, base)
  require every at, block in blocks { block.size == at + 1 and is_block(block, costs, slots, base) }
  require has_offsets(blocks)
  decreases size

  longer = starts + starts_in(base, blocks, size)
  claim leads_back(slots, saves + [base], longer, base + size)
  claim cost_back(costs, slots, saves + [base], longer, base + size)
    == cost_back(costs, slots, saves, starts, base)
      + costs.save_cost()
      + in_block(costs, slots, base, base + size)

  offset = blocks[size - 1].last_segment_offset
  if offset > 0 {
    route_gains_block(saves, starts, blocks, costs, slots, base, offset)
  }
}
