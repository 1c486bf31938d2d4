// Why, if the steps are equal, every block but the first may as well be a corner that's no dearer
// than its two halves.
part of slow_search

spec fn is_corner(costs: Costs, slots: Int, size: Int) -> Bool {
  cost = in_block(costs, slots, 0, size)
  size == 1
    or not is_usable(costs, slots, 0, size + 1)
    or in_block(costs, slots, 0, size + 1) - cost > cost - in_block(costs, slots, 0, size - 1)
}

spec fn is_better_halved(costs: Costs, slots: Int, size: Int) -> Bool {
  size >= 2
    and pair_cost(costs, slots, size / 2, size - size / 2) < block_cost(costs, slots, 0, size)
}

spec fn turns_upward(blocks: [Block], at: Int) -> Bool {
  at <= 0
    or at >= blocks.size - 1
    or blocks[at + 1].cost - blocks[at].cost > blocks[at].cost - blocks[at - 1].cost
}

spec fn are_corners(corners: [Block], blocks: [Block], store: SlowStore) -> Bool {
  are_in_order(corners)
    and (every corner in corners {
      1 <= corner.size <= blocks.size and blocks[corner.size - 1] == corner
    })
    and every at, block in blocks {
      if turns_upward(blocks, at) and not has_cheaper_halves(blocks, at, store) {
        corners.has(block)
      }
    }
}

// The steps are equal, and there are this many of them after both `a` and `b`.
spec fn are_alike(costs: Costs, a: Int, b: Int, steps: Int) -> Bool {
  costs.cost_of_every_step is not none
    and min(a, b) >= 0
    and steps >= 0
    and max(a, b) + steps <= costs.last_state()
}

proof fn distances_match(costs: Costs, a: Int, b: Int, steps: Int) {
  require are_alike(costs, a, b, steps)
  claim costs.distance(a, a + steps) == costs.distance(b, b + steps)
}

proof fn ranges_match(costs: Costs, slots: Int, a: Int, b: Int, steps: Int) {
  require are_alike(costs, a, b, steps)
  decreases steps
  claim in_slots(costs, slots, a, a + steps) <= in_slots(costs, slots, b, b + steps)

  if steps > 0 {
    head = chosen_split(costs, slots, b, b + steps) - b
    no_split_is_cheaper(costs, slots, a, a + head, a + steps)
    distances_match(costs, a, b, head)
    ranges_match(costs, slots, a, b, head - 1)
    ranges_match(costs, slots - 1, a + head, b + head, steps - head)
  }
}

proof fn segments_match(costs: Costs, slots: Int, base: Int, offset: Int, size: Int) {
  require are_alike(costs, 0, base, size), 0 <= offset < size
  decreases (size, 0)
  claim with_segment(costs, slots, base, base + offset, base + size)
    == with_segment(costs, slots, 0, offset, size)

  ranges_match(costs, slots, offset, base + offset, size - offset - 1)
  ranges_match(costs, slots, base + offset, offset, size - offset - 1)
  if offset > 0 { blocks_match(costs, slots, base, offset) }
}

proof fn blocks_match(costs: Costs, slots: Int, base: Int, size: Int) {
  require are_alike(costs, 0, base, size), size >= 1
  decreases (size, 1)

  next = base + size
  here = chosen_start(costs, slots, base, next) - base
  at_zero = chosen_start(costs, slots, 0, size)
  claim here == at_zero and in_block(costs, slots, base, next) == in_block(costs, slots, 0, size)
  claim block_cost(costs, slots, base, next) == block_cost(costs, slots, 0, size)
  claim is_too_long(costs, slots, base, next) == is_too_long(costs, slots, 0, size)

  segments_match(costs, slots, base, here, size)
  best_start_is_best(costs, slots, 0, size, size - 1, here)
  best_start_is_best(costs, slots, base, next, next - 1, base + at_zero)
  distances_match(costs, 0, base, size)
}

proof fn blocks_do_anywhere(blocks: [Block], costs: Costs, slots: Int, base: Int) {
  require are_alike(costs, 0, base, 0), are_first_blocks(blocks, costs, slots)
  claim every size in 1..=costs.last_state() - base {
    if size <= blocks.size {
      is_block(blocks[size - 1], costs, slots, base)
    } else {
      is_too_long(costs, slots, base, base + size)
    }
  } by {
    blocks_match(costs, slots, base, size)
  }
}

proof fn corners_do_anywhere(
  blocks: [Block],
  corners: [Block],
  costs: Costs,
  store: SlowStore,
  slots: Int,
  base: Int,
) {
  require base > 0,
    are_alike(costs, 0, base, 0),
    are_first_blocks(blocks, costs, slots),
    costs.slow_store == store,
    are_corners(corners, blocks, store)
  claim are_worth_trying(corners, costs, slots, base)

  blocks_do_anywhere(blocks, costs, slots, base)
}

// No block from `base` to a state before `end` leads to a cost below this, if the table is followed
// from there on.
spec fn is_floor(
  floor: Int,
  onward: Onward,
  costs: Costs,
  slots: Int,
  base: Int,
  end: Int,
) -> Bool {
  is_table(onward.cheapest, onward.block_sizes, costs, slots, 0)
    and 0 <= base <= costs.last_state()
    and floor <= onward.cheapest[base]
    and every size in 1..=costs.last_state() {
      if base + size < end and is_usable(costs, slots, base, size) {
        floor <= cost_onward(onward.cheapest, costs, slots, base, size)
      }
    }
}

spec fn pair_cost(costs: Costs, slots: Int, a: Int, b: Int) -> Int {
  block_cost(costs, slots, 0, a) + block_cost(costs, slots, 0, b)
}

proof fn corner_goes_second(
  floor: Int,
  onward: Onward,
  costs: Costs,
  slots: Int,
  base: Int,
  a: Int,
  b: Int,
) {
  require is_floor(floor, onward, costs, slots, base, base + a + b),
    are_alike(costs, 0, base, a + b)
  require is_usable(costs, slots, 0, a), is_usable(costs, slots, 0, b), is_corner(costs, slots, b)
  decreases (a + b, 1, 0)
  claim floor <= pair_cost(costs, slots, a, b) + onward.cheapest[base + a + b]

  blocks_match(costs, slots, base, a)
  blocks_match(costs, slots, base + a, b)
  if not is_better_halved(costs, slots, b) { return }

  // The search skips this corner, but its halves are a shorter pair of blocks.
  small = b / 2
  large = b - small
  rest = floor - block_cost(costs, slots, base, base + a)
  floor_carries_on(floor, onward, costs, slots, base, base + a, base + a + b)

  // Neither half is too long, since the whole isn't.
  if is_too_long(costs, slots, 0, small) { longer_blocks_are_too_long(costs, slots, 0, small, b) }
  no_pair_is_cheaper(rest, onward, costs, slots, base + a, small, large)
}

spec fn can_slide(costs: Costs, slots: Int, a: Int, b: Int) -> Bool {
  is_corner(costs, slots, a)
    or is_corner(costs, slots, b)
    or in_block(costs, slots, 0, a + 1) + in_block(costs, slots, 0, b - 1)
      <= in_block(costs, slots, 0, a) + in_block(costs, slots, 0, b)
}

// Moves states from a block of size `b` to one of size `a`, until one of them is a corner.
proof fn slide_to_corner(
  floor: Int,
  onward: Onward,
  costs: Costs,
  slots: Int,
  base: Int,
  a: Int,
  b: Int,
) {
  require is_floor(floor, onward, costs, slots, base, base + a + b),
    are_alike(costs, 0, base, a + b)
  require is_usable(costs, slots, 0, a),
    is_usable(costs, slots, 0, b),
    can_slide(costs, slots, a, b)
  decreases (a + b, 2, b)
  claim floor <= pair_cost(costs, slots, a, b) + onward.cheapest[base + a + b]

  if is_corner(costs, slots, b) {
    corner_goes_second(floor, onward, costs, slots, base, a, b)
    return
  }

  if is_corner(costs, slots, a) {
    corner_goes_second(floor, onward, costs, slots, base, b, a)
    return
  }

  if is_too_long(costs, slots, 0, b - 1) { longer_blocks_are_too_long(costs, slots, 0, b - 1, b) }
  slide_to_corner(floor, onward, costs, slots, base, a + 1, b - 1)
}

proof fn no_pair_is_cheaper(
  floor: Int,
  onward: Onward,
  costs: Costs,
  slots: Int,
  base: Int,
  a: Int,
  b: Int,
) {
  require is_floor(floor, onward, costs, slots, base, base + a + b),
    are_alike(costs, 0, base, a + b)
  require is_usable(costs, slots, 0, a), is_usable(costs, slots, 0, b)
  decreases (a + b, 3, 0)
  claim floor <= pair_cost(costs, slots, a, b) + onward.cheapest[base + a + b]

  if can_slide(costs, slots, a, b) {
    slide_to_corner(floor, onward, costs, slots, base, a, b)
  } else {
    slide_to_corner(floor, onward, costs, slots, base, b, a)
  }
}

proof fn floor_carries_on(
  floor: Int,
  onward: Onward,
  costs: Costs,
  slots: Int,
  base: Int,
  next: Int,
  end: Int,
) {
  require is_floor(floor, onward, costs, slots, base, end)
  require next < end, is_usable(costs, slots, base, next - base)
  decreases (end - base, 0, 0)

  rest = floor - block_cost(costs, slots, base, next)
  claim is_floor(rest, onward, costs, slots, next, end)

  a = next - base
  prove every b in 1..=costs.last_state() {
    if next + b < end and is_usable(costs, slots, next, b) {
      rest <= cost_onward(onward.cheapest, costs, slots, next, b)
    }
  } by {
    if not is_tried(costs, slots, next, b) {
      blocks_match(costs, slots, base, a)
      blocks_match(costs, slots, next, b)
      no_pair_is_cheaper(floor, onward, costs, slots, base, a, b)
    }
  }
}

proof fn one_free_choice_is_enough(
  onward: Onward,
  costs: Costs,
  slots: Int,
  base: Int,
  floor: Int,
) {
  last = costs.last_state()

  require is_floor(floor, onward, costs, slots, base, last + 1)
  decreases last - base

  claim floor <= with_store(costs, slots, base, last)

  if base == last { return }

  next = best_next(costs, slots, base, last, last)
  rest = floor - block_cost(costs, slots, base, next)
  best_block_is_not_too_long(costs, slots, base, last)
  floor_carries_on(floor, onward, costs, slots, base, next, last + 1)
  one_free_choice_is_enough(onward, costs, slots, next, rest)
}
