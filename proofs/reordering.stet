// No cover is cheaper than the recurrences, which keep all slow saves below all saves in slots.
part of optimality

spec fn least_from(costs: Costs, slots: Int, first: Int) -> Int {
  last = costs.last_state()
  if costs.slow_store is none {
    in_slots(costs, slots, first, last)
  } else {
    with_store(costs, slots, first, last)
  }
}

proof fn slot_can_replace_slow_save(costs: Costs, slots: Int, base: Int, next: Int) {
  require slots >= 1, base < next
  decreases next - base
  claim in_slots(costs, slots, base, next - 1) + costs.restore_cost()
    <= in_block(costs, slots - 1, base, next)

  start = chosen_start(costs, slots - 1, base, next)
  more_slots_cost_no_more(costs, slots - 1, slots, start, next - 1)
  if start > base {
    slot_can_replace_slow_save(costs, slots, base, start)
    no_split_is_cheaper(costs, slots, base, start, next - 1)
  }
}

// It never pays to hold a state in a slot below a slow save, since the two can trade places.
proof fn slow_saves_go_first(costs: Costs, slots: Int, first: Int, split: Int, last: Int) {
  require slots >= 1, first < split <= last
  decreases last - first

  tail = with_store(costs, slots - 1, split, last)
  claim with_store(costs, slots, first, last)
    <= costs.distance(first, split) + tail + in_slots(costs, slots, first, split - 1)

  if split == last or (slots > 1 and tail == in_slots(costs, slots - 1, split, last)) {
    no_split_is_cheaper(costs, slots, first, split, last)
    return
  }

  next = best_next(costs, slots - 1, split, last, last)
  slot_can_replace_slow_save(costs, slots, split, next)
  slow_saves_go_first(costs, slots, split, next, last)
  no_start_is_cheaper(costs, slots, first, first, split)
  no_block_is_cheaper(costs, slots, first, split, last)
}

// The first state of the segments that share the last one's source.
spec fn last_block_start(cover: [Segment]) -> Int {
  top = cover.last() else return 0
  if repeats_source(cover) { last_block_start(cover[..cover.size - 1]) } else { top.first }
}

// A cover's cost, with a first run forward that makes its saves.
spec fn full_cost(costs: Costs, slots: Int, cover: [Segment], end: Int) -> Int {
  costs.distance(0, end)
    + states_kept(cover, true).size * costs.save_cost()
    + cover_cost(costs, slots, cover, end)
}

proof fn no_cover_is_cheaper(costs: Costs, slots: Int, cover: [Segment], end: Int) {
  require is_cover(costs, slots, cover, end), end <= costs.last_state()

  free = slots - slots_held(cover)

  require free >= 0
  require costs.slow_store is not none
    or (is_segment(free, end, costs.last_state())
      and every segment in cover { not segment.source.is_slow })
  decreases cover.size

  base = last_block_start(cover)
  spent = full_cost(costs, slots, cover, end)
  claim least_cost(costs, slots) <= spent + least_from(costs, free, end)

  // The last block may yet get more segments, so this leaves it out.
  claim if cover.last() is some(top) and top.source.is_slow {
    top.source.state <= base < end
      and least_cost(costs, slots)
        <= spent - block_cost(costs, free, base, end) + least_from(costs, free, base)
  }

  if cover.is_empty() { return }
  top = cover[cover.size - 1]
  below = cover[..cover.size - 1]
  no_cover_is_cheaper(costs, slots, below, top.first)
  is_new_save = top.source.is_slow and not repeats_source(cover)
  prove spent
    == full_cost(costs, slots, below, top.first)
      + costs.distance(top.first, end)
      + segment_cost(costs, slots - slots_held(below), top, end)
      + if is_new_save { costs.save_cost() } else { 0 }

  if top.source.is_slow {
    no_start_is_cheaper(costs, free, base, top.first, end)
    no_block_is_cheaper(costs, free, base, end, costs.last_state())
    return
  }

  if costs.slow_store is none {
    no_split_is_cheaper(costs, free + 1, top.first, end, costs.last_state())
  } else {
    slow_saves_go_first(costs, free + 1, top.first, end, costs.last_state())
  }
}
