// A cover is a loose outline of a way back. It cuts the states that are left into segments, and
// says from which kept state each is reached. Unlike a route, it may use the two stores in any
// order.
part of optimality

// A kept state. One that isn't in the slow store is in a slot, or is the current state.
spec data Source { state: Int, is_slow: Bool }

spec data Segment { first: Int, source: Source }

// It costs `price + to_reach(state)` to get from this source to a later state.
spec fn Source.price(self, costs: Costs) -> Int {
  (if @is_slow { costs.restore_cost() } else { 0 }) - costs.to_reach(@state)
}

// A segment that isn't reached from the slow store holds a slot while the later ones are delivered.
spec fn slots_held(cover: [Segment]) -> Int {
  claim result >= 0

  top = cover.last() else return 0
  slots_held(cover[..cover.size - 1]) + Int(not top.source.is_slow)
}

spec fn segment_cost(costs: Costs, free_slots: Int, segment: Segment, end: Int) -> Int {
  segment.source.price(costs)
    + costs.to_reach(segment.first)
    + in_slots(costs, free_slots, segment.first, end - 1)
}

spec fn cover_cost(costs: Costs, slots: Int, cover: [Segment], end: Int) -> Int {
  top = cover.last() else return 0
  below = cover[..cover.size - 1]
  cover_cost(costs, slots, below, top.first)
    + segment_cost(costs, slots - slots_held(below), top, end)
}

spec fn can_deliver(free_slots: Int, segment: Segment, end: Int) -> Bool {
  0 <= segment.source.state <= segment.first
    and free_slots >= 0
    and is_segment(free_slots, segment.first, end - 1)
}

// Each new source is cheaper than the one before, and only a slow one serves several segments.
spec fn can_succeed(costs: Costs, earlier: Source, later: Source) -> Bool {
  later.price(costs) < earlier.price(costs) or (later == earlier and later.is_slow)
}

spec fn is_cover(costs: Costs, slots: Int, cover: [Segment], end: Int) -> Bool {
  claim if result {
    every segment in cover { segment.source.state < end }
  }

  top = cover.last() else return end == 0
  below = cover[..cover.size - 1]
  is_cover(costs, slots, below, top.first)
    and can_deliver(slots - slots_held(below), top, end)
    and every segment in below { can_succeed(costs, segment.source, top.source) }
}

spec fn has_source(cover: [Segment], source: Source) -> Bool {
  any segment in cover { segment.source == source }
}

// If the new segment's source is no cheaper than the last one's, it uses that one instead.
spec fn extended(costs: Costs, cover: [Segment], added: Segment) -> [Segment] {
  top = cover.last() else return [added]
  if added.source.price(costs) < top.source.price(costs) { return cover + [added] }
  if top.source.is_slow {
    cover + [Segment { first: added.first, source: top.source }]
  } else {
    cover
  }
}

proof fn extending_costs_no_more(
  costs: Costs,
  slots: Int,
  cover: [Segment],
  added: Segment,
  end: Int,
) {
  free = slots - slots_held(cover)
  longer = extended(costs, cover, added)

  require is_cover(costs, slots, cover, added.first), can_deliver(free, added, end)

  claim is_cover(costs, slots, longer, end)
  claim cover_cost(costs, slots, longer, end)
    <= cover_cost(costs, slots, cover, added.first) + segment_cost(costs, free, added, end)
  claim slots_held(longer) <= slots_held(cover) + Int(not added.source.is_slow)
  claim every segment in longer {
    segment.source == added.source or has_source(cover, segment.source)
  }

  // A segment that's absorbed is just one way to split the one before it.
  if longer.size <= cover.size {
    no_split_is_cheaper(costs, free + 1, cover[cover.size - 1].first, added.first, end - 1)
  }
}

// The cover that does without one source, by using another in its place.
spec fn rerouted(costs: Costs, cover: [Segment], lost: Source, substitute: Source) -> [Segment] {
  top = cover.last() else return []
  below = rerouted(costs, cover[..cover.size - 1], lost, substitute)
  extended(
    costs,
    below,
    if top.source == lost { Segment { first: top.first, source: substitute } } else { top },
  )
}

// The difference in price is paid at most once, since a fast source serves only one segment.
proof fn rerouting_pays_once(
  costs: Costs,
  slots: Int,
  cover: [Segment],
  end: Int,
  lost: Source,
  substitute: Source,
) {
  extra = substitute.price(costs) - lost.price(costs)
  changed = rerouted(costs, cover, lost, substitute)

  require is_cover(costs, slots, cover, end), not lost.is_slow, 0 <= substitute.state <= lost.state
  decreases cover.size

  claim is_cover(costs, slots, changed, end) and slots_held(changed) <= slots_held(cover)
  claim cover_cost(costs, slots, changed, end)
    <= cover_cost(costs, slots, cover, end) + if has_source(cover, lost) { extra } else { 0 }
  claim every segment in changed {
    segment.source == substitute or (segment.source != lost and has_source(cover, segment.source))
  }

  if cover.last() is some(top) {
    below = cover[..cover.size - 1]
    changed_below = rerouted(costs, below, lost, substitute)
    added = if top.source == lost { Segment { first: top.first, source: substitute } } else { top }
    rerouting_pays_once(costs, slots, below, top.first, lost, substitute)
    more_slots_cost_no_more(
      costs,
      slots - slots_held(below),
      slots - slots_held(changed_below),
      top.first,
      end - 1,
    )
    extending_costs_no_more(costs, slots, changed_below, added, end)
  }
}

// The different states that a cover needs in one kind of store, in rising order.
spec fn states_kept(cover: [Segment], is_slow: Bool) -> [Int] {
  claim every state in result { has_source(cover, Source { state, is_slow }) }

  top = cover.last() else return []
  earlier = states_kept(cover[..cover.size - 1], is_slow)
  if top.source.is_slow == is_slow and not repeats_source(cover) {
    earlier + [top.source.state]
  } else {
    earlier
  }
}

spec fn repeats_source(cover: [Segment]) -> Bool {
  cover.size >= 2 and cover[cover.size - 2].source == cover[cover.size - 1].source
}

proof fn kept_states_rise(costs: Costs, slots: Int, cover: [Segment], end: Int, is_slow: Bool) {
  require is_cover(costs, slots, cover, end)
  decreases cover.size
  claim is_rising(states_kept(cover, is_slow))
  claim is_slow or states_kept(cover, is_slow).size == slots_held(cover)

  if cover.last() is some(top) {
    below = cover[..cover.size - 1]
    kept_states_rise(costs, slots, below, top.first, is_slow)
  }
}

proof fn kept_states_fit(
  costs: Costs,
  slots: Int,
  cover: [Segment],
  end: Int,
  is_slow: Bool,
  store: [Int],
) {
  require is_cover(costs, slots, cover, end)
  require every segment in cover {
    segment.source.is_slow != is_slow or store.has(segment.source.state)
  }

  claim states_kept(cover, is_slow).size <= store.size
    and (is_slow or slots_held(cover) <= store.size)

  kept_states_rise(costs, slots, cover, end, is_slow)
  pigeonhole(states_kept(cover, is_slow), state => state, store)
}
