// Finds a good way to use the slow store, with the blocks and segments of slow_search.stet. Each is
// one of the grids' ranges, apart from the last segment.
import ./costs { Costs, SlowStore }
import ./instructions { Setup }
import ./range_table { RangeTable, find_split, one_by_one, split_ranges }
import ./rough_search { RoughSearch, best_range_from }
import ./route { Route, leads_back }

// A state's part in a route. These take a byte for each state, where a Route can take 16.
pub type Role = inside_segment | segment_start | slow_save

pub fn rough_roles(costs: Costs, store: SlowStore, search: RoughSearch) -> List<Role> {
  proved require search.suits(costs)
  claim never panics
  claim result.size == costs.totals.size

  grids = search.splits.grids.value
  blocks = if search.slots == 0 {
    RangeTable { estimates: one_by_one(store.restore_cost, grids, costs), shifts: [] }
  } else {
    split_ranges(search.estimates, :in_slow_store(store.restore_cost), grids, costs)
  }

  last = costs.last_state()
  var onward = copy search.onward, block_ends = List<Int?>.filled(last, none)
  for base in reverse 0..last {
    invariant every first, block_end in block_ends {
      if block_end is some(next) { first < next <= last }
    }

    (cost, end) = best_range_from(base, blocks.estimates, onward, grids)
    if cost + F64(store.save_cost) < onward[base] {
      onward[base] = cost + F64(store.save_cost)
      block_ends[base] = end
    }
  }

  var roles = List.filled(last + 1, Role.inside_segment), base = 0
  while base < last and block_ends[base] is some(next) {
    decreases last - base

    roles[base] = :slow_save
    var end = next
    while search.slots > 0 and find_split(blocks.shifts, grids, base, end) is some(start) {
      invariant base < end <= last
      decreases end

      roles[start] = :segment_start
      end = start
    }

    base = next
  }

  roles[base] = :segment_start
  roles
}

pub spec fn are_roles(roles: [Role], setup: Setup) -> Bool {
  if roles.is_empty() {
    setup.slots >= 1
  } else {
    setup.has_slow_store and roles.size == setup.last_state + 1
  }
}

// With no slots, every state is a segment. With no roles, the slow store isn't used.
pub fn route_for(roles: [Role], setup: Setup) -> Route {
  proved require are_roles(roles, setup) and setup.last_state >= 0
  claim never panics
  claim result.suits(setup)
  claim if roles.is_empty() { result == Route.without_slow_store() }

  var saves = List<Int>(), starts = List<Int>(), first = 0
  for state in 1..roles.size {
    invariant 0 <= first < state and (setup.slots > 0 or first == state - 1)

    // The route so far delivers all the states before `first`.
    invariant leads_back(setup.slots, saves, starts, first)

    if setup.slots > 0 and roles[state] is :inside_segment { continue }
    if first == 0 or roles[first] is :slow_save { saves.push(first) }
    starts.push(first)
    first = state
  }

  starts.push(first)
  Route { slow_saves: saves, segment_starts: starts }
}
