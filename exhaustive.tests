// Finds the cheapest plan by trying every sequence of instructions, with Dijkstra's algorithm. It
// knows nothing of split points, so it also tests that searching over those is enough.
import ./costs { SlowStore }

// Each store is a set of states, with a bit for each.
data Position { current: Int, due: Int, in_slots: Int, in_slow_store: Int }

pub fn cheapest_of_all_plans(step_costs: [Int], slots: Int, slow_store: SlowStore? = none) -> Int? {
  var queue = Heap<(Int, Position)>(), seen = Set<Position>()
  queue.push(
    (0, Position { current: 0, due: step_costs.size, in_slots: 0, in_slow_store: 0 }),
    is_cheaper,
  )
  loop {
    (cost, at) = try queue.pop(is_cheaper)
    if at.due < 0 { return cost }
    if seen.has(at) { continue }
    seen.add(at)
    for (charge, next) in moves(at, step_costs, slots, slow_store) {
      if not seen.has(next) { queue.push((cost + charge, next), is_cheaper) }
    }
  }
}

fn is_cheaper(a: (Int, Position), b: (Int, Position)) -> Bool { a.0 < b.0 }

fn moves(
  at: Position,
  step_costs: [Int],
  slots: Int,
  slow_store: SlowStore?,
) -> List<(Int, Position)> {
  var found = List<(Int, Position)>()
  here = 1 << at.current
  if at.current == at.due {
    // Steps only go forward, so a state is no use once it's delivered.
    found.push(
      (
        0,
        Position {
          ..at,
          due: at.due - 1,
          in_slots: at.in_slots & ~here,
          in_slow_store: at.in_slow_store & ~here,
        },
      )
    )
  } else if at.current < at.due {
    found.push((step_costs[at.current], Position { ..at, current: at.current + 1 }))
    if at.in_slots.count_ones() < slots {
      found.push((0, Position { ..at, in_slots: at.in_slots | here }))
    }

    if slow_store is some(store) {
      found.push((store.save_cost, Position { ..at, in_slow_store: at.in_slow_store | here }))
    }
  }

  for state in 0..=at.due {
    bit = 1 << state
    if (at.in_slots & bit) != 0 {
      found.push((0, Position { ..at, current: state }))
      found.push((0, Position { ..at, in_slots: at.in_slots & ~bit }))
    }

    if slow_store is some(store) and (at.in_slow_store & bit) != 0 {
      found.push((store.restore_cost, Position { ..at, current: state }))
    }
  }

  found
}
