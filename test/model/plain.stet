// A slow, plain planner for tests to compare with. It tries every split point, block and segment,
// and shares no code with the real one. Its sums are too wide to overflow.
import /costs { SlowStore }

// `ranges[first][last]` is the cost of delivering `first..=last` with only fast slots.
type Ranges = List<List<i128>>

// This is dearer than any plan.
const impossible = i128(1) << 100

// The least cost with 0 slots, 1 slot and so on, or none where there's no plan.
pub fn plain_costs(step_costs: [Int], max_slots: Int, slow_store: SlowStore?) -> List<Int?> {
  states = step_costs.size + 1
  totals = List.filled_by(states, state => i128(step_costs[..state].sum()))
  var ranges: Ranges = List.filled_by(states, first => {
    List.filled_by(states, last => if first == last { 0 } else { impossible })
  })

  var costs = List<Int?>()
  for slots in 0..=max_slots {
    if slots > 0 { ranges = with_another_slot(totals, ranges) }
    cost = if slow_store is some(store) {
      with_store(totals, ranges, store)
    } else {
      ranges[0][states - 1]
    }

    costs.push(if cost == impossible { none } else { Int(cost) })
  }

  costs
}

fn with_another_slot(totals: [i128], fewer: Ranges) -> Ranges {
  List.filled_by(totals.size, first => {
    var row = List.filled(totals.size, impossible)
    row[first] = 0
    for split in first + 1..totals.size {
      head = totals[split] - totals[first] + row[split - 1]
      for last in split..totals.size { row[last] = min(row[last], head + fewer[split][last]) }
    }

    row
  })
}

fn with_store(totals: [i128], ranges: Ranges, store: SlowStore) -> i128 {
  last = totals.size - 1
  var onward = ranges.map(row => row[last])
  for base in reverse 0..last {
    // `blocks[next]` is the cost of delivering `base..next` from a saved `base`.
    var blocks = List.filled(totals.size, impossible)
    blocks[base] = 0
    for next in base + 1..=last {
      for start in base..next {
        segment = store.restore_cost + totals[start] - totals[base] + ranges[start][next - 1]
        blocks[next] = min(blocks[next], blocks[start] + segment)
      }

      cost = store.save_cost + totals[next] - totals[base] + onward[next] + blocks[next]
      onward[base] = min(onward[base], cost)
    }
  }

  onward[0]
}
