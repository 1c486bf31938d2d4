import ./samples { step_costs_for }

// Tries every split point. The result is indexed by `last` and then `first`, as `fewer` is.
fn plain_add_slot(step_costs: [Int], fewer: [List<Int>]) -> List<List<Int>> {
  var cheapest = List<List<Int>>()
  for last in 0..=step_costs.size {
    column = List.filled_by(last + 1, first => {
      options = List.filled_by(last - first, offset => {
        split = first + 1 + offset
        step_costs[first..split].sum() + fewer[last][split] + cheapest[split - 1][first]
      })

      options.min() else 0
    })

    cheapest.push(column)
  }

  cheapest
}

fn search_with(slots: Int, costs: Costs) -> SlotSearch {
  var search = SlotSearch()
  for _ in 0..slots { search.add_slot(costs) }
  search
}

test "one slot recomputes every state from the first" {
  search = search_with(1, Costs([1, 10, 100]))
  expect search.cost(0, 3) == 111 + 11 + 1
  expect search.cost(1, 3) == 110 + 10
  expect search.cost(2, 2) == 0
}

test "a second slot goes after the dear step" {
  search = search_with(2, Costs([1, 100, 1, 1, 1]))
  expect search.splits.of_range(2, 0, 5) == 2
  expect search.cost(0, 5) == 101 + (3 + 2 + 1) + 1
}

test "the narrowed search agrees with trying every split" (size: u8, seed: u64) {
  step_costs = step_costs_for(size % 32, seed)
  costs = Costs(step_costs)
  var search = search_with(1, costs)
  for slots in 2..=6 {
    fewer = copy search.cheapest
    search.add_slot(costs)
    expect search.cheapest == plain_add_slot(step_costs, fewer)

    for last in 0..=step_costs.size {
      for first in 0..last {
        split = search.splits.of_range(slots, first, last)
        head = step_costs[first..split].sum() + search.cost(first, split - 1)
        expect head + fewer[last][split] == search.cost(first, last)
      }
    }
  }
}
