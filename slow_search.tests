import ./samples { slow_store_for, step_costs_for }
import ./slot_search { SlotSearch }

// Tries every block and every segment, with no queue and no early stop.
fn plain_cost(step_costs: [Int], store: SlowStore, in_slots: fn(Int, Int) -> Int?) -> Int? {
  last = step_costs.size
  var cheapest = List<Int?>.filled_by(last + 1, base => in_slots(base, last))
  for base in reverse 0..last {
    var blocks = List<Int>()
    for next in base + 1..=last {
      var options = List<Int>()
      for start in base..next {
        segment = in_slots(start, next - 1) else continue
        earlier = if start == base { 0 } else { blocks[start - 1 - base] }
        options.push(store.restore_cost + step_costs[base..start].sum() + segment + earlier)
      }

      block = try options.min()
      blocks.push(block)
      cost = store.save_cost + step_costs[base..next].sum() + (try cheapest[next]) + block
      cheapest[base] = min(cost, cheapest[base] else cost)
    }
  }

  cheapest[0]
}

test "with no slots, the state after a dear step goes to the slow store" {
  store = SlowStore { save_cost: 20, restore_cost: 1 }
  costs = Costs([1, 100, 1, 1], store)
  choice = cheapest_route(costs, store, FastSlots(costs))
  expect choice.route == Route { slow_saves: [0, 2], segment_starts: [0, 1, 2, 3, 4] }
  expect choice.cost == 103 + 2 * 20 + 4 * 1 + 1 + 1
}

test "a store that saves nothing isn't used" {
  store = SlowStore { save_cost: 1, restore_cost: 0 }
  costs = Costs([1, 1], store)
  var fast = FastSlots(costs)
  fast.add_slot(costs)
  choice = cheapest_route(costs, store, fast)
  expect choice == Choice { cost: 3, route: Route.without_slow_store() }
}

test "the search agrees with trying every block and segment" (size: u8, seed: u64) {
  expect_agreement(step_costs_for(size % 40, seed), slow_store_for(seed))
}

test "the shortcut for equal steps agrees with trying every block and segment" (
  size: u8,
  save_cost: u8,
  restore_cost: u8,
) {
  store = SlowStore { save_cost: save_cost % 64, restore_cost: restore_cost % 16 }
  expect_agreement(List.filled(size % 70, 2), store)
}

fn expect_agreement(step_costs: [Int], store: SlowStore) {
  costs = Costs(step_costs, store)
  var fast = FastSlots(costs)

  no_slots = cheapest_route(costs, store, fast)
  expect plain_cost(step_costs, store, (first, last) => if first == last { 0 } else { none })
    == no_slots.cost

  var search = SlotSearch()
  for _ in 1..=3 {
    search.add_slot(costs)

    // As in a planner, there's never more than a slot for each step.
    if fast.slots < step_costs.size { fast.add_slot(costs) }
    choice = cheapest_route(costs, store, fast)
    expect plain_cost(step_costs, store, (first, last) => search.cost(first, last)) == choice.cost
  }
}
