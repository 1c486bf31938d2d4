import ./slot_search { SlotSearch }

// This is the example in Griewank and Walther's paper on Revolve.
test "ten states and three slots take fifteen steps" {
  costs = Costs(List.filled(9, 1))
  var equal = EqualSteps(1)
  for _ in 1..=3 { equal.add_slot(costs) }
  expect equal.cost(0, 9, proof_only(costs)) == 15
}

test "the closed form gives the costs and split points that the search does" {
  last = 130
  costs = Costs(List.filled(last, 7))
  var equal = EqualSteps(7), search = SlotSearch()
  for slots in 1..=16 {
    equal.add_slot(costs)
    search.add_slot(costs)
    for first in 0..=last {
      expect equal.cost(first, last, proof_only(costs)) == search.cost(first, last)
      if slots >= 2 and first < last {
        expect split(slots, first, last, proof_only(costs))
          == search.splits.of_range(slots, first, last)
      }
    }
  }
}
