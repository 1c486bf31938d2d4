fn after_cutting(take plan: List<Instruction>, longest: Int) -> List<Instruction> {
  size = size_in_pieces(plan, longest)
  cut_advances(edit plan, longest)
  expect plan.size == size
  plan
}

test "pieces count from the advance's start, and the last runs what's left" {
  expect after_cutting([:advance(2, 9)], 3) == [:advance(2, 5), :advance(5, 8), :advance(8, 9)]
  expect after_cutting([:advance(2, 8)], 3) == [:advance(2, 5), :advance(5, 8)]
  expect after_cutting([:advance(2, 5)], each(3, 4, Int.max_value())) == [:advance(2, 5)]
}

test "other instructions keep their order" {
  plan: List<Instruction> = [
    :save(0, :slot(0)),
    :advance(0, 3),
    :deliver(3),
    :restore(0, :slot(0)),
    :advance(0, 2),
  ]
  expect after_cutting(plan, 2) == [
    :save(0, :slot(0)),
    :advance(0, 2),
    :advance(2, 3),
    :deliver(3),
    :restore(0, :slot(0)),
    :advance(0, 2),
  ]

  expect after_cutting([], 1).is_empty()
}
