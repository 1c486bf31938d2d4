test "every item of a staircase reads back" (heights: List<u8>) {
  values = heights.sorted().map(height => Int(height))
  staircase = Staircase(values)
  for at, value in values { expect staircase.item(at) == value }
}

test "long flat runs and tall steps cross words" {
  values = List.filled(200, 0) + List.filled(64, 1000) + List.filled(1, 1016)
  staircase = Staircase(values)
  expect staircase.words.size == 21
  for at, value in values { expect staircase.item(at) == value }
}
