// A list of numbers that never fall, in one bit for each item and one for each unit of height. A
// search keeps a split point for every range and every number of slots, and this stores each in two
// bits instead of 64.

// Item i is a one with `value` zeros and i ones before it.
pub type Staircase { words: List<u64> }

pub fn Staircase.new(values: [Int]) -> Staircase {
  require values.is_sorted(), (values.first() else 0) >= 0

  bits = values.size + (values.last() else 0)
  var words = List.filled(bits.ceil_div(64), u64(0))
  for at, value in values {
    position = value + at
    words[position >> 6] |= u64(1) << (position & 63)
  }

  Staircase { words }
}

// This scans the words, which is quick enough since a plan looks up only one split for each step.
pub fn Staircase.item(self, at: Size) -> Int {
  var ones_to_skip: Int = at
  for index, word in @words {
    if ones_to_skip < word.count_ones() {
      var rest = word
      for _ in 0..ones_to_skip { rest &= rest - 1 }
      return index * 64 + rest.trailing_zeros() - at
    }

    ones_to_skip -= word.count_ones()
  }

  panic("the staircase has no such item")
}
