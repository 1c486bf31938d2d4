// A list of numbers that never fall, in one bit for each item and one for each unit of height. A
// search keeps a split point for every range and every number of slots, and this stores each in two
// bits instead of 64.
part proofs/staircase

import ./order { never_falls }

// Item i is a one with `value` zeros and i ones before it.
pub type Staircase { words: List<u64>, pub readonly values: ProofOnly<List<Int>> }
  claim never_falls(@values)
  claim every at, value in @values { 0 <= value and value + at < @words.size * 64 }
  claim every index, word in @words { marks(word, index, @values, 0, @values.size) }

// The word at this index has the ones of the items `from..to` that lie in it, and no others.
spec fn marks(word: u64, index: Int, values: [Int], from: Int, to: Int) -> Bool {
  every bit in 0..64 {
    has_bit(word, bit) == is_position(index * 64 + bit, values, from, to)
  }
}

spec fn is_position(position: Int, values: [Int], from: Int, to: Int) -> Bool {
  any at, value in values { from <= at < to and value + at == position }
}

pub fn Staircase.new(values: [Int]) -> Staircase {
  require values.is_sorted(), (values.first() else 0) >= 0
  require values.size + (values.last() else 0) <= Int.max_value()
  claim never panics
  claim result.values == values

  bits = values.size + (values.last() else 0)
  var words = List.filled(bits.ceil_div(64), u64(0))
  for at, value in values {
    invariant every index, word in words { marks(word, index, values, 0, at) }

    position = value + at
    words[position >> 6] |= u64(1) << (position & 63)
  }

  Staircase { words, values: proof_only(values) }
}

// This scans the words, which is quick enough since a plan looks up only one split for each step.
pub fn Staircase.item(self, at: Size) -> Int {
  proved require at < @values.size
  claim never panics
  claim result == @values[at]

  var ones_to_skip: Int = at
  for index, word in @words {
    invariant 0 <= ones_to_skip <= at and starts_word(at - ones_to_skip, index, @values)

    spec from = at - ones_to_skip
    proof counts_items(word, index, @values, from)
    if ones_to_skip < word.count_ones() {
      var rest = word
      for skipped in 0..ones_to_skip {
        // Clearing the lowest one drops the earliest item.
        invariant from + skipped <= at and marks(rest, index, @values, from + skipped, @values.size)
        invariant rest.count_ones() == word.count_ones() - skipped

        proof lowest_one_is_next_item(rest, index, @values, from + skipped)
        rest &= rest - 1
      }

      proof lowest_one_is_next_item(rest, index, @values, at)
      return index * 64 + rest.trailing_zeros() - at
    }

    ones_to_skip -= word.count_ones()
  }

  panic("the staircase has no such item")
}
