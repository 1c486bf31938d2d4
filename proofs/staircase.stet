part of staircase

// The items before `from` are just those that lie in the words before this index.
spec fn starts_word(from: Int, index: Int, values: [Int]) -> Bool {
  every at, value in values { (at < from) == (value + at < index * 64) }
}

proof fn lowest_one(word: u64) {
  require word != 0

  lowest = word.trailing_zeros()
  rest = word & (word -% 1)
  claim rest.count_ones() == word.count_ones() - 1
  claim has_bit(word, lowest)
  claim every bit in 0..64 {
    if has_bit(word, bit) { bit >= lowest }
  }

  claim every bit in 0..64 { has_bit(rest, bit) == (has_bit(word, bit) and bit != lowest) }
}

proof fn lowest_one_is_next_item(word: u64, index: Int, values: [Int], from: Int) {
  require word != 0, from >= 0, never_falls(values), marks(word, index, values, from, values.size)
  require from >= values.size or values[from] + from >= index * 64

  rest = word & (word -% 1)
  claim from < values.size and values[from] + from == index * 64 + word.trailing_zeros()
  claim marks(rest, index, values, from + 1, values.size)
  claim rest.count_ones() == word.count_ones() - 1

  lowest_one(word)
  prove is_position(index * 64 + word.trailing_zeros(), values, from, values.size)
  bit = values[from] + from - index * 64
  prove is_position(index * 64 + bit, values, from, values.size)
}

proof fn counts_items(word: u64, index: Int, values: [Int], from: Int) {
  require from >= 0, never_falls(values), marks(word, index, values, from, values.size)
  require every at, value in values {
    if at < from { value + at < (index + 1) * 64 } else { value + at >= index * 64 }
  }

  decreases word.count_ones()
  claim starts_word(from + word.count_ones(), index + 1, values)

  if word != 0 {
    lowest_one_is_next_item(word, index, values, from)
    counts_items(word & (word -% 1), index, values, from + 1)
  }
}
