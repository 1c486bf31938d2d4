// How the numbers in a list are ordered, for claims.

pub spec fn is_rising(states: [Int]) -> Bool {
  every later in 0..states.size {
    every earlier in 0..later { states[earlier] < states[later] }
  }
}

pub spec fn never_falls(amounts: [Int]) -> Bool {
  every later in 0..amounts.size {
    every earlier in 0..later { amounts[earlier] <= amounts[later] }
  }
}
