// The shapes of costs that the tests, their programs and the benchmarks share.

pub fn sawtooth(steps: Size) -> List<Int> { List.filled_by(steps, step => 1 + step % 100) }
pub fn ramp(steps: Size) -> List<Int> { List.filled_by(steps, step => 1 + step / 20) }

// The twentieth of the steps that ends at the middle is dear.
pub fn burst(steps: Size) -> List<Int> {
  List.filled_by(steps, step => if 9 * steps <= 20 * step < 10 * steps { 1000 } else { 10 })
}

pub fn spikes(steps: Size) -> List<Int> {
  List.filled_by(steps, step => if step % 500 == 250 { 5000 } else { 1 })
}
