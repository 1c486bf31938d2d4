// Gives each of a plan's long advances as several in a row.
import ./instructions { Instruction }

// How many instructions the plan has once its advances are cut. That can be up to steps² / 2.
pub fn size_in_pieces(plan: [Instruction], longest: Int) -> i128 {
  require longest >= 1

  var size: i128 = 0
  for instruction in plan { size += piece_count(instruction, longest) }
  size
}

fn piece_count(instruction: Instruction, longest: Int) -> Int {
  if instruction is :advance(from, to) { (to - from).ceil_div(longest) } else { 1 }
}

// The estimate of memory has no room for a second list. So this lengthens the one that it's given,
// and fills it from the end, where it overwrites only what it has already moved.
pub fn cut_advances(edit plan: List<Instruction>, longest: Int) {
  require longest >= 1

  whole_size = plan.size
  var end = Int(size_in_pieces(plan, longest))
  plan.reserve_exact(end - whole_size)
  plan.grow_to(end, :deliver(0))
  for at in reverse 0..whole_size {
    instruction = plan[at]
    count = piece_count(instruction, longest)
    end -= count
    for number in 0..count { plan[end + number] = piece(instruction, longest, number) }
  }
}

fn piece(instruction: Instruction, longest: Int, number: Int) -> Instruction {
  :advance(from, to) = instruction else return instruction
  start = from + number * longest
  :advance(start, start + min(longest, to - start))
}
