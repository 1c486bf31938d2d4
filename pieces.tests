import ./costs { SlowStore }
import ./follower { follow }
import ./rewind { Plan, Planner }
import ./samples { slow_store_for, step_costs_for }
import ./test/helpers/shapes { sawtooth }

fn after_cutting(take plan: List<Instruction>, longest: Int) -> List<Instruction> {
  size = size_in_pieces(plan, longest)
  cut_advances(edit plan, longest)
  expect plan.size == size
  plan
}

test "pieces count from the advance's start, and the last runs what's left" {
  expect after_cutting([:advance(2, 9)], 3) == [:advance(2, 5), :advance(5, 8), :advance(8, 9)]
  expect after_cutting([:advance(2, 8)], 3) == [:advance(2, 5), :advance(5, 8)]
  expect after_cutting([:advance(2, 5)], each(3, 4, Int.max_value())) == [:advance(2, 5)]
}

test "cutting advances keeps the other instructions in order" {
  plan: List<Instruction> = [
    :save(0, :slot(0)),
    :advance(0, 3),
    :deliver(3),
    :restore(0, :slot(0)),
    :advance(0, 2),
  ]
  expect after_cutting(plan, 2) == [
    :save(0, :slot(0)),
    :advance(0, 2),
    :advance(2, 3),
    :deliver(3),
    :restore(0, :slot(0)),
    :advance(0, 2),
  ]

  expect after_cutting([], 1).is_empty()
}

const six_steps = [5, 40, 5, 5, 20, 5]

fn advances_of(plan: Plan) -> List<(Int, Int)> {
  plan.instructions.filter_map(instruction => {
    if instruction is :advance(from, to) { (from, to) } else { none }
  })
}

test "an advance that's too long is given in pieces" {
  planner = Planner(six_steps, 4)
  plan = planner.plan(1, longest_advance: 4)
  expect plan.cost == 310 and plan.instructions.size == 23
  expect advances_of(plan) == [(0, 4), (4, 6), (0, 4), (4, 5), (0, 4), (0, 3), (0, 2), (0, 1)]

  single_steps = planner.plan(1, longest_advance: 1)
  expect single_steps.instructions.size == 36 and advances_of(single_steps).size == 21

  uncut = planner.plan(1, longest_advance: each(6, Int.max_value()))
  expect uncut == planner.plan(1) and uncut.instructions.size == 21
}

test "a long advance from the slow store is given in pieces" {
  store = SlowStore { save_cost: 25, restore_cost: 10 }
  plan = Planner(six_steps, 0, store).plan(0, longest_advance: 2)
  expect plan.cost == 235 and plan.instructions.size == 26
  expect advances_of(plan) == [(0, 2), (2, 4), (4, 5), (5, 6), (2, 4), (2, 3), (0, 1)]
}

test "the long advances of equal steps are given in pieces" {
  plan = Planner(List.filled(1000, 1), 10).plan(10, longest_advance: 1)
  expect plan.cost == 3640 and plan.instructions.size == 7071 and advances_of(plan).size == 3640
}

test "the long advances of a quick search are given in pieces" {
  planner = Planner(sawtooth(100_000), 20, search: :quick)
  uncut = planner.plan(20)
  expect uncut.cost == 25_883_185 and uncut.instructions.size == 452_267

  plan = planner.plan(20, longest_advance: 1000)
  expect plan.cost == 25_883_185 and plan.instructions.size == 452_402
}

test "a longest advance below 1 is refused, after any problem with the slots" {
  planner = Planner(six_steps, 4)
  longest = each(0, -1, Int.min_value())
  expect planner.plan(2, longest) fails :longest_advance_below_one
  expect planner.plan(5, longest) fails :beyond_max_slots(4)
  expect planner.plan(0, longest) fails :too_few_slots(1)
}

test "a longest advance below 1 is refused even if there are no steps" {
  planner = Planner([], 0)
  expect planner.plan(0, longest_advance: 1).instructions == [:deliver(0)]
  expect planner.plan(0, longest_advance: 0) fails :longest_advance_below_one
}

// Joins the advances that are in a row, and expects all but the last of them to be full.
fn join_pieces(plan: [Instruction], longest: Int) -> List<Instruction> {
  var whole = List<Instruction>()
  for at, instruction in plan {
    if instruction is :advance(middle, to) and whole.last() is some(:advance(from, _)) {
      expect plan[at - 1] == :advance(middle - longest, middle)
      whole[whole.size - 1] = :advance(from, to)
    } else {
      whole.push(instruction)
    }
  }

  whole
}

test "no advance is too long, and joining the pieces gives the uncut plan" (
  size: u8,
  length: u8,
  seed: u64,
) {
  step_costs = step_costs_for(each(0, 1001) + size % 40, seed)
  store: SlowStore? = each(none, slow_store_for(seed))
  planner = Planner(step_costs, 3, store, search: :quick)
  longest = 1 + Int(length) % (step_costs.size + 1)
  for slots in planner.fewest_slots..=3 {
    plan = planner.plan(slots, longest)
    expect advances_of(plan).all(((from, to)) => 1 <= to - from <= longest)
    expect follow(plan.instructions, step_costs, plan.slots, store) == plan.cost

    whole = join_pieces(plan.instructions, longest)
    expect Plan { ..plan, instructions: whole } == planner.plan(slots)
  }
}
