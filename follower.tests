// Follows a plan as a user would, and shares no code with the planner or with its claims.
import ./costs { SlowStore }
import ./instructions { Instruction }

// Returns what the plan costs, or none if it breaks a rule.
pub fn follow(
  plan: [Instruction],
  step_costs: [Int],
  slots: Int,
  slow_store: SlowStore? = none,
) -> Int? {
  if not discards_only_after_restores(plan) or not fits_a_stack_file(plan) { return none }

  var current: Int? = 0, due = step_costs.size, cost = 0
  var in_slots = Map<Int, Int>(), in_slow_store = Set<Int>()
  for instruction in plan {
    match instruction {
      :advance(from, to) if from == current and from < to <= step_costs.size => {
        cost += step_costs[from..to].sum()
        current = to
      }
      :save(state, :slot(slot))
          if state == current and 0 <= slot < slots and not in_slots.has(slot) => {
        in_slots[slot] = state
      }
      :save(state, :slow_store) if state == current and not in_slow_store.has(state) => {
        cost += (try slow_store).save_cost
        in_slow_store.add(state)
      }
      :restore(state, :slot(slot)) if in_slots.get(slot) == state => current = state
      :restore(state, :slow_store) if in_slow_store.has(state) => {
        cost += (try slow_store).restore_cost
        current = state
      }
      :discard(state, :slot(slot)) if in_slots.get(slot) == state => _ = in_slots.swap_remove(slot)
      :discard(state, :slow_store) if in_slow_store.has(state) =>
        _ = in_slow_store.swap_remove(state)
      :deliver(state) if state == current and state == due => {
        current = none  // A user may change the state that they're handed, or give it away.
        due -= 1
      }
      else => return none
    }
  }

  if due == -1 and in_slots.is_empty() and in_slow_store.is_empty() { cost } else { none }
}

fn discards_only_after_restores(plan: [Instruction]) -> Bool {
  for at, instruction in plan {
    if instruction is :discard(state, place) and plan.get(at - 1) != :restore(state, place) {
      return false
    }
  }

  true
}

// The file is written before anything is restored or delivered, and is then read from its end.
fn fits_a_stack_file(plan: [Instruction]) -> Bool {
  var file = List<Int>(), has_turned_back = false
  for instruction in plan {
    match instruction {
      :save(state, :slow_store) => if has_turned_back { return false } else { file.push(state) }
      :restore(state, :slow_store) => if file.last() != state { return false }
      :discard(state, :slow_store) => if file.pop() != state { return false }
      else => {}
    }

    if instruction is :restore(_, _) | :deliver(_) { has_turned_back = true }
  }

  true
}

test "the follower prices a good plan, and refuses bad ones" {
  good: List<Instruction> = [
    :save(0, :slot(0)),
    :advance(0, 1),
    :deliver(1),
    :restore(0, :slot(0)),
    :discard(0, :slot(0)),
    :deliver(0),
  ]

  expect follow(good, [7], 1) == 7
  expect follow(good, [7], 0) is none

  var incomplete = copy good
  _ = incomplete.remove(each(0..good.size))
  expect follow(incomplete, [7], 1) is none
}

test "the follower refuses a late discard" {
  plan: List<Instruction> = [
    :save(0, :slot(0)),
    :advance(0, 1),
    :deliver(1),
    :restore(0, :slot(0)),
    :deliver(0),
    :discard(0, :slot(0)),
  ]

  expect follow(plan, [7], 1) is none
}

test "the follower refuses a plan that uses a state after delivering it" {
  plan: List<Instruction> = [
    :deliver(0),
    :save(0, :slot(0)),
    :restore(0, :slot(0)),
    :discard(0, :slot(0)),
  ]

  expect follow(plan[..1], [], 1) == 0
  expect follow(plan, [], 1) is none
}

test "the follower refuses a slow store that isn't used as a stack" {
  store = SlowStore { save_cost: 2, restore_cost: 1 }
  var plan: List<Instruction> = [
    :save(0, :slow_store),
    :advance(0, 1),
    :save(1, :slow_store),
    :advance(1, 2),
    :deliver(2),
    :restore(1, :slow_store),
    :discard(1, :slow_store),
    :deliver(1),
    :restore(0, :slow_store),
    :discard(0, :slow_store),
    :deliver(0),
  ]

  expect follow(plan, [5, 5], 0, store) == 16

  late_save: List<Instruction> = [
    :save(0, :slow_store),
    :restore(0, :slow_store),
    :discard(0, :slow_store),
  ]
  end = plan.size - 1
  expect follow(plan[..end] + late_save + plan[end..], [5, 5], 0, store) is none

  // State 0 is still under state 1 here.
  plan.insert(5, :restore(0, :slow_store))
  expect follow(plan, [5, 5], 0, store) is none
}
