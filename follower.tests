// Follows a plan as a user would, and shares no code with the planner or with its claims.
import ./costs { SlowStore }
import ./instructions { Instruction }

// Returns what the plan costs, or none if it breaks a rule.
pub fn follow(
  plan: [Instruction],
  step_costs: [Int],
  slots: Int,
  slow_store: SlowStore? = none,
) -> Int? {
  var current = 0, due = step_costs.size, cost = 0
  var in_slots = Map<Int, Int>(), in_slow_store = Set<Int>()
  for instruction in plan {
    match instruction {
      :advance(from, to) if from == current and from < to <= step_costs.size => {
        cost += step_costs[from..to].sum()
        current = to
      }
      :save(state, :slot(slot))
          if state == current and 0 <= slot < slots and not in_slots.has(slot) => {
        in_slots[slot] = state
      }
      :save(state, :slow_store) if state == current and not in_slow_store.has(state) => {
        cost += (try slow_store).save_cost
        in_slow_store.add(state)
      }
      :restore(state, :slot(slot)) if in_slots.get(slot) == state => current = state
      :restore(state, :slow_store) if in_slow_store.has(state) => {
        cost += (try slow_store).restore_cost
        current = state
      }
      :discard(state, :slot(slot)) if in_slots.get(slot) == state => _ = in_slots.swap_remove(slot)
      :discard(state, :slow_store) if in_slow_store.has(state) =>
        _ = in_slow_store.swap_remove(state)
      :deliver(state) if state == current and state == due => due -= 1
      else => return none
    }
  }

  if due == -1 and in_slots.is_empty() and in_slow_store.is_empty() { cost } else { none }
}

test "the follower prices a good plan, and refuses bad ones" {
  good: List<Instruction> = [
    :save(0, :slot(0)),
    :advance(0, 1),
    :deliver(1),
    :restore(0, :slot(0)),
    :discard(0, :slot(0)),
    :deliver(0),
  ]

  expect follow(good, [7], 1) == 7
  expect follow(good, [7], 0) is none

  var incomplete = copy good
  _ = incomplete.remove(each(0..good.size))
  expect follow(incomplete, [7], 1) is none
}
