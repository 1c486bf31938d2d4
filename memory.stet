// Estimates the memory for a search and any one plan, from the caller's inputs alone. README.md
// gives the same rule.
//
// The sizes are those of a development build, which are larger than an optimized build's.
import ./costs { SlowStore, common_cost }
import ./search { Search }

// The allocator takes memory from the system in pages of up to 2 MB, for each long list.
const fixed_bytes = 8_000_000

const bytes_per_instruction = 32

// A plan has at most this many for each step, and one more, unless its advances are cut.
const instructions_per_step = 5

// A running total of the costs, and a plan's instructions. The lists that a search of equal steps
// works with are smaller, and are freed before a plan is written.
const bytes_per_step = 8 + instructions_per_step * bytes_per_instruction

// Its cost, its row in the savings, and the state that a Writer notes in it.
const bytes_per_slot = 64

// Its place in a Writer's list, and twice over in both of a Route's, since the allocator may keep
// the blocks that those outgrew. Any other segment of a route leaves the plan two instructions
// shorter, which more than makes up for its own place.
const bytes_per_slow_save = 40

// The allocator may still hold a small plan that the caller has dropped, while the next one's route
// is found. This covers what that was measured to add.
const bytes_for_next_route = 8_000_000

// With uneven steps, each number of slots keeps a route, and a Staircase for each step. With no
// slots there are no staircases, which leaves room for the blocks of the slow store's search.
const bytes_per_step_and_slot = 150

// A quick search holds a table of estimates and a few lists, while it writes a plan to price it.
const quick_bytes_per_step = 340

// Each number of slots keeps 18 bytes of shifts, 4 for a split and 1 for a role. The rest is for
// the allocator's rounding.
const quick_bytes_per_step_and_slot = 32

// The allocator doesn't give back all that's freed. It has been measured to keep up to 64 MiB,
// however much is freed, and less than that if little is in use.
const most_bytes_kept = 70_000_000

// The allocator can keep three dropped plans, unless each takes over 32 MiB, as this many
// instructions do. A smaller plan is given that much room if its estimate can cover it, which is
// from 70,000 steps on. Room that's never written to takes no pages.
const instructions_never_kept = 1_050_000
const fewest_padded_instructions = 70_000 * instructions_per_step

// Returns none if that doesn't fit in an Int.
pub fn planner_estimate(
  step_costs: [Int],
  max_slots: Int,
  slow_store: SlowStore?,
  search: Search,
) -> Int? {
  require max_slots >= 0
  claim never allocates

  in_use = if search.is_exact_for(step_costs) {
    exact_bytes_in_use(step_costs, max_slots, slow_store)
  } else {
    quick_bytes_in_use(step_costs.size, max_slots)
  }

  Int.of(with_bytes_kept(try in_use))
}

// Adds what the allocator may keep of earlier lists and plans.
fn with_bytes_kept(in_use: i128) -> i128 { in_use + min(in_use, most_bytes_kept) }

// For the exact search. Returns none if that doesn't fit in an Int.
fn exact_bytes_in_use(step_costs: [Int], max_slots: Int, slow_store: SlowStore?) -> Int? {
  require max_slots >= 0
  claim never panics
  claim never allocates

  steps = step_costs.size
  slots = min(max_slots, steps)
  step_cost = common_cost(step_costs) else return uneven_bytes(steps, slots)
  var bytes = basic_bytes(steps, slots)
  if slow_store is some(store) {
    bytes += bytes_for_next_route
    bytes += bytes_per_slow_save * i128(steps) / steps_per_slow_save(step_cost, store)
  }

  Int.of(bytes)
}

fn basic_bytes(steps: Size, slots: Size) -> i128 {
  fixed_bytes + bytes_per_step * i128(steps) + bytes_per_slot * i128(slots)
}

fn uneven_bytes(steps: Size, slots: Size) -> Int? {
  var bytes = basic_bytes(steps, slots) + bytes_per_step_and_slot * i128(steps) * (slots + 1)

  // Each of the steps² / 2 ranges has an 8-byte cost, and two bits for each slot. That makes
  // steps² × (4 + slots / 8), and the rest is for the allocator's rounding.
  if slots > 0 {
    squared = try steps.checked_mul(steps)
    bytes += i128(squared) * (30 + slots) / 6
  }

  Int.of(bytes)
}

// For a quick search that isn't just the exact one.
fn quick_bytes_in_use(steps: Size, max_slots: Int) -> Int? {
  require max_slots >= 0
  claim never panics
  claim never allocates

  // Each number of slots also points to the splits of all the smaller ones.
  slots = i128(min(max_slots, steps))
  per_step = quick_bytes_per_step + quick_bytes_per_step_and_slot * slots
  Int.of(fixed_bytes + per_step * steps + 8 * slots * slots)
}

// How many instructions to make room for, in a plan that may have this many.
pub fn room_for_plan(instructions: Int) -> Int {
  if instructions < fewest_padded_instructions { return instructions }
  max(instructions, instructions_never_kept)
}

// Adds the instructions that a planner's estimate doesn't already allow for.
pub fn plan_estimate_bytes(for_planner: Int, steps: Size, instructions: i128) -> Int? {
  extra = max(instructions - (instructions_per_step * steps + 1), 0)
  Int.of(for_planner + with_bytes_kept(bytes_per_instruction * extra))
}

// A cheapest plan's blocks are at least this long on average. Joining blocks of a and b equal steps
// reruns at most a × b steps, so that has to cost as much as the save between them.
fn steps_per_slow_save(step_cost: Int, store: SlowStore) -> Int {
  max(store.save_cost / max(step_cost, 1), 1).isqrt()
}

pub fn is_within(estimate: Int?, limit: Int) -> Bool { estimate is some(bytes) and bytes <= limit }
