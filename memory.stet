// Estimates the memory for a search and any one plan, from the caller's inputs alone, and refuses
// what's over the limit. README.md gives the same rule.
//
// An estimate has three parts, and each of the later two allows for the allocator in one way:
// 1. The lists that a search and a plan hold at one time, with the room that they have to grow.
// 2. Overhead, which is the same at any size. README.md calls these two "the bytes in use".
// 3. Freed memory that the allocator keeps, which is bounded however many plans are dropped.
//
// `room_for_plan` adds nothing to an estimate. It makes the bound in the third part true.
//
// The sizes are those of a development build, which are larger than an optimized build's.
import ./costs { SlowStore, common_cost }
import ./problem { Problem }
import ./search { Search }

// Returns the estimate, if it's within the limit.
pub fn check_planner_memory(
  step_costs: [Int],
  max_slots: Int,
  slow_store: SlowStore?,
  search: Search,
  limit: Int,
) -> Int fails Problem {
  require max_slots >= 0
  claim never allocates

  estimate = planner_estimate(step_costs, max_slots, slow_store, search)
  if estimate is some(bytes) and bytes <= limit { return bytes }

  quick_fits = is_within(planner_estimate(step_costs, max_slots, slow_store, :quick), limit)
  fail :over_memory_limit(estimate else Int.max_value(), limit, quick_fits)
}

// For a plan that would have this many instructions once its advances are cut.
pub fn check_plan_memory(for_planner: Int, steps: Size, instructions: i128, limit: Int)
    fails Problem {
  estimate = plan_estimate(for_planner, steps, instructions)
  if not is_within(estimate, limit) {
    fail :pieces_over_memory_limit(estimate else Int.max_value(), limit)
  }
}

// Here and below, none stands for a figure that doesn't fit in an Int.
fn is_within(estimate: Int?, limit: Int) -> Bool { estimate is some(bytes) and bytes <= limit }

pub fn planner_estimate(
  step_costs: [Int],
  max_slots: Int,
  slow_store: SlowStore?,
  search: Search,
) -> Int? {
  require max_slots >= 0
  claim never allocates

  usage = try planner_usage(step_costs, max_slots, slow_store, search)
  Int.of(with_bytes_kept(usage.in_use()))
}

// Adds the instructions that a planner's estimate doesn't already allow for.
fn plan_estimate(for_planner: Int, steps: Size, instructions: i128) -> Int? {
  extra = max(instructions - (instructions_per_step * steps + 1), 0)
  Int.of(for_planner + with_bytes_kept(bytes_per_instruction * extra))
}

// Part 1: the lists.

const bytes_per_instruction = 32

// A plan has at most this many for each step, and one more, unless its advances are cut.
const instructions_per_step = 5

// A running total of the costs, and a plan's instructions. The lists that a search of equal steps
// works with are smaller, and are freed before a plan is written.
const bytes_per_step = 8 + instructions_per_step * bytes_per_instruction

// Its cost, its row in the savings, and the state that a Writer notes in it.
const bytes_per_slot = 64

// Its place in a Writer's list, and twice over in both of a Route's, since those grow by doubling
// and may leave behind the blocks that they outgrew. Any other segment of a route leaves the plan
// two instructions shorter, which more than makes up for its own place.
const bytes_per_slow_save = 40

// With uneven steps, each number of slots keeps a route, and a Staircase for each step. With no
// slots there are no staircases, which leaves room for the blocks of the slow store's search.
const bytes_per_step_and_slot = 150

// A quick search holds a table of estimates and a few lists, while it writes a plan to price it.
const quick_bytes_per_step = 340

// Each number of slots keeps 18 bytes of shifts, 4 for a split and 1 for a role. The rest is for
// rounding up the sizes of those lists.
const quick_bytes_per_step_and_slot = 32

// The first two parts of an estimate, in bytes.
data Usage { lists: Int, overhead: Int = page_overhead }

fn Usage.in_use(self) -> i128 { i128(@lists) + @overhead }

fn planner_usage(
  step_costs: [Int],
  max_slots: Int,
  slow_store: SlowStore?,
  search: Search,
) -> Usage? {
  require max_slots >= 0
  claim never panics
  claim never allocates

  steps = step_costs.size
  slots = min(max_slots, steps)
  if not search.is_exact_for(step_costs) { return quick_usage(steps, slots) }
  step_cost = common_cost(step_costs) else return uneven_usage(steps, slots)
  equal_usage(steps, slots, step_cost, slow_store)
}

fn equal_usage(steps: Size, slots: Size, step_cost: Int, slow_store: SlowStore?) -> Usage? {
  store = slow_store else return Usage { lists: try Int.of(basic_bytes(steps, slots)) }
  for_saves = bytes_per_slow_save * i128(steps) / steps_per_slow_save(step_cost, store)
  lists = try Int.of(basic_bytes(steps, slots) + for_saves)
  Usage { lists, overhead: page_overhead + next_route_overhead }
}

// A cheapest plan's blocks are at least this long on average. Joining blocks of a and b equal steps
// reruns at most a × b steps, so that has to cost as much as the save between them.
fn steps_per_slow_save(step_cost: Int, store: SlowStore) -> Int {
  max(store.save_cost / max(step_cost, 1), 1).isqrt()
}

fn uneven_usage(steps: Size, slots: Size) -> Usage? {
  var bytes = basic_bytes(steps, slots) + bytes_per_step_and_slot * i128(steps) * (slots + 1)

  // Each of the steps² / 2 ranges has an 8-byte cost, and two bits for each slot. That makes
  // steps² × (4 + slots / 8), and the rest is for rounding up the sizes of those lists.
  if slots > 0 {
    squared = try steps.checked_mul(steps)
    bytes += i128(squared) * (30 + slots) / 6
  }

  Usage { lists: try Int.of(bytes) }
}

// What every exact search needs.
fn basic_bytes(steps: Size, slots: Size) -> i128 {
  bytes_per_step * i128(steps) + bytes_per_slot * i128(slots)
}

fn quick_usage(steps: Size, slots: Size) -> Usage? {
  per_step = quick_bytes_per_step + quick_bytes_per_step_and_slot * i128(slots)

  // Each number of slots also points to the splits of all the smaller ones.
  Usage { lists: try Int.of(per_step * steps + 8 * i128(slots) * slots) }
}

// Part 2: the overhead.

// The allocator takes memory from the system in pages of up to 2 MB, for each long list.
const page_overhead = 8_000_000

// With equal steps and a store, each plan starts by finding its route, while the allocator may
// still hold a small plan that the caller has dropped. This covers what that was measured to add.
const next_route_overhead = 8_000_000

// Part 3: freed memory.

// The allocator has been measured to keep up to 64 MiB, however much is freed, and less than that
// if little is in use.
const most_bytes_kept = 70_000_000

fn with_bytes_kept(in_use: i128) -> i128 { in_use + min(in_use, most_bytes_kept) }

// The allocator can keep three dropped plans, which may be more than `with_bytes_kept` adds, unless
// each takes over 32 MiB, as this many instructions do. A smaller plan is given that much room if
// its estimate can cover it, which is from 70,000 steps on. Room that's never written to takes no
// pages.
const instructions_never_kept = 1_050_000
const fewest_padded_instructions = 70_000 * instructions_per_step

// How many instructions to make room for, in a plan that may have this many.
pub fn room_for_plan(instructions: Int) -> Int {
  if instructions < fewest_padded_instructions { return instructions }
  max(instructions, instructions_never_kept)
}
