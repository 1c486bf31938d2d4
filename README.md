# rewind

A Stet package that plans which states of a long forward computation to save, so that they can be
visited backward with limited storage and the least repeated work. Reverse debuggers and gradient
calculations both need that.

You give it the cost of each step, a number of fast slots and, if you have one, the charges of a
slower store. It returns the cheapest list of instructions, and says what each added slot saves. It
never sees your states, so they can be of any type.

## Using it

Add it to your project with `stet add DIR local/rewind`, where DIR is this folder.

```stet
import local/rewind { Place, Planner, SlowStore }

fn run_step(_step: Int, value: Int) -> Int { value * 3 + 1 }

fn main() {
  // Step i leads from state i to state i + 1, so these six steps have the states 0 to 6.
  step_costs = [5, 40, 5, 5, 20, 5]
  disk = SlowStore { save_cost: 25, restore_cost: 10 }  // This is optional.
  planner = Planner(step_costs, max_slots: 4, slow_store: disk)
  for row in planner.savings() { Console.print("slot {row.slots} saves {row.saved}") }

  var value = 0, saved = Map<(Int, Place), Int>()
  for instruction in planner.plan(slots: 2).instructions {
    match instruction {
      :advance(from, to) => for step in from..to { value = run_step(step, value) }
      :save(state, place) => saved[(state, place)] = value
      :restore(state, place) => value = saved.get((state, place)) else panic("it's saved")
      :discard(state, place) => _ = saved.swap_remove((state, place))
      :deliver(state) => Console.print("state {state} is {value}")
    }
  }
}
```

You hold one current state, which starts as state 0 and takes no slot. A place is `:slot(number)`,
counting from 0, or `:slow_store`. demo/main.stet follows a plan to compute a derivative.

| Call | What it does |
|-|-|
| `Planner(step_costs, max_slots, slow_store, memory_limit)` | Searches once, for every number of slots up to `max_slots`. |
| `plan(slots)` | Returns the cheapest plan: its `instructions`, its `cost` and the `slots` that it needs. |
| `cost(slots)` | Returns just that plan's cost. |
| `savings()` | Lists each slot after `fewest_slots`, with the `cost` it leads to and what it `saved`. It ends early once nothing is left to save. |

Costs are whole numbers from 0 up, in any one unit. A plan's cost counts every step that it runs,
including the first run through, and the slow store's charges. Fast slots are free to use, and the
slow store holds any number of states. Without a slow store, state 0 needs a slot.

Round small costs up to 1. A step that costs 0 is taken to be free, so a plan may run it again for
every later state, even with slots to spare.

A call fails with a `Problem` if a cost is negative, the costs are too large, the slots are too few
or more than `max_slots`, or the memory limit is too small. Costs are too large if (all the steps'
costs + both charges), or that × the number of steps, doesn't fit in an Int. So a million steps can
average about 9 million each.

## The memory limit

`memory_limit` is in bytes, and is 4,000,000,000 if you leave it out. Before it searches, a planner
estimates the memory for the search and any one plan. If that's above the limit, and nothing else is
wrong, it fails at once with `:over_memory_limit(estimate, limit)`. A limit equal to the estimate is
enough. An estimate that's too large for an Int is given as the largest one, and is always refused.

The estimate is the sum of the rows that apply. `slots` is `max_slots`, or the number of steps if
that's fewer. Divisions and the root round down.

| When | Bytes |
|-|-|
| Always | 8,000,000 + 168 × steps + 64 × slots |
| Equal steps, with a slow store | 8,000,000 + 40 × steps / √(`save_cost` / a step's cost), taking each divisor as at least 1 |
| Uneven steps, even if only one differs | 150 × steps × (slots + 1) |
| Uneven steps, with any slots | steps² × (30 + slots) / 6 |

It leaves out your own memory, such as the list of costs and any earlier plans that you keep. It
allows for a development build, as `stet run` makes, whose plans take nearly twice the memory.

With 20 slots, the default limit allows about 21,000 uneven steps. For a longer computation, raise
it, group the steps into a few thousand and plan each group as it's delivered, or give them all
their average cost. The last two may miss the very cheapest plan. A group's plan needs slots of its
own, since the outer plan's are still in use, so divide your slots between the two.

## How long it takes

The search is exact, and is done for every number of slots up to `max_slots`. So don't ask for more
slots than you could have.

| Steps | Time is in proportion to |
|-|-|
| Equal | steps |
| Equal, with a slow store | steps × (`max_slots` + √charges), where both charges are counted in steps |
| Uneven, even if only one differs | steps² × `max_slots` |

With equal steps and a slow store, `plan` repeats the search for its own number of slots.

| Steps | With 20 slots | And a slow store that charges 100 steps each way | Memory, with the store | Its estimate |
|-|-|-|-|-|
| 1,000, uneven | 0.05 s | 0.2 s | 8 MB | 20 MB |
| 5,000, uneven | 1.5 s | 4 s | 175 MB | 233 MB |
| 20,000, uneven | 30 s | 1 min | 2.6 GB | 3.4 GB |
| 1,000,000, equal | 0.02 s | 0.6 s | 97 MB | 188 MB |

With a slow store, the last row takes 16 s for 1,000 slots, so it would take hours for a million.
With 20 slots, it takes 3 s if the store charges 10,000 steps each way, and 25 s if it charges a
million. bench/main.stet measures other cases.

To do without the slow store, leave it out. A huge charge gives the same plan, but the time for
equal steps can then grow to steps², so that 100,000 of them take 10 s.

## What's proved

These hold for any step costs, any number of slots, and with or without a slow store.

**Every plan can be followed.**
- States are delivered exactly once each, from last to first.
- It uses no more slots than it was given, and the slow store only if there is one.
- It never restores or discards a state that isn't saved, or saves into a slot that's in use. Each
  advance, save and delivery names the current state, and nothing is left saved at the end.
- Each delivery but the last is followed by a restore, and there are no other restores. So you can
  change a state that's delivered, or give it away.
- A saved state is discarded right after its last restore.
- The slow store is written only on the first run forward, and is used as a stack: only its latest
  state is restored or discarded.

**Every plan is the cheapest.**
- Its instructions add up to the cost that it quotes, which is also what `cost` returns.
- No other sequence of instructions that keeps the first three rules above is cheaper, and none with
  fewer slots than the plan's `slots` is as cheap.
- Adding a slot never raises the cost, even between planners with different values of `max_slots`.
- `savings` gives the differences between those costs, and leaves out no slot up to `max_slots` that
  saves anything. It ends as soon as the cost is that of running each step once.

**Valid input gets a plan, if the limit is enough.** A call fails in just the cases that are listed
under "Using it", and its `Problem` names one that applies. Every call ends, and none panics or
overflows.

**The memory limit only decides whether you're refused.**
- Valid input is refused just when its estimate is above the limit or too large to state, and that's
  before anything is allocated for the search. Invalid input is never refused for memory.
- Trying again with the refusal's estimate as the limit succeeds, unless that's the largest Int.
- Any two limits that are enough give the very same planner, and so the same plans, costs and
  savings.

The proofs don't say how much time or memory a search takes, and don't cover your code that follows
a plan. None of these rules rests on checking an answer at run time.

**Only tested:**
- The estimate follows the rule above, and planning stays within it. The tests plan under a cap that
  the runtime enforces. slow/memory.sh, which is run by hand, checks the whole process's peak on the
  examples above, and that the estimate is at most twice that where it's over 100 MB. Only native
  builds on Linux have been measured.
- The message of each `Problem`.
- Planners with different values of `max_slots` give the same instructions, and not just equal
  costs. That's tried for every number of slots with up to 29 steps, and up to 6 slots with 59.
- Long computations are practical: test/large.stet plans 3,000 uneven steps and a million equal
  ones, and test/growth.stet checks how the time grows with a slow store.

The proofs take their meaning from the definitions of a correct plan and of its cost. To catch a
slip in those, the tests follow plans with separate code. They also compare the planner with a
search of every sequence of instructions, for up to 8 steps (7 with a slow store), and with a plain
planner, for up to 400 steps with 20 slots and for a few steps at the largest costs that are
accepted.

### Where the proofs are

To judge what's proved, read the first row and the claims in rewind.stet. The prover checks the
rest.

| Files | What they say |
|-|-|
| proved.stet, instructions.stet, `are_valid` in costs.stet | The rules, in terms of the user's own arguments. |
| recurrence.stet, slow_recurrence.stet | The least cost, by trying every choice. Each search claims to find it. |
| optimality.stet | No plan of any other shape costs less than that. |
| proofs/ | The lemmas, such as why each shortcut in a search loses nothing. |
