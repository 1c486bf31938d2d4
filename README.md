# rewind

rewind is a Stet package for a program that has to visit the states of a long computation backward,
but can't store them all. Reverse debuggers and gradient calculations both have that problem. Such a
program saves a few states, and runs steps again to get back to the others. This package plans which
states to save, so that the least work is repeated.

You give it the cost of each step and a number of fast slots, each of which holds one state. If you
also have a slower store, such as a disk, you give it that store's charges. It returns the cheapest
list of instructions, and says what each added slot saves. It never sees your states, so they can be
of any type.

## Getting and following a plan

Add the package to your project with `stet add DIR local/rewind`, where DIR is this folder. Then
make a `Planner`, ask it for a plan, and carry out the plan's instructions in order. This is a whole
program, which you can put in src/main.stet and start with `stet run`.

```stet
import local/rewind { Place, Planner, SlowStore }

fn run_step(_step: Int, value: Int) -> Int { value * 3 + 1 }

fn main() {
  // Step i leads from state i to state i + 1, so these six steps have the states 0 to 6.
  step_costs = [5, 40, 5, 5, 20, 5]
  disk = SlowStore { save_cost: 25, restore_cost: 10 }  // This is optional.
  planner = Planner(step_costs, max_slots: 4, slow_store: disk)
  for row in planner.savings() { Console.print("slot {row.slots} saves {row.saved}") }

  var value = 0, saved = Map<(Int, Place), Int>()
  for instruction in planner.plan(slots: 2).instructions {
    match instruction {
      :advance(from, to) => for step in from..to { value = run_step(step, value) }
      :save(state, place) => saved[(state, place)] = value
      :restore(state, place) => value = saved.get((state, place)) else panic("it's saved")
      :discard(state, place) => _ = saved.swap_remove((state, place))
      :deliver(state) => Console.print("state {state} is {value}")
    }
  }
}
```

It prints what each slot saves, and then the states from last to first.

```text
slot 1 saves 70
slot 2 saves 35
slot 3 saves 35
slot 4 saves 5
state 6 is 364
state 5 is 121
state 4 is 40
state 3 is 13
state 2 is 4
state 1 is 1
state 0 is 0
```

While you follow a plan, you hold one current state, which starts as state 0 and takes no slot. A
place is either `:slot(number)`, counting from 0, or `:slow_store`.

| Instruction | What you do |
|-|-|
| `:advance(from, to)` | Run the steps that take the current state from state `from` to state `to`. |
| `:save(state, place)` | Copy the current state to that place. |
| `:restore(state, place)` | Replace the current state with a copy of the saved one. |
| `:discard(state, place)` | Forget the saved state. |
| `:deliver(state)` | Use the current state, since its turn has come. |

For a longer example, demo/main.stet follows a plan to compute a derivative.

## The calls

| Call | What it does |
|-|-|
| `Planner(step_costs, max_slots, slow_store, memory_limit, search)` | It searches once, for every number of slots up to `max_slots`. The last three arguments are optional. |
| `plan(slots, longest_advance)` | It returns the cheapest plan that was found, with its `instructions`, its `cost` and the `slots` that it needs. `longest_advance` is optional. |
| `cost(slots)` | It returns just that plan's cost. |
| `floor(slots)` | It returns a cost that no plan with those slots can beat. For the exact search, that's the plan's cost. |
| `savings()` | It lists each slot after `fewest_slots`, with the `cost` it leads to and what it `saved`. The list ends early once nothing is left to save. |
| `fewest_slots` | This field is the fewest slots that have a plan. It's 1, for state 0, unless there's a slow store or there are no steps, and then it's 0. |
| `max_slots` | This field is the `max_slots` that you gave. |
| `last_state()` | It returns the first state that's delivered, which is also the number of steps. |
| `has_slow_store()` | It says whether you gave a slow store. A plan needn't use that store. |

Costs are whole numbers from 0 up, in any one unit. A plan's cost counts every step that it runs,
including the first run through, and the slow store's charges. Fast slots are free to use, and the
slow store holds any number of states.

Round small costs up to 1. A step that costs 0 is taken to be free, so a plan may run it again for
every later state, even with slots to spare.

A call fails with a `Problem` if a cost is negative, the costs are too large, the slots are too few
or more than `max_slots`, the longest advance is below 1, or the memory limit is too small. Costs
are too large if (all the steps' costs + both charges), or that × the number of steps, doesn't fit
in an Int. So a million steps can average about 9 million each.

A long computation may need these three options, and each has its own section further down.
- **[The quick search](#the-quick-search).** The search is `:exact` unless you say `search: :quick`.
  The exact one gets slow at several thousand uneven steps. The quick one takes millions, and finds
  plans that are good but needn't be the cheapest.
- **[The longest advance](#the-longest-advance).** `longest_advance` cuts long advances into pieces,
  so that you can show progress or cancel between them.
- **[The memory limit](#the-memory-limit).** A planner estimates the memory that it needs, and
  refuses at once if that's above `memory_limit`, which is 4 GB unless you give one.

## What's proved

Stet's compiler proves these rules for any step costs and any number of slots, with or without a
slow store. They hold for any longest advance, and for both searches unless they name one.

**Every plan can be followed.**
- States are delivered exactly once each, from last to first.
- It uses no more slots than it was given, and the slow store only if there is one.
- It never restores or discards a state that isn't saved, or saves into a slot that's in use. Each
  advance, save and delivery names the current state, and nothing is left saved at the end.
- Each delivery but the last is followed by a restore, and there are no other restores. So you can
  change a state that's delivered, or give it away.
- A saved state is discarded right after its last restore.
- The slow store is written only on the first run forward, and is used as a stack: only its latest
  state is restored or discarded.

**Every plan costs what it quotes.**
- Its instructions add up to the cost that it quotes, which is also what `cost` returns.
- Its `slots` are the fewest for which its planner quotes that cost.
- Adding a slot never raises the cost or the floor, and neither depends on `max_slots`.
- Offering a slow store never raises the cost, for the same steps, slots and search.
- With a slot for each step, the cost is that of running each step once.
- `savings` gives the differences between those costs, and leaves out no slot up to `max_slots` that
  saves anything. It ends as soon as the cost is that of running each step once.

**A longest advance only cuts advances.** None is empty, or runs more steps than you allowed.
They're cut just as "The longest advance" says, and joining those that are in a row gives exactly
the plan that you'd get without it.

**The exact search's plans are the cheapest.** No other sequence of instructions that keeps the
first three rules for following a plan is cheaper, and none with fewer slots than the plan's `slots`
is as cheap.

**No plan beats the floor.** No such sequence with those slots costs less than it. It's at least the
cost of running each step once, and at most the quoted cost, which it equals for the exact search.

**The quick search is no worse than averaging.** With equal steps, or at most 1,000, it gives the
very same planner as the exact search. Otherwise it never quotes more than the averaged plan costs,
unless the averaged costs are too large. "The quick search" says what that plan is.

**Valid input gets a plan, if the limit is enough.** A call fails in just the cases that are listed
under "The calls", and its `Problem` names one that applies. Every call ends, and none panics or
overflows. That assumes that the memory is really there: if it runs out, your program stops.

**The memory limit only decides whether you're refused.** These rules compare it with an estimate.
That planning really stays within the limit is only tested.
- Valid input is refused a planner just when its estimate is above the limit or too large to state,
  and that's before anything is allocated for the search. Invalid input is never refused for memory.
- A plan is refused for memory just when its pieces take its estimate above the limit, and that's
  before they're made. Without a longest advance, it never is.
- With a refusal's estimate as the limit, you get the planner or the plan that was refused, unless
  that estimate is the largest Int. A planner's estimate may still be too small for a plan's pieces.
- Any two limits that are enough give the same plans, costs, floors and savings.
- `quick_search_fits` is true just when the quick search would be accepted.

The proofs don't say how much time or memory a search takes, and don't cover your code that follows
a plan. No finished plan is checked at run time. But the quick search guesses where to save and how
high the floor is, and drops any guess that fails a check as it runs. It gets a plan's cost by
adding up the instructions.

## What's only tested

- A quick plan and its floor are close to the cheapest on the cases that were tried. The tests hold
  the twelve plans under "How close the quick search comes" to 15% each and 5% on average, and their
  floors to 70%, or 90% with 20 slots. They also hold 200 drawn cases of a few dear steps and a dear
  store to 5%.
- Each estimate follows its rule below, and covers the memory that planning takes. The tests plan
  under a cap that the runtime enforces. test/peak.sh checks the whole process's peak in both kinds
  of build, for planners that give plan after plan. slow/memory.sh, which is run by hand, checks
  more of those and the examples under "Time and memory", whose estimates are at most twice the peak
  where that's over 100 MB. Only native builds on Linux have been measured. The estimates rely on
  what the allocator was seen to do there: it keeps at most 64 MiB that's been freed, keeps no block
  of over 32 MiB, and grows a long list without copying it.
- A program that adds the package can be released. test/release.sh releases a quick search, a
  program that makes every call, and the example above, whose output it checks.
- Each `Problem` has a message that says what's wrong.
- Planners with different values of `max_slots` give the same instructions, and not just equal
  costs. That's tried for every number of slots with up to 29 steps, and up to 6 slots with 59. The
  quick search is tried with about 1,000 steps and up to 4 slots.
- Long computations are practical: test/large.stet plans 3,000 uneven steps and a million equal
  ones, and test/growth.stet checks how the time grows with a slow store. test/quick.sh times a
  quick search of a million uneven steps.

The proofs take their meaning from the definitions of a correct plan and of its cost. To catch a
slip in those, the tests follow plans with separate code. They also compare the planner with a
search of every sequence of instructions, for up to 8 steps (7 with a slow store), and with a plain
planner, for up to 400 steps with 20 slots and for a few steps at the largest costs that are
accepted.

## The quick search

Ask for it when the steps are uneven, and the exact search is refused or takes too long for you.
That usually starts at several thousand steps. The planner never chooses it for you.

```stet
planner = Planner(step_costs, max_slots: 20, search: :quick)
plan = planner.plan(20)
Console.print("this costs {plan.cost}, and no plan costs less than {planner.floor(20)}")
```

Its plans keep every rule that exact ones do, except that they needn't be the very cheapest. **Only
the floor bounds your loss:** you lose at most the difference between the cost and the floor. The
worst plan that's been found cost 22% more than the cheapest, and other steps may lose more. A floor
can be little more than one run of the steps, so a low floor needn't mean a poor plan.
- With equal steps, or at most 1,000, it's the exact search, and the floor is the cost.
- It never costs more than the averaged plan, which is the exact plan for steps that each cost the
  average (rounded down, but at least 1), followed at your real costs. That doesn't apply if those
  averaged costs would be too large.
- It never costs more with a slow store than without one.
- With a slot for each step, it runs each step once, unless a step is free.

## The longest advance

One advance can run most of your steps. If you can only show progress or cancel between
instructions, say how many steps it may run. That works with either search, with or without a slow
store.

```stet
plan = planner.plan(20, longest_advance: 1000)
```

A longer advance is then given as several in a row. Counting from its start, each runs exactly that
many steps, and the last runs what's left. So 300 to 2,500 becomes 300 to 1,300, 1,300 to 2,300 and
2,300 to 2,500. The other instructions, the plan's `cost` and its `slots` stay as they are.

A longest advance below 1 fails with `:longest_advance_below_one`, unless the slots are wrong too.
Very short pieces can also take a plan over the memory limit.

## The memory limit

`memory_limit` is in bytes, and is 4,000,000,000 if you leave it out. Before it searches, a planner
estimates the memory for the search and any one plan. If that's above the limit, and nothing else is
wrong, it fails at once with `:over_memory_limit(estimate, limit, quick_search_fits)`. A limit equal
to the estimate is enough. An estimate that's too large for an Int is given as the largest one, and
is always refused.

With 20 slots, the default limit allows the exact search about 21,000 uneven steps, and the quick
one 4 million. A refusal's third value is true, and its message mentions the quick search, just when
that search would fit your limit.

A short longest advance can give a plan more instructions than the planner's estimate allows for. If
those take it above the limit, `plan` fails with `:pieces_over_memory_limit(estimate, limit)` before
it makes any pieces. You can then ask the same planner for longer ones, or make a planner with that
estimate as its limit. With 100,000 steps and one slot, a longest advance of 1 would need 160 GB.

So with a short longest advance, trying again with a refusal's estimate can take two tries. For
example, 1,000 steps that cost 1, with one slot and a limit of 0, are refused with an estimate of
16,336,128. That limit gets you a planner, but its plan with a longest advance of 1 is refused with
an estimate of 48,176,256. That second limit gets you the plan.

### How an estimate is worked out

An estimate is the bytes in use, plus as many again, up to 70,000,000 more, for freed memory that
the allocator keeps. For the exact search, the bytes in use are the sum of the rows that apply.
`slots` is `max_slots`, or the number of steps if that's fewer. Divisions and the root round down.

| When | Bytes in use |
|-|-|
| Always | 8,000,000 + 168 × steps + 64 × slots |
| Equal steps, with a slow store | 8,000,000 + 40 × steps / √(`save_cost` / a step's cost), taking each divisor as at least 1 |
| Uneven steps, even if only one differs | 150 × steps × (slots + 1) |
| Uneven steps, with any slots | steps² × (30 + slots) / 6 |

A quick search of equal steps, or of at most 1,000, has the same estimate. Any other uses
8,000,000 + steps × (340 + 32 × slots) + 8 × slots², with or without a slow store.

Both leave out your own memory, such as the list of costs and any earlier plans that you keep. They
allow for a development build, as `stet run` makes, whose plans take nearly twice the memory. They
also allow for any number of plans, if you drop each before you ask for the next.

An estimate allows for 5 × steps + 1 instructions, and only a longest advance can make a plan have
more. Each further one adds 32 bytes, and their total is added again, up to another 70,000,000.

## Time and memory

A search is done for every number of slots up to `max_slots`, so don't ask for more slots than you
could have. Below, step i of a sawtooth costs 1 + (i mod 100), counting from 0.

### The exact search

| Steps | Time is in proportion to |
|-|-|
| Equal | steps |
| Equal, with a slow store | steps × (`max_slots` + √charges), where both charges are counted in steps |
| Uneven, even if only one differs | steps² × `max_slots` |

With equal steps and a slow store, `plan` repeats the search for its own number of slots.

| Steps | With 20 slots | And a slow store that charges 100 steps each way | Memory, with the store | Its estimate |
|-|-|-|-|-|
| 1,000, uneven | 0.05 s | 0.2 s | 8 MB | 39 MB |
| 5,000, uneven | 1.5 s | 4 s | 175 MB | 303 MB |
| 20,000, uneven | 30 s | 1 min | 2.6 GB | 3.5 GB |
| 1,000,000, equal | 0.02 s | 0.6 s | 96 MB | 258 MB |

With a slow store, the last row takes 16 s for 1,000 slots, so it would take hours for a million.
With 20 slots, it takes 3 s if the store charges 10,000 steps each way, and 25 s if it charges a
million. bench/main.stet measures other cases.

A dear store also slows the search of uneven steps. With 20 slots, 8,000 sawtooth steps take about
six times as long with charges of 500,000 as with no store. With no slots and charges of 5,000,000,
200,000 of them take about a minute or more.

To do without the slow store, leave it out. A huge charge gives the same plan, but the time for
equal steps can then grow to steps², so that 100,000 of them take 10 s.

### The quick search

Its time is in proportion to steps × `max_slots`, and so is its memory. The default limit allows a
million steps about 110 slots.

| Steps | With 20 slots | And a slow store that charges 100 steps each way | Memory, with the store | Its estimate |
|-|-|-|-|-|
| 20,000 | 0.14 s | 0.4 s | 16 MB | 55 MB |
| 100,000 | 0.7 s | 2 s | 86 MB | 176 MB |
| 1,000,000 | 9 s | 23 s | 668 MB | 1,058 MB |

It also finds the averaged plans, so a dear store adds the time that's given above for equal steps.
The last row takes 50 s if the store charges a million steps each way, a minute if one charge is a
hundred million, and longer above that.

## How close the quick search comes

This table is for 20,000 steps. Each entry says how much more the quick plan costs than the
cheapest, and then gives the floor as a share of the cheapest. The store charges 3,000 to save and
2,000 to restore.

| Step i costs | 5 slots | 20 slots | 5 slots and the store |
|-|-|-|-|
| 1 + (i mod 100) | +1.8%, 96% | +1.8%, 99% | +1.7%, 98% |
| 1 + i / 20 | +1.1%, 95% | +1.9%, 98% | +1.3%, 95% |
| 1,000 if 9,000 ≤ i < 10,000, else 10 | +0.5%, 86% | +1.1%, 95% | +0.4%, 87% |
| 5,000 if i mod 500 is 250, else 1 | +0.5%, 72% | +0.1%, 96% | +0.3%, 98% |

With a million of those steps and 20 slots, the plans cost from 3% to 11% more than their floors.

bench/distance.stet compares the two searches on 13 shapes of costs, with five stores and with none.
It was run for 1,001 steps with every number of slots, 2,000 with up to 150, and 10,000 with up to
20. The weakest cases were then tried at other sizes, and so were 6,400 random cases with a store,
of up to 5,000 steps.
- **The worst plan found cost 22% more than the cheapest.** It had 8,000 steps, of which every third
  cost 1,000 and the rest 1, and 73 slots. Only short repeating patterns like that lost over 9%, and
  they lose most where the slots are just enough to run each dear step twice. With up to 100 dear
  steps among cheap ones, up to 3 slots and a dear store, the worst lost 7%.
- **A floor can be little more than one run of the steps.** It ignores where the dear steps are,
  which matters most with few slots. Take 3,000 steps, of which the first costs a billion and the
  rest 1, with one slot and a store that charges 10¹³ each way. The floor is 0.03% of the cheapest,
  although the quick plan costs just what the cheapest does. The lowest floor for the 13 shapes was
  16% of the cheapest, and its plan was within 3% of the cheapest.

## Where the proofs are

To judge what's proved, read the first row and the claims in rewind.stet. The prover checks the
rest.

| Files | What they do |
|-|-|
| proved.stet, instructions.stet, `are_valid` in costs.stet, the spec functions in pieces.stet | They state the rules, in terms of the user's own arguments. |
| recurrence.stet, slow_recurrence.stet | They define the least cost, by trying every choice. |
| exact_search.stet | It claims to find that least cost. |
| optimality.stet | It shows that no plan of any other shape costs less. |
| rents.stet | It shows that a quick search's floor is no more than the least cost. |
| draft.stet, drafter.stet, quick_search.stet | They show that a quick search's quotes are what its plans cost, whatever it guessed. |
| every_plan.stet, proofs/ | They hold the lemmas, such as why each shortcut in a search loses nothing. |
