# Reviews

Both bugs below have since been fixed, and so have three of the gaps: many plans from one planner,
the quick plan that cost 2.3 times the cheapest, and the store that raised a cost.

## 2027-01-08, of ad9e015

One bug was found. Sawtooth step i, counting from 0, costs 1 + (i mod 100).

### Bug: a quick search with a cheap slow store goes over its memory limit in a development build

**Input.** Run this with `stet run`, or build it with `stet build --dev`:

```stet
costs = List.filled_by(205_000, i => 1 + i % 100)
planner = Planner(costs, 8, SlowStore { save_cost: 30, restore_cost: 0 }, 130_180_512, :quick)
```

That limit is the estimate that a refusal gives. Read the peak from `Process.resource_usage()`, as
bench/main.stet does. With `stet run`, use a second run, since the first starts with a higher peak.

**Right answer.** It takes at most 130,180,512 bytes, or is refused. That's rule 11 in NOTES.md, and
README.md, as reviewed, says that a limit equal to the estimate is enough and that the estimates
allow for a development build. The one overrun that it admits needs many plans. This asks for none.

**What it did.** The planner was accepted, and the process's peak went from 2.8 MB to 168.1 MB. So
the search took 27% more than its limit, with no warning, on every run. An optimized build peaks at
98 MB.

With 20 slots it took 223 MB of a limit of 209 MB. 200,000 steps with 10 slots and charges of 20 and
10 took 166 MB of 140 MB. Of 689 random sawtooth searches with a store, of 40,000 to 279,000 steps
and up to 12 slots, 67 went over in the search and 11 more with their first plan. Those had 86,000
to 209,000 steps, and charges of at most 30 each. None of 330 went over in an optimized build.

### Gaps for the owner to decide on
- **Many plans from one planner can pass the limit** in a development build, as README.md says,
  though rule 11 has no exception. 165,000 steps that cost 1, a free store and one plan for each of
  0 to 24 slots took 63.4 MB of 50.3 MB, or 26% over. 12 of 600 such planners went over.
- **A generous `max_slots` with a slow store takes minutes,** as README.md warns. 100,000 steps that
  cost 1, with the largest Int as `max_slots`, took 276 s with charges of 100, and 3 ms with no
  store. A search can't be canceled, and shows no progress.
- **The exact search can be slow with no slots,** which steps² × `max_slots` doesn't suggest, and its
  estimate is too small to be refused. 200,000 sawtooth steps with charges of 5,000,000 took 57 s.
  The quick search found the same cost in 0.3 s.
- **Free steps are rerun without bound,** as README.md warns. 100,000 steps that cost 0, with a slot
  for each, get a plan that runs 5,000,050,000 steps. That hurts a caller whose timings round to 0.
- **A floor can be far below README.md's worst of 16%.** Take 3,000 steps, of which the first costs
  1,000,000,000 and the rest 1, with one slot and charges of 33,333,500,000 to save and 33,333,500 to
  restore. The floor is 3% of the cheapest, though the quick plan is within 0.1% of the cheapest.
- **A limit above the memory that's really there lets planning stop the program.** A million equal
  steps, one slot, a longest advance of 1 and the largest Int as the limit end with "The program ran
  out of memory", and not with a `Problem`. That was tried in a process held to 16 GB.

The ticket has already accepted that a very dear store is slow. A quick search of a million sawtooth
steps, with 20 slots and charges of 10¹², hadn't ended after 7 minutes.

### What else was tried, and found right
- README.md's example, from a new project by `stet add`, and the demo.
- 2,400 random cases of up to 7 steps against a separate search of every sequence of instructions,
  and 600 quick searches of 1,000 to 1,500 steps against the exact one. They had ties, free steps,
  free and dear stores, and the largest costs that are accepted. Separate code followed and priced
  each plan, and cut its advances to compare with `longest_advance`. Both kinds of build agreed.
- 25 shapes of costs, with five stores and with none, at 3,000 steps and up to 50 slots. The worst
  quick plan cost 18% more than the cheapest. At 300,000 steps and up to 100 slots, no quick search
  of those shapes took over 14 s.
- The peak memory of about 4,000 random planners with their estimates as limits, with both searches,
  both builds and cut plans. Only the two kinds of overrun above appeared.

## 2027-01-08, a second review, of 097c952

One more bug was found. The code hasn't changed since the review above, so its findings still stand.

### Bug: a program that adds the package can't be proved or released

**Input.** Run `stet new caller tool`, and in that project `stet add DIR local/rewind`, as README.md
says. Delete the starter's src/main.tests, src/rules.stet and test/run.sh. Put README.md's first
example in src/main.stet, or just this, and run `stet release`:

```stet
import local/rewind { Planner }

fn main() { Console.print("{Planner([5, 40, 5], 2).cost(2)}") }
```

**Right answer.** It writes out/main. SPEC.md asks for a package that other programs import, and a
release is how those are shipped. With the package as of 66f896c, before the quick search, the same
toolchain releases README.md's example.

**What it did.** It built no release, for any of the three callers that were tried:

```
deps/local.rewind/blocks.stet:41: not proved: the proof obligation on proofs/rents.stet:146 isn't proved.
  It couldn't prove `rents.last() == 0` (proofs/rents.stet:107) when `first != last`.
release: FAILED: the claim at deps/local.rewind/blocks.stet:41 isn't proved.
```

Neither program above has a claim of its own, or asks for the quick search. For README.md's example,
`stet release --fresh` and `stet prove --thorough` fail in the same way, while `stet run`,
`stet build` and `stet prove deps` pass. In this repository, `stet prove --thorough` and
`stet release demo/main.stet` pass, so they don't show it. That's with stet 20270105-b000e3838.

### Gaps for the owner to decide on
- **A quick plan can cost 2.3 times the cheapest,** where README.md's worst is 22% more, and only
  repeating patterns lose over 9%. Take 5,000 steps that cost 1, except that steps 1,050, 2,400,
  3,450, 4,200 and 4,550 cost 1,000,000. With one slot and charges of 100,000,000 to save and
  1,000,000 to restore, it costs 282,489,674, and the cheapest is 122,471,690. No rule bounds this.
  Random cases with a few dear steps, one slot and a dear store lost up to 81%.
- **A dear store slows the exact search of uneven steps too,** though README.md only warns of that
  for equal ones. 20,000 sawtooth steps with 20 slots took 51 s with no store, 78 s with charges of
  5,000, and 326 s with charges of 500,000, whose plan costs the same as with no store. Charges of
  5,000,000 and 0 took 9 minutes on a busy machine.
- **Offering a slow store can raise a quick plan's cost,** by up to 0.3% in these trials. 1,000 steps
  that cost 1 and then one of 10,000,000, with 2 slots, cost 10,028,907 with no store, and 10,029,254
  with charges of 40,981,036 and 1,036,430.

### What else was tried, and found right
- About 1,900 quick searches of 1,001 to 20,000 steps against the exact one, with nine families of
  random costs and up to 150 slots, and 5,000 more with a few dear steps and a dear store. Without a
  store, the worst plan cost 18% more than the cheapest.
- The peak memory of 258 random planners in both builds, most of them quick searches with 30 slots
  or more. None took over 89% of its estimate.
- Sizes near the default limit: quick searches of 4 million steps with 20 slots, a million with 110
  and 9,000 with a slot for each, and 20 million equal steps. Exact searches of 27,000 and 45,000
  uneven steps were also within their estimates. Nothing panicked.
- From a separate project, by `stet run`: most of the ticket's cases, the smallest and largest Int
  as arguments, the refusals' messages, and 17 plans asked of one planner by `tasks.map`.
