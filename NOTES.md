# Notes

## Open questions about the spec
- **Does the slow store have a capacity?** The spec gives it charges and no size, so it holds any
  number of states.
- **Does the starting state need a slot?** The spec says that a plan never restores a state that
  isn't saved, so state 0 is saved like any other. Without a slow store it's always in slot 0, so a
  caller who can rebuild it for nothing can ask for one more slot, and keep nothing in that one.
- **How long can an uneven computation be?** The spec says "long" and "cheapest". The exact search
  takes 2.6 GB for 20,000 uneven steps. With 100,000 the caller's program runs out of memory, and
  gets no `Problem`. The alternatives are a memory limit that the caller sets, or a plan that's only
  nearly the cheapest.
- **Should a caller who wants one plan wait for all the savings?** A planner searches every number
  of slots up to `max_slots`. With a million equal steps and a slow store, that takes hours if
  `max_slots` is a million too, and minutes if the store charges 100 times the whole computation.
  A store that's dearer still takes up to a quarter of an hour, though the plan doesn't use it.
  The alternative is to search the store when a plan or a saving is asked for, which slows those.
- **Which of two equally cheap plans is better?** The one with fewer slots is chosen. So a free slow
  store is used in place of slots, and n steps that cost 0 take about n² / 2 runs while slots stand
  empty. The alternative is to choose the plan that runs the fewest steps.
- **Should large costs be refused when the plan's own cost would fit?** The limit allows for the
  dearest plan that a search looks at. So a million steps of 10 ms are refused if they're given in
  nanoseconds, though the cost with 20 slots would fit 100,000 times over. The alternative is to
  search with wider numbers, which doubles the table of costs for uneven steps.

## Rules that must always hold
1. I'm given every state exactly once, from the last to the first.
2. The plan never uses more slots than I gave it, or a slow store that I don't have.
3. The plan never restores a state that isn't saved, or saves over one that is.
4. Adding a slot never raises the planned cost.
5. The cost that I'm quoted is what the instructions cost when I follow them.
6. No other plan is cheaper, and none that needs fewer slots is as cheap.
7. A saved state is discarded right after its last restore, so I can move it instead of copying.
8. The slow store is written only on the first run forward, and only its latest state is restored or
   discarded, so one file can hold its states as a stack.
9. If my input is valid, I get a plan, and never a panic or an overflow. If it's refused, I'm told
   something that's really wrong with it.
10. The plan never uses a state after giving it to me, so I can change it or give it away.
