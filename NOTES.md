# Notes

## Open questions about the spec
None.

## Rules that must always hold
1. I'm given every state exactly once, from the last to the first.
2. The plan never uses more slots than I gave it, or a slow store that I don't have.
3. The plan never restores a state that isn't saved, or saves over one that is.
4. Adding a slot never raises the planned cost.
5. The cost that I'm quoted is what the instructions cost when I follow them.
6. With the exact search, no other plan is cheaper, and none that needs fewer slots is as cheap.
7. A saved state is discarded right after its last restore, so I can move it instead of copying.
8. The slow store is written only on the first run forward, and only its latest state is restored or
   discarded, so one file can hold its states as a stack.
9. If my input is valid and my memory limit is enough, I get a plan, and never a panic or an
   overflow. If I'm refused, I'm told something that's really wrong.
10. The plan never uses a state after giving it to me, so I can change it or give it away.
11. Planning stays within my memory limit in either kind of build, however many plans I ask for and
    drop, or I'm refused before the memory is taken. That goes for a plan's pieces too.
12. If I try again with the estimate that I was told as my limit, I get the planner or the plan that
    was refused, unless the estimate was too large to state.
13. A limit that's enough changes no plan, cost, floor or saving.
14. The cheapest possible plan costs no less than the floor, and no more than I'm quoted.
15. The floor is at least the cost of running each step once, and adding a slot never raises it.
16. The cost and the floor for a number of slots don't depend on the most slots that I asked for.
17. I get the quick search only if I ask for it. With equal steps, or at most 1,000, it gives the
    exact search's plans. For those, and for the exact search, the floor is the cost.
18. A quick plan never costs more than the averaged plan, unless the averaged costs are too large.
    With a slot for each step, it costs what running each step once does.
19. A plan needs the fewest slots for which its planner quotes that cost.
20. No advance runs more steps than I allowed.
21. If I join the pieces of each advance again, I have exactly the plan that I'd get without a
    longest advance.
22. A planner's refusal for memory mentions the quick search just when that would fit my limit.
23. A program that adds the package as README.md says can be released, whichever search it asks for.
24. If both are accepted, I'm never quoted more with a slow store than for the same steps, slots and
    search without one.

## Other rules
- Of two equally cheap plans, the one with fewer slots wins. So a free slow store is used in place
  of slots.
- The estimate assumes that every number of slots is searched. So a search that would have ended
  early, as one with a free slow store does, can still be refused.
- With one slot and no slow store, a quick search's floor is its cost, since there's no choice.
- Rule 18 comes before speed, so with a very dear slow store a million uneven steps may take over a
  minute.
- A plan's refusal for memory never mentions the quick search, since only running that search would
  show how many pieces its plan has.
- From 70,000 steps on, a plan's list may have room for about a million instructions. The spare room
  takes no real memory, but a cap set by `tasks.Limits` counts it, in each plan that's kept.
