# Notes

## Open questions about the spec
None.

## Rules that must always hold
1. I'm given every state exactly once, from the last to the first. The plan never uses a state after
   giving it to me, so I can change it or give it away.
2. The plan never uses more slots than I gave it, or a slow store that I don't have.
3. The plan never restores a state that isn't saved, or saves over one that is. A saved state is
   discarded right after its last restore, so I can move it instead of copying.
4. The slow store is written only on the first run forward, and only its latest state is restored or
   discarded, so one file can hold its states as a stack.
5. The cost that I'm quoted is what the instructions cost when I follow them.
6. Adding a slot never raises the cost or the floor, and neither depends on the most slots that I
   asked for.
7. If both are accepted, I'm never quoted more with a slow store than for the same steps, slots and
   search without one.
8. A plan needs the fewest slots for which its planner quotes that cost, so a free slow store is
   used in place of slots. With the exact search, no other plan is cheaper, and none that needs
   fewer slots is as cheap.
9. The floor is at least the cost of running each step once. The cheapest possible plan costs no
   less than the floor, and no more than I'm quoted. With the exact search, the floor is the cost.
10. I get the quick search only if I ask for it. With equal steps, or at most 1,000, it gives the
    exact search's plans and floors.
11. A quick plan never costs more than the averaged plan, however long that takes to find, unless
    the averaged costs are too large. With a slot for each step, it costs what running each step
    once does.
12. No advance runs more steps than I allowed. If I join the pieces of each advance again, I have
    exactly the plan that I'd get without a longest advance.
13. If my input is valid and my memory limit is enough, I get a plan, and never a panic or an
    overflow. Every limit that's enough gives the same plans, costs, floors and savings.
14. Planning stays within my memory limit in either kind of build, however many plans I ask for and
    drop, or I'm refused before the memory is taken. That goes for a plan's pieces too.
15. If I'm refused, I'm told something that's really wrong. A planner's refusal for memory mentions
    the quick search just when that would fit my limit.
16. If I try again with the estimate that I was told as my limit, I get the planner or the plan that
    was refused, unless the estimate was too large to state.
17. A program that adds the package as README.md says can be released, whichever search it asks for.

## Other rules
- The estimate assumes that every number of slots is searched. So a search that would have ended
  early, as one with a free slow store does, can still be refused.
- With one slot and no slow store, a quick search's floor is its cost, since there's no choice.
- A plan's refusal for memory never mentions the quick search, since only running that search would
  show how many pieces its plan has.
- From 70,000 steps on, a plan's list may have room for about a million instructions. The spare room
  takes no real memory, but a cap set by `tasks.Limits` counts it, in each plan that's kept.
