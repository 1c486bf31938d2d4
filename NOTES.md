# Notes

## Open questions about the spec
- **Does the slow store have a capacity?** The spec gives it charges and no size, so it holds any
  number of states.
- **Does the starting state need a slot?** The spec says that a plan never restores a state that
  isn't saved, so state 0 is saved like any other. A caller who can rebuild it for nothing can ask
  for one more slot, and keep nothing in slot 0.

## Rules that must always hold
1. I'm given every state exactly once, from the last to the first.
2. The plan never uses more slots than I gave it, or a slow store that I don't have.
3. The plan never restores a state that isn't saved, or saves over one that is.
4. Adding a slot never raises the planned cost.
5. The cost that I'm quoted is what the instructions cost when I follow them.
6. No other plan is cheaper.
