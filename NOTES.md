# Notes

## Open questions
None.

## Rules that must always hold
1. If my description and reports are accurate, the device's true state is in the possible set, so any
   state that I'm told it's in is the true one. A late reply is only accurate if it answers the very
   try that timed out last.
2. I'm never told to send a command that's forbidden in a state that's still possible, however long a
   repeat goes on.
3. If what I saw fits no possible state, I'm told so, and only then.
4. A plan or a sequence that I'm given reaches its goal, whichever possible state the device is in. If
   the device keeps its promises, my commands arrive and I report each reply, I'm never left polling
   forever, and never send more commands than a maximum that the plan states.
5. I'm only told "impossible" if no budget would find a way of the kind that I asked for, and only
   told "exhausted" if the budget did run out.
6. A search keeps to the budget that I give it, and a larger budget never gives a worse answer.
7. A late reply that's taken tells me as much as it would have in time, and one that's refused changes
   nothing.
8. However long my driver runs, the tracker's memory doesn't keep growing.
9. Programs written for an earlier version still compile, so a public variant never gets a new case.
10. Given enough budget, a plan without repeats never changes my device's state to identify it where
    asking would be as quick.

## Other rules
- A late command may arrive in a state that forbids it, even if the driver reports it as gaps.
- A late reply's contradiction lists the states that were possible when its command was sent, even if
  it's a later report that the reply doesn't fit.
- Listing anything twice is harmless, except that a search pays for each copy of a move or a drift.
- A drift is silent. If a device announces a change by itself, the driver reports that with `:saw`.
- A goal that names a state that isn't described fails, and an empty `:reach` is never met.
- A goal that's already met is found with no commands, even on a budget of 0.
- A search depends only on the description, its promises, the possible states, the goal and the
  budget, so it always gives the same answer. Beyond rule 10, which of several equally short ways it
  picks isn't promised.
- A plan is as long as its longest branch, and every command costs the same. `is_shortest` is only
  about length, so it may be true on a budget that's too small for rule 10.
- `advise` may skip steps of a plan or a sequence once the reports have made them needless. Of
  equally near steps of a plan to identify, it takes one that only asks in the states now possible.
- A device has left a passing state once a drift or a move takes it to another, even if it's back
  before the next command. A drift or a move to the same state isn't leaving.
- A command only belongs to a repeat if the plan can come back to its step. Sending one twice in a
  row, as in "stop, stop", isn't a repeat. A repeat's first try may or may not be advised as one.
