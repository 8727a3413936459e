# Notes

## Open questions
SPEC.md is silent on these, so each has the answer that seemed safest.

- **Which state does a plan identify?** The one that the device is in when the plan ends, since
  that's what a driver needs to carry on. It may have been in another when the plan began.
- **What's possible after an observation that fits no state?** Every state. The description or an
  earlier report was wrong, so the old set can't be trusted to keep commands safe.
- **Does a plan have to survive more lost commands?** No. Nothing can be guaranteed over a link that
  may lose everything, so a plan supposes that its own commands arrive. If one times out, the driver
  reports that, and the tracker says whether the plan still applies.
- **Can a command arrive late?** It's taken to arrive before whatever is reported next, or never. A
  link that reorders commands has to keep reporting a gap while one may be on its way, or the true
  state can be lost. Instead, the tracker could remember such commands until it's told that they're
  gone. Either way, a late command may arrive in a state that forbids it.

## Rules that must always hold
1. If my description and reports are accurate, the device's true state is in the possible set.
2. I'm never told to send a command that's forbidden in a state that's still possible.
3. If what I saw fits no possible state, I'm told so, and only then.
4. A plan or a sequence that I'm given reaches its goal, whichever possible state the device is in.
5. I'm only told "impossible" if no budget would find a way. Running out of budget is another answer.
6. A search keeps to the budget that I give it, and only says that it ran out if it did.
7. If I'm told which state the device is in, it really is in that one.

## Other rules
- A description needs at least one state and one reply. Listing anything twice is harmless, except
  that a search pays for each copy of a move or a drift.
- A drift is silent. If a device announces a change by itself, the driver reports that with `:saw`.
- A goal that names a state that isn't described fails, and an empty `:reach` is never met.
- A goal that's already met is found with no commands, even on a budget of 0.
- A search depends only on the description, the possible states, the goal and the budget, so it
  always gives the same answer. Which of several equally short ways it picks isn't promised.
- A plan is as long as its longest branch, and every command costs the same.
- `advise` may skip steps of a plan or a sequence once the reports have made them needless.
