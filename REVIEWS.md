# Reviews

## 2027-01-08, at 0591ce1
I tried these from a program that imports the package:
- 100,000 random devices of up to nine states, against a separate model. That compared the verdict,
  length and `is_shortest` of all three searches, and the possible states after up to 25 reports and
  late replies on each. They all agreed.
- Wheels, steppers and ramps of 100 to 30,000 states, with and without setbacks, from known and
  unknown starts. This found the bug below.
- States that are records, odd text, repeated moves, no commands, and copies of a tracker.
- Five million timeouts with late replies among them, which stayed under 14 MB.

### Bug: a retry plan for a wheel at an unknown position takes minutes, or exhausts the budget
**Input.** A wheel has positions 0 to n - 1. `where` answers with the position and changes nothing.
`next` answers ok and moves on by one, from n - 1 back to 0, or answers jammed and stays. Each jam is
a setback. With every position possible, call `find_retry_plan(:reach([0]), budget)`.

**The right answer** is "send `where`, then repeat `next` until it's at 0", which has n + 1 steps.
README.md says that this search "may need a few times as much as `find_plan`". That one visits every
set of states here, and says `:impossible`, in about 10n units. So the default budget should be ample
for 1,000 positions, and no size below should take more than a second or so.

**What it did.** With the default budget, it says `:exhausted` at 1,000 positions and above. Given
enough, it finds the plan, but needs about 2.5n² units. After `:saw([1])`, the same search gives a
plan that's just one step smaller in about 18n.

| Positions | Units for `find_plan` | Units for `find_retry_plan` | Its time | Its time after `:saw([1])` |
|-|-|-|-|-|
| 100 | 1,000 | 27,000 | | |
| 1,000 | 10,000 | 2,500,000 | 0.2 s | 0.004 s |
| 2,000 | 20,000 | 10,000,000 | | |
| 4,096 | | | 4.5 s | 0.02 s |
| 16,384 | | | 74 s | 0.08 s |
| 32,768 | | | 319 s | 0.18 s |

The times are from `stet build`, with Ints for names and a budget of `1 << 56`.

### For the owner to decide
These follow from gaps that README.md or NOTES.md names, so I don't count them as bugs. The wheel,
axis and modem are the ticket's.
1. **A stray reply can be taken for a timeout's, and lose the true state without a warning.** The
   modem's `dial` is answered busy. A second `dial` connects, but times out. A stray copy of the
   first busy is handed in, and is taken. The state is then down, and the advice is to repeat `dial`,
   which is forbidden since it's really up. README.md's warning in bold is only about a command that
   has timed out more than once. This one timed out just once, and the example there hands in a stray
   copy. Should the warning cover any command that has been sent before, or should a driver be able
   to say which try a reply answers?
2. **So can a timed-out command that arrives after the next report.** The wheel is at one, `next`
   times out, and `where` says one. If `next` then arrives, `state()` still says one. README.md's
   cure, a gap after each report, makes all four positions possible, and the late ok is then refused.
3. **Polling once gets a true late reply refused.** The axis is unhomed, `home` times out, `status`
   says homing, and the late ok is refused. That's safe, but the ticket doesn't list it. It's the
   first open question in NOTES.md.
4. **Taking turns with two queries is `:impossible`, though it's sure to work.** A job is running,
   which is passing, and drifts to done or failed. Its only commands are `is_done` and `is_failed`,
   which answer yes or no. Asking each in turn always ends, but `find_retry_plan(:identify)` says
   `:impossible`. A driver may take that to mean that its device can't be recovered.

## 2027-01-08, second review, at 572f42a
The code hasn't changed since the review above, so its bug and its questions still stand. I tried
what it didn't, from programs that import the package:
- Countdowns, banks of up to 12 relays, XY stages, steppers and gantries of up to six axes, and a
  device with 50,000 commands. This found the bug below.
- 40,000 random devices of 10 to 60 states, with all three searches, at six budgets and with the
  description shuffled. No search panicked, no larger budget gave a worse answer, and no answer
  contradicted an `:impossible` or an `is_shortest`.
- Following the 22,410 retry plans that those gave on a simulated device, through timeouts, gaps, and
  missed, garbled and late replies. No run lost the true state or was advised a forbidden command,
  and all reached the goal. But three took over 200,000 commands (item 7).
- Twelve types of name, such as optionals with `none`, lists, tuples, Decimals and recursive variants,
  and 64 tasks using copies of one tracker. All gave the right answers.
- README.md's programs, the demo and the bench from before each of the last two tickets. They still
  compile, and give the same answers.

### Bug: a plan to poll a countdown exhausts the budget, or takes minutes
**Input.** A timer has states 0 to n, for the seconds that are left. Each state above 0 is passing,
and drifts to the one below. The only command is `status`, which answers with the seconds left and
changes nothing. With every state possible, call `find_retry_plan(:reach([0]), budget)`.

**The right answer** is "repeat `status` until it says 0". There's no command to choose, and only
n + 1 sets of states can arise. The plan lists about n²/2 states in all, which is 16,471 for a timer
of three minutes, so the default budget should be ample. For an hour it's 6.5 million, which should
take seconds: the stepper's plan in item 8 lists more, and is found in 1.3 s.

**What it did.** With the default budget, it says `:exhausted` for the timer of three minutes. Given
enough, it finds the plan, but its work grows with n³. `find_plan` is as slow, unlike in the first
review's bug, and takes 88 s to say `:impossible` for an hour. If `status` tells the driver less, and
only answers busy or done, the hour's plan takes 40,000 units and 0.002 s.

| n | Units for `find_retry_plan` | Its time |
|-|-|-|
| 100 | 300,000 | 0.01 s |
| 180 | 1,300,000 | 0.03 s |
| 255 | 3,600,000 | 0.1 s |
| 600 | | 0.6 s |
| 1,800 | | 13 s |
| 3,600 | | 95 s |

The times are from `stet build`, with Ints for names and a budget that's large enough.

### For the owner to decide
These also follow from gaps that README.md or NOTES.md names, and are numbered on from those above.

5. **`:identify` may abort a job when it could have asked.** A job is idle or running. `status`
   answers with the state and changes nothing, and `abort` answers ok and goes to idle.
   `find_plan(:identify)` says to send `abort`, whichever command is listed first. A driver that only
   wanted to know the state loses its job. Should a tie go to a command that changes nothing?
6. **A reset may switch things on in order to switch them off.** Each of eight relays has `on` and
   `off`, listed in that order, which answer ok. From an unknown state and with the default budget,
   `find_sequence` to "all off" switches seven relays on, and then all eight off. The eight `off`s
   would do. `is_shortest` is false, but nothing else warns that real loads will be powered.
7. **Lost messages can keep the advice at `:send` without limit.** If each `abort` in item 5 times
   out, `advise_retry` on a plan to reach idle still says `:send` after 10,000 tries, though
   `max_commands()` is 1. The link needn't be dead. On a random device of 33 states, where 12% of
   commands were reported as timeouts or gaps, a plan of 102 commands took 4.5 million, and never said
   `:repeat` or `:off_plan`. The demo has a limit, but README.md's loop only pauses and counts tries
   on `:repeat`. Should README.md say to count every command?
8. **Following a long plan takes minutes, where finding it took a second.** A stepper has 4,096
   positions. `down` and `up` answer ok and move by one, or stay at the end. From an unknown position,
   `find_sequence(:reach([0]), 100_000_000)` takes 1.3 s, and reporting its 4,095 replies takes 0.7 s.
   Asking `advise(sequence.plan)` before each, as README.md recommends, makes that 271 s. It's 3 s at
   1,024 positions, and 34 s at 2,048. README.md does say that each `advise` reads the whole plan.
9. **A state with a watchdog can't be a goal.** `arm` always takes a laser to armed, and armed drifts
   to idle. `find_retry_plan(:reach([armed]))` is `:impossible`, even just after `status` has said
   armed. A user who drops the drift to get a plan would lose the true state when the watchdog fires.
