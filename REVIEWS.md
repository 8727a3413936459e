# Reviews

## 2027-01-08, at 0591ce1
I tried these from a program that imports the package:
- 100,000 random devices of up to nine states, against a separate model. That compared the verdict,
  length and `is_shortest` of all three searches, and the possible states after up to 25 reports and
  late replies on each. They all agreed.
- Wheels, steppers and ramps of 100 to 30,000 states, with and without setbacks, from known and
  unknown starts. This found the bug below.
- States that are records, odd text, repeated moves, no commands, and copies of a tracker.
- Five million timeouts with late replies among them, which stayed under 14 MB.

### Bug: a retry plan for a wheel at an unknown position takes minutes, or exhausts the budget
**Input.** A wheel has positions 0 to n - 1. `where` answers with the position and changes nothing.
`next` answers ok and moves on by one, from n - 1 back to 0, or answers jammed and stays. Each jam is
a setback. With every position possible, call `find_retry_plan(:reach([0]), budget)`.

**The right answer** is "send `where`, then repeat `next` until it's at 0", which has n + 1 steps.
README.md says that this search "may need a few times as much as `find_plan`". That one visits every
set of states here, and says `:impossible`, in about 10n units. So the default budget should be ample
for 1,000 positions, and no size below should take more than a second or so.

**What it did.** With the default budget, it says `:exhausted` at 1,000 positions and above. Given
enough, it finds the plan, but needs about 2.5n² units. After `:saw([1])`, the same search gives a
plan that's just one step smaller in about 18n.

| Positions | Units for `find_plan` | Units for `find_retry_plan` | Its time | Its time after `:saw([1])` |
|-|-|-|-|-|
| 100 | 1,000 | 27,000 | | |
| 1,000 | 10,000 | 2,500,000 | 0.2 s | 0.004 s |
| 2,000 | 20,000 | 10,000,000 | | |
| 4,096 | | | 4.5 s | 0.02 s |
| 16,384 | | | 74 s | 0.08 s |
| 32,768 | | | 319 s | 0.18 s |

The times are from `stet build`, with Ints for names and a budget of `1 << 56`.

### For the owner to decide
These follow from gaps that README.md or NOTES.md names, so I don't count them as bugs. The wheel,
axis and modem are the ticket's.
1. **A stray reply can be taken for a timeout's, and lose the true state without a warning.** The
   modem's `dial` is answered busy. A second `dial` connects, but times out. A stray copy of the
   first busy is handed in, and is taken. The state is then down, and the advice is to repeat `dial`,
   which is forbidden since it's really up. README.md's warning in bold is only about a command that
   has timed out more than once. This one timed out just once, and the example there hands in a stray
   copy. Should the warning cover any command that has been sent before, or should a driver be able
   to say which try a reply answers?
2. **So can a timed-out command that arrives after the next report.** The wheel is at one, `next`
   times out, and `where` says one. If `next` then arrives, `state()` still says one. README.md's
   cure, a gap after each report, makes all four positions possible, and the late ok is then refused.
3. **Polling once gets a true late reply refused.** The axis is unhomed, `home` times out, `status`
   says homing, and the late ok is refused. That's safe, but the ticket doesn't list it. It's the
   first open question in NOTES.md.
4. **Taking turns with two queries is `:impossible`, though it's sure to work.** A job is running,
   which is passing, and drifts to done or failed. Its only commands are `is_done` and `is_failed`,
   which answer yes or no. Asking each in turn always ends, but `find_retry_plan(:identify)` says
   `:impossible`. A driver may take that to mean that its device can't be recovered.
