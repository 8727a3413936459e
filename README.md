# recovery
After a timeout, a driver may not know whether its device is idle, armed or running. This package
tracks which states the device could be in, and finds safe commands that identify its state or reset
it. It does no input or output: you send the commands, and report what came of them.

Add it with `stet add DIR local/recovery`, where DIR is this folder.

## Recovering from a timeout
This driver sends `start` to a pump and gets no reply. The pump may be running by now, and starting
it twice would do harm. The driver recovers in four steps, which the next four sections explain.

```stet
import local/recovery { Description, Move, Plan, Tracker }

type State = idle | running
type Command = start | status
type Reply = ok | idle | running
type DriverError = impossible | out_of_budget | too_many_commands

// 1. Describe the device.
const pump = Description<State, Command, Reply> {
  states: State.all,
  commands: Command.all,
  replies: Reply.all,
  moves: [
    Move { from: :idle, command: :start, reply: :ok, to: :running },
    Move { from: :idle, command: :status, reply: :idle, to: :idle },
    Move { from: :running, command: :status, reply: :running, to: :running },
  ],
  forbidden: [(:running, :start)],
}

fn plan_to_run(tracker: Tracker<State, Command, Reply>) -> Plan<State, Command, Reply> {
  match tracker.find_plan(:reach([:running])) {
    :found(plan) => plan
    :impossible => fail DriverError.impossible
    :exhausted => fail DriverError.out_of_budget
  }
}

fn main() {
  // 2. Report what happened.
  var tracker = Tracker.new(pump)
  tracker.report(:saw([:idle]))
  tracker.report(:timed_out(:start))
  Console.print("Is it safe to send start again? {tracker.is_safe(:start)}")

  // 3. Find a plan.
  var plan = plan_to_run(tracker)
  Console.print("{plan}")

  // 4. Follow it. These replies stand in for a real pump, and the first one is lost.
  var replies: List<Reply?> = [none, :idle, :ok], sent = 0
  loop {
    match tracker.advise(plan) {
      :send(command) => {
        sent += 1
        if sent > 20 { fail DriverError.too_many_commands }  // A dead link times out forever.
        if replies.remove(0) is some(reply) {
          tracker.report(:replied(command, reply))
          Console.print("{command}: {reply}")
        } else {
          tracker.report(:timed_out(command))
          Console.print("{command} timed out")
        }
      }
      :off_plan => plan = plan_to_run(tracker)
      :done => break
    }
  }
}
```
```text
Is it safe to send start again? false
0. in idle or running: send status; idle -> 1, running -> 2
1. in idle: send start; ok -> 2
2. in running: done
status timed out
status: idle
start: ok
```
demo/main.stet is a larger driver, for a device that also changes its state by itself.

## Describing a device
States, commands and replies are your own variants, Texts or anything else that can be a Map's key.
- `moves` says what each command does in each state. If it can do several things, list each. If it
  gets no answer by design, give it a reply such as `silence`.
- `forbidden` lists the pairs of a state and a command that must never be suggested. Every other
  pair needs a move. If you send a forbidden command that has no move, any state becomes possible.
- `drifts` lists the changes that the device can make by itself at any time, as in
  `Drift { from: :running, to: :idle }`.

**A state with a watchdog can't be a goal by itself.** If a laser that's armed may drift to idle,
then reaching armed is impossible, even just after the laser has said that it's armed. A goal of
"armed or idle" can be met. Don't leave the drift out of the description to get a plan, since the
tracker can then lose the true state when the watchdog fires.

## Reporting what happened
A tracker starts with every state possible. `possible` is the set, `state()` is its member if it has
only one, and `is_safe(command)` says whether a command is allowed in all of them. Report events in
the order that they happened. A command that timed out is taken to arrive before the next event or
never, so if your link can reorder commands, report them together as a gap. A gap only lasts until
the next report. For as long as a command may still arrive, follow each report with
`:gap([command])`, and list it in any other gap too.

| `report(…)` | Means |
|-|-|
| `:replied(command, reply)` | It arrived once, and this was its reply. |
| `:garbled(command, replies)` | It arrived once, and its reply was one of these. |
| `:delivered(command)` | It arrived once, but its reply was missed. |
| `:timed_out(command)` | It arrived once, or not at all. |
| `:gap(commands)` | Any of these may have arrived, any number of times and in any order. Use it for hidden retries, late replies that can't be matched, or another client. |
| `:saw(states)` | The device was seen to be in one of these states. |

A report that fits no possible state fails with `:contradiction`, and one with a name that isn't
described fails with `:unknown`. Every state is then possible again, as it is after `forget()`. For a
reply that turns up after its timeout, see [Late replies](#late-replies).

## Finding a plan
The goal is `:identify`, which ends with just one state possible, or `:reach(states)`, which ends
with the device sure to be in one of those states. There are three searches, and each takes a goal
and an optional [budget](#budgets-and-speed).
- `find_plan` looks for a plan that branches on replies. You can print it, read its `steps` or follow
  it.
- `find_sequence` looks for a fixed list of `commands`, which needs no replies. There may be a plan
  even if there's no sequence.
- `find_retry_plan` looks for a plan that may also [wait or retry](#waiting-and-retrying).

A search returns `:found`, `:impossible` or `:exhausted`. From the first two searches, `:impossible`
means that no safe way is sure to work in a bounded number of commands, so "retry until it works"
needs the third. Ending in a state that may drift out of the goal never counts. `:exhausted` means
that a larger budget may help.

When a search has a way, it uses the rest of its budget to look for a shorter one, and the plan's
`is_shortest` says whether it ruled that out. A sequence is only compared with other sequences.

**A way that isn't called shortest may make needless moves,** such as switching a load on only to
switch it off again. With the default budget, each search sets a bank of up to ten relays that each
have an `on` and an `off` with no needless command. On other devices, check `is_shortest`, or forbid
what would do harm.

**Identifying may change the device's state,** since a reset leaves just one state possible too. So
you learn the state that it ends in, and it may have begun in another. A command *only asks* if all
its moves from the possible states stay where they are. Given enough budget, no step of a plan to
identify sends any other command where one that only asks would finish in as few commands. That holds
for plans without repeats, from `find_plan` or `find_retry_plan`. But a shorter plan still wins, so
one `abort` beats two questions, and a sequence can't learn by asking. To keep a command out, list it
as `forbidden` in the states where it would do harm.

## Following a plan
`advise(plan)` returns `:send(command)`, `:done` or `:off_plan`, by the states that are possible now.
Send the command, report what came of it, and ask again. A plan supposes that its own commands
arrive, so after a timeout or a gap it may no longer apply. On `:off_plan`, search again.

**Count every command that you send, and give up at a limit of your own.** A plan's `max_commands()`
supposes that nothing is lost. Timeouts can keep the advice at `:send` for good, whatever that maximum
says, and even a link that only loses some messages can make a run far longer.

A sequence's `commands` are only safe if each one arrives. Where one may be lost, follow
`sequence.plan` with `advise`, which stays safe whatever you've reported.

**Following a large plan can be slow.** Each `advise` reads the whole plan, so following one with
thousands of large steps can take minutes, where finding it took a second.

## Waiting and retrying
An axis finishes homing by itself, and a modem's dial gets through in the end. To plan on that, make
the tracker with `Tracker.with_promises(description, passing, setbacks)`. Both lists are optional.
- The device never stays in a `passing` state for good, whatever is sent. It may come back to it.
- It makes each move in `setbacks` only finitely often while that command is sent again and again.

Any other drift may never happen, and any other move may happen every time. Promises never change
which states are possible, and `find_plan` and `find_sequence` ignore them. The call fails with a
`PromiseError` that names the culprit if a state or a move isn't described, if a passing state has
no drift to another, or if all of a command's moves in some state are setbacks, even where it's
forbidden.

```stet
import local/recovery { Description, Drift, Move, Tracker }

type State = unhomed | homing | ready
type Command = home | status
type Reply = ok | unhomed | homing | ready
type DriverError = no_plan | too_many_commands

const axis = Description<State, Command, Reply> {
  states: State.all,
  commands: Command.all,
  replies: Reply.all,
  moves: [
    Move { from: :unhomed, command: :home, reply: :ok, to: :homing },
    Move { from: :ready, command: :home, reply: :ok, to: :homing },
    Move { from: :unhomed, command: :status, reply: :unhomed, to: :unhomed },
    Move { from: :homing, command: :status, reply: :homing, to: :homing },
    Move { from: :ready, command: :status, reply: :ready, to: :ready },
  ],
  forbidden: [(:homing, :home)],
  drifts: [Drift { from: :homing, to: :ready }],
}

fn main() {
  var tracker = Tracker.with_promises(axis, passing: [:homing])
  :found(plan) = tracker.find_retry_plan(:reach([:ready])) else fail DriverError.no_plan
  Console.print("{plan}")

  // These stand in for a real axis.
  var replies: List<Reply> = [:unhomed, :ok, :homing, :homing, :ready], sent = 0
  loop {
    command = match tracker.advise_retry(plan) {
      :send(command) => command
      :repeat(command) => {
        _ = Timer.sleep(50ms)
        command
      }
      :done => break
      :off_plan => fail DriverError.no_plan  // After a timeout or a gap, search again instead.
    }

    // A broken axis won't keep its promise, and timeouts can keep the advice at `:send`.
    sent += 1
    if sent > 100 { fail DriverError.too_many_commands }

    reply = replies.remove(0)
    tracker.report(:replied(command, reply))
    Console.print("{command}: {reply}")
  }
}
```
```text
0. in unhomed or homing or ready: send status; unhomed -> 1, homing -> 2, ready -> 3
1. in unhomed: send home; ok -> 2
2. in homing or ready: repeat status; homing -> 2, ready -> 3
3. in ready: done
status: unhomed
home: ok
status: homing
status: homing
status: ready
```
- `find_retry_plan(goal, budget)` looks for a plan that may send one command again and again. The
  command is allowed in every round, and the repeat is sure to end if the device keeps its promises.
- **A repeat has just one command.** A plan changes to another only a bounded number of times, so a
  loop such as "clear, home, clear, home" isn't offered. A goal that needs one is `:impossible`.
- `advise_retry(plan)` is like `advise`, but says `:repeat(command)` in place of `:send(command)` if
  the command belongs to a repeat. The package keeps no clock, so pausing and giving up are yours.
- `plan.repeats()` says whether it has a repeat. If so, `max_commands()` is none, and `is_shortest`
  is false. A step's `stage` and `heights` only show why the plan ends, and don't count commands.

Given enough budget, you get a shortest plan without repeats if there is one. So the search goes on
after it has a plan that repeats, and returns that one if the budget runs out.

## Late replies
If a reply turns up after you've reported `:timed_out(command)`, hand it in with
`report_late(command, reply)`, since `:replied` would count the command twice. The possible states
become what they'd be if it had come in time, so a plan that the timeout upset may apply again.

**Handing in a reply says that it answers the very try that timed out last. If it could answer any
earlier try, even one that was answered in time, drop it.** A reply doesn't say which try it answers,
so the tracker would take a stray copy too. That could rule out the true state, and get you a
forbidden command. Dropping a reply is always safe, since the timeout already allows for it.

```stet
import local/recovery { Description, LateReplyError, Move, Tracker }

type Command = | next
type Reply = ok | jammed

fn main() {
  positions: List<Int> = [1, 2, 3, 4]
  var wheel = Tracker.new(Description<Int, Command, Reply> {
    states: positions,
    commands: Command.all,
    replies: Reply.all,
    moves: positions.flat_map(from => [
      Move { from, command: Command.next, reply: Reply.ok, to: from % 4 + 1 },
      Move { from, command: Command.next, reply: Reply.jammed, to: from },
    ]),
  })

  wheel.report(:saw([1]))
  for tries in 1..=2 {
    wheel.report(:timed_out(:next))

    // An ok turns up. This link doesn't number its replies, so after the second try it could be a
    // copy of the first one's.
    if tries == 1 {
      wheel.report_late(:next, :ok) catch LateReplyError.refused { Console.print("Too late.") }
    } else {
      Console.print("Dropped it.")
    }

    Console.print("It's at {wheel.possible.keys().sorted()}.")
  }
}
```
```text
It's at [2].
Dropped it.
It's at [2, 3].
```
The failures are checked in this order. The first and the last are `ReportError`s, as in any report.

| Failure | When | Afterward |
|-|-|-|
| `:unknown` | The command or the reply isn't described. | Every state is possible. |
| `LateReplyError.refused` | No timeout of that command is open to an answer. | Nothing has changed, so just drop the reply. |
| `:contradiction` | The command couldn't have given that reply, going by what you reported before and since. | Every state is possible. |

Only the most recent timeout is open to an answer. It's closed, so that **a late reply is refused**,
once any of these has happened:
- It has been answered.
- You've called `forget()`, or a report or a late reply has made every state possible by failing.
- You've reported a command that may have changed the state, even in a gap. So hand in a late reply
  as soon as it comes, before you report the next command's.
- A report has ruled out a state that the device may then have drifted to, as when an axis says that
  it's still homing, and so may be ready by now.

Any other report leaves it open, such as the reply to a query on a device with no drifts.

## Budgets and speed
A budget counts units of work, and the default is a million. A unit is trying a command in one state,
or following one move or drift. A search remembers where drifts lead out of a set of states, so it
only pays for those once. Outside the budget, each search reads the whole description once.

The number of states doesn't say how much budget you need, and a hard device of 30 states can exhaust
the default. Looking for repeats counts against the budget too, so `find_retry_plan` may need a few
times as much as `find_plan`. It may need far more if a large cycle of sets of states can only be
solved a piece at a time.

These figures were measured, and bench/main.stet repeats those for random devices.

| Job | What it took |
|-|-|
| Searching a random device of 1,000 states, even if every command may need retrying | The default budget was enough. Spending all of it took up to about 0.2 s. |
| Planning to home three axes, as one device of 64 states | It took about 20,000 units. |
| Planning to turn a wheel that may jam | It took about 30 units for each position. |
| Planning to poll a timer that tells its seconds | It took about 15 units for each state that the plan's steps list, or 230,000 for three minutes. |
| Finding a plan of 500,000 steps | It took 0.5 s and 400 MB. Each step has a copy of its states, so long names take more. |
| Resetting a stepper of 4,096 positions from an unknown one | Finding the sequence took a second or two on a larger budget, and following it with `advise` took several minutes. |

## What's proved
These hold if the description and the reports are accurate. Two mistakes are easy to make, and either
can rule out the true state without a warning:
- A command that you reported as timed out arrives after your next report, with no gap to cover it.
- You hand in a late reply that names the open timeout's command, but answers an earlier try. That
  includes a stray copy of a reply that came in time.

The proofs are checked for Ints, and the code is the same for other types. `Tracker.new`,
`with_promises`, `report`, `report_late`, `forget`, `state`, `is_safe`, `advise` and `advise_retry`
always end, and never panic. That isn't proved of a search, so what's said of one is about calls that
return.

### Tracking
- A description is accepted just when it has a state and a reply, lists every name that it uses, and
  has a move for each command wherever that isn't forbidden. Its promises are accepted just when they
  have none of the three faults above.
- After a report, the possible set has every state that the device could be in, and no other.
- A report fails just when it has an unknown name or fits no possible state, and says which.
- While the device makes only its described moves and drifts, no run of true reports, of any of the
  six kinds, fails or rules out its true state.
- `state()` names a state just when no other is possible, so in such a run it's the true one.

### Advice
These hold of both `advise` and `advise_retry`, however long a repeat has gone on.
- The advice never suggests a command that isn't described or that's forbidden in a possible state,
  and `is_safe` never allows one.
- It says `:done` just when the goal is met. Until then, with a plan for this device, it says
  `:off_plan` just when no step allows for all the possible states.

### Handing in a late reply
- A late reply that's taken leaves the same possible states as if it had come in time, even if you've
  made other reports since. It's only a contradiction if, had it come in time, it or one of those
  reports would have failed.
- It's refused just when its names are described and no timeout of its command is open, as set out
  above. A refusal changes nothing, and the other two failures make every state possible.
- In a run of true reports, the real reply to the most recent timeout is either taken or refused, and
  never rules out the true state. Nor does a stray reply to a different command.
- Apart from its description and promises, a tracker holds at most one command and two sets of
  described states, however long it runs.

### Following a plan or a sequence
These hold if it was found for the current states, and each command arrives once.
- If you report each reply, you're never off a plan, and send at most `max_commands()` commands.
- The same holds of `sequence.plan` whichever replies are garbled or missed.
- If you just send a sequence's `commands`, none is forbidden when it arrives, and the device ends
  among `final_states()`, which meet the goal.

### Following a plan that may repeat
These hold if it was found for the current states, each command arrives once, and you report each
reply.
- You're never off the plan, and never exceed a `max_commands()` that it states.
- Even if the device breaks its promises, the advice can only go on forever by saying `:repeat` of
  one and the same command.
- It can only go on forever if the device makes endless setbacks, or stays in one passing state for
  good.

So if the device keeps its promises, the advice ends at the goal. What the prover checks is a limit
on everything else that a run can do. The step from there to "it ends" is argued by hand, in
proofs/retrying.stet.

### The budget
- A search gets just the budget that you gave, and the work that it counts never goes over that.
- As it explores, it counts each command that it tries in a state, and each move and drift that it
  follows. It may go through one command's moves or drifts before it finds that it can't pay for
  them.
- It only says `:exhausted` after some work didn't fit in what was left.

## What's checked on every call
These two verdicts are only returned after a proved check. If a bug in the search made one wrong, the
call would panic.
- `:found` means that each command is allowed in every state that's possible by then, and every
  branch ends at the goal. Each repeat ends as described above.
- `:impossible` means that no way of the kind that you asked for, however long, would pass the check
  for `:found`, so no budget would find one. **A way of another kind may still work.** There may be a
  plan where there's no sequence, and a plan that repeats where `find_plan` has none. Even if
  `find_retry_plan` says `:impossible`, a loop of two commands may be sure to work, such as asking
  "is it done?" and "has it failed?" in turn.

## What's only tested
Most of these tests compare the package with slow, plain models on random devices. Those have up to
16 states for `find_plan` and `find_sequence`, and up to six for `find_retry_plan`, except where a
line says otherwise. Larger devices are tested against known answers, with up to 184,756 sets of
states.

### That a search gives an answer
- A search passes its checks, and so doesn't panic.
- Given enough budget, it finds a way or says that there's none. For `find_plan` and `find_sequence`,
  it's enough to pay for every set of states that they could reach.
- A larger budget never gives a worse answer, and `find_plan` and `find_sequence` always give the
  same one for the same possible states. Both are tested on up to six states.

### Which way it picks
- `is_shortest` is right.
- A plan only repeats if it has to, given enough budget, and just the steps that it can come back to
  are marked as repeats.
- Neither a plan to identify nor its advice does more than ask without need. That's tested on up to
  seven states.
- A bank of up to ten relays gets no needless command, from random starts and to random patterns.
- After a timeout or a gap, the advice from a plan that repeats still leads to the goal, unless it
  says `:off_plan`.

### What it costs
- `find_plan` and `find_sequence` count no more work than they do. Looking for repeats pays for all
  of its work, which is tested on just a few devices.
- A search to reach a goal stops soon after it has ruled out a shorter way. One to identify may go a
  command deeper, to look for an equally short plan that only asks.
- Nothing is proved about how much budget `find_retry_plan` needs. That's tested on random timers and
  wheels.
- That time and memory are in proportion to the budget is only measured, apart from a few tests that
  would run out of time if they weren't.
