// Planning to poll a timer takes work in proportion to the states that the plan lists.
import random
import recovery { Drift, Move, Tracker }
import ./devices/numbered { Machine, numbers }

// Its one command answers with the seconds that are left.
fn timer(seconds: Int) -> Machine {
  states = numbers(seconds + 1)
  Machine {
    states,
    commands: [0],
    replies: states,
    moves: states.map(from => Move { from, command: 0, reply: from, to: from }),
    drifts: states[1..].map(from => Drift { from, to: from - 1 }),
  }
}

test "a timer of minutes can be polled, but not in a bounded number of commands" {
  set_time_limit(120s)
  (seconds, budget) = each((180, recovery.default_budget), (600, 10_000_000))
  machine = timer(seconds)
  tracker = Tracker.with_promises(machine, passing: machine.states[1..])
  :found(plan) = tracker.find_retry_plan(:reach([0]), budget) else panic("there's a plan")
  expect tracker.advise_retry(plan) == :repeat(0)
  expect tracker.find_plan(:reach([0]), budget) is :impossible
  expect tracker.find_retry_plan(:reach([0]), 100) is :exhausted
  expect tracker.find_plan(:reach([0]), 100) is :exhausted
}

// The timer may skip seconds, answer in coarser units, or be able to stop for good.
test "any timer needs a few units for each state of each set, however it's listed" (seed: u32) {
  set_time_limit(120s)
  var rng = random.new(seed)
  seconds = 1 + rng.below(300)
  unit = 1 + rng.below(2)
  var machine = timer(seconds), passing = copy machine.states[1..]
  for edit move in machine.moves { move.reply = move.from.ceil_div(unit) }
  for from in 2..=seconds {
    if rng.below(4) == 0 { machine.drifts.push(Drift { from, to: from - 2 }) }
  }

  may_stop = rng.below(3) == 0
  if may_stop { _ = passing.remove(rng.below(seconds)) }
  rng.shuffle(edit machine.states)
  rng.shuffle(edit machine.replies)
  tracker = Tracker.with_promises(machine, passing)
  listed = numbers(seconds.ceil_div(unit) + 1).sum(reply => min(reply * unit, seconds) + 1)
  expect tracker.find_plan(:reach([0]), 4 * listed) is :impossible
  search = tracker.find_retry_plan(:reach([0]), 30 * listed)
  expect if may_stop {
    search is :impossible
  } else {
    search is :found(plan) and plan.steps.sum(step => step.possible.size) == listed
  }
}

// Reading the timer's states again for each move that starts it would take far longer than a test
// may.
test "a large set that many moves lead to takes no more time than was paid for" {
  // Command 0 turns a dial, whose positions are the states below 0. Command 1 starts the timer.
  size = 100_000
  var machine = Machine { ..timer(size), commands: [0, 1], moves: [] }
  machine.states += numbers(size).map(position => -1 - position)
  for from in machine.states {
    to = if from < 0 { max(from - 1, -size) } else { from }
    machine.moves.push(Move { from, command: 0, reply: 0, to })
    machine.moves.push(Move { from, command: 1, reply: 0, to: size })
  }

  var tracker = Tracker.new(machine)
  tracker.report(:saw([-1]))
  expect tracker.find_retry_plan(:reach([0]), 30 * size) is :impossible
}
