// Planning to poll a timer takes work in proportion to the states that the plan lists.
import recovery { Drift, Move, Tracker }
import ./model { Machine, numbers }

// Its one command answers with the seconds that are left.
fn timer(seconds: Int) -> Machine {
  states = numbers(seconds + 1)
  Machine {
    states,
    commands: [0],
    replies: states,
    moves: states.map(from => Move { from, command: 0, reply: from, to: from }),
    drifts: states[1..].map(from => Drift { from, to: from - 1 }),
  }
}

test "a timer of minutes can be polled, but not in a bounded number of commands" {
  set_time_limit(120s)
  (seconds, budget) = each((180, recovery.default_budget), (600, 10_000_000))
  machine = timer(seconds)
  tracker = Tracker.with_promises(machine, passing: machine.states[1..])
  :found(plan) = tracker.find_retry_plan(:reach([0]), budget) else panic("there's a plan")
  expect tracker.advise_retry(plan) == :repeat(0)
  expect tracker.find_plan(:reach([0]), budget) is :impossible
  expect tracker.find_retry_plan(:reach([0]), 100) is :exhausted
  expect tracker.find_plan(:reach([0]), 100) is :exhausted
}
