// Planning to turn a wheel from an unknown position takes work in proportion to its size.
import recovery { Move, Tracker }
import ./model { Machine, numbers }

// These are the commands, and the replies that don't name a position.
const ask = 0
const next = 1
const ok = -1
const jammed = -2

fn wheel(size: Int) -> Machine {
  moves = numbers(size).flat_map(from => [
    Move { from, command: ask, reply: from, to: from },
    Move { from, command: next, reply: ok, to: (from + 1) % size },
    Move { from, command: next, reply: jammed, to: from },
  ])

  Machine {
    states: numbers(size),
    commands: [ask, next],
    replies: numbers(size) + [ok, jammed],
    moves,
  }
}

// Each jam is a setback, except where the wheel may be stuck.
fn tracker_of(machine: Machine, stuck_at: Int? = none) -> Tracker<Int, Int, Int> {
  setbacks = machine.moves.filter(move => move.reply == jammed and move.from != stuck_at)
  Tracker.with_promises(machine, setbacks: setbacks)
}

test "a wheel of thousands of positions is asked where it is, and then turned" {
  size = each(1_000, 4_096)
  var tracker = tracker_of(wheel(size))
  expect tracker.find_retry_plan(:reach([0]), 100) is :exhausted
  :found(plan) = tracker.find_retry_plan(:reach([0])) else panic("there's a plan")
  expect plan.repeats() and tracker.advise_retry(plan) == :send(ask)
  tracker.report(:replied(ask, size - 1))
  for reply in [jammed, ok] {
    expect tracker.advise_retry(plan) == :repeat(next)
    tracker.report(:replied(next, reply))
  }

  expect tracker.advise_retry(plan) == :done
}

test "a wheel that may be stuck at one position can't be turned to 0" {
  tracker = tracker_of(wheel(1_000), stuck_at: 500)
  expect tracker.find_retry_plan(:reach([0])) is :impossible
}
