// Planning to turn a wheel from an unknown position takes work in proportion to its size.
import random
import recovery { Move, Tracker }
import ./devices/at_random { one_of }
import ./devices/numbered { Machine, numbers }
import ./devices/wheel { ask, jammed, next, ok, wheel }

// Each jam is a setback, except where the wheel may be stuck.
fn tracker_of(machine: Machine, stuck_at: Int? = none) -> Tracker<Int, Int, Int> {
  setbacks = machine.moves.filter(move => move.reply == jammed and move.from != stuck_at)
  Tracker.with_promises(machine, setbacks: setbacks)
}

test "a wheel of thousands of positions is asked where it is, and then turned" {
  size = each(1_000, 4_096)
  var tracker = tracker_of(wheel(size))
  expect tracker.find_retry_plan(:reach([0]), 100) is :exhausted
  :found(plan) = tracker.find_retry_plan(:reach([0])) else panic("there's a plan")
  expect plan.repeats() and tracker.advise_retry(plan) == :send(ask)
  tracker.report(:replied(ask, size - 1))
  for reply in [jammed, ok] {
    expect tracker.advise_retry(plan) == :repeat(next)
    tracker.report(:replied(next, reply))
  }

  expect tracker.advise_retry(plan) == :done
}

test "a wheel that may be stuck at one position can't be turned to 0" {
  tracker = tracker_of(wheel(1_000), stuck_at: 500)
  expect tracker.find_retry_plan(:reach([0])) is :impossible
}

// Each position may need another command to turn it, so that the repeats come one at a time. There
// may also be a command that shakes it either way, and so joins all the positions in one cycle.
test "any wheel needs a few units for each of its moves, however it's listed" (seed: u32) {
  set_time_limit(120s)
  var rng = random.new(seed)
  size = 3 + rng.below(2_000)
  turns = numbers(1 + rng.below(3)).map(number => next + number)
  working = List.filled_by(size, _ => one_of(edit rng, turns))
  var machine = Machine { ..wheel(size), commands: turns + [ask] }
  for edit move in machine.moves {
    if move.command == next { move.command = working[move.from] }
  }

  for from in machine.states {
    machine.forbidden += turns.filter(turn => working[from] != turn).map(turn => (from, turn))
  }

  if rng.below(2) == 0 {
    shake = machine.commands.size
    machine.commands.push(shake)
    for from in 0..size {
      for to in [(from + 1) % size, (from - 1).floor_mod(size)] {
        machine.moves.push(Move { from, command: shake, reply: to, to })
      }
    }
  }

  rng.shuffle(edit machine.states)
  rng.shuffle(edit machine.commands)
  rng.shuffle(edit machine.replies)

  // From position 1, a shake would free it.
  stuck_at: Int? = if rng.below(3) == 0 { 2 + rng.below(size - 2) } else { none }
  search = tracker_of(machine, stuck_at).find_retry_plan(:reach([0]), 30 * machine.moves.size)
  expect if stuck_at is none { search is :found(_) } else { search is :impossible }
}
