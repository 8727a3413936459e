// Devices with too many sets of states to explore them all.
import random
import recovery { Description, Move, Tracker }
import ./devices/numbered { Machine, countdown, numbers }

// Each of 4 commands takes each state to a random one, with one of 2 replies. The moves are in
// order of their states and then their commands.
fn scrambled(size: Int) -> Machine {
  var rng = random.new(1), moves = List<Move<Int, Int, Int>>()
  for from in 0..size {
    for command in 0..4 {
      moves.push(Move { from, command, reply: rng.below(2), to: rng.below(size) })
    }
  }

  Description { states: numbers(size), commands: numbers(4), replies: [0, 1], moves }
}

test "a sequence resets each of 300 states, though it isn't known to be the shortest" {
  machine = scrambled(300)
  :found(sequence) =
    Tracker.new(machine).find_sequence(:reach([0]), 200_000) else panic("there is one")
  expect not sequence.plan.is_shortest
  for start in machine.states {
    var state = start
    for command in sequence.commands { state = machine.moves[4 * state + command].to }
    expect state == 0
  }
}

test "a plan identifies each of 300 states" {
  machine = scrambled(300)
  :found(plan) = Tracker.new(machine).find_plan(:identify, 100_000) else panic("there's a plan")
  for start in machine.states {
    var state = start, position = 0
    while plan.steps[position].action.command() is some(command) {
      move = machine.moves[4 * state + command]
      state = move.to
      position = plan.steps[position].action.next(move.reply) else panic("the reply has a branch")
    }

    expect plan.steps[position].possible == Set.of([state])
  }
}

test "a short way is found even if smaller sets lead into an endless maze" {
  // States 0 to 99 are the maze, and 100 to 199 the start, from which commands 0 to 3 enter it.
  // Command 4 takes each of those to one of 200 to 299, and each of those to the goal, which
  // is 300.
  var machine = Description { ..scrambled(100), states: numbers(301), commands: numbers(5) }
  machine.moves += machine.moves.map(move => Move { ..move, from: move.from + 100 })
  for from in 100..=300 {
    machine.moves.push(Move { from, command: 4, reply: 0, to: min(from + 100, 300) })
  }

  for state in 0..100 { machine.forbidden.push((state, 4)) }
  for state in 200..=300 {
    machine.forbidden += numbers(4).map(command => (state, command))
  }

  var tracker = Tracker.new(machine)
  tracker.report(:saw(numbers(100).map(state => state + 100)))
  :found(sequence) = tracker.find_sequence(:reach([300]), 20_000) else panic("there is one")
  expect sequence.commands == [4, 4] and sequence.plan.is_shortest
}

test "a plan can be thousands of commands long" {
  var tracker = Tracker.new(countdown(4_999))
  tracker.report(:saw([4_999]))
  :found(plan) = tracker.find_plan(:reach([0])) else panic("there's a plan")
  expect plan.max_commands() == 4_999 and plan.is_shortest
}

test "a plan retries its way from each of 300 states, and doesn't if it needn't" {
  var machine = scrambled(300)
  flaky_commands = each(2, 4)
  setbacks = machine.moves
    .filter(move => move.command < flaky_commands)
    .map(move => Move { ..move, reply: 2, to: move.from })
  machine.replies.push(2)
  machine.moves += setbacks
  tracker = Tracker.with_promises(machine, setbacks: setbacks)
  :found(plan) = tracker.find_retry_plan(:reach([0])) else panic("there's a plan")
  expect plan.repeats() == (flaky_commands == 4)
}
