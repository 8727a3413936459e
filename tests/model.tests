// A slow, plain model of the package, which reads only the description's lists, and random devices
// to compare the two on. A set of states is a sorted list here.
import random { Rng }
import recovery { Description, Drift, Goal, Move, Report }

pub type Machine = Description<Int, Int, Int>

pub fn numbers(count: Int) -> List<Int> { List.filled_by(count, number => number) }

pub fn some_of(edit rng: Rng, items: [Int]) -> List<Int> { items.filter(_ => rng.below(2) == 0) }

pub fn one_of<T: Copy>(edit rng: Rng, items: [T]) -> T { items[rng.below(items.size)] }

// It's small enough for `fewest_commands` to try every set of its states.
pub fn random_machine(edit rng: Rng) -> Machine {
  size = 1 + rng.below(6)
  random_machine_of_size(edit rng, size)
}

// Some of its commands have two outcomes, and some are forbidden, with or without a move.
pub fn random_machine_of_size(edit rng: Rng, size: Int) -> Machine {
  var machine = Machine {
    states: numbers(size),
    commands: numbers(1 + rng.below(3)),
    replies: numbers(1 + rng.below(3)),
    moves: [],
  }

  for from in 0..machine.states.size {
    for command in 0..machine.commands.size {
      is_forbidden = rng.below(10) == 0
      if is_forbidden { machine.forbidden.push((from, command)) }
      outcomes = if is_forbidden { rng.below(2) } else if rng.below(6) == 0 { 2 } else { 1 }
      for _ in 0..outcomes {
        reply = one_of(edit rng, machine.replies)
        to = one_of(edit rng, machine.states)
        machine.moves.push(Move { from, command, reply, to })
      }
    }

    if rng.below(7) == 0 {
      to = one_of(edit rng, machine.states)
      machine.drifts.push(Drift { from, to })
    }
  }

  machine
}

pub fn can_move(machine: Machine, from: Int, command: Int, reply: Int, to: Int) -> Bool {
  machine.moves.has(Move { from, command, reply, to })
    or not machine.moves.any(move => move.from == from and move.command == command)
}

pub fn is_allowed(machine: Machine, states: [Int], command: Int) -> Bool {
  not states.any(state => machine.forbidden.has((state, command)))
}

pub fn only_asks(machine: Machine, states: [Int], command: Int) -> Bool {
  not machine.moves.any(
    move => move.command == command and states.has(move.from) and move.to != move.from
  )
}

pub fn drifted(machine: Machine, start: [Int]) -> List<Int> {
  var states = copy start
  for _ in machine.states {
    states = machine.states.filter(to => {
      states.has(to) or states.any(from => machine.drifts.has(Drift { from, to }))
    })
  }

  states
}

pub fn moved(machine: Machine, states: [Int], command: Int, replies: [Int]) -> List<Int> {
  drifted(machine, machine.states.filter(to => {
    states.any(from => replies.any(reply => can_move(machine, from, command, reply, to)))
  }))
}

pub fn after(machine: Machine, states: [Int], report: Report<Int, Int, Int>) -> List<Int> {
  match report {
    :replied(command, reply) => moved(machine, states, command, [reply])
    :garbled(command, replies) => moved(machine, states, command, replies)
    :delivered(command) => moved(machine, states, command, machine.replies)
    :timed_out(command) =>
      drifted(machine, states + moved(machine, states, command, machine.replies))
    :saw(seen) => drifted(machine, states.filter(state => seen.has(state)))
    :gap(commands) => {
      var reached = copy states
      for _ in machine.states {
        for command in commands { reached = after(machine, reached, :timed_out(command)) }
      }

      reached
    }
  }
}

pub fn is_met(goal: Goal<Int>, states: [Int]) -> Bool {
  match goal {
    :identify => states.size == 1
    :reach(targets) => states.all(state => targets.has(state))
  }
}

// The fewest commands that are sure to reach the goal, or none if no number is. The driver can tell
// two replies apart if they're in different groups. This tries every set of states, in rounds.
pub fn fewest_commands(
  machine: Machine,
  start: [Int],
  goal: Goal<Int>,
  groups: [List<Int>],
) -> Int? {
  sets = numbers(1 << machine.states.size)
    .map(bits => machine.states.filter(state => (bits >> state) % 2 == 1))
  var solved = Set.of(sets.filter(states => states.is_empty() or is_met(goal, states))), rounds = 0
  while not solved.has(start) {
    newly_solved = sets.filter(states => {
      not solved.has(states) and machine.commands.any(command => {
        is_allowed(machine, states, command)
          and groups.all(replies => solved.has(moved(machine, states, command, replies)))
      })
    })

    if newly_solved.is_empty() { return none }
    solved.extend(newly_solved)
    rounds += 1
  }

  rounds
}

// A device that really is in one state, and makes its choices at random.
pub data Simulated { machine: Machine, state: Int }

pub fn Simulated.drift(edit self, edit rng: Rng) {
  @state = one_of(edit rng, drifted(@machine, [@state]))
}

// Carries out a command, and returns the reply.
pub fn Simulated.receive(edit self, edit rng: Rng, command: Int) -> Int {
  outcomes = @machine.replies.flat_map(reply => {
    @machine.states
      .filter(to => can_move(@machine, @state, command, reply, to))
      .map(to => (reply, to))
  })

  (reply, to) = one_of(edit rng, outcomes)
  @state = to
  @drift(edit rng)
  reply
}
