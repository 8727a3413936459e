// Random devices, and a way to run one.
import random { Rng }
import recovery { Drift, Move }
import ./numbered { Machine, numbers }
import ../models/tracking

pub fn some_of(edit rng: Rng, items: [Int]) -> List<Int> { items.filter(_ => rng.below(2) == 0) }

pub fn one_of<T: Copy>(edit rng: Rng, items: [T]) -> T { items[rng.below(items.size)] }

// It's small enough for a model to try every set of its states.
pub fn random_machine(edit rng: Rng) -> Machine {
  size = 1 + rng.below(6)
  random_machine_of_size(edit rng, size)
}

// Some of its commands have two outcomes, and some are forbidden, with or without a move.
pub fn random_machine_of_size(edit rng: Rng, size: Int) -> Machine {
  var machine = Machine {
    states: numbers(size),
    commands: numbers(1 + rng.below(3)),
    replies: numbers(1 + rng.below(3)),
    moves: [],
  }

  for from in 0..machine.states.size {
    for command in 0..machine.commands.size {
      is_forbidden = rng.below(10) == 0
      if is_forbidden { machine.forbidden.push((from, command)) }
      outcomes = if is_forbidden { rng.below(2) } else if rng.below(6) == 0 { 2 } else { 1 }
      for _ in 0..outcomes {
        reply = one_of(edit rng, machine.replies)
        to = one_of(edit rng, machine.states)
        machine.moves.push(Move { from, command, reply, to })
      }
    }

    if rng.below(7) == 0 {
      to = one_of(edit rng, machine.states)
      machine.drifts.push(Drift { from, to })
    }
  }

  machine
}

// A device that really is in one state, and makes its choices at random.
pub data Simulated { machine: Machine, state: Int }

pub fn Simulated.drift(edit self, edit rng: Rng) {
  @state = one_of(edit rng, tracking.drifted(@machine, [@state]))
}

// Carries out a command, and returns the reply.
pub fn Simulated.receive(edit self, edit rng: Rng, command: Int) -> Int {
  outcomes = @machine.replies.flat_map(reply => {
    @machine.states
      .filter(to => tracking.can_move(@machine, @state, command, reply, to))
      .map(to => (reply, to))
  })

  (reply, to) = one_of(edit rng, outcomes)
  @state = to
  @drift(edit rng)
  reply
}
