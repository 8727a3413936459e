// Random things to search for: a device, the states that it may start in, and a goal.
import random { Rng }
import recovery { Drift, Goal, Move, Tracker }
import ../models/every_set
import ../models/tracking
import ./at_random { one_of, random_machine, random_machine_of_size, some_of }
import ./numbered { Machine, numbers }

pub data Case {
  machine: Machine,
  passing: List<Int> = [],
  setbacks: List<Move<Int, Int, Int>> = [],
  start: List<Int>,
  goal: Goal<Int>,
}

pub fn Case.tracker(self) -> Tracker<Int, Int, Int> { @tracker_in(@start) }

pub fn Case.tracker_in(self, states: List<Int>) -> Tracker<Int, Int, Int> {
  var tracker = Tracker.with_promises(@machine, @passing, @setbacks)
  tracker.report(:saw(states))
  tracker
}

// The kinds of way that have no repeats.
pub type Way = plan | sequence

// The groups of replies that a driver can tell apart.
pub fn Case.groups(self, way: Way) -> List<List<Int>> {
  match way {
    :plan => @machine.replies.map(reply => [reply])
    :sequence => [@machine.replies]
  }
}

// How long the shortest way of this kind is.
pub fn Case.fewest_commands(self, way: Way) -> Int? {
  every_set.fewest_commands(@machine, @start, @goal, @groups(way))
}

pub fn random_case(edit rng: Rng) -> Case {
  machine = random_machine(edit rng)
  random_case_on(edit rng, machine)
}

pub fn random_case_on(edit rng: Rng, machine: Machine) -> Case {
  start = if rng.below(2) == 0 { machine.states } else { some_states(edit rng, machine) }
  goal: Goal<Int> = if rng.below(2) == 0 {
    :identify
  } else {
    :reach(some_states(edit rng, machine))
  }

  Case { start: tracking.drifted(machine, start), goal, machine }
}

// Its commands often fail or do nothing and it often drifts, so that many goals need a repeat.
pub fn random_promising_case(edit rng: Rng, size: Int) -> Case {
  var machine = random_machine_of_size(edit rng, size)
  machine.replies = numbers(machine.replies.size + 1)
  for move in copy machine.moves {
    if rng.below(2) == 0 { continue }
    to = if rng.below(2) == 0 { move.from } else { one_of(edit rng, machine.states) }
    machine.moves.push(Move { ..move, reply: one_of(edit rng, machine.replies), to })
  }

  // Replies that name the new state make more goals possible.
  if rng.below(3) > 0 {
    machine.replies = numbers(size)
    for edit move in machine.moves {
      move.reply = if rng.below(8) > 0 { move.to } else { rng.below(size) }
    }
  }

  for from in 0..size {
    if rng.below(4) == 0 {
      machine.drifts.push(Drift { from, to: one_of(edit rng, machine.states) })
    }
  }

  leaving = machine.drifts.filter(drift => drift.to != drift.from)
  passing = leaving.map(drift => drift.from).filter(_ => rng.below(4) > 0)
  var setbacks = List<Move<Int, Int, Int>>()
  for move in reverse machine.moves {
    has_other = machine.moves.any(other => {
      (other.from, other.command) == (move.from, move.command)
        and other != move
        and not setbacks.has(other)
    })

    if has_other and rng.below(4) > 0 { setbacks.push(move) }
  }

  start = tracking.drifted(machine, some_states(edit rng, machine))
  target = one_of(edit rng, machine.states)
  goal: Goal<Int> = if rng.below(3) == 0 {
    :identify
  } else {
    :reach(tracking.drifted(machine, [target]))
  }

  Case { machine, passing, setbacks, start, goal }
}

fn some_states(edit rng: Rng, machine: Machine) -> List<Int> {
  some_of(edit rng, machine.states) + [one_of(edit rng, machine.states)]
}
