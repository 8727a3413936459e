// A slow, plain model of tracking, which reads only the description's lists. The other models build
// on it. A set of states is a sorted list here.
import recovery { Drift, Goal, Move, Report }
import ../devices/numbered { Machine }

pub fn can_move(machine: Machine, from: Int, command: Int, reply: Int, to: Int) -> Bool {
  machine.moves.has(Move { from, command, reply, to })
    or not machine.moves.any(move => move.from == from and move.command == command)
}

pub fn is_allowed(machine: Machine, states: [Int], command: Int) -> Bool {
  not states.any(state => machine.forbidden.has((state, command)))
}

pub fn only_asks(machine: Machine, states: [Int], command: Int) -> Bool {
  not machine.moves.any(
    move => move.command == command and states.has(move.from) and move.to != move.from
  )
}

pub fn drifted(machine: Machine, start: [Int]) -> List<Int> {
  var states = copy start
  for _ in machine.states {
    states = machine.states.filter(to => {
      states.has(to) or states.any(from => machine.drifts.has(Drift { from, to }))
    })
  }

  states
}

pub fn moved(machine: Machine, states: [Int], command: Int, replies: [Int]) -> List<Int> {
  drifted(machine, machine.states.filter(to => {
    states.any(from => replies.any(reply => can_move(machine, from, command, reply, to)))
  }))
}

pub fn after(machine: Machine, states: [Int], report: Report<Int, Int, Int>) -> List<Int> {
  match report {
    :replied(command, reply) => moved(machine, states, command, [reply])
    :garbled(command, replies) => moved(machine, states, command, replies)
    :delivered(command) => moved(machine, states, command, machine.replies)
    :timed_out(command) =>
      drifted(machine, states + moved(machine, states, command, machine.replies))
    :saw(seen) => drifted(machine, states.filter(state => seen.has(state)))
    :gap(commands) => {
      var reached = copy states
      for _ in machine.states {
        for command in commands { reached = after(machine, reached, :timed_out(command)) }
      }

      reached
    }
  }
}

pub fn is_met(goal: Goal<Int>, states: [Int]) -> Bool {
  match goal {
    :identify => states.size == 1
    :reach(targets) => states.all(state => targets.has(state))
  }
}
