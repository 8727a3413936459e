// A slow, plain model of promises and repeats, and random devices that make promises.
import random { Rng }
import recovery { Drift, Goal, Move, Tracker }
import ../devices/at_random { one_of, random_machine_of_size, some_of }
import ../devices/numbered { Machine, numbers }
import ./every_set
import ./tracking

pub data Case {
  machine: Machine,
  passing: List<Int>,
  setbacks: List<Move<Int, Int, Int>>,
  start: List<Int>,
  goal: Goal<Int>,
}

// Its commands often fail or do nothing and it often drifts, so that many goals need a repeat.
pub fn random_case(edit rng: Rng, size: Int) -> Case {
  var machine = random_machine_of_size(edit rng, size)
  machine.replies = numbers(machine.replies.size + 1)
  for move in copy machine.moves {
    if rng.below(2) == 0 { continue }
    to = if rng.below(2) == 0 { move.from } else { one_of(edit rng, machine.states) }
    machine.moves.push(Move { ..move, reply: one_of(edit rng, machine.replies), to })
  }

  // Replies that name the new state make more goals possible.
  if rng.below(3) > 0 {
    machine.replies = numbers(size)
    for edit move in machine.moves {
      move.reply = if rng.below(8) > 0 { move.to } else { rng.below(size) }
    }
  }

  for from in 0..size {
    if rng.below(4) == 0 {
      machine.drifts.push(Drift { from, to: one_of(edit rng, machine.states) })
    }
  }

  leaving = machine.drifts.filter(drift => drift.to != drift.from)
  passing = leaving.map(drift => drift.from).filter(_ => rng.below(4) > 0)
  var setbacks = List<Move<Int, Int, Int>>()
  for move in reverse machine.moves {
    has_other = machine.moves.any(other => {
      (other.from, other.command) == (move.from, move.command)
        and other != move
        and not setbacks.has(other)
    })

    if has_other and rng.below(4) > 0 { setbacks.push(move) }
  }

  start = tracking.drifted(
    machine,
    some_of(edit rng, machine.states) + [one_of(edit rng, machine.states)],
  )
  target = one_of(edit rng, machine.states)
  goal: Goal<Int> = if rng.below(3) == 0 {
    :identify
  } else {
    :reach(tracking.drifted(machine, [target]))
  }

  Case { machine, passing, setbacks, start, goal }
}

pub fn Case.tracker(self, states: List<Int>) -> Tracker<Int, Int, Int> {
  var tracker = Tracker.with_promises(@machine, @passing, @setbacks)
  tracker.report(:saw(states))
  tracker
}

// The sets of states that the command's replies can lead to.
pub fn Case.results(self, states: [Int], command: Int) -> List<List<Int>> {
  @machine.replies
    .map(reply => tracking.moved(@machine, states, command, [reply]))
    .filter(after => not after.is_empty())
}

// These, and all that they lead to.
pub fn reachable<T: Key + Copy + Owned>(starts: [T], next: fn(T) -> List<T>) -> Set<T> {
  var all = Set.of(starts), done = 0
  while done < all.size {
    all.extend(next(copy all.key_at(done)))
    done += 1
  }

  all
}

// What the driver knows, and the state that the device is really in.
data Situation { possible: List<Int>, state: Int }

// Whether a device that keeps its promises can be sent commands forever, by a driver that sends
// these in these sets of states and stops in any other. It can if it can go round some situations
// with a command and with no setback, and without staying in one passing state all the way.
pub fn Case.can_go_on_forever(self, commands: Map<List<Int>, Int>) -> Bool {
  var by_move = Map<Situation, List<Situation>>(), by_any = Map<Situation, List<Situation>>()
  for possible, command in commands {
    for state in possible {
      moves = @machine.moves.filter(
        move => move.from == state and move.command == command and not @setbacks.has(move)
      )
      moved = moves.map(move => Situation {
        possible: tracking.moved(@machine, possible, command, [move.reply]),
        state: move.to,
      })

      drifted = tracking.drifted(@machine, [state]).map(to => Situation { possible, state: to })
      by_move[Situation { possible, state }] = moved
      by_any[Situation { possible, state }] = moved + drifted
    }
  }

  later = Map.of(by_any.keys(), from => (from, reachable([from], at => by_any.get(at) else [])))
  by_move.any((from, moved) => {
    round = later[from].filter(other => later.get(other) is some(back) and back.has(from))
    moved.any(to => round.has(to))
      and not (@passing.has(from.state) and round.all(other => other.state == from.state))
  })
}

// Whether sending just this command, until one of the solved sets comes up, is safe and sure to
// end.
fn Case.can_repeat(self, start: List<Int>, command: Int, solved: Set<List<Int>>) -> Bool {
  sets =
    reachable([start], states => @results(states, command).filter(after => not solved.has(after)))
  sets.all(states => tracking.is_allowed(@machine, states, command))
    and not @can_go_on_forever(Map.of(sets.keys(), states => (states, command)))
}

// Whether there's a plan that may repeat. Each round allows one more change of command.
pub fn Case.has_plan(self) -> Bool {
  sets = reachable(
    [@start],
    states => @machine.commands
      .filter(command => tracking.is_allowed(@machine, states, command))
      .flat_map(command => @results(states, command)),
  )
  var solved = sets.filter(states => tracking.is_met(@goal, states))
  while not solved.has(@start) {
    newly_solved = sets.filter(states => {
      not solved.has(states)
        and @machine.commands.any(command => @can_repeat(states, command, solved))
    })

    if newly_solved.is_empty() { return false }
    solved.add_all(newly_solved)
  }

  true
}

// How long the shortest plan without repeats is.
pub fn Case.fewest_commands(self) -> Int? {
  every_set.fewest_commands(@machine, @start, @goal, @machine.replies.map(reply => [reply]))
}
