// A slow, plain model of promises, and of a search that allows repeats.
import ../devices/cases { Case }
import ./tracking

// The sets of states that the command's replies can lead to.
pub fn results(case: Case, states: [Int], command: Int) -> List<List<Int>> {
  case.machine.replies
    .map(reply => tracking.moved(case.machine, states, command, [reply]))
    .filter(after => not after.is_empty())
}

// These, and all that they lead to.
pub fn reachable<T: Key + Copy + Owned>(starts: [T], next: fn(T) -> List<T>) -> Set<T> {
  var all = Set.of(starts), done = 0
  while done < all.size {
    all.extend(next(copy all.key_at(done)))
    done += 1
  }

  all
}

// What the driver knows, and the state that the device is really in.
data Situation { possible: List<Int>, state: Int }

// Whether a device that keeps its promises can be sent commands forever, by a driver that sends
// these in these sets of states and stops in any other. It can if it can go round some situations
// with a command and with no setback, and without staying in one passing state all the way.
pub fn can_go_on_forever(case: Case, commands: Map<List<Int>, Int>) -> Bool {
  var by_move = Map<Situation, List<Situation>>(), by_any = Map<Situation, List<Situation>>()
  for possible, command in commands {
    for state in possible {
      moves = case.machine.moves.filter(
        move => move.from == state and move.command == command and not case.setbacks.has(move)
      )
      moved = moves.map(move => Situation {
        possible: tracking.moved(case.machine, possible, command, [move.reply]),
        state: move.to,
      })

      drifted = tracking.drifted(case.machine, [state]).map(to => Situation { possible, state: to })
      by_move[Situation { possible, state }] = moved
      by_any[Situation { possible, state }] = moved + drifted
    }
  }

  later = Map.of(by_any.keys(), from => (from, reachable([from], at => by_any.get(at) else [])))
  by_move.any((from, moved) => {
    round = later[from].filter(other => later.get(other) is some(back) and back.has(from))
    moved.any(to => round.has(to))
      and not (case.passing.has(from.state) and round.all(other => other.state == from.state))
  })
}

// Whether sending just this command, until one of the solved sets comes up, is safe and sure to
// end.
fn can_repeat(case: Case, start: List<Int>, command: Int, solved: Set<List<Int>>) -> Bool {
  sets = reachable(
    [start],
    states => results(case, states, command).filter(after => not solved.has(after)),
  )
  sets.all(states => tracking.is_allowed(case.machine, states, command))
    and not can_go_on_forever(case, Map.of(sets.keys(), states => (states, command)))
}

// Whether there's a plan that may repeat. Each round allows one more change of command.
pub fn has_plan(case: Case) -> Bool {
  sets = reachable(
    [case.start],
    states => case.machine.commands
      .filter(command => tracking.is_allowed(case.machine, states, command))
      .flat_map(command => results(case, states, command)),
  )
  var solved = sets.filter(states => tracking.is_met(case.goal, states))
  while not solved.has(case.start) {
    newly_solved = sets.filter(states => {
      not solved.has(states)
        and case.machine.commands.any(command => can_repeat(case, states, command, solved))
    })

    if newly_solved.is_empty() { return false }
    solved.add_all(newly_solved)
  }

  true
}
