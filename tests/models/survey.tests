// A second model of a search, for devices with too many sets of states to try them all. It visits
// each set that safe commands can lead to, and adds up the work as README.md defines it.
import recovery { Goal }
import ../devices/numbered { Machine }
import ./tracking

pub data Survey { work: Int, fewest_commands: Int? }

// A safe command from a set of states, and the sets that its replies lead to.
data Option { from: List<Int>, results: List<List<Int>> }

// The driver can tell two replies apart if they're in different groups.
pub fn of(machine: Machine, start: List<Int>, goal: Goal<Int>, groups: [List<Int>]) -> Survey {
  var sets = Set.of([start]), options = List<Option>(), visited = 0, work = 0
  var drifted = Set<List<Int>>()
  driftless = Machine { ..machine, drifts: [] }
  while visited < sets.size {
    from = copy sets.key_at(visited)
    visited += 1
    if tracking.is_met(goal, from) { continue }
    for command in machine.commands {
      work += from.size
      if not tracking.is_allowed(machine, from, command) { continue }
      work += machine.moves.count(move => move.command == command and from.has(move.from))
      var results = List<List<Int>>()
      for replies in groups {
        landed = tracking.moved(driftless, from, command, replies)
        if landed.is_empty() { continue }
        states = tracking.drifted(machine, landed)

        // Drifts that lead out of a set are only followed the first time that moves land in it.
        if states == landed or drifted.add(landed) {
          work += machine.drifts.count(drift => states.has(drift.from))
        }

        results.push(states)
      }

      sets.extend(results)
      options.push(Option { from, results })
    }
  }

  goals = sets.filter(states => tracking.is_met(goal, states))
  Survey { work, fewest_commands: rounds_to_solve(start, goals, options) }
}

fn rounds_to_solve(start: [Int], take goals: Set<List<Int>>, options: [Option]) -> Int? {
  var solved = goals, rounds = 0
  while not solved.has(start) {
    good = options.filter(option => {
      not solved.has(option.from) and option.results.all(states => solved.has(states))
    })

    if good.is_empty() { return none }
    solved.extend(good.map(option => option.from))
    rounds += 1
  }

  rounds
}
