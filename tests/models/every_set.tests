// A slow, plain model of a search, which tries every set of a device's states.
import recovery { Goal }
import ../devices/numbered { Machine, numbers }
import ./tracking

// The fewest commands that are sure to reach the goal, or none if no number is. The driver can tell
// two replies apart if they're in different groups.
pub fn fewest_commands(
  machine: Machine,
  start: [Int],
  goal: Goal<Int>,
  groups: [List<Int>],
) -> Int? {
  sets = numbers(1 << machine.states.size)
    .map(bits => machine.states.filter(state => (bits >> state) % 2 == 1))
  var solved = Set.of(sets.filter(states => states.is_empty() or tracking.is_met(goal, states)))
  var rounds = 0
  while not solved.has(start) {
    newly_solved = sets.filter(states => {
      not solved.has(states) and machine.commands.any(command => {
        tracking.is_allowed(machine, states, command)
          and groups.all(replies => solved.has(tracking.moved(machine, states, command, replies)))
      })
    })

    if newly_solved.is_empty() { return none }
    solved.extend(newly_solved)
    rounds += 1
  }

  rounds
}
