// Devices of any size, whose states, commands and replies are numbers.
import recovery { Description, Move, Tracker }

pub type Machine = Description<Int, Int, Int>

pub fn numbers(count: Int) -> List<Int> { List.filled_by(count, number => number) }

// Its one command counts down by one, from this count to 0.
pub fn countdown(count: Int) -> Machine {
  states = numbers(count + 1)
  moves = states.map(from => Move { from, command: 0, reply: 0, to: max(from - 1, 0) })
  Machine { states, commands: [0], replies: [0], moves }
}

// Černý's machine: a ring of states, where command 0 turns the ring and command 1 only moves state
// 0 on. Its shortest sequence that leaves one state possible is known to have (size - 1)² commands.
pub fn ring(size: Int) -> Tracker<Int, Int, Int> {
  states = numbers(size)
  moves = states.flat_map(from => [
    Move { from, command: 0, reply: 0, to: (from + 1) % size },
    Move { from, command: 1, reply: 0, to: max(from, 1) },
  ])

  Tracker.new(Description { states, commands: [0, 1], replies: [0], moves })
}
