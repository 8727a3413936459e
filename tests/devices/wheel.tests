// A filter wheel that may jam, whose positions are numbered from 0.
import recovery { Move }
import ./numbered { Machine, numbers }

// These are the commands, and the replies that don't name a position.
pub const ask = 0
pub const next = 1
pub const ok = -1
pub const jammed = -2

// `ask` answers with the position. `next` either moves on by one, or jams and stays.
pub fn wheel(size: Int) -> Machine {
  moves = numbers(size).flat_map(from => [
    Move { from, command: ask, reply: from, to: from },
    Move { from, command: next, reply: ok, to: (from + 1) % size },
    Move { from, command: next, reply: jammed, to: from },
  ])

  Machine {
    states: numbers(size),
    commands: [ask, next],
    replies: numbers(size) + [ok, jammed],
    moves,
  }
}
