// Devices that several test files use.
import recovery { Description, Drift, Move, Tracker }

pub type State = idle | armed | running
pub type Command = arm | start | stop | status
pub type Reply = ok | refused | ready | busy

// Its status doesn't tell idle from armed, and a run ends by itself.
pub fn laser() -> Description<State, Command, Reply> {
  Description {
    states: State.all,
    commands: Command.all,
    replies: Reply.all,
    moves: [
      Move { from: :idle, command: :arm, reply: :ok, to: :armed },
      Move { from: :idle, command: :start, reply: :refused, to: :idle },
      Move { from: :idle, command: :stop, reply: :refused, to: :idle },
      Move { from: :idle, command: :status, reply: :ready, to: :idle },
      Move { from: :armed, command: :arm, reply: :refused, to: :armed },
      Move { from: :armed, command: :start, reply: :ok, to: :running },
      Move { from: :armed, command: :stop, reply: :ok, to: :idle },
      Move { from: :armed, command: :status, reply: :ready, to: :armed },
      Move { from: :running, command: :start, reply: :busy, to: :running },
      Move { from: :running, command: :stop, reply: :ok, to: :armed },
      Move { from: :running, command: :status, reply: :busy, to: :running },
    ],
    forbidden: [(:running, :arm), (:running, :start)],
    drifts: [Drift { from: :running, to: :idle }],
  }
}

pub fn laser_in(states: List<State>) -> Tracker<State, Command, Reply> {
  var tracker = Tracker.new(laser())
  tracker.report(:saw(states))
  tracker
}

// Černý's machine: a ring of states, where command 0 turns the ring and command 1 only moves state
// 0 on. Its shortest sequence that leaves one state possible is known to have (size - 1)² commands.
pub fn ring(size: Int) -> Tracker<Int, Int, Int> {
  states = List.filled_by(size, state => state)
  moves = states.flat_map(from => [
    Move { from, command: 0, reply: 0, to: (from + 1) % size },
    Move { from, command: 1, reply: 0, to: max(from, 1) },
  ])

  Tracker.new(Description { states, commands: [0, 1], replies: [0], moves })
}

// Only `probe` tells its two states apart.
pub fn fuse(forbidden: List<(Text, Text)>) -> Tracker<Text, Text, Text> {
  Tracker.new(Description {
    states: ["live", "dead"],
    commands: ["probe"],
    replies: ["spark", "nothing"],
    moves: [
      Move { from: "live", command: "probe", reply: "spark", to: "live" },
      Move { from: "dead", command: "probe", reply: "nothing", to: "dead" },
    ],
    forbidden,
  })
}
