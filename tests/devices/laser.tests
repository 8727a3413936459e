// A device whose states, commands and replies are variants, as most users' are.
import recovery { Description, Drift, Move, Tracker }

pub type State = idle | armed | running
pub type Command = arm | start | stop | status
pub type Reply = ok | refused | ready | busy

// Its status doesn't tell idle from armed, and a run ends by itself.
pub fn laser() -> Description<State, Command, Reply> {
  Description {
    states: State.all,
    commands: Command.all,
    replies: Reply.all,
    moves: [
      Move { from: :idle, command: :arm, reply: :ok, to: :armed },
      Move { from: :idle, command: :start, reply: :refused, to: :idle },
      Move { from: :idle, command: :stop, reply: :refused, to: :idle },
      Move { from: :idle, command: :status, reply: :ready, to: :idle },
      Move { from: :armed, command: :arm, reply: :refused, to: :armed },
      Move { from: :armed, command: :start, reply: :ok, to: :running },
      Move { from: :armed, command: :stop, reply: :ok, to: :idle },
      Move { from: :armed, command: :status, reply: :ready, to: :armed },
      Move { from: :running, command: :start, reply: :busy, to: :running },
      Move { from: :running, command: :stop, reply: :ok, to: :armed },
      Move { from: :running, command: :status, reply: :busy, to: :running },
    ],
    forbidden: [(:running, :arm), (:running, :start)],
    drifts: [Drift { from: :running, to: :idle }],
  }
}

pub fn laser_in(states: List<State>) -> Tracker<State, Command, Reply> {
  var tracker = Tracker.new(laser())
  tracker.report(:saw(states))
  tracker
}
