// Devices that make promises, which several test files use.
import recovery { Description, Drift, Move, Tracker }

pub type TextMove = Move<Text, Text, Text>
pub type TextTracker = Tracker<Text, Text, Text>

pub data Device {
  moves: List<TextMove>,
  forbidden: List<(Text, Text)> = [],
  drifts: List<Drift<Text>> = [],
  passing: List<Text> = [],
  setbacks: List<TextMove> = [],
}

// Its names are those that its moves use.
pub fn Device.tracker(self) -> TextTracker {
  description = Description {
    states: @moves.flat_map(move => [move.from, move.to]),
    commands: @moves.map(move => move.command),
    replies: @moves.map(move => move.reply),
    moves: @moves,
    forbidden: @forbidden,
    drifts: @drifts,
  }

  Tracker.with_promises(description, @passing, @setbacks)
}

pub fn Device.seen(self, states: List<Text>) -> TextTracker {
  var tracker = @tracker()
  tracker.report(:saw(states))
  tracker
}

pub fn move(from: Str, command: Str, reply: Str, to: Str) -> TextMove {
  Move { from, command, reply, to }
}

// A command that answers with the state's name, and changes nothing.
pub fn status(states: List<Text>) -> List<TextMove> {
  states.map(state => move(state, "status", state, state))
}

// A command that answers ok and goes to idle.
pub fn aborts(states: List<Text>) -> List<TextMove> {
  states.map(state => move(state, "abort", "ok", "idle"))
}

pub fn job() -> Device {
  Device { moves: aborts(["idle", "running"]) + status(["idle", "running"]) }
}

pub fn axis() -> Device {
  Device {
    moves: status(["unhomed", "homing", "ready", "fault"]) + [
      move("unhomed", "home", "ok", "homing"),
      move("ready", "home", "ok", "homing"),
      move("unhomed", "clear", "ok", "unhomed"),
      move("homing", "clear", "ok", "homing"),
      move("ready", "clear", "ok", "ready"),
      move("fault", "clear", "ok", "unhomed"),
    ],
    forbidden: [("homing", "home"), ("fault", "home")],
    drifts: [Drift { from: "homing", to: "ready" }],
    passing: ["homing"],
  }
}

pub fn modem() -> Device {
  setbacks: List<TextMove> = [
    move("down", "dial", "busy", "down"),
    move("down", "dial", "no_carrier", "down"),
  ]
  Device {
    moves: status(["down", "up"]) + [move("down", "dial", "connected", "up")] + setbacks,
    forbidden: [("up", "dial")],
    setbacks,
  }
}
