// Small devices whose names are Texts, and a short way to write them down.
import recovery { Description, Drift, Move, Tracker }

pub type TextMove = Move<Text, Text, Text>
pub type TextTracker = Tracker<Text, Text, Text>

// A description and its promises, without the lists of names.
pub data Sketch {
  moves: List<TextMove>,
  forbidden: List<(Text, Text)> = [],
  drifts: List<Drift<Text>> = [],
  passing: List<Text> = [],
  setbacks: List<TextMove> = [],
}

// Its names are those that its moves use.
pub fn Sketch.tracker(self) -> TextTracker {
  description = Description {
    states: @moves.flat_map(move => [move.from, move.to]),
    commands: @moves.map(move => move.command),
    replies: @moves.map(move => move.reply),
    moves: @moves,
    forbidden: @forbidden,
    drifts: @drifts,
  }

  Tracker.with_promises(description, @passing, @setbacks)
}

pub fn Sketch.seen(self, states: List<Text>) -> TextTracker {
  var tracker = @tracker()
  tracker.report(:saw(states))
  tracker
}

pub fn move(from: Str, command: Str, reply: Str, to: Str) -> TextMove {
  Move { from, command, reply, to }
}

// A command that answers with the state's name, and changes nothing.
pub fn status(states: List<Text>) -> List<TextMove> {
  states.map(state => move(state, "status", state, state))
}

// A command that answers ok and goes to idle.
pub fn aborts(states: List<Text>) -> List<TextMove> {
  states.map(state => move(state, "abort", "ok", "idle"))
}

pub fn job() -> Sketch {
  Sketch { moves: aborts(["idle", "running"]) + status(["idle", "running"]) }
}

pub fn axis() -> Sketch {
  Sketch {
    moves: status(["unhomed", "homing", "ready", "fault"]) + [
      move("unhomed", "home", "ok", "homing"),
      move("ready", "home", "ok", "homing"),
      move("unhomed", "clear", "ok", "unhomed"),
      move("homing", "clear", "ok", "homing"),
      move("ready", "clear", "ok", "ready"),
      move("fault", "clear", "ok", "unhomed"),
    ],
    forbidden: [("homing", "home"), ("fault", "home")],
    drifts: [Drift { from: "homing", to: "ready" }],
    passing: ["homing"],
  }
}

pub fn modem() -> Sketch {
  setbacks: List<TextMove> = [
    move("down", "dial", "busy", "down"),
    move("down", "dial", "no_carrier", "down"),
  ]
  Sketch {
    moves: status(["down", "up"]) + [move("down", "dial", "connected", "up")] + setbacks,
    forbidden: [("up", "dial")],
    setbacks,
  }
}

// Only `probe` tells its two states apart.
pub fn fuse(forbidden: List<(Text, Text)>) -> Tracker<Text, Text, Text> {
  Tracker.new(Description {
    states: ["live", "dead"],
    commands: ["probe"],
    replies: ["spark", "nothing"],
    moves: [
      Move { from: "live", command: "probe", reply: "spark", to: "live" },
      Move { from: "dead", command: "probe", reply: "nothing", to: "dead" },
    ],
    forbidden,
  })
}
