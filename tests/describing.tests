// Which descriptions a tracker accepts.
import recovery { Description, Drift, Move, Tracker }
import ./devices/laser { laser }

fn lamp() -> Description<Text, Text, Text> {
  Description {
    states: ["off", "on"],
    commands: ["press"],
    replies: ["click"],
    moves: [Move { from: "off", command: "press", reply: "click", to: "on" }],
    forbidden: [("on", "press")],
  }
}

fn mistake_in(description: Description<Text, Text, Text>) -> Text {
  _ = Tracker.new(description) catch mistake { return "{mistake}" }
  "none"
}

test "every state is possible at first, so only a command that's never forbidden is safe" {
  tracker = Tracker.new(laser())
  expect tracker.possible == Set.of([:idle, :armed, :running])
  expect tracker.is_safe(:stop) and tracker.is_safe(:status)
  expect not tracker.is_safe(:arm) and not tracker.is_safe(:start)
}

test "a command that isn't described isn't safe" { expect not Tracker.new(lamp()).is_safe("kick") }

test "a description needs a state and a reply" {
  expect mistake_in(lamp()) == "none"
  expect mistake_in(Description { ..lamp(), states: [] }) == "the description has no states"
  expect Tracker.new(Description { ..lamp(), replies: [] }) fails :no_replies
}

test "a command needs a move wherever it isn't forbidden" {
  forgetful = Description { ..lamp(), forbidden: [] }
  expect mistake_in(forgetful) == "press has no move in on, and isn't forbidden there"
}

test "a misspelled name is refused wherever it is" {
  move = lamp().moves[0]
  (description, name) = each(
    (Description { ..lamp(), moves: [Move { ..move, from: "of" }] }, "state of"),
    (Description { ..lamp(), moves: [Move { ..move, to: "no" }] }, "state no"),
    (Description { ..lamp(), moves: [Move { ..move, command: "pres" }] }, "command pres"),
    (Description { ..lamp(), moves: [Move { ..move, reply: "clack" }] }, "reply clack"),
    (Description { ..lamp(), forbidden: [("no", "press")] }, "state no"),
    (Description { ..lamp(), forbidden: [("on", "pres")] }, "command pres"),
    (Description { ..lamp(), drifts: [Drift { from: "no", to: "off" }] }, "state no"),
    (Description { ..lamp(), drifts: [Drift { from: "on", to: "of" }] }, "state of"),
  )

  expect mistake_in(description) == "the description doesn't list the {name}"
}
