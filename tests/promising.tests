// Which promises a tracker accepts, and what they don't change.
import recovery { Description, Drift, Tracker }
import ./devices/sketches { Sketch, axis, modem, move }

fn mistake_in(device: Sketch) -> Text {
  _ = device.tracker() catch mistake { return "{mistake}" }
  "none"
}

test "promises that the device could keep are accepted, however often they're listed" {
  expect mistake_in(Sketch { ..axis(), passing: ["homing", "homing"] }) == "none"
  expect mistake_in(Sketch { ..modem(), setbacks: modem().setbacks + modem().setbacks }) == "none"
}

test "a passing state has to be described, and have a drift to another" {
  expect mistake_in(Sketch { ..axis(), passing: ["homing", "hming"] })
    == "the passing state hming isn't described"

  var device = Sketch { ..axis(), passing: ["homing", "ready"] }
  if each(false, true) { device.drifts.push(Drift { from: "ready", to: "ready" }) }
  expect mistake_in(device) == "the passing state ready has no drift to another state"
}

test "a setback has to be one of the moves" {
  var device = modem()
  device.setbacks.push(move("down", "dial", "busy", "up"))
  expect mistake_in(device)
    == "the setback where dial in down answers busy and goes to up isn't described"
}

test "a command needs a move that isn't a setback, and a second copy of a setback won't do" {
  var device = modem()
  device.setbacks.push(move("down", "dial", "connected", "up"))
  if each(false, true) { device.moves += modem().moves }
  if each(false, true) { device.forbidden.push(("down", "dial")) }
  expect mistake_in(device) == "every move of dial in down is a setback"
}

test "a description with promises is refused for the same mistakes as one without" {
  empty = Description<Int, Int, Int> { states: [], commands: [], replies: [0], moves: [] }
  expect Tracker.with_promises(empty, passing: [0]) fails :no_states
}

test "promises never change which states are possible" {
  var tracker = axis().seen(["homing"])
  for _ in 0..1_000 { tracker.report(:replied("status", "homing")) }
  expect tracker.possible == Set.of<Text>(["homing", "ready"])
}

test "a search that doesn't allow repeats ignores promises" {
  (tracker, target) = each((axis().tracker(), "ready"), (modem().seen(["down"]), "up"))
  expect tracker.find_plan(:reach([target])) is :impossible
  expect tracker.find_sequence(:reach([target])) is :impossible
}
