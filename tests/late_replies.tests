// When a late reply is taken or refused, and what it then tells the driver.
import recovery { Report }
import ./devices/sketches { Sketch, TextTracker, axis, modem, move }

type TextReport = Report<Text, Text, Text>

const positions: List<Text> = ["one", "two", "three", "four"]

// A filter wheel that was seen at one before these reports.
fn wheel_after(reports: List<TextReport>) -> TextTracker {
  var wheel = Sketch { moves: [] }
  for at, position in positions {
    wheel.moves.push(move(position, "where", position, position))
    wheel.moves.push(move(position, "next", "ok", positions[(at + 1) % positions.size]))
    wheel.moves.push(move(position, "next", "jammed", position))
  }

  var tracker = wheel.seen(["one"])
  for report in reports { tracker.report(report) }
  tracker
}

fn is_among(tracker: TextTracker, states: List<Text>) -> Bool { tracker.possible == Set.of(states) }

test "a late reply doesn't count its command twice" {
  var tracker = wheel_after([:timed_out("next")])
  expect is_among(tracker, ["one", "two"])
  (reply, state): (Text, Text) = each(("ok", "two"), ("jammed", "one"))
  tracker.report_late("next", reply)
  expect tracker.state() == state
}

test "the device may have drifted since it gave a late reply" {
  var tracker = axis().seen(["unhomed"])
  tracker.report(:timed_out("home"))
  expect is_among(tracker, ["unhomed", "homing", "ready"])
  tracker.report_late("home", "ok")
  expect is_among(tracker, ["homing", "ready"])
}

test "a plan that a timeout upset applies again after the late reply" {
  var tracker = modem().seen(["down"])
  :found(plan) = tracker.find_retry_plan(:reach(["up"])) else panic("there's a plan")
  tracker.report(:timed_out("dial"))
  expect not tracker.is_safe("dial") and tracker.advise_retry(plan) == :off_plan
  tracker.report_late("dial", "busy")
  expect tracker.advise_retry(plan) == :repeat("dial")
  tracker.report(:timed_out("dial"))
  tracker.report_late("dial", "connected")
  expect tracker.advise_retry(plan) == :done
}

test "a late reply needs a timeout, which it can only answer once" {
  var tracker = wheel_after([])
  expect tracker.report_late("next", "ok") fails :refused
  expect tracker.state() == "one"
  tracker.report(:timed_out("next"))
  tracker.report_late("next", "ok")
  expect tracker.report_late("next", "ok") fails :refused
  expect tracker.state() == "two"
}

test "a late reply to another command is refused, and leaves the timeout open" {
  var tracker = wheel_after([:timed_out("next")])

  // `where` can't answer ok, but a refusal comes before a contradiction.
  expect tracker.report_late("where", each("two", "ok")) fails :refused
  expect is_among(tracker, ["one", "two"])
  tracker.report_late("next", "ok")
  expect tracker.state() == "two"
}

test "only the most recent timeout can be answered" {
  var tracker = wheel_after([:timed_out("next"), :timed_out("where")])
  expect tracker.report_late("next", "ok") fails :refused
  tracker.report_late("where", "two")
  expect tracker.state() == "two"
  expect tracker.report_late("next", "ok") fails :refused
}

test "if a command has timed out twice, a late reply answers the second try" {
  var tracker = wheel_after([:timed_out("next"), :timed_out("next")])
  tracker.report_late("next", "ok")
  expect is_among(tracker, ["two", "three"])
  expect tracker.report_late("next", "ok") fails :refused
}

test "a late reply that couldn't have been given fails, and leaves every state possible" {
  var tracker = wheel_after([:timed_out("where")])
  expect tracker.report_late("where", "three") fails :contradiction(["one"])
  expect is_among(tracker, positions)
}

test "a late reply with a name that isn't described fails, and leaves every state possible" {
  var tracker = wheel_after(each<List<TextReport>>([], [:timed_out("where")]))
  if each(true, false) {
    expect tracker.report_late("where", "five") fails :unknown(:reply("five"))
  } else {
    expect tracker.report_late("back", "ok") fails :unknown(:command("back"))
  }

  expect is_among(tracker, positions)
}

test "a late reply is taken after reports that can't have moved the device" {
  report: TextReport = each(
    :replied("next", "jammed"),
    :garbled("where", ["one", "two"]),
    :delivered("where"),
    :gap(["where"]),
    :saw(positions),
  )

  var tracker = wheel_after([:timed_out("next")])
  for _ in 0..1_000 { tracker.report(report) }
  expect is_among(tracker, ["one", "two"])
  tracker.report_late("next", "ok")
  expect tracker.state() == "two"
}

test "a late reply doesn't bring back a state that a later report ruled out" {
  var tracker = wheel_after([:timed_out("next"), :timed_out("next"), :saw(["one", "two"])])
  tracker.report_late("next", "ok")
  expect tracker.state() == "two"
}

test "a late reply that doesn't fit a later report is a contradiction" {
  var tracker = wheel_after([:timed_out("next"), :replied("where", "two")])
  expect tracker.report_late("next", "jammed") fails :contradiction(["one"])
  expect is_among(tracker, positions)
}

// Ready is possible again, but not by way of this reply, so taking it would wrongly rule out
// homing.
test "a late reply is refused once the device may have drifted to a state that was ruled out" {
  var tracker = axis().seen(["homing"])
  tracker.report(:timed_out("status"))
  tracker.report(:saw(["homing"]))
  expect tracker.report_late("status", "ready") fails :refused
  expect is_among(tracker, ["homing", "ready"])
}

test "a late ok is refused after a poll that says homing, and taken after one that says ready" {
  var homing = axis().seen(["unhomed"])
  homing.report(:timed_out("home"))
  var ready = copy homing

  homing.report(:replied("status", "homing"))
  expect homing.report_late("home", "ok") fails :refused
  expect is_among(homing, ["homing", "ready"])

  ready.report(:replied("status", "ready"))
  ready.report_late("home", "ok")
  expect ready.state() == "ready"
}

test "a late reply to a forbidden command that has no move is taken, and rules nothing out" {
  var tracker = modem().seen(["up"])
  tracker.report(:timed_out("dial"))
  expect is_among(tracker, ["down", "up"])
  tracker.report_late("dial", "busy")
  expect is_among(tracker, ["down", "up"])
}

test "a late reply is refused once a later command may have moved the device" {
  report: TextReport = each(
    :replied("next", "ok"),
    :garbled("next", ["jammed", "ok"]),
    :delivered("next"),
    :gap(["where", "next"]),
  )

  var tracker = wheel_after([:timed_out("next"), report])
  before = tracker.possible
  expect tracker.report_late("next", "ok") fails :refused
  expect tracker.possible == before and before.has("three")
}

test "a late reply doesn't bring back what was forgotten" {
  var tracker = wheel_after([:timed_out("next")])
  match each(0..5) {
    0 => tracker.forget()
    1 => expect tracker.report(:saw(["four"])) fails :contradiction(_)
    2 => expect tracker.report(:timed_out("back")) fails :unknown(_)
    3 => expect tracker.report_late("next", "four") fails :contradiction(["one"])
    else => expect tracker.report_late("next", "five") fails :unknown(_)
  }

  expect tracker.report_late("next", "ok") fails :refused
  expect is_among(tracker, positions)
}

test "a refusal says why" {
  var tracker = wheel_after([]), message = ""
  tracker.report_late("next", "ok") catch error { message = "{error}" }
  expect message == "no timeout of that command is open to an answer"
}
