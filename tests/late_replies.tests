// When a late reply is taken or refused, and what it then tells the driver.
import recovery { Report, Tracker }
import ./devices/sketches { axis, modem }
import ./devices/wheel { ask, jammed, next, ok, wheel }

type WheelReport = Report<Int, Int, Int>

const positions: List<Int> = [0, 1, 2, 3]

// The wheel has no such command or reply.
const undescribed = 99

// A wheel that was seen at 0 before these reports.
fn wheel_after(reports: List<WheelReport>) -> Tracker<Int, Int, Int> {
  var tracker = Tracker.new(wheel(positions.size))
  tracker.report(:saw([0]))
  for report in reports { tracker.report(report) }
  tracker
}

fn is_among<T: Key + Copy + Owned>(tracker: Tracker<T, T, T>, states: List<T>) -> Bool {
  tracker.possible == Set.of(states)
}

test "a late reply doesn't count its command twice" {
  var tracker = wheel_after([:timed_out(next)])
  expect is_among(tracker, [0, 1])
  (reply, state): (Int, Int) = each((ok, 1), (jammed, 0))
  tracker.report_late(next, reply)
  expect tracker.state() == state
}

test "the device may have drifted since it gave a late reply" {
  var tracker = axis().seen(["unhomed"])
  tracker.report(:timed_out("home"))
  expect is_among(tracker, ["unhomed", "homing", "ready"])
  tracker.report_late("home", "ok")
  expect is_among(tracker, ["homing", "ready"])
}

test "a plan that a timeout upset applies again after the late reply" {
  var tracker = modem().seen(["down"])
  :found(plan) = tracker.find_retry_plan(:reach(["up"])) else panic("there's a plan")
  tracker.report(:timed_out("dial"))
  expect not tracker.is_safe("dial") and tracker.advise_retry(plan) == :off_plan
  tracker.report_late("dial", "busy")
  expect tracker.advise_retry(plan) == :repeat("dial")
  tracker.report(:timed_out("dial"))
  tracker.report_late("dial", "connected")
  expect tracker.advise_retry(plan) == :done
}

test "a late reply needs a timeout, which it can only answer once" {
  var tracker = wheel_after([])
  expect tracker.report_late(next, ok) fails :refused
  expect tracker.state() == 0
  tracker.report(:timed_out(next))
  tracker.report_late(next, ok)
  expect tracker.report_late(next, ok) fails :refused
  expect tracker.state() == 1
}

test "a late reply to another command is refused, and leaves the timeout open" {
  var tracker = wheel_after([:timed_out(next)])

  // `ask` can't answer ok, but a refusal comes before a contradiction.
  expect tracker.report_late(ask, each(1, ok)) fails :refused
  expect is_among(tracker, [0, 1])
  tracker.report_late(next, ok)
  expect tracker.state() == 1
}

test "only the most recent timeout can be answered" {
  var tracker = wheel_after([:timed_out(next), :timed_out(ask)])
  expect tracker.report_late(next, ok) fails :refused
  tracker.report_late(ask, 1)
  expect tracker.state() == 1
  expect tracker.report_late(next, ok) fails :refused
}

test "if a command has timed out twice, a late reply answers the second try" {
  var tracker = wheel_after([:timed_out(next), :timed_out(next)])
  tracker.report_late(next, ok)
  expect is_among(tracker, [1, 2])
  expect tracker.report_late(next, ok) fails :refused
}

test "a late reply that couldn't have been given fails, and leaves every state possible" {
  var tracker = wheel_after([:timed_out(ask)])
  expect tracker.report_late(ask, 2) fails :contradiction([0])
  expect is_among(tracker, positions)
}

test "a late reply with a name that isn't described fails, and leaves every state possible" {
  var tracker = wheel_after(each<List<WheelReport>>([], [:timed_out(ask)]))
  if each(true, false) {
    expect tracker.report_late(ask, undescribed) fails :unknown(:reply(undescribed))
  } else {
    expect tracker.report_late(undescribed, ok) fails :unknown(:command(undescribed))
  }

  expect is_among(tracker, positions)
}

test "a late reply is taken after reports that can't have moved the device" {
  report: WheelReport = each(
    :replied(next, jammed),
    :garbled(ask, [0, 1]),
    :delivered(ask),
    :gap([ask]),
    :saw(positions),
  )

  var tracker = wheel_after([:timed_out(next)])
  for _ in 0..1_000 { tracker.report(report) }
  expect is_among(tracker, [0, 1])
  tracker.report_late(next, ok)
  expect tracker.state() == 1
}

test "a late reply doesn't bring back a state that a later report ruled out" {
  var tracker = wheel_after([:timed_out(next), :timed_out(next), :saw([0, 1])])
  tracker.report_late(next, ok)
  expect tracker.state() == 1
}

test "a late reply that doesn't fit a later report is a contradiction" {
  var tracker = wheel_after([:timed_out(next), :replied(ask, 1)])
  expect tracker.report_late(next, jammed) fails :contradiction([0])
  expect is_among(tracker, positions)
}

// Ready is possible again, but not by way of this reply, so taking it would wrongly rule out
// homing.
test "a late reply is refused once the device may have drifted to a state that was ruled out" {
  var tracker = axis().seen(["homing"])
  tracker.report(:timed_out("status"))
  tracker.report(:saw(["homing"]))
  expect tracker.report_late("status", "ready") fails :refused
  expect is_among(tracker, ["homing", "ready"])
}

test "a late ok is refused after a poll that says homing, and taken after one that says ready" {
  var homing = axis().seen(["unhomed"])
  homing.report(:timed_out("home"))
  var ready = copy homing

  homing.report(:replied("status", "homing"))
  expect homing.report_late("home", "ok") fails :refused
  expect is_among(homing, ["homing", "ready"])

  ready.report(:replied("status", "ready"))
  ready.report_late("home", "ok")
  expect ready.state() == "ready"
}

test "a late reply to a forbidden command that has no move is taken, and rules nothing out" {
  var tracker = modem().seen(["up"])
  tracker.report(:timed_out("dial"))
  expect is_among(tracker, ["down", "up"])
  tracker.report_late("dial", "busy")
  expect is_among(tracker, ["down", "up"])
}

test "a late reply is refused once a later command may have moved the device" {
  report: WheelReport =
    each(:replied(next, ok), :garbled(next, [jammed, ok]), :delivered(next), :gap([ask, next]))

  var tracker = wheel_after([:timed_out(next), report])
  before = tracker.possible
  expect tracker.report_late(next, ok) fails :refused
  expect tracker.possible == before and before.has(2)
}

test "a late reply doesn't bring back what was forgotten" {
  var tracker = wheel_after([:timed_out(next)])
  match each(0..5) {
    0 => tracker.forget()
    1 => expect tracker.report(:saw([3])) fails :contradiction(_)
    2 => expect tracker.report(:timed_out(undescribed)) fails :unknown(_)
    3 => expect tracker.report_late(next, 3) fails :contradiction([0])
    else => expect tracker.report_late(next, undescribed) fails :unknown(_)
  }

  expect tracker.report_late(next, ok) fails :refused
  expect is_among(tracker, positions)
}

test "a refusal says why" {
  var tracker = wheel_after([]), message = ""
  tracker.report_late(next, ok) catch error { message = "{error}" }
  expect message == "no timeout of that command is open to an answer"
}
