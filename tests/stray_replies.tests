// A driver that treats late replies as README.md says to, on a link that may deliver one twice.
import ./promising_devices { modem }

// What the driver saw of one try of a command.
type Try = answered | timed_out

// README.md's rule, for a reply that could answer any of these tries.
fn should_hand_in(tries: [Try]) -> Bool { tries.count(one => one is :timed_out) <= 1 }

test "a busy that could answer either of two dials doesn't make it safe to dial again" {
  var tracker = modem().seen(["down"])
  tracker.report(:replied("dial", "busy"))
  tracker.report(:timed_out("dial"))
  if should_hand_in([:answered, :timed_out]) { tracker.report_late("dial", "busy") }
  expect tracker.possible == Set.of<Text>(["down", "up"]) and not tracker.is_safe("dial")
}

test "a busy that's known to answer the second dial is taken" {
  var tracker = modem().seen(["down"])
  tracker.report(:replied("dial", "busy"))
  tracker.report(:timed_out("dial"))
  if should_hand_in([:timed_out]) { tracker.report_late("dial", "busy") }
  expect tracker.state() == "down"
}
