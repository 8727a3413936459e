// A driver that treats late replies as README.md says to, on a link that may deliver one twice.
import random
import recovery { Tracker }
import ./devices/at_random { Simulated, one_of, random_machine }
import ./devices/sketches { modem }

// What the driver saw of one try of a command.
type Try = answered | timed_out

// README.md's rule, for a reply that could answer any of these tries.
fn should_hand_in(tries: [Try]) -> Bool { tries is [:timed_out] }

test "a busy that could answer either of two dials doesn't make it safe to dial again" {
  var tracker = modem().seen(["down"])
  tracker.report(:replied("dial", "busy"))
  tracker.report(:timed_out("dial"))

  // The driver drops it, so the tracker never hears of it.
  expect not should_hand_in([:answered, :timed_out])
  expect tracker.possible == Set.of<Text>(["down", "up"]) and not tracker.is_safe("dial")
}

test "a busy that's known to answer the second dial is taken" {
  var tracker = modem().seen(["down"])
  tracker.report(:replied("dial", "busy"))
  tracker.report(:timed_out("dial"))
  expect should_hand_in([:timed_out])
  tracker.report_late("dial", "busy")
  expect tracker.state() == "down"
}

// Any reply that the device ever gave may turn up again. The driver only knows its command, and
// that it's no older than some try.
test "whichever replies turn up again, a driver that keeps the rule keeps the true state" (
  seed: u32,
) {
  var rng = random.new(seed)
  machine = random_machine(edit rng)
  var tracker = Tracker.new(machine)
  var device = Simulated { machine, state: one_of(edit rng, machine.states) }
  var tries = machine.commands.map(_ => List<Try>()), given = List<Given>()
  for _ in 0..60 {
    command = one_of(edit rng, machine.commands)
    is_lost = rng.below(4) == 0
    reply: Int? = if is_lost { none } else { device.receive(edit rng, command) }
    if reply is some(own) {
      given.push(Given { command, at: tries[command].size, reply: own })
    }

    if reply is some(own) and rng.below(2) == 0 {
      tracker.report(:replied(command, own))
      tries[command].push(:answered)
    } else {
      tracker.report(:timed_out(command))
      tries[command].push(:timed_out)
    }

    stray = rng.choice(given) else continue
    oldest = max(stray.at - rng.below(3), 0)
    if should_hand_in(tries[stray.command][oldest..]) {
      tracker.report_late(stray.command, stray.reply) catch :refused {}
    }

    expect tracker.possible.has(device.state)
  }
}

// A reply, and the position of the try that it really answers among those of its command.
data Given { command: Int, at: Int, reply: Int }
