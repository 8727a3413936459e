// A bank of relays is set with no needless command.
import random
import recovery { Description, Move, Tracker }
import ./devices/numbered { numbers }

// A state is a pattern, with a bit for each relay.
data Switch { relay: Int, is_on: Bool }
type Bank = Tracker<Int, Switch, Int>

fn is_on(pattern: Int, relay: Int) -> Bool { (pattern >> relay) % 2 == 1 }

// Relay by relay, with each `on` first.
fn switches(count: Int) -> List<Switch> {
  numbers(count).flat_map(relay => [Switch { relay, is_on: true }, Switch { relay, is_on: false }])
}

fn bank(commands: List<Switch>) -> Bank {
  states = numbers(1 << (commands.size / 2))
  moves = states.flat_map(from => commands.map(command => {
    bit = 1 << command.relay
    Move { from, command, reply: 0, to: if command.is_on { from | bit } else { from & ~bit } }
  }))

  Tracker.new(Description { states, commands, replies: [0], moves })
}

// All three searches send just one command for each relay that may be wrong.
fn check_setting(tracker: Bank, count: Int, pattern: Int) {
  needed = numbers(count)
    .filter(relay => tracker.possible.any(state => is_on(state, relay) != is_on(pattern, relay)))
    .map(relay => Switch { relay, is_on: is_on(pattern, relay) })
  :found(sequence) = tracker.find_sequence(:reach([pattern])) else panic("there is one")
  expect sequence.commands.sorted_by(command => command.relay) == needed
  :found(plan) = tracker.find_plan(:reach([pattern])) else panic("there's a plan")
  planned = plan.steps.filter_map(step => step.action.command())
  expect planned.sorted_by(command => command.relay) == needed
  :found(retrying) = tracker.find_retry_plan(:reach([pattern])) else panic("there's a plan")
  retried = retrying.steps.filter_map(step => step.action.command())
  expect retried.sorted_by(command => command.relay) == needed
}

test "eight relays are switched off, and ten set by turns, however the commands are listed" {
  set_time_limit(120s)
  (count, pattern) = each((8, 0), (10, 0b01_0101_0101))
  var commands = switches(count), rng = random.new(1)
  match each(0..3) {
    0 => {}
    1 => commands = commands.map(command => Switch { ..command, is_on: not command.is_on })
    else => rng.shuffle(edit commands)
  }

  check_setting(bank(commands), count, pattern)
}

test "up to ten relays are set to any pattern, whatever is known of them" (seed: u32) {
  set_time_limit(120s)
  var rng = random.new(seed)
  count = 1 + rng.below(10)
  var commands = switches(count)
  rng.shuffle(edit commands)
  var tracker = bank(commands)
  match rng.below(3) {
    0 => {}
    1 => for command in commands.first_items(1 + rng.below(4)) {
      tracker.report(:delivered(command))
    }
    else => {
      patterns = 1 + rng.below(30)
      tracker.report(:saw(List.filled_by(patterns, _ => rng.below(1 << count))))
    }
  }

  check_setting(tracker, count, rng.below(1 << count))
}

// No command makes this set smaller until the very last.
test "ten relays that are either all on or all off are set by turns" {
  var tracker = bank(switches(10))
  tracker.report(:saw([0, 0b11_1111_1111]))
  check_setting(tracker, 10, 0b01_0101_0101)
}
