// Tracking on random devices, compared with a model and with the true state.
import random { Rng }
import recovery { Report, Tracker }
import ./devices/at_random { Simulated, one_of, random_machine, some_of }
import ./devices/numbered { Machine }
import ./models/tracking

// Any report at all, whether or not it could be true.
fn any_report(edit rng: Rng, machine: Machine) -> Report<Int, Int, Int> {
  command = one_of(edit rng, machine.commands)
  match rng.below(6) {
    0 => :replied(command, one_of(edit rng, machine.replies))
    1 => :garbled(command, some_of(edit rng, machine.replies))
    2 => :delivered(command)
    3 => :timed_out(command)
    4 => :gap(some_of(edit rng, machine.commands))
    else => :saw(some_of(edit rng, machine.states))
  }
}

// Does something to the device, and returns a true but perhaps vague report of that.
fn true_report(edit rng: Rng, edit device: Simulated) -> Report<Int, Int, Int> {
  command = one_of(edit rng, device.machine.commands)
  match rng.below(6) {
    0 => :replied(command, device.receive(edit rng, command))
    1 => {
      reply = device.receive(edit rng, command)
      :garbled(command, some_of(edit rng, device.machine.replies) + [reply])
    }
    2 => {
      _ = device.receive(edit rng, command)
      :delivered(command)
    }
    3 => {
      if rng.below(2) == 0 { _ = device.receive(edit rng, command) }
      :timed_out(command)
    }
    4 => {
      commands = some_of(edit rng, device.machine.commands) + [command]
      for _ in 0..rng.below(5) {
        sent = one_of(edit rng, commands)
        _ = device.receive(edit rng, sent)
      }

      :gap(commands)
    }
    else => :saw(some_of(edit rng, device.machine.states) + [device.state])
  }
}

test "the possible states and safe commands are exactly the model's" (seed: u32) {
  var rng = random.new(seed)
  machine = random_machine(edit rng)
  var tracker = Tracker.new(machine), possible = copy machine.states
  for _ in 0..30 {
    report = any_report(edit rng, machine)
    after = tracking.after(machine, possible, report)
    if after.is_empty() {
      expect tracker.report(report) fails :contradiction(before) and before.sorted() == possible
      possible = machine.states
    } else {
      tracker.report(report)
      possible = after
    }

    expect tracker.possible.keys().sorted() == possible
    for command in machine.commands {
      expect tracker.is_safe(command) == tracking.is_allowed(machine, possible, command)
    }
  }
}

test "true reports never fail, and never rule out the true state" (seed: u32) {
  var rng = random.new(seed)
  machine = random_machine(edit rng)
  var tracker = Tracker.new(machine)
  var device = Simulated { machine, state: one_of(edit rng, machine.states) }
  for _ in 0..30 {
    tracker.report(true_report(edit rng, edit device))
    device.drift(edit rng)
    expect tracker.possible.has(device.state)
  }
}

test "a command that may arrive late is covered by a gap after each report" (seed: u32) {
  var rng = random.new(seed)
  machine = random_machine(edit rng)
  var tracker = Tracker.new(machine)
  var device = Simulated { machine, state: one_of(edit rng, machine.states) }
  late = one_of(edit rng, machine.commands)
  for _ in 0..30 {
    tracker.report(true_report(edit rng, edit device))
    tracker.report(:gap([late]))
    if rng.below(3) == 0 { _ = device.receive(edit rng, late) }
    expect tracker.possible.has(device.state)
  }
}

// The model keeps every report since the last failure, and runs them all again.
fn replayed(machine: Machine, history: [Report<Int, Int, Int>]) -> List<Int> {
  var states = copy machine.states
  for report in history { states = tracking.after(machine, states, report) }
  states
}

// Whether each report after this place in the history left each state as it was, or ruled it out.
fn is_still_since(machine: Machine, history: [Report<Int, Int, Int>], at: Int) -> Bool {
  driftless = Machine { ..machine, drifts: [] }
  var before = replayed(machine, history[..at + 1])
  for report in history[at + 1..] {
    after = tracking.after(machine, before, report)
    for state in before {
      if tracking.after(driftless, [state], report) != after.filter(to => to == state) {
        return false
      }
    }

    before = after
  }

  true
}

test "a late reply gives what the model does with that reply in place of the timeout" (seed: u32) {
  var rng = random.new(seed)
  machine = random_machine(edit rng)
  var tracker = Tracker.new(machine), history = List<Report<Int, Int, Int>>()
  var unanswered: Int? = none
  for _ in 0..60 {
    command = one_of(edit rng, machine.commands)
    reply = one_of(edit rng, machine.replies)
    var has_failed = false
    if rng.below(3) > 0 {
      report = if rng.below(3) > 0 { any_report(edit rng, machine) } else { :timed_out(command) }
      tracker.report(report) catch :contradiction(_) { has_failed = true }
      if report is :timed_out(_) { unanswered = history.size }
      history.push(report)
    } else if unanswered is some(at)
        and history[at] == :timed_out(command)
        and is_still_since(machine, history, at) {
      tracker.report_late(command, reply) catch :contradiction(states) {
        expect states.sorted() == replayed(machine, history[..at])
        has_failed = true
      }

      history[at] = :replied(command, reply)
      unanswered = none
    } else {
      expect tracker.report_late(command, reply) fails :refused
    }

    expect has_failed == replayed(machine, history).is_empty()
    if has_failed { (history, unanswered) = ([], none) }
    expect tracker.possible.keys().sorted() == replayed(machine, history)
  }
}

test "a true late reply never rules out the true state, whatever came before it" (seed: u32) {
  var rng = random.new(seed)
  machine = random_machine(edit rng)
  var tracker = Tracker.new(machine)
  var device = Simulated { machine, state: one_of(edit rng, machine.states) }
  for _ in 0..30 {
    command = one_of(edit rng, machine.commands)
    reply = device.receive(edit rng, command)
    tracker.report(:timed_out(command))
    overtaking = rng.below(3)
    for _ in 0..overtaking {
      // After a second timeout of the command, the reply would be to the wrong try.
      report = true_report(edit rng, edit device)
      tracker.report(if report == :timed_out(command) { :gap([command]) } else { report })
      device.drift(edit rng)
    }

    tracker.report_late(command, reply) catch :refused { expect overtaking > 0 }
    expect tracker.possible.has(device.state)
  }
}
