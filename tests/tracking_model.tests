import random { Rng }
import recovery { Report, Tracker }
import ./model { Machine, Simulated, one_of, some_of }

// Any report at all, whether or not it could be true.
fn any_report(edit rng: Rng, machine: Machine) -> Report<Int, Int, Int> {
  command = one_of(edit rng, machine.commands)
  match rng.below(6) {
    0 => :replied(command, one_of(edit rng, machine.replies))
    1 => :garbled(command, some_of(edit rng, machine.replies))
    2 => :delivered(command)
    3 => :timed_out(command)
    4 => :gap(some_of(edit rng, machine.commands))
    else => :saw(some_of(edit rng, machine.states))
  }
}

// Does something to the device, and returns a true but perhaps vague report of that.
fn true_report(edit rng: Rng, edit device: Simulated) -> Report<Int, Int, Int> {
  command = one_of(edit rng, device.machine.commands)
  match rng.below(6) {
    0 => :replied(command, device.receive(edit rng, command))
    1 => {
      reply = device.receive(edit rng, command)
      :garbled(command, some_of(edit rng, device.machine.replies) + [reply])
    }
    2 => {
      _ = device.receive(edit rng, command)
      :delivered(command)
    }
    3 => {
      if rng.below(2) == 0 { _ = device.receive(edit rng, command) }
      :timed_out(command)
    }
    4 => {
      commands = some_of(edit rng, device.machine.commands) + [command]
      for _ in 0..rng.below(5) {
        sent = one_of(edit rng, commands)
        _ = device.receive(edit rng, sent)
      }

      :gap(commands)
    }
    else => :saw(some_of(edit rng, device.machine.states) + [device.state])
  }
}

test "the possible states and safe commands are exactly the model's" (seed: u32) {
  var rng = random.new(seed)
  machine = model.random_machine(edit rng)
  var tracker = Tracker.new(machine), possible = copy machine.states
  for _ in 0..30 {
    report = any_report(edit rng, machine)
    after = model.after(machine, possible, report)
    if after.is_empty() {
      expect tracker.report(report) fails :contradiction(before) and before.sorted() == possible
      possible = machine.states
    } else {
      tracker.report(report)
      possible = after
    }

    expect tracker.possible.keys().sorted() == possible
    for command in machine.commands {
      expect tracker.is_safe(command) == model.is_allowed(machine, possible, command)
    }
  }
}

test "true reports never fail, and never rule out the true state" (seed: u32) {
  var rng = random.new(seed)
  machine = model.random_machine(edit rng)
  var tracker = Tracker.new(machine)
  var device = Simulated { machine, state: one_of(edit rng, machine.states) }
  for _ in 0..30 {
    tracker.report(true_report(edit rng, edit device))
    device.drift(edit rng)
    expect tracker.possible.has(device.state)
  }
}

test "a command that may arrive late is covered by a gap after each report" (seed: u32) {
  var rng = random.new(seed)
  machine = model.random_machine(edit rng)
  var tracker = Tracker.new(machine)
  var device = Simulated { machine, state: one_of(edit rng, machine.states) }
  late = one_of(edit rng, machine.commands)
  for _ in 0..30 {
    tracker.report(true_report(edit rng, edit device))
    tracker.report(:gap([late]))
    if rng.below(3) == 0 { _ = device.receive(edit rng, late) }
    expect tracker.possible.has(device.state)
  }
}
