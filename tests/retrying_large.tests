// Searches that allow repeats, on devices that are too large for the model.
import random
import recovery { Description, Drift, Move, Tracker }
import ./devices/cases { random_promising_case }
import ./devices/numbered { Machine, numbers }
import ./devices/sketches { Sketch, axis, move, status }

// Three axes as one device. A state is named like "ready homing fault", and a command like "home
// 2".
fn gantry() -> Sketch {
  one = axis()
  var device = Sketch { moves: [] }
  names: List<Text> = ["unhomed", "homing", "ready", "fault"]
  for number in 0..64 {
    parts = [1, 4, 16].map(place => names[number / place % 4])
    from = parts.join(" ")
    if parts.has("homing") { device.passing.push(from) }
    for at, part in parts {
      for own in one.moves.filter(own => own.from == part) {
        device.moves.push(move(from, "{own.command} {at}", own.reply, changed(parts, at, own.to)))
      }

      for (state, command) in one.forbidden {
        if state == part { device.forbidden.push((from, "{command} {at}")) }
      }

      if part == "homing" {
        device.drifts.push(Drift { from, to: changed(parts, at, "ready") })
      }
    }
  }

  device
}

fn changed(take parts: List<Text>, at: Int, part: Str) -> Text {
  parts[at] = part
  parts.join(" ")
}

test "three axes are all brought to ready from each of their 64 states" {
  device = gantry()
  start = device.tracker()
  expect start.possible.size == 64
  :found(plan) = start.find_retry_plan(:reach(["ready ready ready"])) else panic("there's a plan")

  // The axes finish in a random order, and one does so for each `patience` commands.
  patience = each(1, 3, 10)
  var rng = random.new(1)
  for first in start.possible {
    var tracker = copy start, state = copy first, sent = 0
    while tracker.advise_retry(plan) is :send(command) | :repeat(command) {
      expect not device.forbidden.has((state, command)) and sent < 100
      made = device.moves.first_where(own => own.from == state and own.command == command)
        else panic("an allowed command has a move")
      tracker.report(:replied(command, made.reply))
      state = made.to
      sent += 1
      drifts = device.drifts.filter(drift => drift.from == state)
      if sent % patience == 0 and rng.choice(drifts) is some(drift) { state = drift.to }
    }

    expect tracker.advise_retry(plan) is :done and state == "ready ready ready"
  }
}

// Commands 0 to 3 take each of the states 0 to 99 to a random one of them. Command 4 takes any of
// them to state 100, and is then sent until it gets through to 101.
test "a plan that repeats is returned if the budget runs out while looking for one that doesn't" {
  var rng = random.new(1)
  setback = Move { from: 100, command: 4, reply: 0, to: 100 }
  var maze = Machine {
    states: numbers(102),
    commands: numbers(5),
    replies: [0, 1],
    moves: [setback, Move { ..setback, reply: 1, to: 101 }],
    forbidden: numbers(4).map(command => (100, command))
      + numbers(5).map(command => (101, command)),
  }

  for from in 0..100 {
    for command in 0..5 {
      to = if command == 4 { 100 } else { rng.below(100) }
      maze.moves.push(Move { from, command, reply: 0, to })
    }
  }

  var tracker = Tracker.with_promises(maze, setbacks: [setback])
  tracker.report(:saw(numbers(100)))
  budget = each(10_000, recovery.default_budget)
  expect tracker.find_plan(:reach([101]), budget) is :exhausted
  expect tracker.find_retry_plan(:reach([101]), budget) is :found(plan) and plan.repeats()
}

test "a plan can have thousands of repeats, one after another" {
  states = numbers(5_001)
  setbacks = states[1..].map(from => Move { from, command: from % 2, reply: 0, to: from })
  countdown = Description {
    states,
    commands: [0, 1],
    replies: [0, 1],
    moves: setbacks + setbacks.map(setback => Move { ..setback, reply: 1, to: setback.from - 1 }),
    forbidden: states.map(state => (state, 1 - state % 2)) + [(0, 0)],
  }

  var tracker = Tracker.with_promises(countdown, setbacks: setbacks)
  tracker.report(:saw([5_000]))
  :found(plan) = tracker.find_retry_plan(:reach([0])) else panic("there's a plan")
  expect plan.steps.count(step => step.is_repeat) == 5_000
}

// Each of a repeat's 2,000 states is a way out of it, and a search mustn't start afresh from each.
test "a repeat can go round thousands of steps, and only ends if one of its moves is a setback" {
  ring = numbers(2_000)
  turns = ring.map(from => Move { from, command: 0, reply: 0, to: (from + 1) % 2_000 })
  wheel = Description {
    states: ring + [-1],
    commands: [0],
    replies: [0, 1],
    moves: turns + turns.map(turn => Move { ..turn, reply: 1, to: -1 }),
    forbidden: [(-1, 0)],
  }

  count = each(0, 1)
  var tracker = Tracker.with_promises(wheel, setbacks: turns[..count])
  tracker.report(:saw([0]))
  search = tracker.find_retry_plan(:reach([-1]), 100_000)
  expect if count == 1 { search is :found(_) } else { search is :impossible }
}

// Following each drift after each of those moves would take far longer than a test may.
test "copies of a wait and of its drift are paid for before they're followed" {
  var device = axis()
  device.moves += List.filled(100_000, status(["homing"])[0])
  device.drifts += List.filled(100_000, device.drifts[0])
  expect device.seen(["homing"]).find_retry_plan(:reach(["ready"])) is :exhausted
}

// A search panics unless its verdict passes a proved check, so this needs no model.
test "random devices with cycles of many states get a verdict" (seed: u32) {
  var rng = random.new(seed)
  size = 7 + rng.below(30)
  var case = random_promising_case(edit rng, size)

  // Replies that name the new state keep the sets few.
  case.machine.replies = numbers(size)
  for edit made in case.machine.moves { made.reply = made.to }
  case.setbacks = case.machine.moves.filter(made => {
    case.machine.moves.any(
      other => (other.from, other.command) == (made.from, made.command) and other.to < made.to
    )
  })

  expect case.tracker().find_retry_plan(case.goal) is not :exhausted
}
