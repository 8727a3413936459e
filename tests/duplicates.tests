// Lists that name the same thing many times, as a driver's log of what it sent does.
import recovery { Description, Move, Report, Tracker }
import ./devices/numbered { Machine, numbers, ring }
import ./devices/sketches { Sketch, aborts }

// Following each copy from each state would take far longer than a test may.
test "a gap can list a command for each time that it was sent" {
  var tracker = ring(20_000)
  tracker.report(:saw([0]))
  tracker.report(:gap(List.filled(1_000_000, 0)))
  expect tracker.possible.size == 20_000
}

// Reading a padded list once for each state would take far longer than a test may.
const state_count = 50_000

fn padded<T: Copy + Owned>(names: [T]) -> List<T> { List.filled(1_000_000, names[0]) + names }

// Command 0 counts down and gets reply 1. Command 1 clears the count, and is forbidden at 0.
fn counter() -> Machine {
  states = numbers(state_count)
  moves = states.flat_map(from => [
    Move { from, command: 0, reply: 1, to: max(from - 1, 0) },
    Move { from, command: 1, reply: 0, to: 0 },
  ])

  Description { states, commands: [0, 1], replies: [0, 1], moves, forbidden: [(0, 1)] }
}

test "duplicates in any of a report's lists change nothing, and are only read once" {
  (plain, duplicated): (Report<Int, Int, Int>, Report<Int, Int, Int>) = each(
    (:garbled(0, [0, 1]), :garbled(0, padded([0, 1]))),
    (:gap([1, 0]), :gap(padded([1, 0]))),
    (:saw([1, 3]), :saw(padded([1, 3]))),
  )

  var tracker = Tracker.new(counter())
  tracker.report(:saw(numbers(state_count).filter(state => state % 2 == 1)))
  var expected = copy tracker
  expected.report(plain)
  tracker.report(duplicated)
  expect tracker.possible == expected.possible
}

test "duplicates in a description's names or in a goal change nothing, and cost no budget" {
  machine = counter()
  tracker = Tracker.new(Description {
    ..machine,
    states: padded(machine.states),
    commands: padded(machine.commands),
    replies: padded(machine.replies),
    forbidden: padded(machine.forbidden),
  })

  :found(plan) = tracker.find_plan(:reach(padded(numbers(state_count - 1))), 2 * state_count)
    else panic("the budget pays to try command 0, and to follow its moves")
  expect plan.max_commands() == 1 and tracker.advise(plan) == :send(0)
}

test "a search pays for each copy of a move, and finds the same plan" {
  moves = aborts(["idle", "running"])
  (device, budget): (Sketch, Size) =
    each((Sketch { moves }, 4), (Sketch { moves: moves + moves }, 6))
  tracker = device.tracker()
  expect tracker.find_plan(:reach(["idle"]), budget - 1) is :exhausted
  :found(plan) = tracker.find_plan(:reach(["idle"]), budget) else panic("there's a plan")
  expect "{plan}" == """
    0. in idle or running: send abort; ok -> 1
    1. in idle: done
    """
}
