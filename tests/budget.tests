// Searches through a great many sets of states, on devices whose answers and costs are known.
import recovery { Description, Drift, Goal, Move, Search, Tracker }
import ./devices/numbered { Machine, countdown, numbers }

type Verdict = found | impossible | exhausted

fn verdict_of<T>(search: Search<T>) -> Verdict {
  match search {
    :found(_) => :found
    :impossible => :impossible
    :exhausted => :exhausted
  }
}

// These devices have just one reply, so a plan and a sequence get the same verdict.
fn verdict(machine: Machine, start: List<Int>, goal: Goal<Int>, budget: Size) -> Verdict {
  var tracker = Tracker.new(machine)
  tracker.report(:saw(start))
  of_plan = verdict_of(tracker.find_plan(goal, budget))
  expect verdict_of(tracker.find_sequence(goal, budget)) == of_plan
  of_plan
}

// Command 0 turns a ring of states, and command 1 swaps the first two. Together they can take a set
// of states to any other of its size, and never to a smaller one.
fn shuffler(size: Int) -> Machine {
  moves = numbers(size).flat_map(from => [
    Move { from, command: 0, reply: 0, to: (from + 1) % size },
    Move { from, command: 1, reply: 0, to: if from < 2 { 1 - from } else { from } },
  ])

  Description { states: numbers(size), commands: [0, 1], replies: [0], moves }
}

test "impossible is only said once the budget has paid for the very last set" {
  set_time_limit(120s)
  (size, halves) = each((4, 6), (10, 252), (16, 12_870), (20, 184_756))

  // Each half of the states tries 2 commands in each of them, and follows a move for each.
  work = halves * (size / 2) * 4
  expect verdict(shuffler(size), numbers(size / 2), :identify, work) == :impossible
  expect verdict(shuffler(size), numbers(size / 2), :identify, work - 1) == :exhausted
}

test "a goal that's one of thousands of sets is never called impossible" {
  goal: Goal<Int> = :reach(numbers(8).map(half => 2 * half))
  work = 12_870 * 8 * 4

  // How soon it's found isn't promised, only that it is once every set can be paid for.
  var verdicts = numbers(9).map(part => verdict(shuffler(16), numbers(8), goal, work * part / 8))
  verdicts.dedup()
  expect verdicts == [:exhausted, :found]
}

test "each drift that's followed costs a unit" {
  // A drift that goes nowhere leaves the sets as they were, and adds a unit after each move.
  machine = Description {
    ..shuffler(10),
    drifts: numbers(10).map(from => Drift { from, to: from }),
  }

  work = 252 * 5 * 6
  expect verdict(machine, numbers(5), :identify, work) == :impossible
  expect verdict(machine, numbers(5), :identify, work - 1) == :exhausted
}

test "a way is found as soon as the budget pays for each of its commands" {
  length = each(1, 20, 3_000)
  expect verdict(countdown(length), [length], :reach([0]), 2 * length) == :found
  expect verdict(countdown(length), [length], :reach([0]), 2 * length - 1) == :exhausted
}

test "the largest budget works" {
  expect verdict(shuffler(4), [0, 1], :identify, 1 << 56) == :impossible
}
