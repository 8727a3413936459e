// Plans and sequences for random devices, compared with two models.
import random
import recovery { Plan, Search, Sequence, Tracker }
import ./devices/at_random { Simulated, one_of, random_machine_of_size }
import ./devices/cases { Case, Way, random_case, random_case_on }
import ./models/survey { Survey }
import ./models/tracking

// What the tests compare of a way that's found.
data Found { length: Int, is_shortest: Bool }

fn Case.survey(self, way: Way) -> Survey { survey.of(@machine, @start, @goal, @groups(way)) }

// Plays out every branch from a step on the model, and returns how long the longest is.
fn Case.longest_branch(self, plan: Plan<Int, Int, Int>, position: Int, states: [Int]) -> Int {
  step = plan.steps[position]
  expect step.possible.keys().sorted() == states
  command = step.action.command() else {
    expect tracking.is_met(@goal, states)
    return 0
  }

  expect tracking.is_allowed(@machine, states, command)
  var longest = 0
  for reply in @machine.replies {
    after = tracking.moved(@machine, states, command, [reply])
    expect after.is_empty() == (step.action.next(reply) is none)
    if step.action.next(reply) is some(next) {
      longest = max(longest, 1 + @longest_branch(plan, next, after))
    }
  }

  expect longest == step.commands_left
  longest
}

// Plays out a sequence on the model, and returns how long it is.
fn Case.length_of(self, sequence: Sequence<Int, Int, Int>) -> Int {
  var states = copy @start
  for command in sequence.commands {
    expect tracking.is_allowed(@machine, states, command)
    states = tracking.after(@machine, states, :delivered(command))
  }

  expect tracking.is_met(@goal, states) and sequence.final_states() == Set.of(states)
  sequence.commands.size
}

// Searches, and plays out whatever is found.
fn Case.search(self, way: Way, budget: Size) -> Search<Found> {
  match way {
    :plan => match @tracker().find_plan(@goal, budget) {
      :found(plan) =>
        :found(Found { length: @longest_branch(plan, 0, @start), is_shortest: plan.is_shortest })
      :impossible => :impossible
      :exhausted => :exhausted
    }
    :sequence => match @tracker().find_sequence(@goal, budget) {
      :found(sequence) =>
        :found(Found { length: @length_of(sequence), is_shortest: sequence.plan.is_shortest })
      :impossible => :impossible
      :exhausted => :exhausted
    }
  }
}

test "with enough budget, the shortest way is found just when the model has one" (seed: u32) {
  var rng = random.new(seed)
  case = random_case(edit rng)
  for way in Way.all {
    expect case.search(way, recovery.default_budget) == match case.fewest_commands(way) {
      some(length) => :found(Found { length, is_shortest: true })
      none => :impossible
    }
  }
}

test "whatever the budget, a search's answer is true, and more never makes it worse" (seed: u32) {
  var rng = random.new(seed)
  case = random_case(edit rng)
  for way in Way.all {
    fewest = case.fewest_commands(way)
    var best: Int? = none, was_impossible = false
    for budget in 0..300 {
      match case.search(way, budget) {
        :exhausted => expect best is none and not was_impossible
        :impossible => {
          expect fewest is none
          was_impossible = true
        }
        :found(Found { length, is_shortest }) => {
          expect length <= (best else length) and (length == fewest or not is_shortest)
          best = length
        }
      }
    }
  }
}

test "a search goes by which states are possible, and not by how they came to be" (seed: u32) {
  var rng = random.new(seed)
  case = random_case(edit rng)
  var moved = case.tracker(), seen = Tracker.new(case.machine)
  moved.report(:timed_out(one_of(edit rng, case.machine.commands)))
  seen.report(:saw(moved.possible.keys().sorted()))
  for budget in 0..100 {
    expect moved.find_plan(case.goal, budget) == seen.find_plan(case.goal, budget)
    expect moved.find_sequence(case.goal, budget) == seen.find_sequence(case.goal, budget)
  }
}

test "the two models agree" (seed: u32) {
  var rng = random.new(seed)
  case = random_case(edit rng)
  for way in Way.all {
    expect case.survey(way).fewest_commands == case.fewest_commands(way)
  }
}

test "on up to 16 states, impossible takes exactly the work of trying everything" (seed: u32) {
  var rng = random.new(seed)
  for size in 1..=16 {
    machine = random_machine_of_size(edit rng, size)
    case = random_case_on(edit rng, machine)
    for way in Way.all {
      Survey { work, fewest_commands } = case.survey(way)
      if fewest_commands is some(length) {
        expect case.search(way, work) == :found(Found { length, is_shortest: true })
      } else {
        expect case.search(way, work) is :impossible and case.search(way, work - 1) is :exhausted
      }

      match case.search(way, rng.below(max(work, 1))) {
        :found(found) => expect found.length == fewest_commands or not found.is_shortest
        search => expect search is :exhausted
      }
    }
  }
}

test "a driver that takes advice over a lossy link is safe, and ends at its goal" (seed: u32) {
  var rng = random.new(seed)
  case = random_case(edit rng)
  var tracker = case.tracker()
  var device = Simulated { machine: case.machine, state: one_of(edit rng, case.start) }
  for _ in 0..5 {
    :found(plan) = tracker.find_plan(case.goal) else return
    var commands_left = Int(plan.max_commands()), was_lossy = false
    while tracker.advise(plan) is :send(command) {
      expect not case.machine.forbidden.has((device.state, command))
      if rng.below(4) == 0 {
        if rng.below(2) == 0 { _ = device.receive(edit rng, command) }
        tracker.report(:timed_out(command))
        (commands_left, was_lossy) = (plan.max_commands(), true)
      } else {
        expect commands_left > 0
        commands_left -= 1
        tracker.report(:replied(command, device.receive(edit rng, command)))
      }
    }

    if tracker.advise(plan) is :done {
      expect if case.goal is :reach(targets) {
        targets.has(device.state)
      } else {
        tracker.state() == device.state
      }

      return
    }

    expect was_lossy
  }
}
