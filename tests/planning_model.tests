import random { Rng }
import recovery { Goal, Plan, Tracker }
import ./model { Machine, Simulated, one_of, some_of }

data Case { machine: Machine, start: List<Int>, goal: Goal<Int> }

fn random_case(edit rng: Rng) -> Case {
  machine = model.random_machine(edit rng)
  start = if rng.below(2) == 0 { machine.states } else { some_states(edit rng, machine) }
  goal: Goal<Int> = if rng.below(2) == 0 {
    :identify
  } else {
    :reach(some_states(edit rng, machine))
  }

  Case { start: model.drifted(machine, start), goal, machine }
}

fn some_states(edit rng: Rng, machine: Machine) -> List<Int> {
  some_of(edit rng, machine.states) + [one_of(edit rng, machine.states)]
}

fn Case.tracker(self) -> Tracker<Int, Int, Int> {
  var tracker = Tracker.new(@machine)
  tracker.report(:saw(@start))
  tracker
}

fn Case.fewest_with_replies(self) -> Int? {
  model.fewest_commands(@machine, @start, @goal, @machine.replies.map(reply => [reply]))
}

// Plays out every branch from a step on the model, and returns how long the longest is.
fn Case.longest_branch(self, plan: Plan<Int, Int, Int>, position: Int, states: [Int]) -> Int {
  step = plan.steps[position]
  expect step.possible.keys().sorted() == states
  command = step.action.command() else {
    expect model.is_met(@goal, states)
    return 0
  }

  expect model.is_allowed(@machine, states, command)
  var longest = 0
  for reply in @machine.replies {
    after = model.moved(@machine, states, command, [reply])
    expect after.is_empty() == (step.action.next(reply) is none)
    if step.action.next(reply) is some(next) {
      longest = max(longest, 1 + @longest_branch(plan, next, after))
    }
  }

  expect longest == step.commands_left
  longest
}

test "with enough budget, the shortest plan is found just when the model has one" (seed: u32) {
  var rng = random.new(seed)
  case = random_case(edit rng)
  fewest = case.fewest_with_replies()
  match case.tracker().find_plan(case.goal) {
    :found(plan) => expect plan.is_shortest and case.longest_branch(plan, 0, case.start) == fewest
    search => expect search is :impossible and fewest is none
  }
}

test "a sequence is found just when the model has one, and works with no replies" (seed: u32) {
  var rng = random.new(seed)
  case = random_case(edit rng)
  fewest = model.fewest_commands(case.machine, case.start, case.goal, [case.machine.replies])
  match case.tracker().find_sequence(case.goal) {
    :found(sequence) => {
      expect sequence.plan.is_shortest and sequence.commands.size == fewest
      var states = copy case.start
      for command in sequence.commands {
        expect model.is_allowed(case.machine, states, command)
        states = model.after(case.machine, states, :delivered(command))
      }

      expect model.is_met(case.goal, states) and sequence.final_states() == Set.of(states)
    }
    search => expect search is :impossible and fewest is none
  }
}

test "whatever the budget, a plan's answer is true, and more never makes it worse" (seed: u32) {
  var rng = random.new(seed)
  case = random_case(edit rng)
  fewest = case.fewest_with_replies()
  tracker = case.tracker()
  var best: Int? = none, was_impossible = false
  for budget in 0..300 by 3 {
    match tracker.find_plan(case.goal, budget) {
      :exhausted => expect best is none and not was_impossible
      :impossible => {
        expect fewest is none
        was_impossible = true
      }
      :found(plan) => {
        length = case.longest_branch(plan, 0, case.start)
        expect length <= (best else length) and (length == fewest or not plan.is_shortest)
        best = length
      }
    }
  }
}

test "a driver that takes advice over a lossy link is safe, and ends at its goal" (seed: u32) {
  var rng = random.new(seed)
  case = random_case(edit rng)
  var tracker = case.tracker()
  var device = Simulated { machine: case.machine, state: one_of(edit rng, case.start) }
  for _ in 0..5 {
    :found(plan) = tracker.find_plan(case.goal) else return
    var commands_left = Int(plan.max_commands()), was_lossy = false
    while tracker.advise(plan) is :send(command) {
      expect not case.machine.forbidden.has((device.state, command))
      if rng.below(4) == 0 {
        if rng.below(2) == 0 { _ = device.receive(edit rng, command) }
        tracker.report(:timed_out(command))
        (commands_left, was_lossy) = (plan.max_commands(), true)
      } else {
        expect commands_left > 0
        commands_left -= 1
        tracker.report(:replied(command, device.receive(edit rng, command)))
      }
    }

    if tracker.advise(plan) is :done {
      expect if case.goal is :reach(targets) {
        targets.has(device.state)
      } else {
        tracker.state() == device.state
      }

      return
    }

    expect was_lossy
  }
}
