// Plans that may repeat for random devices, compared with a model.
import random
import recovery { RetryPlan }
import ./devices/cases { Case, random_promising_case }
import ./devices/numbered { numbers }
import ./models/repeats { reachable }
import ./models/tracking

type IntPlan = RetryPlan<Int, Int, Int>

// Takes the advice from every set of states that the plan allows for, as a driver may have to after
// a timeout or a gap.
fn check_advice(case: Case, plan: IntPlan) {
  var commands = Map<List<Int>, Int>(), repeated = Set<List<Int>>(), allowed = Set<List<Int>>()
  for bits in 1..(1 << case.machine.states.size) {
    states = case.machine.states.filter(state => (bits >> state) % 2 == 1)
    if tracking.drifted(case.machine, states) != states { continue }
    advice = case.tracker_in(states).advise_retry(plan)
    expect (advice is :done) == tracking.is_met(case.goal, states)
    if advice is :send(command) | :repeat(command) { commands[states] = command }
    if advice is :repeat(_) { repeated.add(states) }
    if advice is not :off_plan { allowed.add(states) }
  }

  expect allowed.has(case.start) and not repeats.can_go_on_forever(case, commands)
  next = Map.of_pairs(
    commands.map((states, command) => (states, repeats.results(case, states, command)))
  )
  for states, command in commands {
    expect tracking.is_allowed(case.machine, states, command)
    later = reachable(next[states], after => next.get(after) else [])
    expect allowed.has_all(later)

    // It only comes round again in a repeat, and never changes its command on the way.
    if later.has(states) { expect repeated.has(states) }
    for after in next[states] {
      if reachable([after], other => next.get(other) else []).has(states) {
        expect commands[after] == command
      }
    }
  }
}

// A step is marked as a repeat just when it can come round again.
fn check_marks(case: Case, plan: IntPlan) {
  next = plan.steps.map(step => case.machine.replies.filter_map(reply => step.action.next(reply)))
  for position, step in plan.steps {
    expect step.is_repeat == reachable(next[position], other => next[other]).has(Size(position))
  }
}

test "with enough budget, a plan is found just when the model has one, and repeats only if it must" (
  seed: u32,
) {
  var rng = random.new(seed)
  for size in 1..=6 {
    case = random_promising_case(edit rng, size)
    fewest = case.fewest_commands(:plan)
    search = case.tracker().find_retry_plan(case.goal)
    :found(plan) = search else {
      expect search is :impossible and not repeats.has_plan(case)
      continue
    }

    expect repeats.has_plan(case) and plan.repeats() == (fewest is none)
    expect plan.max_commands() == fewest and plan.is_shortest == (fewest is not none)
    check_advice(case, plan)
    check_marks(case, plan)
  }
}

test "whatever the budget, the answer is true, and more never makes it worse" (seed: u32) {
  var rng = random.new(seed)
  size = 1 + rng.below(6)
  case = random_promising_case(edit rng, size)
  tracker = case.tracker()
  has_plan = repeats.has_plan(case)
  fewest = case.fewest_commands(:plan)
  var has_answered = false, best: Size? = none
  for budget in numbers(300) + numbers(30).map(count => 300 + 10 * count * count) {
    search = tracker.find_retry_plan(case.goal, budget)
    match search {
      :exhausted => expect not has_answered
      :impossible => expect not has_plan
      :found(plan) => {
        expect has_plan and (not plan.is_shortest or plan.max_commands() == fewest)
        if best is some(length) { expect plan.max_commands() is some(most) and most <= length }
        best = plan.max_commands()
      }
    }

    has_answered = search is not :exhausted
  }
}

// The comparisons above would say little if the random devices seldom needed a repeat.
test "the random devices have every kind of answer" {
  var rng = random.new(1), kinds = Map<Text, Int>()
  for _ in 0..1_000 {
    case = random_promising_case(edit rng, 5)
    kinds.increment(match case.tracker().find_retry_plan(case.goal) {
      :found(plan) => "{min(Set.of(plan.steps.filter(step => step.is_repeat).map(step => step.stage)).size, 2)} repeats"
      else => "none"
    })
  }

  expect kinds.size == 4 and kinds.all((_, count) => count >= 20)
}
