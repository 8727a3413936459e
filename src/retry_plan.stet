// A plan that may send a command again and again, and the check that each one has to pass before a
// user gets it.
import ./description { Move }
import ./device { Device }
import ./plan { Action, Finish, Goal, is_met, step_line }
import ./promises { Promises }

pub data RetryStep<S: Key + Copy + Owned, C: Key + Copy + Owned, R: Key + Copy + Owned> {
  // The states that the device could be in at this step.
  possible: Set<S>,
  action: Action<C, R>,
  // Whether the replies may lead back to this step, with the same command sent all the way.
  is_repeat: Bool,
  // No reply leads to a higher stage. The steps of one repeat share a stage, and from any other
  // step each reply leads to a lower one.
  stage: Size,
  // Why a repeat ends. The height of the device's true state only rises with a setback. It falls
  // with every other move, except that a wait in a passing state puts that off until the wait ends.
  heights: Map<S, Size>,
}

// A step that isn't a repeat needs no heights, so they're all 0.
pub fn RetryStep.height(self, state: S) -> Size {
  if @is_repeat and @heights.get(state) is some(height) { height } else { 0 }
}

// A way to a goal, which starts at its first step. It changes to a different command only a bounded
// number of times.
pub type RetryPlan<S: Key + Copy + Owned, C: Key + Copy + Owned, R: Key + Copy + Owned> {
  pub readonly goal: Goal<S>,
  pub readonly steps: List<RetryStep<S, C, R>>,
  // Whether it has no repeats, and the search showed that no such plan has a shorter longest
  // branch.
  pub readonly is_shortest: Bool,
} where not steps.is_empty()
  claim if @is_shortest {
    every step in @steps { not step.is_repeat }
  }

pub fn RetryPlan.repeats(self) -> Bool { @steps.any(step => step.is_repeat) }

// The most commands that the plan can take. There's no such number if it repeats.
pub fn RetryPlan.max_commands(self) -> Size? {
  if @repeats() { none } else { @steps[0].stage }
}

RetryPlan<S: Key + Copy + Owned + Shown, C: Key + Copy + Owned + Shown, R: Key + Copy + Owned + Shown> is Shown {
  fn text(self) -> Text {
    var lines = List<Text>()
    for position, step in @steps {
      verb = if step.is_repeat { "repeat" } else { "send" }
      lines.push(step_line(position, step.possible, verb, step.action))
    }

    lines.join("\n")
  }
}

// Makes a plan of these steps, if they safely take a device that keeps its promises from any state
// in `start` to the goal.
pub fn checked<S: Key + Copy + Owned, C: Key + Copy + Owned, R: Key + Copy + Owned>(
  device: Device<S, C, R>,
  promises: Promises<S, C, R>,
  start: Set<S>,
  take goal: Goal<S>,
  take steps: List<RetryStep<S, C, R>>,
  is_shortest: Bool,
) -> RetryPlan<S, C, R>? {
  claim if result is some(plan) {
    plan.goal == old goal
      and plan.steps[0].possible.has_all(start)
      and is_sound(device, promises, plan)
  }

  if steps.is_empty() or not steps[0].possible.has_all(start) { return none }
  if is_shortest and steps.any(step => step.is_repeat) { return none }
  finish = Finish.of(goal)
  if not steps.all(step => check_step(device, promises, finish, steps, step)) { return none }
  if check_stages(steps) { RetryPlan { goal, steps, is_shortest } } else { none }
}

fn check_stages<S: Key + Copy + Owned, C: Key + Copy + Owned, R: Key + Copy + Owned>(
  steps: [RetryStep<S, C, R>],
) -> Bool {
  claim if result { repeats_keep_apart(steps) }

  var repeated = Map<Size, C?>()
  for step in steps {
    if step.is_repeat { repeated[step.stage] = step.action.command() }
  }

  steps.all(step => match repeated.get(step.stage) {
    some(command) => step.is_repeat and step.action.command() == command
    none => not step.is_repeat
  })
}

fn check_step<S: Key + Copy + Owned, C: Key + Copy + Owned, R: Key + Copy + Owned>(
  device: Device<S, C, R>,
  promises: Promises<S, C, R>,
  finish: Finish<S>,
  steps: [RetryStep<S, C, R>],
  step: RetryStep<S, C, R>,
) -> Bool {
  claim if result { is_sound_step(device, promises, finish.goal, steps, step) }

  if not step.possible.all(from => device.drifts_from(from).all(drift => {
    step.possible.has(drift.to) and step.height(drift.to) <= step.height(from)
  })) {
    return false
  }

  command = step.action.command() else return finish.is_reached(step.possible)
  device.is_safe(step.possible, command) and step.possible.all(from => {
    moves = device.moves_from(from, command)
    not moves.is_empty() and moves.all(move => leads_on(device, promises, steps, step, from, move))
  })
}

// Whether this move leads to a step that allows for its state, and either to a lower stage or on
// through a repeat as its heights require.
pub fn leads_on<S: Key + Copy + Owned, C: Key + Copy + Owned, R: Key + Copy + Owned>(
  device: Device<S, C, R>,
  promises: Promises<S, C, R>,
  steps: [RetryStep<S, C, R>],
  step: RetryStep<S, C, R>,
  from: S,
  move: Move<S, C, R>,
) -> Bool {
  position = step.action.next(move.reply) else return false
  next = steps.get(position) else return false
  if not next.possible.has(move.to) { return false }
  if next.stage != step.stage or not step.is_repeat { return next.stage < step.stage }
  if promises.setbacks.has(move) { return true }

  height = step.height(from)
  if move.to != from or not promises.passing.has(from) { return next.height(move.to) < height }
  next.height(from) <= height
    and device.drifts_from(from).all(drift => drift.to == from or next.height(drift.to) < height)
}

// The claims are written in terms of these definitions.

pub spec fn is_sound<S: Key + Copy + Owned, C: Key + Copy + Owned, R: Key + Copy + Owned>(
  device: Device<S, C, R>,
  promises: Promises<S, C, R>,
  plan: RetryPlan<S, C, R>,
) -> Bool {
  repeats_keep_apart(plan.steps)
    and every step in plan.steps { is_sound_step(device, promises, plan.goal, plan.steps, step) }
}

// Whether each repeat has its stage to itself. Advice may pick any step of a stage, and could
// otherwise go back and forth between two commands.
pub spec fn repeats_keep_apart<S: Key + Copy + Owned, C: Key + Copy + Owned, R: Key + Copy + Owned>(
  steps: [RetryStep<S, C, R>],
) -> Bool {
  every step in steps {
    every other in steps {
      if step.is_repeat and other.stage == step.stage {
        other.is_repeat and other.action.command() == step.action.command()
      }
    }
  }
}

// The device can't drift out of the step's states, or to a greater height. Either they meet the
// goal, or the step's command is allowed in all of them, and whatever the device does leads on.
pub spec fn is_sound_step<S: Key + Copy + Owned, C: Key + Copy + Owned, R: Key + Copy + Owned>(
  device: Device<S, C, R>,
  promises: Promises<S, C, R>,
  goal: Goal<S>,
  steps: [RetryStep<S, C, R>],
  step: RetryStep<S, C, R>,
) -> Bool {
  if not device.is_closed(step.possible, []) { return false }
  command = step.action.command() else return is_met(goal, step.possible)
  device.is_safe(step.possible, command) and every from in step.possible {
    (every drift in device.drifts_from(from) { step.height(drift.to) <= step.height(from) })
      and not device.moves_from(from, command).is_empty()
      and every move in device.moves_from(from, command) {
        leads_on(device, promises, steps, step, from, move)
      }
  }
}
