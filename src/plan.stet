// A plan, and the check that each one has to pass before a user gets it.
import ./device { Device }

pub type Goal<S> =
  // End with just one state possible, whichever that is.
  | identify
  // End with the device sure to be in one of these states.
  | reach(List<S>)

Goal<S: Shown> is Shown {
  fn text(self) -> Text {
    match self {
      :identify => "identify"
      :reach(states) => "reach({states})"
    }
  }
}

pub data Step<S: Key + Copy + Owned, C: Key + Copy + Owned, R: Key + Copy + Owned> {
  // The states that the device could be in at this step.
  possible: Set<S>,
  // The most commands that it takes to finish from here.
  commands_left: Size,
  action: Action<C, R>,
}

pub type Action<C, R: Key> =
  // The goal has been reached.
  | done
  // Send the command, and go to the step at this position whatever its reply is.
  | send(C, Size)
  // Send the command. Its reply gives the position of the next step.
  | branch(C, Map<R, Size>)

// A way to a goal, which starts at its first step. Several branches may lead to the same step.
pub type Plan<S: Key + Copy + Owned, C: Key + Copy + Owned, R: Key + Copy + Owned> {
  pub readonly goal: Goal<S>,
  pub readonly steps: List<Step<S, C, R>>,
  // Whether the search showed that no plan has a shorter longest branch. For a sequence's plan, it
  // only says that no sequence is shorter.
  pub readonly is_shortest: Bool,
} where not steps.is_empty()

// The most commands that the plan can take.
pub fn Plan.max_commands(self) -> Size { @steps[0].commands_left }

Plan<S: Key + Copy + Owned + Shown, C: Key + Copy + Owned + Shown, R: Key + Copy + Owned + Shown> is Shown {
  fn text(self) -> Text {
    var lines = List<Text>()
    for position, step in @steps {
      lines.push(step_line(position, step.possible, "send", step.action))
    }

    lines.join("\n")
  }
}

pub fn step_line<S: Key + Shown, C: Shown, R: Key + Shown>(
  position: Int,
  possible: Set<S>,
  verb: Str,
  action: Action<C, R>,
) -> Text {
  what = match action {
    :done => "done"
    :send(command, next) => "{verb} {command}; any reply -> {next}"
    :branch(command, next) =>
      "{verb} {command}; {next.map((reply, to) => "{reply} -> {to}").join(", ")}"
  }

  "{position}. in {possible.map(state => "{state}").join(" or ")}: {what}"
}

// Makes a plan of these steps, if they safely take the device from any state in `start` to the
// goal.
pub fn checked<S: Key + Copy + Owned, C: Key + Copy + Owned, R: Key + Copy + Owned>(
  device: Device<S, C, R>,
  start: Set<S>,
  take goal: Goal<S>,
  take steps: List<Step<S, C, R>>,
  is_shortest: Bool,
) -> Plan<S, C, R>? {
  claim if result is some(plan) {
    plan.goal == old goal and plan.steps[0].possible.has_all(start) and is_sound(device, plan)
  }

  if steps.is_empty() or not steps[0].possible.has_all(start) { return none }
  finish = Finish.of(goal)
  if not steps.all(step => check_step(device, finish, steps, step)) { return none }
  Plan { goal, steps, is_shortest }
}

fn check_step<S: Key + Copy + Owned, C: Key + Copy + Owned, R: Key + Copy + Owned>(
  device: Device<S, C, R>,
  finish: Finish<S>,
  steps: [Step<S, C, R>],
  step: Step<S, C, R>,
) -> Bool {
  claim if result { is_sound_step(device, finish.goal, steps, step) }

  if not step.possible.all(
    state => device.drifts_from(state).all(drift => step.possible.has(drift.to))
  ) {
    return false
  }

  command = step.action.command() else return finish.is_reached(step.possible)
  step.commands_left > 0 and device.is_safe(step.possible, command) and step.possible.all(state => {
    moves = device.moves_from(state, command)
    not moves.is_empty() and moves.all(move => leads_on(steps, step, move.reply, move.to))
  })
}

// Whether this reply leads to a step that's nearer the end, and that allows for this state.
pub fn leads_on<S: Key + Copy + Owned, C: Key + Copy + Owned, R: Key + Copy + Owned>(
  steps: [Step<S, C, R>],
  step: Step<S, C, R>,
  reply: R,
  state: S,
) -> Bool {
  position = step.action.next(reply) else return false
  next = steps.get(position) else return false
  next.commands_left < step.commands_left and next.possible.has(state)
}

// The command to send, unless the goal has been reached.
pub fn Action.command<C: Copy, R: Key>(self) -> C? {
  match self {
    :done => none
    :send(command, _) | :branch(command, _) => command
  }
}

// The position of the step that follows this reply, if the plan allows for it.
pub fn Action.next(self, reply: R) -> Size? {
  match self {
    :done => none
    :send(_, next) => next
    :branch(_, next) => try next.get(reply)
  }
}

// A goal, with its targets in a Set so that a long list of them is only read once.
pub type Finish<S: Key + Copy + Owned> { pub readonly goal: Goal<S>, targets: Set<S> }
  claim if @goal is :reach(states) {
    every state: S { @targets.has(state) == states.has(state) }
  }

pub fn Finish.of(goal: Goal<S>) -> Finish<S> {
  claim identical(result.goal, goal)

  Finish { goal, targets: if goal is :reach(states) { Set.of(states) } else { Set<S>() } }
}

pub fn Finish.is_reached(self, possible: Set<S>) -> Bool {
  claim result == is_met(@goal, possible)

  if @goal is :identify { possible.size == 1 } else { @targets.has_all(possible) }
}

// The claims are written in terms of these definitions.

pub spec fn is_met<S: Key + Copy + Owned>(goal: Goal<S>, possible: Set<S>) -> Bool {
  claim if goal is :identify {
    result == any state in possible {
      every other in possible { other == state }
    }
  }

  claim if goal is :reach(targets) {
    result == not any state in possible { not targets.has(state) }
  }

  match goal {
    :identify => possible.size == 1
    :reach(targets) => every state in possible { targets.has(state) }
  }
}

pub spec fn is_sound<S: Key + Copy + Owned, C: Key + Copy + Owned, R: Key + Copy + Owned>(
  device: Device<S, C, R>,
  plan: Plan<S, C, R>,
) -> Bool {
  every step in plan.steps { is_sound_step(device, plan.goal, plan.steps, step) }
}

// The device can't drift out of the step's states. Either they meet the goal, or the step's command
// is allowed in all of them, and whatever the device does with it leads to a step nearer the end.
pub spec fn is_sound_step<S: Key + Copy + Owned, C: Key + Copy + Owned, R: Key + Copy + Owned>(
  device: Device<S, C, R>,
  goal: Goal<S>,
  steps: [Step<S, C, R>],
  step: Step<S, C, R>,
) -> Bool {
  if not device.is_closed(step.possible, []) { return false }
  command = step.action.command() else return is_met(goal, step.possible)
  step.commands_left > 0
    and device.is_safe(step.possible, command)
    and every from in step.possible {
      every reply: R {
        every to: S {
          if device.can_move(from, command, reply, to) { leads_on(steps, step, reply, to) }
        }
      }
    }
}
