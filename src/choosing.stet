// Chooses the step to take next, by the states that are possible now, in a plan of either kind.
import ./device { Device }
import ./plan { Finish, Goal, Step }
import ./retry_plan { RetryStep }

// What the choice needs to know of a step.
pub trait AnyStep<S: Key + Copy + Owned, C: Key + Copy + Owned> {
  allows_for(self, possible: Set<S>) -> Bool
    claim never panics
    claim terminates

  // A step with a lower rank is nearer the end.
  rank(self) -> Size
    claim never panics
    claim terminates

  command(self) -> C?
    claim never panics
    claim terminates
}

pub Step<S: Key + Copy + Owned, C: Key + Copy + Owned, R: Key + Copy + Owned> is AnyStep<S, C> {
  fn allows_for(self, possible: Set<S>) -> Bool { @possible.has_all(possible) }
  fn rank(self) -> Size { @commands_left }
  fn command(self) -> C? { @action.command() }
}

pub RetryStep<S: Key + Copy + Owned, C: Key + Copy + Owned, R: Key + Copy + Owned> is AnyStep<S, C> {
  fn allows_for(self, possible: Set<S>) -> Bool { @possible.has_all(possible) }
  fn rank(self) -> Size { @stage }
  fn command(self) -> C? { @action.command() }
}

pub type Next<C> =
  // Send the command, which is that of the step at this position.
  | send(C, Size)
  | done
  | off_plan

pub fn next<S: Key + Copy + Owned, C: Key + Copy + Owned, R: Key + Copy + Owned, T: AnyStep<S, C>>(
  device: Device<S, C, R>,
  goal: Goal<S>,
  steps: [T],
  possible: Set<S>,
) -> Next<C> {
  if Finish.of(goal).is_reached(possible) { return :done }
  position = position_for(device, goal, steps, possible) else return :off_plan
  command = steps[position].command() else return :off_plan

  // The plan may have been made for another device.
  if device.is_safe(possible, command) { :send(command, position) } else { :off_plan }
}

// Of the steps that allow for all these states, the one that's nearest the end. The last question
// wins a tie, and if there's none, the first step does.
pub fn position_for<S: Key + Copy + Owned, C: Key + Copy + Owned, R: Key + Copy + Owned, T: AnyStep<S, C>>(
  device: Device<S, C, R>,
  goal: Goal<S>,
  steps: [T],
  possible: Set<S>,
) -> Size? {
  claim if result is some(position) {
    position < steps.size and steps[position].allows_for(possible)
  }

  claim every step in steps {
    if step.allows_for(possible) {
      result is some(position) and steps[position].rank() <= step.rank()
    }
  }

  var first: Size? = none, last_question: Size? = none
  for position, step in steps {
    invariant if last_question is some(question) {
      first is some(nearest)
        and nearest < question < position
        and steps[question].rank() == steps[nearest].rank()
        and steps[question].allows_for(possible)
    }

    if first is some(nearest) and step.rank() >= steps[nearest].rank() {
      is_tie = step.rank() == steps[nearest].rank() and step.allows_for(possible)
      if is_tie and is_question(device, goal, step.command(), possible) { last_question = position }
    } else if step.allows_for(possible) {
      (first, last_question) = (position, none)
    }
  }

  last_question else first
}

// Whether the goal is to identify the state, and the command only asks in these states. A step
// that's meant for more states may change the state where these needn't.
fn is_question<S: Key + Copy + Owned, C: Key + Copy + Owned, R: Key + Copy + Owned>(
  device: Device<S, C, R>,
  goal: Goal<S>,
  command: C?,
  possible: Set<S>,
) -> Bool {
  goal is :identify and command is some(sent) and device.only_asks(possible, sent)
}
