// A fixed list of commands, which is a plan that never looks at a reply.
import ./plan { Plan }

// The commands are safe and reach the goal if each one arrives once, in order. If one may be lost,
// follow the plan instead, which notices when the rest no longer applies.
pub type Sequence<S: Key + Copy + Owned, C: Key + Copy + Owned, R: Key + Copy + Owned> {
  pub readonly commands: List<C>,
  pub readonly plan: Plan<S, C, R>,
}
  claim @plan.steps.size == @commands.size + 1 and @plan.steps[@commands.size].action is :done
  claim every at, command in @commands { @plan.steps[at].action == :send(command, at + 1) }
  claim @plan.max_commands() == @commands.size

// The states that the device could be in after the last command.
pub fn Sequence.final_states(self) -> read Set<S> { @plan.steps[@commands.size].possible }

// Lists a plan's commands, if its steps just follow one another.
pub fn of<S: Key + Copy + Owned, C: Key + Copy + Owned, R: Key + Copy + Owned>(
  take plan: Plan<S, C, R>,
) -> Sequence<S, C, R>? {
  claim if result is some(sequence) { identical(sequence.plan, old plan) }

  last = plan.steps.size - 1
  if plan.max_commands() != last { return none }
  var commands = List<C>()
  for at in 0..last {
    :send(command, next) = plan.steps[at].action else return none
    if next != at + 1 { return none }
    commands.push(command)
  }

  if plan.steps[last].action is :done { Sequence { commands, plan } } else { none }
}
