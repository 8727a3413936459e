// Laws about following a plan that may repeat, as functions that do so and are proved to return
// true.
//
// Together they show that a run ends. By the first, one that didn't would sooner or later keep to
// one command, so a device that keeps its promises would make a last setback. By the second, it
// would then have to wait in one passing state for good, which it has promised not to do.
part of recovery

// A driver that takes the advice, and whose commands all arrive, is never off its plan, even if the
// device breaks its promises. It sends only so many commands, apart from those that are advised as
// a repeat and are the same as the one before. If the plan states a maximum, it sends no more than
// that. The run stops at a reply that fits no state.
fn only_repeats_go_on(
  take start: Tracker<Int, Int, Int>,
  plan: RetryPlan<Int, Int, Int>,
  replies: [Int],
) -> Bool {
  proved require start.can_use_retry(plan)
  claim result

  var tracker = start, last: Int? = none, fresh = 0
  spec var position = 0
  for sent, reply in replies {
    invariant retry_plans.is_sound(tracker.device, tracker.promises, plan)
    invariant 0 <= position < plan.steps.size
      and plan.steps[position].possible.has_all(tracker.possible)
    invariant 0 <= fresh
      and fresh + plan.steps[position].stage
        <= plan.steps[0].stage + if is_repeating(plan.steps[position], last) { 1 } else { 0 }
    invariant plan.repeats() or fresh == sent

    spec step = plan.steps[retry_plans.position_for(plan, tracker.possible) else 0]
    prove step.possible.has_all(tracker.possible)
    prove if step.action is :done { plans.is_met(plan.goal, tracker.possible) }
    advice = tracker.advise_retry(plan)
    :send(command) | :repeat(command) = advice else return advice is :done
    prove step.action.command() == command and step.is_repeat == (advice is :repeat(_))
    if advice is :send(_) or last != command { fresh += 1 }
    last = command
    spec before = tracker.possible
    tracker.report(:replied(command, reply)) catch _ { return true }
    proof retry_leads_on(tracker.device, tracker.promises, plan, step, before, command, reply)
    spec position = step.action.next(reply) else 0
    if fresh > plan.steps[0].stage + 1 { return false }
    if plan.max_commands() is some(most) and sent >= most { return false }
  }

  true
}

spec fn is_repeating(step: RetryStep<Int, Int, Int>, command: Int?) -> Bool {
  step.is_repeat and step.action.command() == command
}

// After a reply that fits, the step that it leads to allows for every state that could be true.
proof fn retry_leads_on(
  device: Device<Int, Int, Int>,
  promised: Promises<Int, Int, Int>,
  plan: RetryPlan<Int, Int, Int>,
  step: RetryStep<Int, Int, Int>,
  before: Set<Int>,
  command: Int,
  reply: Int,
) {
  require retry_plans.is_sound(device, promised, plan),
    retry_plans.is_sound_step(device, promised, plan.goal, plan.steps, step),
    step.possible.has_all(before)
  require step.action.command() == command, reports.fits(device, before, :replied(command, reply))

  claim step.action.next(reply) is some(position)
    and position < plan.steps.size
    and plan.steps[position].stage < step.stage + (if step.is_repeat { 1 } else { 0 })
    and reports.covers(device, before, :replied(command, reply), plan.steps[position].possible)
}
