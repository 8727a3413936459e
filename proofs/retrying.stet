// Laws about following a plan that may repeat, as functions that do so and are proved to return
// true.
//
// Together they show that a run ends. By the first, one that didn't would sooner or later keep to
// one command, so a device that keeps its promises would make a last setback. By the second, it
// would then have to wait in one passing state for good, which it has promised not to do.
part of recovery

// A driver that takes the advice, and whose commands all arrive, is never off its plan, even if the
// device breaks its promises. It sends only so many commands, apart from those that are advised as
// a repeat and are the same as the one before. If the plan states a maximum, it sends no more than
// that. The run stops at a reply that fits no state.
fn only_repeats_go_on(
  take start: Tracker<Int, Int, Int>,
  plan: RetryPlan<Int, Int, Int>,
  replies: [Int],
) -> Bool {
  proved require start.can_use_retry(plan)
  claim result

  var tracker = start, last: Int? = none, fresh = 0
  spec var position = 0
  for sent, reply in replies {
    invariant retry_plans.is_sound(tracker.device, tracker.promises, plan)
    invariant 0 <= position < plan.steps.size
      and plan.steps[position].possible.has_all(tracker.possible)
    invariant 0 <= fresh
      and fresh + plan.steps[position].stage
        <= plan.steps[0].stage + if is_repeating(plan.steps[position], last) { 1 } else { 0 }
    invariant plan.repeats() or fresh == sent

    spec step = plan.steps[
      choosing.position_for(tracker.device, plan.goal, plan.steps, tracker.possible) else 0
    ]
    prove step.possible.has_all(tracker.possible)
    prove if step.action is :done { plans.is_met(plan.goal, tracker.possible) }
    advice = tracker.advise_retry(plan)
    :send(command) | :repeat(command) = advice else return advice is :done
    prove step.action.command() == command and step.is_repeat == (advice is :repeat(_))
    if advice is :send(_) or last != command { fresh += 1 }
    last = command
    spec before = tracker.possible
    tracker.report(:replied(command, reply)) catch _ { return true }
    proof retry_leads_on(tracker.device, tracker.promises, plan, step, before, command, reply)
    spec position = step.action.next(reply) else 0
    if fresh > plan.steps[0].stage + 1 { return false }
    if plan.max_commands() is some(most) and sent >= most { return false }
  }

  true
}

spec fn is_repeating(step: RetryStep<Int, Int, Int>, command: Int?) -> Bool {
  step.is_repeat and step.action.command() == command
}

// After a reply that fits, the step that it leads to allows for every state that could be true.
proof fn retry_leads_on(
  device: Device<Int, Int, Int>,
  promised: Promises<Int, Int, Int>,
  plan: RetryPlan<Int, Int, Int>,
  step: RetryStep<Int, Int, Int>,
  before: Set<Int>,
  command: Int,
  reply: Int,
) {
  require retry_plans.is_sound(device, promised, plan),
    retry_plans.is_sound_step(device, promised, plan.goal, plan.steps, step),
    step.possible.has_all(before)
  require step.action.command() == command, reports.fits(device, before, :replied(command, reply))

  claim step.action.next(reply) is some(position)
    and position < plan.steps.size
    and plan.steps[position].stage < step.stage + (if step.is_repeat { 1 } else { 0 })
    and reports.covers(device, before, :replied(command, reply), plan.steps[position].possible)
}

// While such a driver's device makes only its described moves and drifts, no report fails, and the
// device takes only so many strides between one setback and the next. Each command is a stride,
// unless it leaves the device in the passing state that it found it in. The drift that ends such a
// wait is one too. The limit only depends on the plan, whose heights are all below `ceiling`.
fn only_waits_and_setbacks_go_on(
  described: Description<Int, Int, Int>,
  take start: Tracker<Int, Int, Int>,
  plan: RetryPlan<Int, Int, Int>,
  ceiling: Size,
  first: Int,
  changes: [Change],
) -> Bool {
  proved require start.device.matches(described) and start.possible.has(first)
  proved require start.can_use_retry(plan) and is_below(plan, ceiling)
  claim result

  limit = (i128(plan.steps[0].stage) + 1) * ceiling
  var tracker = start, state = first, strides = 0, is_waiting = false
  spec var position = 0
  for change in changes {
    invariant tracker.device.matches(described) and tracker.possible.has(state)
    invariant retry_plans.is_sound(tracker.device, tracker.promises, plan)
    invariant 0 <= position < plan.steps.size
      and plan.steps[position].possible.has_all(tracker.possible)
    invariant has_room(
      tracker.device,
      plan.steps[position],
      ceiling,
      state,
      is_waiting,
      limit - strides,
    )
    invariant 0 <= strides and plan.steps[position].stage <= plan.steps[0].stage

    spec advised =
      choosing.position_for(tracker.device, plan.goal, plan.steps, tracker.possible) else 0
    prove plan.steps[advised].possible.has_all(tracker.possible)
    prove if plan.steps[advised].action is :done { plans.is_met(plan.goal, tracker.possible) }
    advice = tracker.advise_retry(plan)
    :send(command) | :repeat(command) = advice else return advice is :done
    prove plan.steps[advised].action.command() == command

    // Within a repeat, the advice may come from another of its steps than the one that the replies
    // have led to. The command is the same, so the proof stays with the replies.
    spec room = limit - strides
    proof advised_has_room(
      tracker.device, plan, ceiling, position, advised, state, is_waiting, room,
    )
    spec position = if share_a_repeat(plan, position, advised) { position } else { advised }
    spec step = plan.steps[position]
    prove retry_plans.is_sound_step(tracker.device, tracker.promises, plan.goal, plan.steps, step)
    prove step.action.command() == command

    next = changed(described, state, change) else break
    match change {
      :drifted(drift) => {
        prove tracker.device.drifts_from(state).has(drift)
        prove tracker.device.can_follow(state, [], next)
        if is_waiting and next != state { (strides, is_waiting) = (strides + 1, false) }
      }
      :moved(move) => {
        if move.command != command { break }
        prove tracker.device.moves_from(state, command).has(move)
        prove reports.explains(tracker.device, :replied(command, move.reply), state, next)
        prove reports.fits(tracker.device, tracker.possible, :replied(command, move.reply))
        proof retry_leads_on(
          tracker.device, tracker.promises, plan, step, tracker.possible, command, move.reply,
        )
        proof move_keeps_room(tracker.device, tracker.promises, plan, ceiling, step, move, room)
        tracker.report(:replied(command, move.reply)) catch _ { return false }
        spec position = step.action.next(move.reply) else 0
        is_waiting = next == state and tracker.promises.passing.has(state)
        if not is_waiting { strides += 1 }
        if tracker.promises.setbacks.has(move) { (strides, is_waiting) = (0, false) }
      }
    }

    state = next
    if strides > limit { return false }
  }

  true
}

spec fn is_below(plan: RetryPlan<Int, Int, Int>, ceiling: Int) -> Bool {
  every step in plan.steps {
    every state: Int { step.height(state) < ceiling }
  }
}

// Whether the strides that are left from this step and state, if there's no setback, fit in `room`.
spec fn has_room(
  device: Device<Int, Int, Int>,
  step: RetryStep<Int, Int, Int>,
  ceiling: Int,
  state: Int,
  is_waiting: Bool,
  room: Int,
) -> Bool {
  floor = step.stage * ceiling
  floor + step.height(state) <= room and every drift in device.drifts_from(state) {
    if is_waiting and drift.to != state { floor + step.height(drift.to) < room }
  }
}

spec fn share_a_repeat(plan: RetryPlan<Int, Int, Int>, first: Int, second: Int) -> Bool {
  plan.steps.get(first) is some(step)
    and plan.steps.get(second) is some(other)
    and step.is_repeat
    and other.stage == step.stage
}

proof fn advised_has_room(
  device: Device<Int, Int, Int>,
  plan: RetryPlan<Int, Int, Int>,
  ceiling: Int,
  position: Int,
  advised: Int,
  state: Int,
  is_waiting: Bool,
  room: Int,
) {
  require 0 <= position < plan.steps.size, 0 <= advised < plan.steps.size
  require plan.steps[advised].stage <= plan.steps[position].stage
  require retry_plans.repeats_keep_apart(plan.steps), is_below(plan, ceiling)
  require has_room(device, plan.steps[position], ceiling, state, is_waiting, room)
  claim if share_a_repeat(plan, position, advised) {
    plan.steps[position].action.command() == plan.steps[advised].action.command()
  } else {
    has_room(device, plan.steps[advised], ceiling, state, is_waiting, room)
  }
}

proof fn move_keeps_room(
  device: Device<Int, Int, Int>,
  promised: Promises<Int, Int, Int>,
  plan: RetryPlan<Int, Int, Int>,
  ceiling: Int,
  step: RetryStep<Int, Int, Int>,
  move: Move<Int, Int, Int>,
  room: Int,
) {
  require retry_plans.leads_on(device, promised, plan.steps, step, move.from, move)
  require is_below(plan, ceiling), has_room(device, step, ceiling, move.from, false, room)
  require step.stage <= plan.steps[0].stage
  claim step.action.next(move.reply) is some(position)
    and position < plan.steps.size
    and if promised.setbacks.has(move) {
      has_room(
        device,
        plan.steps[position],
        ceiling,
        move.to,
        false,
        (plan.steps[0].stage + 1) * ceiling,
      )
    } else if move.to == move.from and promised.passing.has(move.from) {
      has_room(device, plan.steps[position], ceiling, move.to, true, room)
    } else {
      has_room(device, plan.steps[position], ceiling, move.to, false, room - 1)
    }
}
