// Laws about following a plan or a sequence, as functions that do so and are proved to return true.
part of recovery

// What a driver hears of the reply to a command that arrived.
type Heard = clearly(Int) | one_of(List<Int>) | nothing

fn Heard.report(self, command: Int) -> Report<Int, Int, Int> {
  match self {
    :clearly(reply) => :replied(command, reply)
    :one_of(replies) => :garbled(command, replies)
    :nothing => :delivered(command)
  }
}

// A reply by which to look up the next step. If the step doesn't branch, any will do.
spec fn Heard.reply(self) -> Int {
  if self is :clearly(reply) { reply } else { 0 }
}

// A driver that takes the advice, and whose commands all arrive, is never off its plan, and sends
// no more commands than the plan says. It has to hear the replies only if the plan branches. The
// run stops at a reply that fits no state.
fn finishes_in_time(
  take start: Tracker<Int, Int, Int>,
  plan: Plan<Int, Int, Int>,
  hearings: [Heard],
) -> Bool {
  proved require start.can_use(plan)
  proved require (every heard in hearings { heard is :clearly(_) })
    or every step in plan.steps { step.action is not :branch(_, _) }
  claim result

  var tracker = start
  for sent, heard in hearings {
    invariant plans.is_sound(tracker.device, plan)
    invariant any step in plan.steps {
      step.commands_left <= plan.max_commands() - sent and step.possible.has_all(tracker.possible)
    }

    spec step = plan.steps[
      choosing.position_for(tracker.device, plan.goal, plan.steps, tracker.possible) else 0
    ]
    prove step.possible.has_all(tracker.possible)
    prove if step.action is :done { plans.is_met(plan.goal, tracker.possible) }
    prove if step.action.command() is some(command) { tracker.is_safe(command) }
    match tracker.advise(plan) {
      :done => return true
      :off_plan => return false
      :send(command) => {
        prove step.commands_left > 0
        if sent >= plan.max_commands() { return false }
        spec before = tracker.possible
        prove step.action.command() == command and step.possible.has_all(before)
        tracker.report(heard.report(command)) catch _ { return true }
        proof reply_leads_on(tracker.device, plan, step, before, command, heard)
        spec next = plan.steps[step.action.next(heard.reply()) else 0]
        prove next.possible.has_all(tracker.possible)
      }
    }
  }

  true
}

// After a reply that fits, the step that it leads to allows for every state that could be true.
proof fn reply_leads_on(
  device: Device<Int, Int, Int>,
  plan: Plan<Int, Int, Int>,
  step: Step<Int, Int, Int>,
  before: Set<Int>,
  command: Int,
  heard: Heard,
) {
  require plans.is_sound(device, plan),
    plans.is_sound_step(device, plan.goal, plan.steps, step),
    step.possible.has_all(before)
  require step.action.command() == command, reports.fits(device, before, heard.report(command))
  require heard is :clearly(_) or step.action is not :branch(_, _)

  claim step.action.next(heard.reply()) is some(position)
    and position < plan.steps.size
    and plan.steps[position].commands_left < step.commands_left
    and reports.covers(device, before, heard.report(command), plan.steps[position].possible)

  prove every from in before {
    every to: Int {
      if reports.explains(device, heard.report(command), from, to) {
        plans.leads_on(plan.steps, step, heard.reply(), to)
      }
    }
  }
}

// That holds of a sequence whichever of its replies are garbled or missed, and it takes no more
// commands than are in its list.
fn sequence_finishes_in_time(
  start: Tracker<Int, Int, Int>,
  sequence: Sequence<Int, Int, Int>,
  hearings: [Heard],
) -> Bool {
  proved require start.can_use(sequence.plan)
  claim result

  finishes_in_time(start, sequence.plan, hearings)
    and sequence.plan.max_commands() == sequence.commands.size
}

// A device that's just sent a sequence's commands, with no reports and no advice, is never in a
// state that forbids the next one. After the last, it stays among the final states, which meet the
// goal. The run stops at a change that the description doesn't allow.
fn resets_unwatched(
  description: Description<Int, Int, Int>,
  tracker: Tracker<Int, Int, Int>,
  sequence: Sequence<Int, Int, Int>,
  start: Int,
  changes: [Change],
) -> Bool {
  proved require tracker.device.matches(description) and tracker.possible.has(start)
  proved require tracker.can_use(sequence.plan)
  claim result

  var state = start, sent = 0
  for change in changes {
    invariant 0 <= sent <= sequence.commands.size and sequence.plan.steps[sent].possible.has(state)

    spec step = sequence.plan.steps[sent]
    prove plans.is_sound_step(tracker.device, sequence.plan.goal, sequence.plan.steps, step)
    proof closed_confines(tracker.device, description, [], step.possible)
    next = changed(description, state, change) else break
    if change is :moved(move) {
      if sequence.commands.get(sent) != move.command { break }
      prove tracker.device.moves_from(state, move.command).has(move)
      prove tracker.device.can_move(state, move.command, move.reply, next)
      prove plans.leads_on(sequence.plan.steps, step, move.reply, next)
      sent += 1
    }

    state = next
  }

  prove plans.is_sound_step(
    tracker.device,
    sequence.plan.goal,
    sequence.plan.steps,
    sequence.plan.steps[sent],
  )
  match sequence.commands.get(sent) {
    some(command) => not description.forbidden.has((state, command))
    none => sequence.final_states().has(state)
      and plans.Finish.of(sequence.plan.goal).is_reached(sequence.final_states())
  }
}
