// Laws about whole runs, as functions that make those runs and are proved to return true.
part of recovery

// What really happens, and what the driver makes of it.
type Event =
  | drifted(Drift<Int>)
  | answered(Move<Int, Int, Int>)
  | reply_lost(Move<Int, Int, Int>)
  | arrived_but_timed_out(Move<Int, Int, Int>)
  | command_lost(Int)

// While the device does only what its description says, no report fails, and the state that it's
// really in stays possible. The run stops at an event that the description doesn't allow.
fn keeps_the_true_state(
  description: Description<Int, Int, Int>,
  start: Int,
  events: [Event],
) -> Bool {
  claim result

  var tracker = Tracker.new(description) catch _ { return true }
  var state = start
  if not description.states.has(state) { return true }
  for event in events {
    invariant tracker.device.matches(description) and tracker.possible.has(state)

    match event {
      :drifted(drift) => {
        if drift.from != state or not description.drifts.has(drift) { break }
        state = drift.to
      }
      :command_lost(command) => {
        if not description.commands.has(command) { break }
        tracker.report(:timed_out(command)) catch _ { return false }
      }
      :answered(move) | :reply_lost(move) | :arrived_but_timed_out(move) => {
        if move.from != state or not description.moves.has(move) { break }
        report: Report<Int, Int, Int> = match event {
          :answered(_) => :replied(move.command, move.reply)
          :reply_lost(_) => :delivered(move.command)
          else => :timed_out(move.command)
        }

        prove tracker.device.moves_from(state, move.command).has(move)
        prove reports.explains(tracker.device, report, state, move.to)
        prove reports.first_unknown(tracker.device.names, report) is none
        prove reports.fits(tracker.device, tracker.possible, report)
        tracker.report(report) catch _ { return false }
        state = move.to
      }
    }
  }

  tracker.possible.has(state)
}

// A driver that takes the advice and gets a reply to each command is never off its plan, and sends
// no more commands than the plan says. The run stops at a reply that fits no state.
fn finishes_in_time(
  take start: Tracker<Int, Int, Int>,
  plan: Plan<Int, Int, Int>,
  replies: [Int],
) -> Bool {
  proved require start.can_use(plan)
  claim result

  var tracker = start
  for sent, reply in replies {
    invariant plans.is_sound(tracker.device, plan)
    invariant any step in plan.steps {
      step.commands_left <= plan.max_commands() - sent and step.possible.has_all(tracker.possible)
    }

    spec step = plan.steps[plans.position_for(plan, tracker.possible) else 0]
    prove step.possible.has_all(tracker.possible)
    prove step.commands_left <= plan.max_commands() - sent
    proof pigeonhole(tracker.possible.keys(), state => state, step.possible.keys())
    prove if step.action is :done { plans.is_met(plan.goal, tracker.possible) }
    prove if step.action.command() is some(command) { tracker.is_safe(command) }
    match tracker.advise(plan) {
      :done => return true
      :off_plan => return false
      :send(command) => {
        prove step.commands_left > 0
        if sent >= plan.max_commands() { return false }
        spec before = tracker.possible
        prove step.action.command() == command and step.possible.has_all(before)
        tracker.report(:replied(command, reply)) catch _ { return true }
        proof reply_leads_on(tracker.device, plan, step, before, command, reply)
        spec next = plan.steps[step.action.next(reply) else 0]
        prove next.possible.has_all(tracker.possible)
      }
    }
  }

  true
}

// After a reply that fits, the step that it leads to allows for every state that could be true.
proof fn reply_leads_on(
  device: Device<Int, Int, Int>,
  plan: Plan<Int, Int, Int>,
  step: Step<Int, Int, Int>,
  before: Set<Int>,
  command: Int,
  reply: Int,
) {
  require plans.is_sound(device, plan),
    plans.is_sound_step(device, plan.goal, plan.steps, step),
    step.possible.has_all(before)
  require step.action.command() == command, reports.fits(device, before, :replied(command, reply))

  claim step.action.next(reply) is some(position)
    and position < plan.steps.size
    and plan.steps[position].commands_left < step.commands_left
    and reports.covers(device, before, :replied(command, reply), plan.steps[position].possible)

  prove every from in before {
    every to: Int {
      if reports.explains(device, :replied(command, reply), from, to) {
        plans.leads_on(plan.steps, step, reply, to)
      }
    }
  }
}
