// The law about tracking over a whole run, as a function that makes the run and is proved to return
// true.
part of recovery

// Something that the device really does.
type Change = drifted(Drift<Int>) | moved(Move<Int, Int, Int>)

// What really happens, and what the driver makes of it.
type Event =
  | drifted(Drift<Int>)
  | answered(Move<Int, Int, Int>)
  | reply_garbled(Move<Int, Int, Int>, List<Int>)
  | reply_lost(Move<Int, Int, Int>)
  | arrived_but_timed_out(Move<Int, Int, Int>)
  | command_lost(Int)
  // The device made these changes, and the driver only knows which commands may have arrived.
  | unwatched(List<Change>, List<Int>)
  | seen_among(List<Int>)
  // The driver hands in a command's reply late. It may be a stray one.
  | reply_turned_up(Int, Int)

// The command that timed out most recently, and its reply if it arrived.
data Unanswered { command: Int, reply: Int? }

// Where an event leaves the device, or none if the description doesn't allow it or the driver's
// account of it is wrong.
fn state_after(description: Description<Int, Int, Int>, state: Int, event: Event) -> Int? {
  match event {
    :drifted(drift) => changed(description, state, :drifted(drift))
    :answered(move) | :reply_lost(move) | :arrived_but_timed_out(move) =>
      changed(description, state, :moved(move))
    :reply_garbled(move, replies) => {
      if not replies.has(move.reply) or not are_among(replies, description.replies) { return none }
      changed(description, state, :moved(move))
    }
    :command_lost(command) => if description.commands.has(command) { state } else { none }
    :unwatched(changes, commands) => {
      if not are_among(commands, description.commands) { return none }
      state_after_gap(description, state, changes, commands)
    }
    :seen_among(states) => if states.has(state) and are_among(states, description.states) {
      state
    } else {
      none
    }
    :reply_turned_up(command, reply) => {
      if not description.commands.has(command) or not description.replies.has(reply) { return none }
      state
    }
  }
}

fn are_among(names: [Int], listed: [Int]) -> Bool { names.all(name => listed.has(name)) }

fn changed(description: Description<Int, Int, Int>, state: Int, change: Change) -> Int? {
  match change {
    :drifted(drift) if drift.from == state and description.drifts.has(drift) => drift.to
    :moved(move) if move.from == state and description.moves.has(move) => move.to
    else => none
  }
}

fn state_after_gap(
  description: Description<Int, Int, Int>,
  start: Int,
  changes: [Change],
  commands: [Int],
) -> Int? {
  claim every states: Set<Int> {
    if result is some(end) and states.has(start) and confines(description, commands, states) {
      states.has(end)
    }
  }

  // If the commands change nothing in any state that it could reach, it can only have drifted.
  claim every outer: Set<Int> {
    every inner: Set<Int> {
      if result is some(end)
          and outer.has(start)
          and inner.has(start)
          and is_idle(description, commands, outer)
          and confines(description, [], outer)
          and confines(description, [], inner) {
        outer.has(end) and inner.has(end)
      }
    }
  }

  var state = start
  for change in changes {
    if change is :moved(move) and not commands.has(move.command) { return none }
    state = try changed(description, state, change)
  }

  state
}

// Whether the description has no drift, and no move for these commands, that leads out of the
// states.
spec fn confines(
  description: Description<Int, Int, Int>,
  commands: [Int],
  states: Set<Int>,
) -> Bool {
  (every drift in description.drifts {
    if states.has(drift.from) { states.has(drift.to) }
  })
    and every move in description.moves {
      if states.has(move.from) and commands.has(move.command) { states.has(move.to) }
    }
}

// Whether each move for these commands leaves each of these states as it is.
spec fn is_idle(
  description: Description<Int, Int, Int>,
  commands: [Int],
  states: Set<Int>,
) -> Bool {
  every move in description.moves {
    if states.has(move.from) and commands.has(move.command) { move.to == move.from }
  }
}

// What the driver gives to `report`, which for a drift or a late reply is nothing.
fn report_of(event: Event) -> Report<Int, Int, Int>? {
  match event {
    :drifted(_) | :reply_turned_up(_, _) => none
    :answered(move) => :replied(move.command, move.reply)
    :reply_garbled(move, replies) => :garbled(move.command, replies)
    :reply_lost(move) => :delivered(move.command)
    :arrived_but_timed_out(move) => :timed_out(move.command)
    :command_lost(command) => :timed_out(command)
    :unwatched(_, commands) => :gap(commands)
    :seen_among(states) => :saw(states)
  }
}

fn latest_after(latest: Unanswered?, event: Event) -> Unanswered? {
  match event {
    :arrived_but_timed_out(move) => Unanswered { command: move.command, reply: move.reply }
    :command_lost(command) => Unanswered { command, reply: none }
    else => latest
  }
}

// Whether any open timeout is the latest, and going back to take its reply would keep this state.
spec fn can_go_back(tracker: Tracker<Int, Int, Int>, latest: Unanswered?, state: Int) -> Bool {
  timeout = tracker.timeout else return true
  unanswered = latest else return false
  timeout.command == unanswered.command
    and if unanswered.reply is some(reply) {
      every states: Set<Int> {
        if reports.covers(
          tracker.device,
          timeout.sent_from,
          :replied(timeout.command, reply),
          states,
        ) {
          states.has(state)
        }
      }
    }
}

// While the device does only what its description says, no report fails, and the state that it's
// really in stays possible. So `state()` never names another, and no command that's advised or
// called safe is forbidden in it. A late reply is either taken or refused. The run stops at an
// event that the description doesn't allow, or at a late reply that names the most recent timeout's
// command but isn't its reply.
fn keeps_the_true_state(
  description: Description<Int, Int, Int>,
  start: Int,
  events: [Event],
  plan: Plan<Int, Int, Int>,
  command: Int,
) -> Bool {
  claim result

  var tracker = Tracker.new(description) catch _ { return true }
  var state = start, latest: Unanswered? = none
  if not description.states.has(state) { return true }
  for event in events {
    // This is the law itself. What's returned below follows from it.
    invariant tracker.device.matches(description) and tracker.possible.has(state)
    invariant can_go_back(tracker, latest, state)

    next = state_after(description, state, event) else break
    if event is :reply_turned_up(named, reply) {
      if latest is some(unanswered) and unanswered.command == named and unanswered.reply != reply {
        break
      }

      if not takes_in_late(edit tracker, latest, state, named, reply) { return false }
    } else {
      if not takes_in(edit tracker, description, latest, state, event, next) { return false }
      latest = latest_after(latest, event)
    }

    state = next
  }

  is_offered = tracker.is_safe(command) or tracker.advise(plan) == :send(command)
  tracker.possible.has(state)
    and (tracker.state() else state) == state
    and not (is_offered and description.forbidden.has((state, command)))
}

// Reports one event of such a run, and returns whether that succeeded.
fn takes_in(
  edit tracker: Tracker<Int, Int, Int>,
  description: Description<Int, Int, Int>,
  latest: Unanswered?,
  state: Int,
  event: Event,
  next: Int,
) -> Bool {
  proved require tracker.device.matches(description) and tracker.possible.has(state)
  proved require state_after(description, state, event) == next
  proved require can_go_back(tracker, latest, state)
  claim result and tracker.possible.has(next)
  claim can_go_back(tracker, latest_after(latest, event), next)
  claim identical(tracker.device, old tracker.device)

  proof closed_confines(tracker.device, description, [], tracker.possible)
  prove if event is :drifted(_) { tracker.device.can_follow(state, [], next) }
  report = report_of(event) else return true
  spec before = tracker.possible
  spec explained = if event is :unwatched(_, _) { state } else { next }
  prove every move in description.moves {
    tracker.device.moves_from(move.from, move.command).has(move)
  }

  prove reports.explains(tracker.device, report, state, explained)
  prove reports.first_unknown(tracker.device.names, report) is none
  prove reports.fits(tracker.device, tracker.possible, report)
  tracker.report(report) catch _ { return false }
  prove tracker.possible.has(explained)
  if event is :unwatched(_, commands) {
    proof closed_confines(tracker.device, description, commands, tracker.possible)
  }

  prove every states: Set<Int> {
    if reports.narrows(tracker.device, before, report, tracker.possible)
        and tracker.device.is_closed(states, [])
        and states.has(state) {
      states.has(next)
    }
  } by {
    only_drifted(tracker.device, description, before, tracker.possible, states, state, event, next)
  }

  true
}

// Hands in a late reply of such a run, and returns whether it was either taken or refused.
fn takes_in_late(
  edit tracker: Tracker<Int, Int, Int>,
  latest: Unanswered?,
  state: Int,
  command: Int,
  reply: Int,
) -> Bool {
  proved require tracker.possible.has(state) and can_go_back(tracker, latest, state)
  proved require tracker.device.names.commands.has(command)
    and tracker.device.names.replies.has(reply)
  proved require if latest is some(unanswered) and unanswered.command == command {
    unanswered.reply == reply
  }

  claim result and tracker.possible.has(state) and can_go_back(tracker, latest, state)
  claim identical(tracker.device, old tracker.device)

  tracker.report_late(command, reply) catch error { return error is LateReplyError.refused }
  true
}

// If a gap's report only rules states out, the device can only have drifted during it.
proof fn only_drifted(
  device: Device<Int, Int, Int>,
  description: Description<Int, Int, Int>,
  before: Set<Int>,
  after: Set<Int>,
  states: Set<Int>,
  state: Int,
  event: Event,
  next: Int,
) {
  require device.matches(description), device.is_closed(before, []), before.has(state)
  require state_after(description, state, event) == next
  claim if event is :unwatched(_, commands)
      and reports.narrows(device, before, :gap(commands), after)
      and device.is_closed(states, [])
      and states.has(state) {
    states.has(next)
  }

  closed_confines(device, description, [], before)
  if device.is_closed(states, []) { closed_confines(device, description, [], states) }
  prove every move in description.moves {
    device.can_lead(move.from, move.command, device.names.replies, move.to)
  }
}

proof fn closed_confines(
  device: Device<Int, Int, Int>,
  description: Description<Int, Int, Int>,
  commands: [Int],
  states: Set<Int>,
) {
  require device.matches(description), device.is_closed(states, commands)
  claim confines(description, commands, states)

  prove every move in description.moves {
    if commands.has(move.command) { device.can_follow(move.from, commands, move.to) }
  }
}
