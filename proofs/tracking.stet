// The law about tracking over a whole run, as a function that makes the run and is proved to return
// true.
part of recovery

// Something that the device really does.
type Change = drifted(Drift<Int>) | moved(Move<Int, Int, Int>)

// What really happens, and what the driver makes of it.
type Event =
  | drifted(Drift<Int>)
  | answered(Move<Int, Int, Int>)
  | reply_garbled(Move<Int, Int, Int>, List<Int>)
  | reply_lost(Move<Int, Int, Int>)
  | arrived_but_timed_out(Move<Int, Int, Int>)
  | command_lost(Int)
  // The device made these changes, and the driver only knows which commands may have arrived.
  | unwatched(List<Change>, List<Int>)
  | seen_among(List<Int>)

// Where an event leaves the device, or none if the description doesn't allow it or the driver's
// account of it is wrong.
fn state_after(description: Description<Int, Int, Int>, state: Int, event: Event) -> Int? {
  match event {
    :drifted(drift) => changed(description, state, :drifted(drift))
    :answered(move) | :reply_lost(move) | :arrived_but_timed_out(move) =>
      changed(description, state, :moved(move))
    :reply_garbled(move, replies) => {
      if not replies.has(move.reply) or not are_among(replies, description.replies) { return none }
      changed(description, state, :moved(move))
    }
    :command_lost(command) => if description.commands.has(command) { state } else { none }
    :unwatched(changes, commands) => {
      if not are_among(commands, description.commands) { return none }
      state_after_gap(description, state, changes, commands)
    }
    :seen_among(states) => if states.has(state) and are_among(states, description.states) {
      state
    } else {
      none
    }
  }
}

fn are_among(names: [Int], listed: [Int]) -> Bool { names.all(name => listed.has(name)) }

fn changed(description: Description<Int, Int, Int>, state: Int, change: Change) -> Int? {
  match change {
    :drifted(drift) if drift.from == state and description.drifts.has(drift) => drift.to
    :moved(move) if move.from == state and description.moves.has(move) => move.to
    else => none
  }
}

fn state_after_gap(
  description: Description<Int, Int, Int>,
  start: Int,
  changes: [Change],
  commands: [Int],
) -> Int? {
  claim every states: Set<Int> {
    if result is some(end) and states.has(start) and confines(description, commands, states) {
      states.has(end)
    }
  }

  var state = start
  for change in changes {
    if change is :moved(move) and not commands.has(move.command) { return none }
    state = try changed(description, state, change)
  }

  state
}

// Whether the description has no drift, and no move for these commands, that leads out of the
// states.
spec fn confines(
  description: Description<Int, Int, Int>,
  commands: [Int],
  states: Set<Int>,
) -> Bool {
  (every drift in description.drifts {
    if states.has(drift.from) { states.has(drift.to) }
  })
    and every move in description.moves {
      if states.has(move.from) and commands.has(move.command) { states.has(move.to) }
    }
}

// What the driver reports, which for a drift is nothing.
fn report_of(event: Event) -> Report<Int, Int, Int>? {
  match event {
    :drifted(_) => none
    :answered(move) => :replied(move.command, move.reply)
    :reply_garbled(move, replies) => :garbled(move.command, replies)
    :reply_lost(move) => :delivered(move.command)
    :arrived_but_timed_out(move) => :timed_out(move.command)
    :command_lost(command) => :timed_out(command)
    :unwatched(_, commands) => :gap(commands)
    :seen_among(states) => :saw(states)
  }
}

// While the device does only what its description says, no report fails, and the state that it's
// really in stays possible. So `state()` never names another, and no command that's advised or
// called safe is forbidden in it. The run stops at an event that the description doesn't allow.
fn keeps_the_true_state(
  description: Description<Int, Int, Int>,
  start: Int,
  events: [Event],
  plan: Plan<Int, Int, Int>,
  command: Int,
) -> Bool {
  claim result

  var tracker = Tracker.new(description) catch _ { return true }
  var state = start
  if not description.states.has(state) { return true }
  for event in events {
    // This is the law itself. What's returned below follows from it.
    invariant tracker.device.matches(description) and tracker.possible.has(state)

    next = state_after(description, state, event) else break
    if not takes_in(edit tracker, description, state, event, next) { return false }
    state = next
  }

  is_offered = tracker.is_safe(command) or tracker.advise(plan) == :send(command)
  tracker.possible.has(state)
    and (tracker.state() else state) == state
    and not (is_offered and description.forbidden.has((state, command)))
}

// Reports one event of such a run, and returns whether that succeeded.
fn takes_in(
  edit tracker: Tracker<Int, Int, Int>,
  description: Description<Int, Int, Int>,
  state: Int,
  event: Event,
  next: Int,
) -> Bool {
  proved require tracker.device.matches(description) and tracker.possible.has(state)
  proved require state_after(description, state, event) == next
  claim result and tracker.possible.has(next)
  claim identical(tracker.device, old tracker.device)

  proof closed_confines(tracker.device, description, [], tracker.possible)
  report = report_of(event) else return true
  spec explained = if event is :unwatched(_, _) { state } else { next }
  prove every move in description.moves {
    tracker.device.moves_from(move.from, move.command).has(move)
  }

  prove reports.explains(tracker.device, report, state, explained)
  prove reports.first_unknown(tracker.device.names, report) is none
  prove reports.fits(tracker.device, tracker.possible, report)
  tracker.report(report) catch _ { return false }
  prove tracker.possible.has(explained)
  if event is :unwatched(_, commands) {
    proof closed_confines(tracker.device, description, commands, tracker.possible)
  }

  true
}

proof fn closed_confines(
  device: Device<Int, Int, Int>,
  description: Description<Int, Int, Int>,
  commands: [Int],
  states: Set<Int>,
) {
  require device.matches(description), device.is_closed(states, commands)
  claim confines(description, commands, states)

  prove every move in description.moves {
    if commands.has(move.command) { device.can_follow(move.from, commands, move.to) }
  }
}
