// What a driver can say that it sent and saw, and how each report changes the possible states.
import ./description { Unknown }
import ./device { Device }
import ./names { Names }

pub type Report<S, C, R> =
  // The command arrived once, and this was its reply.
  | replied(C, R)
  // The command arrived once, and its reply was one of these.
  | garbled(C, List<R>)
  // The command arrived once, but its reply was missed.
  | delivered(C)
  // The command may have arrived once, or not at all.
  | timed_out(C)
  // Any of these commands may have arrived, any number of times and in any order.
  | gap(List<C>)
  // The device was seen to be in one of these states, as by a sensor or an operator.
  | saw(List<S>)

Report<S: Shown, C: Shown, R: Shown> is Shown {
  fn text(self) -> Text {
    match self {
      :replied(command, reply) => "replied({command}, {reply})"
      :garbled(command, replies) => "garbled({command}, {replies})"
      :delivered(command) => "delivered({command})"
      :timed_out(command) => "timed_out({command})"
      :gap(commands) => "gap({commands})"
      :saw(states) => "saw({states})"
    }
  }
}

pub type ReportError<S, C, R> =
  | unknown(Unknown<S, C, R>)
  // The report fits none of these states, which were the possible ones before it.
  | contradiction(List<S>)

ReportError<S: Shown, C: Shown, R: Shown> is Shown {
  fn text(self) -> Text {
    match self {
      :unknown(unknown) => "{unknown}"
      :contradiction(states) => "the report fits none of the possible states, which were {states}"
    }
  }
}

// No timeout of this command is open to an answer. It's apart from `ReportError`, since a new case
// there would stop a program's `match` from compiling.
pub type LateReplyError = | refused

LateReplyError is Shown {
  fn text(self) -> Text { "no timeout of that command is open to an answer" }
}

pub fn first_unknown<S: Key + Copy + Owned, C: Key + Copy + Owned, R: Key + Copy + Owned>(
  names: Names<S, C, R>,
  report: Report<S, C, R>,
) -> Unknown<S, C, R>? {
  claim (result is none) == match report {
    :replied(command, reply) => names.commands.has(command) and names.replies.has(reply)
    :garbled(command, replies) => names.commands.has(command)
      and every reply in replies { names.replies.has(reply) }
    :delivered(command) | :timed_out(command) => names.commands.has(command)
    :gap(commands) => every command in commands { names.commands.has(command) }
    :saw(states) => every state in states { names.states.has(state) }
  }

  match report {
    :replied(command, reply) => names.first_unknown([], [command], [reply])
    :garbled(command, replies) => names.first_unknown([], [command], replies)
    :delivered(command) | :timed_out(command) => names.first_unknown([], [command], [])
    :gap(commands) => names.first_unknown([], commands, [])
    :saw(states) => names.first_unknown(states, [], [])
  }
}

// The states that are possible after this report, given those that were possible before it. There
// are none if it fits none of those.
pub fn possible_after<S: Key + Copy + Owned, C: Key + Copy + Owned, R: Key + Copy + Owned>(
  device: Device<S, C, R>,
  before: Set<S>,
  report: Report<S, C, R>,
) -> Set<S> {
  claim covers(device, before, report, result)
  claim every other: Set<S> {
    if covers(device, before, report, other) { other.has_all(result) }
  }

  claim result.is_empty() == not fits(device, before, report)

  start = explained(device, before, report)
  prove if start.is_empty() { covers(device, before, report, start) }
  device.spread(start, if report is :gap(commands) { commands } else { [] })
}

// Where the reported event itself can leave the device, before it drifts or a gap's commands
// arrive.
fn explained<S: Key + Copy + Owned, C: Key + Copy + Owned, R: Key + Copy + Owned>(
  device: Device<S, C, R>,
  before: Set<S>,
  report: Report<S, C, R>,
) -> Set<S> {
  claim every to: S {
    result.has(to) == any from in before { explains(device, report, from, to) }
  }

  match report {
    :replied(command, reply) => device.after(before, command, Set.of([reply]))
    :garbled(command, replies) => device.after(before, command, Set.of(replies))
    :delivered(command) => device.after(before, command, device.names.replies)
    :timed_out(command) => device.after(before, command, device.names.replies).union(before)
    :gap(_) => before
    :saw(states) => before.intersection(Set.of(states))
  }
}

// Whether the report did nothing but rule out the states that aren't in `after`. The event can't
// have moved the device, and no drift leads back to a state that it ruled out.
pub fn only_rules_out<S: Key + Copy + Owned, C: Key + Copy + Owned, R: Key + Copy + Owned>(
  device: Device<S, C, R>,
  before: Set<S>,
  report: Report<S, C, R>,
  after: Set<S>,
) -> Bool {
  proved require fits(device, before, report)
  claim result == narrows(device, before, report, after)

  match report {
    :replied(command, heard) => device.only_sifts(before, command, after, reply => reply == heard)
    :garbled(command, replies) => {
      heard = Set.of(replies)
      device.only_sifts(before, command, after, reply => heard.has(reply))
    }
    :delivered(command) | :timed_out(command) =>
      device.only_sifts(before, command, after, _ => true)
    :gap(commands) =>
      Set.of(commands).all(command => device.only_sifts(before, command, after, _ => true))
    :saw(states) => {
      seen = Set.of(states)
      after.all(state => seen.has(state) or not before.has(state))
    }
  }
}

// The claims are written in terms of these definitions.

// Whether the report could be true of a device that went from one state to another.
pub spec fn explains<S: Key + Copy + Owned, C: Key + Copy + Owned, R: Key + Copy + Owned>(
  device: Device<S, C, R>,
  report: Report<S, C, R>,
  from: S,
  to: S,
) -> Bool {
  match report {
    :replied(command, reply) => device.can_move(from, command, reply, to)
    :garbled(command, replies) => any reply in replies { device.can_move(from, command, reply, to) }
    :delivered(command) => device.can_lead(from, command, device.names.replies, to)
    :timed_out(command) => to == from or device.can_lead(from, command, device.names.replies, to)
    :gap(_) => to == from
    :saw(states) => to == from and states.has(to)
  }
}

// Whether the report could be true of a device in one of these states.
pub spec fn fits<S: Key + Copy + Owned, C: Key + Copy + Owned, R: Key + Copy + Owned>(
  device: Device<S, C, R>,
  before: Set<S>,
  report: Report<S, C, R>,
) -> Bool {
  any to: S {
    any from in before { explains(device, report, from, to) }
  }
}

// Whether `after` has every state that the device could be in, at any time until the next report.
pub spec fn covers<S: Key + Copy + Owned, C: Key + Copy + Owned, R: Key + Copy + Owned>(
  device: Device<S, C, R>,
  before: Set<S>,
  report: Report<S, C, R>,
  after: Set<S>,
) -> Bool {
  (every from in before {
    every to: S {
      if explains(device, report, from, to) { after.has(to) }
    }
  }) and device.is_closed(after, if report is :gap(commands) { commands } else { [] })
}

// Whether nothing that the report allows for can move the device, and it fits each state that's
// still possible after it.
pub spec fn narrows<S: Key + Copy + Owned, C: Key + Copy + Owned, R: Key + Copy + Owned>(
  device: Device<S, C, R>,
  before: Set<S>,
  report: Report<S, C, R>,
  after: Set<S>,
) -> Bool {
  (every from in before {
    every to: S {
      if explains(device, report, from, to) { to == from }
    }
  })
    and (if report is :gap(commands) {
      every command in commands {
        every from in before {
          every to: S {
            if device.can_lead(from, command, device.names.replies, to) { to == from }
          }
        }
      }
    })
    and every state in before {
      if after.has(state) { explains(device, report, state, state) }
    }
}
