// What a driver can say that it sent and saw, and how each report changes the possible states.
import ./description { Unknown }
import ./device { Device }
import ./names { Names }

pub type Report<S, C, R> =
  // The command arrived once, and this was its reply.
  | replied(C, R)
  // The command arrived once, and its reply was one of these.
  | garbled(C, List<R>)
  // The command arrived once, but its reply was missed.
  | delivered(C)
  // The command may have arrived once, or not at all.
  | timed_out(C)
  // Any of these commands may have arrived, any number of times and in any order.
  | gap(List<C>)
  // The device was seen to be in one of these states, as by a sensor or an operator.
  | saw(List<S>)

pub type ReportError<S, C, R> =
  | unknown(Unknown<S, C, R>)
  // The report fits none of these states, which were the possible ones before it.
  | contradiction(List<S>)

ReportError<S: Shown, C: Shown, R: Shown> is Shown {
  fn text(self) -> Text {
    match self {
      :unknown(unknown) => "{unknown}"
      :contradiction(states) => "the report fits none of the possible states, which were {states}"
    }
  }
}

pub fn first_unknown<S: Key + Copy + Owned, C: Key + Copy + Owned, R: Key + Copy + Owned>(
  names: Names<S, C, R>,
  report: Report<S, C, R>,
) -> Unknown<S, C, R>? {
  match report {
    :replied(command, reply) => names.first_unknown([], [command], [reply])
    :garbled(command, replies) => names.first_unknown([], [command], replies)
    :delivered(command) | :timed_out(command) => names.first_unknown([], [command], [])
    :gap(commands) => names.first_unknown([], commands, [])
    :saw(states) => names.first_unknown(states, [], [])
  }
}

// The states that are possible after this report, given those that were possible before it. There
// are none if it fits none of those.
pub fn possible_after<S: Key + Copy + Owned, C: Key + Copy + Owned, R: Key + Copy + Owned>(
  device: Device<S, C, R>,
  before: Set<S>,
  report: Report<S, C, R>,
) -> Set<S> {
  match report {
    :replied(command, reply) => device.spread(device.after(before, command, Set.of([reply])), [])
    :garbled(command, replies) => device.spread(device.after(before, command, Set.of(replies)), [])
    :delivered(command) => device.spread(device.after(before, command, device.names.replies), [])
    :timed_out(command) =>
      device.spread(device.after(before, command, device.names.replies).union(before), [])
    :gap(commands) => device.spread(before, commands)
    :saw(states) => device.spread(before.intersection(Set.of(states)), [])
  }
}
