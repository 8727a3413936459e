// A description that has been checked, and indexed for the questions that are asked of it.
import ./description { Description, DescriptionError, Drift, Move, Unknown }

pub type Device<S: Key + Copy + Owned, C: Key + Copy + Owned, R: Key + Copy + Owned> {
  pub readonly states: Set<S>,
  pub readonly commands: Set<C>,
  pub readonly replies: Set<R>,
  moves: Map<(S, C), List<Move<S, C, R>>>,
  drifts: Map<S, List<Drift<S>>>,
  forbidden: Set<(S, C)>,
}

pub fn Device.new(description: Description<S, C, R>) -> Device<S, C, R> {
  device = Device {
    states: Set.of(description.states),
    commands: Set.of(description.commands),
    replies: Set.of(description.replies),
    moves: description.moves.group_by(move => (move.from, move.command)),
    drifts: description.drifts.group_by(drift => drift.from),
    forbidden: Set.of(description.forbidden),
  }

  if device.first_mistake(description) is some(mistake) { fail mistake }
  device
}

fn Device.first_mistake(self, description: Description<S, C, R>) -> DescriptionError<S, C, R>? {
  if @states.is_empty() { return :no_states }
  if @replies.is_empty() { return :no_replies }
  for move in description.moves {
    if @first_unknown([move.from, move.to], [move.command], [move.reply]) is some(name) {
      return :unknown(name)
    }
  }

  for (state, command) in description.forbidden {
    if @first_unknown([state], [command], []) is some(name) { return :unknown(name) }
  }

  for drift in description.drifts {
    if @first_unknown([drift.from, drift.to], [], []) is some(name) { return :unknown(name) }
  }

  // To guess that such a command is ignored could lose the true state, and to guess that it's
  // forbidden could call a goal impossible because of a line that was forgotten.
  for state in @states {
    for command in @commands {
      if not @moves.has((state, command)) and not @forbids(state, command) {
        return :undescribed(state, command)
      }
    }
  }

  none
}

pub fn Device.first_unknown(self, states: [S], commands: [C], replies: [R]) -> Unknown<S, C, R>? {
  if states.first_where(state => not @states.has(state)) is some(state) { return :state(state) }
  if commands.first_where(command => not @commands.has(command)) is some(command) {
    return :command(command)
  }

  if replies.first_where(reply => not @replies.has(reply)) is some(reply) { return :reply(reply) }
  none
}

pub fn Device.forbids(self, state: S, command: C) -> Bool { @forbidden.has((state, command)) }
