// A description that has been checked, and indexed for the questions that are asked of it.
import ./description { Description, DescriptionError, Drift, Move, Unknown }

pub type Device<S: Key + Copy + Owned, C: Key + Copy + Owned, R: Key + Copy + Owned> {
  pub readonly states: Set<S>,
  pub readonly commands: Set<C>,
  pub readonly replies: Set<R>,
  moves: Map<(S, C), List<Move<S, C, R>>>,
  drifts: Map<S, List<Drift<S>>>,
  forbidden: Set<(S, C)>,
}

pub fn Device.new(description: Description<S, C, R>) -> Device<S, C, R> {
  device = Device {
    states: Set.of(description.states),
    commands: Set.of(description.commands),
    replies: Set.of(description.replies),
    moves: description.moves.group_by(move => (move.from, move.command)),
    drifts: description.drifts.group_by(drift => drift.from),
    forbidden: Set.of(description.forbidden),
  }

  if device.first_mistake(description) is some(mistake) { fail mistake }
  device
}

fn Device.first_mistake(self, description: Description<S, C, R>) -> DescriptionError<S, C, R>? {
  if @states.is_empty() { return :no_states }
  if @replies.is_empty() { return :no_replies }
  for move in description.moves {
    if @first_unknown([move.from, move.to], [move.command], [move.reply]) is some(name) {
      return :unknown(name)
    }
  }

  for (state, command) in description.forbidden {
    if @first_unknown([state], [command], []) is some(name) { return :unknown(name) }
  }

  for drift in description.drifts {
    if @first_unknown([drift.from, drift.to], [], []) is some(name) { return :unknown(name) }
  }

  // To guess that such a command is ignored could lose the true state, and to guess that it's
  // forbidden could call a goal impossible because of a line that was forgotten.
  for state in @states {
    for command in @commands {
      if not @moves.has((state, command)) and not @forbids(state, command) {
        return :undescribed(state, command)
      }
    }
  }

  none
}

pub fn Device.first_unknown(self, states: [S], commands: [C], replies: [R]) -> Unknown<S, C, R>? {
  if states.first_where(state => not @states.has(state)) is some(state) { return :state(state) }
  if commands.first_where(command => not @commands.has(command)) is some(command) {
    return :command(command)
  }

  if replies.first_where(reply => not @replies.has(reply)) is some(reply) { return :reply(reply) }
  none
}

pub fn Device.forbids(self, state: S, command: C) -> Bool { @forbidden.has((state, command)) }

// Where the command can take the device from any of these states, if it gives one of these replies.
pub fn Device.after(self, before: Set<S>, command: C, replies: Set<R>) -> Set<S> {
  var after = Set<S>()
  for state in before { @add_landings(edit after, state, command, replies) }
  after
}

// These states, and all that can be reached from them by drifting and by any run of these commands.
pub fn Device.spread(self, take start: Set<S>, commands: [C]) -> Set<S> {
  // A Set keeps its order, so those from `done` on are still to be followed.
  var reached = start, done = 0
  while done < reached.size {
    state = copy reached.key_at(done)
    for drift in @drifts_from(state) { reached.add(drift.to) }
    for command in commands { @add_landings(edit reached, state, command, @replies) }
    done += 1
  }

  reached
}

fn Device.add_landings(self, edit landings: Set<S>, from: S, command: C, replies: Set<R>) {
  moves = @moves_from(from, command)

  // Nothing says what this forbidden command does, so it may do anything.
  if moves.is_empty() and not replies.is_empty() and landings.size < @states.size {
    landings.add_all(@states)
  }

  for move in moves {
    if replies.has(move.reply) { landings.add(move.to) }
  }
}

pub fn Device.moves_from(self, state: S, command: C) -> [Move<S, C, R>] {
  @moves.get((state, command)) else []
}

pub fn Device.drifts_from(self, state: S) -> [Drift<S>] { @drifts.get(state) else [] }
