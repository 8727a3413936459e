// A description that has been checked, and indexed for the questions that are asked of it.
import ./description { Description, DescriptionError, Drift, Move }
import ./names { Names }

pub type Device<S: Key + Copy + Owned, C: Key + Copy + Owned, R: Key + Copy + Owned> {
  pub readonly names: Names<S, C, R>,
  moves: Map<(S, C), List<Move<S, C, R>>>,
  drifts: Map<S, List<Drift<S>>>,
  forbidden: Set<(S, C)>,
}
  claim not @names.states.is_empty() and not @names.replies.is_empty()
  claim every _, moves in @moves {
    every move in moves {
      @names.states.has(move.to)
        and @names.commands.has(move.command)
        and @names.replies.has(move.reply)
    }
  }
  claim every pair, moves in @moves {
    every move in moves { (move.from, move.command) == pair }
  }
  claim every _, drifts in @drifts {
    every drift in drifts { @names.states.has(drift.to) }
  }
  claim every state in @names.states {
    every command in @names.commands {
      @forbidden.has((state, command))
        or (@moves.get((state, command)) is some(moves) and not moves.is_empty())
    }
  }

pub fn Device.new(description: Description<S, C, R>) -> Device<S, C, R>
    fails DescriptionError<S, C, R> {
  claim succeeds == (description.lists_its_names() and description.is_complete())
  claim if succeeds { result.matches(description) }

  names = Names.of(description)
  moves = index_moves(description.moves)
  forbidden = Set.of(description.forbidden)
  check_complete(names, moves, forbidden)
  Device { names, moves, drifts: index_drifts(description.drifts), forbidden }
}

// Refuses a command that has no move where it isn't forbidden. To guess that it's ignored could
// lose the true state, and to guess that it's forbidden could call a goal impossible because of a
// line that was forgotten.
fn check_complete<S: Key + Copy + Owned, C: Key + Copy + Owned, R: Key + Copy + Owned>(
  names: Names<S, C, R>,
  moves: Map<(S, C), List<Move<S, C, R>>>,
  forbidden: Set<(S, C)>,
) fails DescriptionError<S, C, R> {
  claim succeeds == every state in names.states {
    every command in names.commands {
      moves.has((state, command)) or forbidden.has((state, command))
    }
  }

  for state in names.states {
    for command in names.commands {
      if not moves.has((state, command)) and not forbidden.has((state, command)) {
        fail :undescribed(state, command)
      }
    }
  }
}

fn index_moves<S: Key + Copy + Owned, C: Key + Copy + Owned, R: Key + Copy + Owned>(
  moves: [Move<S, C, R>],
) -> Map<(S, C), List<Move<S, C, R>>> {
  claim every pair: (S, C) {
    (result.get(pair) else []) == moves.filter(move => (move.from, move.command) == pair)
  }

  claim every from: S {
    every command: C {
      result.has((from, command))
        == any move in moves { move.from == from and move.command == command }
    }
  }

  claim every pair, group in result {
    not group.is_empty()
      and every move in group { moves.has(move) and (move.from, move.command) == pair }
  }

  moves.group_by(move => (move.from, move.command))
}

fn index_drifts<S: Key + Copy + Owned>(drifts: [Drift<S>]) -> Map<S, List<Drift<S>>> {
  claim every state: S {
    (result.get(state) else []) == drifts.filter(drift => drift.from == state)
  }

  claim every _, group in result {
    every drift in group { drifts.has(drift) }
  }

  drifts.group_by(drift => drift.from)
}

pub fn Device.forbids(self, state: S, command: C) -> Bool { @forbidden.has((state, command)) }

pub fn Device.is_safe(self, possible: Set<S>, command: C) -> Bool {
  claim result
    == (@names.commands.has(command) and every state in possible { not @forbids(state, command) })

  @names.commands.has(command) and possible.all(state => not @forbids(state, command))
}

// Whether all of the command's moves from these states stay where they are.
pub fn Device.only_asks(self, possible: Set<S>, command: C) -> Bool {
  possible.all(state => @moves_from(state, command).all(move => move.to == state))
}

// Where the command can take the device from any of these states, if it gives one of these replies.
pub fn Device.after(self, before: Set<S>, command: C, replies: Set<R>) -> Set<S> {
  claim every to: S {
    result.has(to) == any from in before { @can_lead(from, command, replies, to) }
  }

  var after = Set<S>()
  if replies.is_empty() { return after }
  for state in before {
    invariant every to in after {
      any from in before { @can_lead(from, command, replies, to) }
    }

    invariant every from in before {
      every to: S {
        if not _rest.has(from) and @can_lead(from, command, replies, to) { after.has(to) }
      }
    }

    if @is_unpredictable(state, command) { return @names.states }
    after.extend(@landings(state, command, replies))
  }

  after
}

fn Device.landings(self, from: S, command: C, replies: Set<R>) -> List<S> {
  claim every to: S {
    @is_unpredictable(from, command) or result.has(to) == @can_lead(from, command, replies, to)
  }

  @moves_from(from, command).filter(move => replies.has(move.reply)).map(move => move.to)
}

// Whether the command leaves each state in `before` as it is if its reply `fits`, and can give such
// a reply in each of them that's `kept`. Some reply has to fit.
pub fn Device.only_sifts(
  self,
  before: Set<S>,
  command: C,
  kept: Set<S>,
  fits: pure fn(R) -> Bool,
) -> Bool {
  before.all(from => {
    moves = @moves_from(from, command)
    if moves.is_empty() { return @names.states.all(to => to == from) }  // It may go anywhere.
    moves.all(move => move.to == from or not fits(move.reply))
      and (moves.any(move => fits(move.reply)) or not kept.has(from))
  })
}

// These states, and all that can be reached from them by drifting and by any run of these commands.
pub fn Device.spread(self, take start: Set<S>, commands: [C]) -> Set<S> {
  claim result.has_all(old start) and @is_closed(result, commands)
  claim @is_forced(old start, commands, result)

  // Each command is followed from each state, so repeats would multiply the time.
  distinct = Set.of(commands).keys()
  prove every from: S {
    every to: S {
      @can_follow(from, distinct, to) == @can_follow(from, commands, to)
    }
  }

  // The loop ends because it can only reach these, and follows each of them once.
  spec candidates = start.keys() + @names.states.keys()

  // A Set keeps its order, so those from `done` on are still to be followed.
  var reached = start, done = 0
  while done < reached.size {
    decreases candidates.size - done

    // So `reached` is never larger than `candidates`.
    invariant every state in reached { candidates.has(state) }

    // States are only ever added.
    invariant 0 <= done <= reached.size and reached.has_all(old start)
    invariant @is_forced(old start, commands, reached)
    invariant every at in 0..done {
      every to: S {
        if @can_follow(reached.key_at(at), commands, to) { reached.has(to) }
      }
    }

    proof pigeonhole(reached.keys(), state => state, candidates)
    state = copy reached.key_at(done)
    if distinct.any(command => @is_unpredictable(state, command)) {
      prove every to: S { @can_follow(state, commands, to) == @names.states.has(to) }
      return reached.union(@names.states)
    }

    // Without this step, showing that only candidates are reached takes the prover's longest
    // search.
    prove every to in @followers(state, distinct) { @names.states.has(to) and candidates.has(to) }
    reached.extend(@followers(state, distinct))
    done += 1
  }

  reached
}

fn Device.followers(self, from: S, commands: [C]) -> List<S> {
  claim if not commands.any(command => @is_unpredictable(from, command)) {
    every to: S { result.has(to) == @can_follow(from, commands, to) }
  }

  @drifts_from(from).map(drift => drift.to)
    + commands.flat_map(command => @landings(from, command, @names.replies))
}

// Whether nothing says what the command does in this state, so that it may do anything. That's only
// so where it's forbidden.
fn Device.is_unpredictable(self, state: S, command: C) -> Bool {
  @moves_from(state, command).is_empty()
}

pub fn Device.moves_from(self, state: S, command: C) -> [Move<S, C, R>] {
  @moves.get((state, command)) else []
}

pub fn Device.drifts_from(self, state: S) -> [Drift<S>] { @drifts.get(state) else [] }

// The claims are written in terms of these definitions.

// Whether the command can take the device from one state to another, with this reply.
pub spec fn Device.can_move(self, from: S, command: C, reply: R, to: S) -> Bool {
  moves = @moves_from(from, command)
  if moves.is_empty() { return @names.states.has(to) }
  any move in moves { move.reply == reply and move.to == to }
}

// Whether the command can take the device from one state to another, with one of these replies.
pub spec fn Device.can_lead(self, from: S, command: C, replies: Set<R>, to: S) -> Bool {
  moves = @moves_from(from, command)
  if moves.is_empty() { return @names.states.has(to) and not replies.is_empty() }
  any move in moves { replies.has(move.reply) and move.to == to }
}

// Whether one drift, or one of these commands, can take the device from one state to another.
pub spec fn Device.can_follow(self, from: S, commands: [C], to: S) -> Bool {
  opaque

  claim if result { @names.states.has(to) }

  (any drift in @drifts_from(from) { drift.to == to })
    or any command in commands { @can_lead(from, command, @names.replies, to) }
}

// Whether neither a drift nor one of these commands can lead out of the set.
pub spec fn Device.is_closed(self, states: Set<S>, commands: [C]) -> Bool {
  every from in states {
    every to: S {
      if @can_follow(from, commands, to) { states.has(to) }
    }
  }
}

// Whether every closed set that has the start has these states too, so that none is there
// needlessly.
spec fn Device.is_forced(self, start: Set<S>, commands: [C], states: Set<S>) -> Bool {
  every other: Set<S> {
    if other.has_all(start) and @is_closed(other, commands) { other.has_all(states) }
  }
}

// Whether the index says just what the description does.
pub spec fn Device.matches(self, description: Description<S, C, R>) -> Bool {
  (every state: S { @names.states.has(state) == description.states.has(state) })
    and (every command: C {
      @names.commands.has(command) == description.commands.has(command)
    })
    and (every reply: R { @names.replies.has(reply) == description.replies.has(reply) })
    and (every pair: (S, C) { @forbids(pair.0, pair.1) == description.forbidden.has(pair) })
    and (every pair: (S, C) {
      @moves_from(pair.0, pair.1)
        == description.moves.filter(move => (move.from, move.command) == pair)
    })
    and every state: S {
      @drifts_from(state) == description.drifts.filter(drift => drift.from == state)
    }
}
