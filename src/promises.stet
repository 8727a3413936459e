// What a user knows that a device will do sooner or later. Only a search that allows repeats relies
// on it, and it never changes which states are possible.
import ./description { Description, Drift, Move }

pub type PromiseError<S, C, R> =
  | unknown_state(S)
  | unknown_move(Move<S, C, R>)
  // This state is marked as passing, but has no drift to another.
  | no_way_out(S)
  // All of this command's moves in this state are marked as setbacks.
  | only_setbacks(S, C)

PromiseError<S: Shown, C: Shown, R: Shown> is Shown {
  fn text(self) -> Text {
    match self {
      :unknown_state(state) => "the passing state {state} isn't described"
      :unknown_move(Move { from, command, reply, to }) =>
        "the setback where {command} in {from} answers {reply} and goes to {to} isn't described"
      :no_way_out(state) => "the passing state {state} has no drift to another state"
      :only_setbacks(state, command) => "every move of {command} in {state} is a setback"
    }
  }
}

// Nothing else is promised: any other drift may never happen, and any other move may happen every
// time.
pub type Promises<S: Key + Copy + Owned, C: Key + Copy + Owned, R: Key + Copy + Owned> {
  // The device never stays in one of these for good, whatever is sent. It may come back to it.
  pub readonly passing: Set<S>,
  // The device makes each of these only finitely often while its command is sent again and again.
  pub readonly setbacks: Set<Move<S, C, R>>,
}

pub fn Promises.nothing() -> Promises<S, C, R> { Promises { passing: Set(), setbacks: Set() } }

// Refuses promises that no device could keep, since a plan that relied on them would never end.
pub fn Promises.new(
  description: Description<S, C, R>,
  passing: [S],
  setbacks: [Move<S, C, R>],
) -> Promises<S, C, R> fails PromiseError<S, C, R> {
  claim succeeds == can_be_kept(description, passing, setbacks)
  claim if succeeds { result.matches(passing, setbacks) }

  states = Set.of(description.states)
  leaving = states_left_by(description.drifts)
  for state in passing {
    if not states.has(state) { fail :unknown_state(state) }
    if not leaving.has(state) { fail :no_way_out(state) }
  }

  moves = Set.of(description.moves)
  marked = Set.of(setbacks)
  has_other = pairs_with_other_moves(description.moves, marked)
  for setback in setbacks {
    if not moves.has(setback) { fail :unknown_move(setback) }
    if not has_other.has((setback.from, setback.command)) {
      fail :only_setbacks(setback.from, setback.command)
    }
  }

  Promises { passing: Set.of(passing), setbacks: marked }
}

fn states_left_by<S: Key + Copy + Owned>(drifts: [Drift<S>]) -> Set<S> {
  claim every state: S {
    result.has(state) == any drift in drifts { drift.from == state and drift.to != state }
  }

  var states = Set<S>()
  for drift in drifts {
    if drift.to != drift.from { states.add(drift.from) }
  }

  states
}

// The pairs of a state and a command that have a move that isn't a setback.
fn pairs_with_other_moves<S: Key + Copy + Owned, C: Key + Copy + Owned, R: Key + Copy + Owned>(
  moves: [Move<S, C, R>],
  setbacks: Set<Move<S, C, R>>,
) -> Set<(S, C)> {
  claim every from: S {
    every command: C {
      result.has((from, command)) == any move in moves {
        move.from == from and move.command == command and not setbacks.has(move)
      }
    }
  }

  var pairs = Set<(S, C)>()
  for move in moves {
    if not setbacks.has(move) { pairs.add((move.from, move.command)) }
  }

  pairs
}

// The claims are written in terms of these definitions.

// Whether they only mark what's described, each passing state has a drift to another, and each
// setback's command has a move in that state that isn't one.
pub spec fn can_be_kept<S: Key, C: Key, R: Key>(
  description: Description<S, C, R>,
  passing: [S],
  setbacks: [Move<S, C, R>],
) -> Bool {
  (every state in passing {
    description.states.has(state)
      and any drift in description.drifts { drift.from == state and drift.to != state }
  })
    and every setback in setbacks {
      description.moves.has(setback) and any move in description.moves {
        move.from == setback.from and move.command == setback.command and not setbacks.has(move)
      }
    }
}

// Whether these are just the promises that were listed.
pub spec fn Promises.matches(self, passing: [S], setbacks: [Move<S, C, R>]) -> Bool {
  (every state: S { @passing.has(state) == passing.has(state) })
    and every move: Move<S, C, R> { @setbacks.has(move) == setbacks.has(move) }
}
