// What a user writes down about a device, and the mistakes in it that can be found by reading it.
//
// S, C and R are the user's own types for states, commands and replies.

// In state `from`, the device may answer `command` with `reply` and go to state `to`. If it can do
// several things with one command, each is a move of its own.
pub data Move<S, C, R> { from: S, command: C, reply: R, to: S }

// In state `from`, the device may go to state `to` by itself, at any time and without a word, as
// when a job finishes or a watchdog fires.
pub data Drift<S> { from: S, to: S }

// Each command needs a move in each state, unless it's forbidden there. A forbidden command may
// have moves too, which say what happens if it's sent anyway. If it has none, anything may happen.
pub data Description<S, C, R> {
  states: List<S>,
  commands: List<C>,
  replies: List<R>,
  moves: List<Move<S, C, R>>,
  forbidden: List<(S, C)> = [],
  drifts: List<Drift<S>> = [],
}

// Whether it has a state and a reply, and lists every name that it uses.
pub spec fn Description.lists_its_names<S: Key, C: Key, R: Key>(self) -> Bool {
  not @states.is_empty()
    and not @replies.is_empty()
    and (every move in @moves {
      @states.has(move.from)
        and @commands.has(move.command)
        and @replies.has(move.reply)
        and @states.has(move.to)
    })
    and (every pair in @forbidden { @states.has(pair.0) and @commands.has(pair.1) })
    and every drift in @drifts { @states.has(drift.from) and @states.has(drift.to) }
}

// Whether each command has a move in each state where it isn't forbidden.
pub spec fn Description.is_complete<S: Key, C: Key, R: Key>(self) -> Bool {
  every state in @states {
    every command in @commands {
      @forbidden.has((state, command))
        or any move in @moves { move.from == state and move.command == command }
    }
  }
}

// Something that was named, but isn't among the description's states, commands or replies.
pub type Unknown<S, C, R> = state(S) | command(C) | reply(R)

Unknown<S: Shown, C: Shown, R: Shown> is Shown {
  fn text(self) -> Text {
    match self {
      :state(state) => "the description doesn't list the state {state}"
      :command(command) => "the description doesn't list the command {command}"
      :reply(reply) => "the description doesn't list the reply {reply}"
    }
  }
}

pub type DescriptionError<S, C, R> =
  | no_states
  | no_replies
  | unknown(Unknown<S, C, R>)
  | undescribed(S, C)

DescriptionError<S: Shown, C: Shown, R: Shown> is Shown {
  fn text(self) -> Text {
    match self {
      :no_states => "the description has no states"
      :no_replies => "the description has no replies, so list one that stands for silence"
      :unknown(unknown) => "{unknown}"
      :undescribed(state, command) => "{command} has no move in {state}, and isn't forbidden there"
    }
  }
}
