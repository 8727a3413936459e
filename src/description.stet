// What a user writes down about a device, and the mistakes in it that can be found by reading it.
//
// S, C and R are the user's own types for states, commands and replies.

// In state `from`, the device may answer `command` with `reply` and go to state `to`. If it can do
// several things with one command, each is a move of its own.
pub data Move<S, C, R> { from: S, command: C, reply: R, to: S }

// In state `from`, the device may go to state `to` by itself, at any time and without a word, as
// when a job finishes or a watchdog fires.
pub data Drift<S> { from: S, to: S }

// Each command needs a move in each state, unless it's forbidden there. A forbidden command may
// have moves too, which say what happens if it's sent anyway. If it has none, anything may happen.
pub data Description<S, C, R> {
  states: List<S>,
  commands: List<C>,
  replies: List<R>,
  moves: List<Move<S, C, R>>,
  forbidden: List<(S, C)> = [],
  drifts: List<Drift<S>> = [],
}

// Something that was named, but isn't among the description's states, commands or replies.
pub type Unknown<S, C, R> = state(S) | command(C) | reply(R)

Unknown<S: Shown, C: Shown, R: Shown> is Shown {
  fn text(self) -> Text {
    match self {
      :state(state) => "the description doesn't list the state {state}"
      :command(command) => "the description doesn't list the command {command}"
      :reply(reply) => "the description doesn't list the reply {reply}"
    }
  }
}

pub type DescriptionError<S, C, R> =
  | no_states
  | no_replies
  | unknown(Unknown<S, C, R>)
  | undescribed(S, C)

DescriptionError<S: Shown, C: Shown, R: Shown> is Shown {
  fn text(self) -> Text {
    match self {
      :no_states => "the description has no states"
      :no_replies => "the description has no replies, so list one that stands for silence"
      :unknown(unknown) => "{unknown}"
      :undescribed(state, command) => "{command} has no move in {state}, and isn't forbidden there"
    }
  }
}
