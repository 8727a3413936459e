// The states, commands and replies that a description lists. Anything else is refused wherever it's
// named, since a misspelled name could rule out the true state.
import ./description { Description, DescriptionError, Unknown }

pub data Names<S: Key + Copy + Owned, C: Key + Copy + Owned, R: Key + Copy + Owned> {
  states: Set<S>,
  commands: Set<C>,
  replies: Set<R>,
}

pub fn Names.of(description: Description<S, C, R>) -> Names<S, C, R>
    fails DescriptionError<S, C, R> {
  claim succeeds == description.lists_its_names()
  claim if succeeds {
    not result.states.is_empty() and not result.replies.is_empty()
  }

  claim if succeeds {
    (every state: S { result.states.has(state) == description.states.has(state) })
      and (every command: C {
        result.commands.has(command) == description.commands.has(command)
      })
      and every reply: R { result.replies.has(reply) == description.replies.has(reply) }
  }

  claim if succeeds {
    (every move in description.moves {
      result.states.has(move.to)
        and result.commands.has(move.command)
        and result.replies.has(move.reply)
    }) and every drift in description.drifts { result.states.has(drift.to) }
  }

  if description.states.is_empty() { fail :no_states }
  if description.replies.is_empty() { fail :no_replies }
  names = Names {
    states: Set.of(description.states),
    commands: Set.of(description.commands),
    replies: Set.of(description.replies),
  }

  for move in description.moves {
    if names.first_unknown([move.from, move.to], [move.command], [move.reply]) is some(name) {
      fail :unknown(name)
    }
  }

  for (state, command) in description.forbidden {
    if names.first_unknown([state], [command], []) is some(name) { fail :unknown(name) }
  }

  for drift in description.drifts {
    if names.first_unknown([drift.from, drift.to], [], []) is some(name) { fail :unknown(name) }
  }

  names
}

pub fn Names.first_unknown(self, states: [S], commands: [C], replies: [R]) -> Unknown<S, C, R>? {
  claim (result is none)
    == ((every state in states { @states.has(state) })
      and (every command in commands { @commands.has(command) })
      and every reply in replies { @replies.has(reply) })

  if states.first_where(state => not @states.has(state)) is some(state) { return :state(state) }
  if commands.first_where(command => not @commands.has(command)) is some(command) {
    return :command(command)
  }

  if replies.first_where(reply => not @replies.has(reply)) is some(reply) { return :reply(reply) }
  none
}
