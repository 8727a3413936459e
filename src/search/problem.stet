// A device and a goal, as a search sees them. States, commands and replies are numbers here, so
// that a set is quick to build and to look up.

pub data Outcome { reply: Int, to: u32 }

pub data NumberedState {
  // What each command can do. A command that's forbidden in this state has no outcomes.
  outcomes: List<List<Outcome>>,
  drifts: List<u32>,
  is_target: Bool,
}

// The goal is a set with only targets in it, and with only one state if `must_identify` is true.
pub data Problem { states: List<NumberedState>, command_count: Size, must_identify: Bool }

// Only a search that allows repeats is given these.
pub data NumberedPromises { passing: Set<u32> = Set(), setbacks: Set<Setback> = Set() }
pub data Setback { from: u32, command: Int, outcome: Outcome }

pub fn Problem.is_goal(self, states: [u32]) -> Bool {
  claim result == not @misses_goal(states)

  states.all(state => @states[state].is_target and (state == states[0] or not @must_identify))
}

pub fn Problem.allows(self, states: [u32], command: Int) -> Bool {
  claim result == @is_safe(states, command)

  states.all(state => not @states[state].outcomes[command].is_empty())
}

// Whether all of the command's moves from these states stay where they are.
pub fn Problem.only_asks(self, states: [u32], command: Int) -> Bool {
  states.all(state => @states[state].outcomes[command].all(outcome => outcome.to == state))
}

// The commands that can take a target to a state that isn't one.
pub fn Problem.undoing_commands(self) -> Set<Int> {
  var commands = Set<Int>()
  for state in @states {
    if not state.is_target { continue }
    for command, outcomes in state.outcomes {
      if outcomes.any(outcome => not @states[outcome.to].is_target) { commands.add(command) }
    }
  }

  commands
}

// All that a command can do from these states.
pub fn Problem.outcomes(self, states: [u32], command: Int) -> List<Outcome> {
  claim result.size == @move_count(states, command)
  claim every outcome in result { @can_happen(states, command, outcome) }

  var all = List<Outcome>()
  for state in states { all.extend(@states[state].outcomes[command]) }
  all
}

// The claims are written in terms of these definitions.

pub spec fn Problem.drifts_from(self, state: Int) -> [u32] {
  numbered = @states.get(state) else return []
  numbered.drifts
}

pub spec fn Problem.drift_count(self, states: [u32]) -> Int {
  states.sum(state => @drifts_from(state).size)
}

pub spec fn Problem.moves_from(self, state: Int, command: Int) -> [Outcome] {
  numbered = @states.get(state) else return []
  numbered.outcomes.get(command) else []
}

pub spec fn Problem.move_count(self, states: [u32], command: Int) -> Int {
  states.sum(state => @moves_from(state, command).size)
}

pub spec fn Problem.is_target(self, state: Int) -> Bool {
  @states.get(state) is some(numbered) and numbered.is_target
}

pub spec fn Problem.misses_goal(self, states: [u32]) -> Bool {
  opaque

  any state in states {
    not @is_target(state) or (@must_identify and state != states[0])
  }
}

pub spec fn Problem.is_safe(self, states: [u32], command: Int) -> Bool {
  opaque

  every state in states { not @moves_from(state, command).is_empty() }
}

pub spec fn Problem.can_happen(self, states: [u32], command: Int, outcome: Outcome) -> Bool {
  any state in states { @moves_from(state, command).has(outcome) }
}

// Whether the command can get this reply in one of the states `from`, after which the device could
// be in any of the states `to`. That's so if they're in every set that allows for the reply.
pub spec fn Problem.can_lead(self, from: [u32], command: Int, reply: Int, to: [u32]) -> Bool {
  opaque

  (any outcome: Outcome {
    outcome.reply == reply and @can_happen(from, command, outcome)
  })
    and every marks: List<Bool> {
      if @allows_for(marks, from, command, reply) { has_all(marks, to) }
    }
}

// Whether the marked states have all that this reply to the command can lead to.
pub spec fn Problem.allows_for(self, marks: [Bool], from: [u32], command: Int, reply: Int) -> Bool {
  @is_closed(marks) and every outcome: Outcome {
    if outcome.reply == reply and @can_happen(from, command, outcome) { has(marks, outcome.to) }
  }
}

// Whether no drift leads out of the marked states.
pub spec fn Problem.is_closed(self, marks: [Bool]) -> Bool {
  every from in 0..marks.size {
    every to in @drifts_from(from) {
      if marks[from] { has(marks, to) }
    }
  }
}

pub spec fn has(marks: [Bool], number: Int) -> Bool { 0 <= number < marks.size and marks[number] }

pub spec fn has_all(marks: [Bool], states: [u32]) -> Bool {
  every state in states { has(marks, state) }
}
