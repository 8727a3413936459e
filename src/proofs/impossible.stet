// Why a trap in the search's graph rules out every plan for the device.
//
// If a step of a sound plan allowed for the states of a trapped node, it couldn't be the last, and
// some reply would lead to a step nearer the end that allows for another trapped node. That can't
// go on forever.
part of planner

// Whether the problem makes the goal no harder to reach than it is on the device.
spec fn is_faithful<S: Key + Copy + Owned, C: Key + Copy + Owned, R: Key + Copy + Owned>(
  device: Device<S, C, R>,
  goal: Goal<S>,
  replies: Replies,
  posed: Problem,
) -> Bool {
  names = device.names
  posed.states.size == names.states.size
    and posed.command_count == names.commands.size
    and posed.must_identify == (goal is :identify)
    and every at in 0..posed.states.size {
      is_faithful_state(device, names.states.key_at(at), replies, posed.states[at])
        and (posed.states[at].is_target
          or (goal is :reach(targets) and not targets.has(names.states.key_at(at))))
    }
}

spec fn is_faithful_state<S: Key + Copy + Owned, C: Key + Copy + Owned, R: Key + Copy + Owned>(
  device: Device<S, C, R>,
  state: S,
  replies: Replies,
  posed: NumberedState,
) -> Bool {
  opaque

  names = device.names
  posed.outcomes.size == names.commands.size
    and (every at in 0..posed.outcomes.size {
      are_faithful(device, state, names.commands.key_at(at), replies, posed.outcomes[at])
    })
    and every to in posed.drifts {
      any drift in device.drifts_from(state) { names.states.position(drift.to) == Int(to) }
    }
}

// Whether an allowed command has outcomes, and each is one of its moves.
spec fn are_faithful<S: Key + Copy + Owned, C: Key + Copy + Owned, R: Key + Copy + Owned>(
  device: Device<S, C, R>,
  state: S,
  command: C,
  replies: Replies,
  outcomes: [Outcome],
) -> Bool {
  opaque

  (device.forbids(state, command) or not outcomes.is_empty()) and every outcome in outcomes {
    any move in device.moves_from(state, command) {
      device.names.states.position(move.to) == Int(outcome.to)
        and (replies is :ignored or device.names.replies.position(move.reply) == outcome.reply)
    }
  }
}

// Marks the numbers of these states.
spec fn marks_of<S: Key + Copy + Owned>(all: Set<S>, states: Set<S>) -> List<Bool> {
  opaque

  claim result.size == all.size
  claim every at in 0..all.size { result[at] == states.has(all.key_at(at)) }

  all.map(state => states.has(state))
}

proof fn trap_rules_out_plans<S: Key + Copy + Owned, C: Key + Copy + Owned, R: Key + Copy + Owned>(
  device: Device<S, C, R>,
  start: Set<S>,
  goal: Goal<S>,
  replies: Replies,
  graph: Graph,
  trapped: [Bool],
) {
  require is_faithful(device, goal, replies, graph.problem),
    trap.is_trap(graph, trapped),
    has(trapped, root)
  require has_all(marks_of(device.names.states, start), graph.nodes.key_at(root))
  claim has_no_plan(device, start, goal, replies)

  prove every way: Plan<S, C, R> {
    if is_way(device, goal, replies, way) { not way.steps[0].possible.has_all(start) }
  } by {
    no_step_is_trapped(device, replies, way, 0, graph, trapped, root)
  }
}

// No step of a sound plan allows for all the states of a trapped node.
proof fn no_step_is_trapped<S: Key + Copy + Owned, C: Key + Copy + Owned, R: Key + Copy + Owned>(
  device: Device<S, C, R>,
  replies: Replies,
  way: Plan<S, C, R>,
  position: Int,
  graph: Graph,
  trapped: [Bool],
  node: Int,
) {
  require is_faithful(device, way.goal, replies, graph.problem),
    is_way(device, way.goal, replies, way)
  require 0 <= position < way.steps.size, trap.is_trap(graph, trapped), has(trapped, node)
  decreases way.steps[position].commands_left
  claim not has_all(
    marks_of(device.names.states, way.steps[position].possible),
    graph.nodes.key_at(node),
  )

  step = way.steps[position]
  states = graph.nodes.key_at(node)
  if not has_all(marks_of(device.names.states, step.possible), states) { return }
  command = step.action.command() else {
    goal_carries_over(device, way.goal, replies, graph.problem, step.possible, states)
    return
  }

  number = device.names.commands.position(command) else 0
  safety_carries_over(device, way.goal, replies, graph.problem, step.possible, states, number)
  prove every branch: Branch {
    if is_real(graph.problem, graph.nodes, node, number, branch) { not has(trapped, branch.node) }
  } by {
    next = next_position(device, step.action, branch.reply)
    branch_carries_over(
      device,
      replies,
      way,
      position,
      graph.problem,
      states,
      number,
      branch.reply,
      graph.nodes.key_at(branch.node),
    )
    no_step_is_trapped(device, replies, way, next, graph, trapped, branch.node)
  }
}

// The step that follows a numbered reply, or -1 if there's none.
spec fn next_position<S: Key + Copy + Owned, C: Key + Copy + Owned, R: Key + Copy + Owned>(
  device: Device<S, C, R>,
  action: Action<C, R>,
  reply: Int,
) -> Int {
  if action is :send(_, next) { return next }
  if not (0 <= reply < device.names.replies.size) { return -1 }
  if action.next(device.names.replies.key_at(reply)) is some(next) { next } else { -1 }
}

// What's known of a step's states on the device is known of their numbers in the problem too.

proof fn goal_carries_over<S: Key + Copy + Owned, C: Key + Copy + Owned, R: Key + Copy + Owned>(
  device: Device<S, C, R>,
  goal: Goal<S>,
  replies: Replies,
  posed: Problem,
  possible: Set<S>,
  states: [u32],
) {
  require is_faithful(device, goal, replies, posed),
    has_all(marks_of(device.names.states, possible), states)
  require plan.is_met(goal, possible)
  claim not posed.misses_goal(states)
}

proof fn safety_carries_over<S: Key + Copy + Owned, C: Key + Copy + Owned, R: Key + Copy + Owned>(
  device: Device<S, C, R>,
  goal: Goal<S>,
  replies: Replies,
  posed: Problem,
  possible: Set<S>,
  states: [u32],
  command: Int,
) {
  require is_faithful(device, goal, replies, posed),
    has_all(marks_of(device.names.states, possible), states)
  require 0 <= command < device.names.commands.size,
    device.is_safe(possible, device.names.commands.key_at(command))
  claim posed.is_safe(states, command)
}

proof fn closure_carries_over<S: Key + Copy + Owned, C: Key + Copy + Owned, R: Key + Copy + Owned>(
  device: Device<S, C, R>,
  goal: Goal<S>,
  replies: Replies,
  posed: Problem,
  possible: Set<S>,
) {
  require is_faithful(device, goal, replies, posed), device.is_closed(possible, [])
  claim posed.is_closed(marks_of(device.names.states, possible))
}

// If a step allows for the states that a branch leaves, a later one allows for those that it
// reaches.
proof fn branch_carries_over<S: Key + Copy + Owned, C: Key + Copy + Owned, R: Key + Copy + Owned>(
  device: Device<S, C, R>,
  replies: Replies,
  way: Plan<S, C, R>,
  position: Int,
  posed: Problem,
  from: [u32],
  command: Int,
  reply: Int,
  to: [u32],
) {
  require is_faithful(device, way.goal, replies, posed), is_way(device, way.goal, replies, way)
  require 0 <= position < way.steps.size, 0 <= command < device.names.commands.size
  require way.steps[position].action.command() == device.names.commands.key_at(command)
  require has_all(marks_of(device.names.states, way.steps[position].possible), from)
  require posed.can_lead(from, command, reply, to)
  claim way.steps.get(next_position(device, way.steps[position].action, reply)) is some(later)
    and later.commands_left < way.steps[position].commands_left
    and has_all(marks_of(device.names.states, later.possible), to)

  step = way.steps[position]
  next = next_position(device, step.action, reply)
  prove every state in from {
    every outcome in posed.moves_from(state, command) { goes_on(device, way, step, outcome) }
  } by {
    outcomes_carry_over(device, replies, way, position, posed, state, command)
  }

  prove every outcome: Outcome {
    if posed.can_happen(from, command, outcome) { goes_on(device, way, step, outcome) }
  }

  closure_carries_over(device, way.goal, replies, posed, way.steps[next].possible)
}

// Whether the outcome leads to a step that's nearer the end, and that allows for its state.
spec fn goes_on<S: Key + Copy + Owned, C: Key + Copy + Owned, R: Key + Copy + Owned>(
  device: Device<S, C, R>,
  way: Plan<S, C, R>,
  step: Step<S, C, R>,
  outcome: Outcome,
) -> Bool {
  way.steps.get(next_position(device, step.action, outcome.reply)) is some(later)
    and later.commands_left < step.commands_left
    and has(marks_of(device.names.states, later.possible), outcome.to)
}

proof fn outcomes_carry_over<S: Key + Copy + Owned, C: Key + Copy + Owned, R: Key + Copy + Owned>(
  device: Device<S, C, R>,
  replies: Replies,
  way: Plan<S, C, R>,
  position: Int,
  posed: Problem,
  from: Int,
  command: Int,
) {
  require is_faithful(device, way.goal, replies, posed), is_way(device, way.goal, replies, way)
  require 0 <= position < way.steps.size, 0 <= command < device.names.commands.size
  require way.steps[position].action.command() == device.names.commands.key_at(command)
  require has(marks_of(device.names.states, way.steps[position].possible), from)
  claim every outcome in posed.moves_from(from, command) {
    goes_on(device, way, way.steps[position], outcome)
  }

  step = way.steps[position]
  state = device.names.states.key_at(from)
  sent = device.names.commands.key_at(command)
  prove are_faithful(device, state, sent, replies, posed.states[from].outcomes[command])
  prove every move in device.moves_from(state, sent) {
    plan.leads_on(way.steps, step, move.reply, move.to)
  }
}
