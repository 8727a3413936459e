// Why a trap in the search's graph rules out every plan for the device, even one that repeats.
//
// Of the steps of a sound plan that allow for the states of a trapped node, take one with the
// lowest stage. Whatever keeps the device in the trap then keeps the plan in that stage, and so to
// one command. That leads to a node where the command is forbidden, or round a cycle on which the
// heights would have to fall forever.
part of planner

// Whether the numbered promises have all that the device promises.
spec fn promises_as_much<S: Key + Copy + Owned, C: Key + Copy + Owned, R: Key + Copy + Owned>(
  device: Device<S, C, R>,
  promises: Promises<S, C, R>,
  promised: NumberedPromises,
) -> Bool {
  names = device.names
  (every state: u32 {
    if state < names.states.size and promises.passing.has(names.states.key_at(state)) {
      promised.passing.has(state)
    }
  })
    and every move in promises.setbacks {
      any setback in promised.setbacks { is_number_of(device, move, setback) }
    }
}

spec fn is_number_of<S: Key + Copy + Owned, C: Key + Copy + Owned, R: Key + Copy + Owned>(
  device: Device<S, C, R>,
  move: Move<S, C, R>,
  setback: Setback,
) -> Bool {
  names = device.names
  names.states.position(move.from) == Int(setback.from)
    and names.commands.position(move.command) == setback.command
    and names.replies.position(move.reply) == setback.outcome.reply
    and names.states.position(move.to) == Int(setback.outcome.to)
}

// A plan and a trap for the same device and goal, which can't both be right.
spec data Clash<S: Key + Copy + Owned, C: Key + Copy + Owned, R: Key + Copy + Owned> {
  device: Device<S, C, R>,
  promises: Promises<S, C, R>,
  way: RetryPlan<S, C, R>,
  graph: Graph,
  promised: NumberedPromises,
  trapped: RetryTrap,
}

spec fn Clash.is_valid(self) -> Bool {
  is_faithful(@device, @way.goal, :used, @graph.problem)
    and promises_as_much(@device, @promises, @promised)
    and retry_plan.is_sound(@device, @promises, @way)
    and retry_trap.is_trap(@graph, @promised, @trapped)
}

// Whether the step at this position allows for all the states of this node.
spec fn Clash.covers(self, position: Int, node: Int) -> Bool {
  @way.steps.get(position) is some(step)
    and 0 <= node < @graph.nodes.size
    and has_all(marks_of(@device.names.states, step.possible), @graph.nodes.key_at(node))
}

// Whether the step at this position allows for this state.
spec fn Clash.allows_for(self, position: Int, state: Int) -> Bool {
  @way.steps.get(position) is some(step)
    and has(marks_of(@device.names.states, step.possible), state)
}

// Whether the step at this position has this stage and this command.
spec fn Clash.sends(self, position: Int, stage: Int, command: Int) -> Bool {
  @way.steps.get(position) is some(step)
    and 0 <= command < @device.names.commands.size
    and step.stage == stage
    and step.action.command() == @device.names.commands.key_at(command)
}

spec fn Clash.next(self, position: Int, reply: Int) -> Int {
  step = @way.steps.get(position) else return -1
  next_position(@device, step.action, reply)
}

spec fn Clash.height(self, position: Int, state: Int) -> Int {
  claim result >= 0

  step = @way.steps.get(position) else return 0
  if 0 <= state < @device.names.states.size {
    step.height(@device.names.states.key_at(state))
  } else {
    0
  }
}

// Whether no step with a lower stage than this covers a trapped node.
spec fn Clash.is_clear_below(self, stage: Int) -> Bool {
  every position in 0..@way.steps.size {
    every node: Int {
      if @way.steps[position].stage < stage and has(@trapped.nodes, node) {
        not @covers(position, node)
      }
    }
  }
}

proof fn trap_rules_out_retry_plans<S: Key + Copy + Owned, C: Key + Copy + Owned, R: Key + Copy + Owned>(
  device: Device<S, C, R>,
  promises: Promises<S, C, R>,
  start: Set<S>,
  goal: Goal<S>,
  graph: Graph,
  promised: NumberedPromises,
  trapped: RetryTrap,
) {
  require is_faithful(device, goal, :used, graph.problem),
    promises_as_much(device, promises, promised)
  require retry_trap.is_trap(graph, promised, trapped), has(trapped.nodes, root)
  require has_all(marks_of(device.names.states, start), graph.nodes.key_at(root))
  claim has_no_retry_plan(device, promises, start, goal)

  prove every way: RetryPlan<S, C, R> {
    if way.goal == goal and retry_plan.is_sound(device, promises, way) {
      not way.steps[0].possible.has_all(start)
    }
  } by {
    clash = Clash { device, promises, way, graph, promised, trapped }
    every_stage_is_clear(clash, way.steps[0].stage + 1)
    prove not clash.covers(0, root)
  }
}

proof fn every_stage_is_clear<S: Key + Copy + Owned, C: Key + Copy + Owned, R: Key + Copy + Owned>(
  clash: Clash<S, C, R>,
  stage: Int,
) {
  require clash.is_valid()
  decreases max(stage, 0)
  claim clash.is_clear_below(stage)

  if stage <= 0 { return }
  every_stage_is_clear(clash, stage - 1)
  prove every position in 0..clash.way.steps.size {
    every node: Int {
      if clash.way.steps[position].stage == stage - 1 and has(clash.trapped.nodes, node) {
        not clash.covers(position, node)
      }
    }
  } by {
    step_is_clear(clash, position, node)
  }
}

proof fn step_is_clear<S: Key + Copy + Owned, C: Key + Copy + Owned, R: Key + Copy + Owned>(
  clash: Clash<S, C, R>,
  position: Int,
  node: Int,
) {
  require clash.is_valid(), 0 <= position < clash.way.steps.size, has(clash.trapped.nodes, node)
  require clash.is_clear_below(clash.way.steps[position].stage)
  claim not clash.covers(position, node)

  if not clash.covers(position, node) { return }
  step = clash.way.steps[position]
  states = clash.graph.nodes.key_at(node)
  command = step.action.command() else {
    goal_carries_over(
      clash.device, clash.way.goal, :used, clash.graph.problem, step.possible, states,
    )
    return
  }

  number = clash.device.names.commands.position(command) else 0
  no_repeat_is_held(clash, position, step.stage, number, node)
}

// No step of the lowest stage covers a trapped node, however deep its command is there.
proof fn no_repeat_is_held<S: Key + Copy + Owned, C: Key + Copy + Owned, R: Key + Copy + Owned>(
  clash: Clash<S, C, R>,
  position: Int,
  stage: Int,
  command: Int,
  node: Int,
) {
  require clash.is_valid(), clash.is_clear_below(stage), clash.sends(position, stage, command)
  require has(clash.trapped.nodes, node)
  decreases max(clash.trapped.depths.get((node, command)) else 0, 0)
  claim not clash.covers(position, node)

  if not clash.covers(position, node) { return }
  command_is_safe(clash, position, stage, command, node)
  depth = clash.trapped.depths.get((node, command)) else 0
  prove every state in clash.graph.nodes.key_at(node) {
    not clash.trapped.cycles.has((Point { node, state }, command))
  } by {
    no_repeat_goes_round(clash, position, stage, command, Point { node, state })
  }

  prove every branch: Branch {
    if is_real(clash.graph.problem, clash.graph.nodes, node, command, branch)
        and has(clash.trapped.nodes, branch.node) {
      clash.graph.problem.is_safe(clash.graph.nodes.key_at(branch.node), command)
        and (clash.trapped.depths.get((branch.node, command)) else depth) >= depth
    }
  } by {
    next = clash.next(position, branch.reply)
    branch_stays_in_stage(clash, position, stage, command, node, branch)
    if (clash.trapped.depths.get((branch.node, command)) else depth) < depth {
      no_repeat_is_held(clash, next, stage, command, branch.node)
    }
  }
}

// No step of the lowest stage allows for a point of a cycle.
proof fn no_repeat_goes_round<S: Key + Copy + Owned, C: Key + Copy + Owned, R: Key + Copy + Owned>(
  clash: Clash<S, C, R>,
  position: Int,
  stage: Int,
  command: Int,
  point: Point,
) {
  require clash.is_valid(), clash.is_clear_below(stage), clash.sends(position, stage, command)
  require clash.covers(position, point.node), clash.allows_for(position, point.state)
  decreases (
    clash.height(position, point.state),
    max(clash.trapped.cycles.get((point, command)) else 0, 0),
  )
  claim not clash.trapped.cycles.has((point, command))

  distance = clash.trapped.cycles.get((point, command)) else return
  prove every link: Link {
    if ending.is_link(clash.graph, clash.promised, point, command, link) {
      not (clash.trapped.cycles.get((link.to, command)) is some(next)
        and (link.is_stride or next < distance))
    }
  } by {
    if clash.trapped.cycles.get((link.to, command)) is some(next)
        and (link.is_stride or next < distance) {
      link_carries_over(clash, position, stage, command, point, link)
      prove every later: Int {
        not clash.follows(position, stage, command, point, link, later)
      } by {
        if clash.follows(position, stage, command, point, link, later) {
          no_repeat_goes_round(clash, later, stage, command, link.to)
        }
      }
    }
  }
}

// Whether a later step of the same stage allows for where the link leads, at a height that's no
// greater, and is less after a stride.
spec fn Clash.follows(
  self,
  position: Int,
  stage: Int,
  command: Int,
  point: Point,
  link: Link,
  later: Int,
) -> Bool {
  @sends(later, stage, command)
    and @covers(later, link.to.node)
    and @allows_for(later, link.to.state)
    and @height(later, link.to.state) + (if link.is_stride { 1 } else { 0 })
      <= @height(position, point.state)
}

// What's known of a step on the device is known of its numbers in the problem too.

proof fn command_is_safe<S: Key + Copy + Owned, C: Key + Copy + Owned, R: Key + Copy + Owned>(
  clash: Clash<S, C, R>,
  position: Int,
  stage: Int,
  command: Int,
  node: Int,
) {
  require clash.is_valid(), clash.sends(position, stage, command), clash.covers(position, node)
  claim clash.graph.problem.is_safe(clash.graph.nodes.key_at(node), command)
}

proof fn link_carries_over<S: Key + Copy + Owned, C: Key + Copy + Owned, R: Key + Copy + Owned>(
  clash: Clash<S, C, R>,
  position: Int,
  stage: Int,
  command: Int,
  point: Point,
  link: Link,
) {
  require clash.is_valid(), clash.is_clear_below(stage), clash.sends(position, stage, command)
  require clash.covers(position, point.node), clash.allows_for(position, point.state)
  require ending.is_link(clash.graph, clash.promised, point, command, link),
    has(clash.trapped.nodes, link.to.node)
  claim any later: Int { clash.follows(position, stage, command, point, link, later) }

  drifts_carry_over(clash, position, stage, command, point.state)
  if link.to.node == point.node
      and not link.is_stride
      and clash.graph.problem.drifts_from(point.state).has(link.to.state) {
    return
  }

  prove every outcome in clash.graph.problem.moves_from(point.state, command) {
    if ending.is_link_by(clash.graph, clash.promised, point, command, outcome, link) {
      clash.follows(position, stage, command, point, link, clash.next(position, outcome.reply))
    }
  } by {
    branch_stays_in_stage(clash, position, stage, command, point.node, Branch {
      reply: outcome.reply,
      node: link.to.node,
    })

    outcome_leads_on(clash, position, stage, command, point.state, outcome)
  }
}

proof fn drifts_carry_over<S: Key + Copy + Owned, C: Key + Copy + Owned, R: Key + Copy + Owned>(
  clash: Clash<S, C, R>,
  position: Int,
  stage: Int,
  command: Int,
  state: Int,
) {
  require clash.is_valid(), clash.sends(position, stage, command), clash.allows_for(position, state)
  claim every to in clash.graph.problem.drifts_from(state) {
    clash.allows_for(position, to) and clash.height(position, to) <= clash.height(position, state)
  }
}

proof fn branch_stays_in_stage<S: Key + Copy + Owned, C: Key + Copy + Owned, R: Key + Copy + Owned>(
  clash: Clash<S, C, R>,
  position: Int,
  stage: Int,
  command: Int,
  node: Int,
  branch: Branch,
) {
  require clash.is_valid(), clash.is_clear_below(stage), clash.sends(position, stage, command)
  require clash.covers(position, node), has(clash.trapped.nodes, branch.node)
  require is_real(clash.graph.problem, clash.graph.nodes, node, command, branch)
  claim clash.covers(clash.next(position, branch.reply), branch.node)
  claim clash.sends(clash.next(position, branch.reply), stage, command)

  posed = clash.graph.problem
  next = clash.next(position, branch.reply)
  prove every state in clash.graph.nodes.key_at(node) {
    every outcome in posed.moves_from(state, command) {
      clash.goes_on(position, stage, command, outcome)
    }
  } by {
    outcome_leads_on(clash, position, stage, command, state, outcome)
  }

  prove every outcome: Outcome {
    if posed.can_happen(clash.graph.nodes.key_at(node), command, outcome) {
      clash.goes_on(position, stage, command, outcome)
    }
  }

  closure_carries_over(clash.device, clash.way.goal, :used, posed, clash.way.steps[next].possible)
}

// Whether the outcome leads to a step that allows for its state, in a lower stage or the same
// repeat.
spec fn Clash.goes_on(self, position: Int, stage: Int, command: Int, outcome: Outcome) -> Bool {
  next = @next(position, outcome.reply)
  @way.steps.get(next) is some(later)
    and @allows_for(next, outcome.to)
    and (later.stage < stage or @sends(next, stage, command))
}

proof fn outcome_leads_on<S: Key + Copy + Owned, C: Key + Copy + Owned, R: Key + Copy + Owned>(
  clash: Clash<S, C, R>,
  position: Int,
  stage: Int,
  command: Int,
  from: u32,
  outcome: Outcome,
) {
  require clash.is_valid(), clash.sends(position, stage, command), clash.allows_for(position, from)
  require clash.graph.problem.moves_from(from, command).has(outcome)

  spec next = clash.next(position, outcome.reply)
  spec height = clash.height(position, from)

  claim clash.goes_on(position, stage, command, outcome)
  claim if clash.sends(next, stage, command)
      and not clash.promised.setbacks.has(Setback { from, command, outcome }) {
    clash.height(next, outcome.to) < height
      or (outcome.to == from
        and clash.promised.passing.has(from)
        and clash.height(next, from) == height
        and every to in clash.graph.problem.drifts_from(from) {
          to == from or clash.height(next, to) < height
        })
  }

  step = clash.way.steps[position]
  state = clash.device.names.states.key_at(from)
  sent = clash.device.names.commands.key_at(command)
  prove retry_plan.is_sound_step(
    clash.device, clash.promises, clash.way.goal, clash.way.steps, step,
  )
  prove is_faithful_state(clash.device, state, :used, clash.graph.problem.states[from])
  prove are_faithful(
    clash.device,
    state,
    sent,
    :used,
    clash.graph.problem.states[from].outcomes[command],
  )
  prove every move in clash.device.moves_from(state, sent) {
    move.from == state
      and move.command == sent
      and retry_plan.leads_on(clash.device, clash.promises, clash.way.steps, step, state, move)
  }
}
