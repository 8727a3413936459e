// The same for a search that allows repeats, which needs the device's promises too.
part of planner

pub fn find_with_repeats<S: Key + Copy + Owned, C: Key + Copy + Owned, R: Key + Copy + Owned>(
  device: Device<S, C, R>,
  promises: Promises<S, C, R>,
  start: Set<S>,
  goal: Goal<S>,
  budget: Size,
) -> Search<RetryPlan<S, C, R>> {
  require device.names.states.has_all(start)
  claim if result is :found(found) {
    found.goal == goal
      and found.steps[0].possible.has_all(start)
      and retry_plan.is_sound(device, promises, found)
  }

  claim if result is :impossible { has_no_retry_plan(device, promises, start, goal) }

  numbered_start = start.map(state => u32(number_of(device.names.states, state)))
  var graph = Graph.new(numbered(device, goal, :used), numbered_start, budget)
  promised = numbered_promises(device, promises)
  match search.solve_with_repeats(edit graph, promised) {
    :impossible(trapped) => {
      if not retry_trap.check(graph, promised, trapped) {
        panic("the search's verdict of impossible fails its check")
      }

      proof trap_rules_out_retry_plans(device, promises, start, goal, graph, promised, trapped)
      :impossible
    }
    :exhausted => :exhausted
    :found(solution) => {
      steps = retry_steps_of(device, graph, solution.stages)
      :found(
        retry_plan.checked(device, promises, start, goal, steps, solution.is_shortest)
          else panic("the search found a plan that fails its check")
      )
    }
  }
}

fn numbered_promises<S: Key + Copy + Owned, C: Key + Copy + Owned, R: Key + Copy + Owned>(
  device: Device<S, C, R>,
  promises: Promises<S, C, R>,
) -> NumberedPromises {
  claim promises_as_much(device, promises, result)

  names = device.names
  setbacks = promises.setbacks.map(move => Setback {
    from: u32(number_of(names.states, move.from)),
    command: number_of(names.commands, move.command),
    outcome: Outcome {
      reply: number_of(names.replies, move.reply),
      to: u32(number_of(names.states, move.to)),
    },
  })

  passing = promises.passing.map(state => u32(number_of(names.states, state)))
  NumberedPromises { passing: Set.of(passing), setbacks: Set.of(setbacks) }
}

fn retry_steps_of<S: Key + Copy + Owned, C: Key + Copy + Owned, R: Key + Copy + Owned>(
  device: Device<S, C, R>,
  graph: Graph,
  stages: Stages,
) -> List<RetryStep<S, C, R>> {
  passed = nodes_on_route(graph, node => route_from(stages.routes, node).choice)
  nodes = Set.of(passed.sorted_by(node => -route_from(stages.routes, node).stage))
  nodes.map(node => {
    StagedRoute { stage, choice } = route_from(stages.routes, node)
    possible = named_states(device, graph, node)
    var heights = Map<S, Size>()
    for at, height in stages.heights.get(node) else [] { heights[possible.key_at(at)] = height }
    action = action_for(device, graph, choice, nodes, :used)
    RetryStep { possible, action, is_repeat: stages.heights.has(node), stage, heights }
  })
}

// Whether there's no plan at all, with any number of repeats, that safely takes these states to the
// goal.
pub spec fn has_no_retry_plan<S: Key + Copy + Owned, C: Key + Copy + Owned, R: Key + Copy + Owned>(
  device: Device<S, C, R>,
  promises: Promises<S, C, R>,
  start: Set<S>,
  goal: Goal<S>,
) -> Bool {
  every way: RetryPlan<S, C, R> {
    not (way.goal == goal
      and retry_plan.is_sound(device, promises, way)
      and way.steps[0].possible.has_all(start))
  }
}
