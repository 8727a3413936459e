// Numbers a device for the search, and turns what that finds into a checked answer.

part proofs/impossible, proofs/retry_impossible, retry_planner

import ./description { Move }
import ./device { Device }
import ./plan { Action, Goal, Plan, Step }
import ./promises { Promises }
import ./retry_plan { RetryPlan, RetryStep }
import ./search/ending { Link, Point }
import ./search/graph { Branch, Graph, Route, is_real, root }
import ./search/problem { NumberedPromises, NumberedState, Outcome, Problem, Setback, has, has_all }
import ./search/retry_trap { RetryTrap }
import ./search/search
import ./search/stages { StagedRoute, Stages }
import ./search/trap

pub type Search<T> =
  | found(T)
  // There's no safe way that's sure to reach the goal, and a larger budget wouldn't find one.
  | impossible
  // The budget ran out first, so there may or may not be a way.
  | exhausted

// Whether a plan may branch on replies.
pub type Replies = used | ignored

pub fn find<S: Key + Copy + Owned, C: Key + Copy + Owned, R: Key + Copy + Owned>(
  device: Device<S, C, R>,
  start: Set<S>,
  goal: Goal<S>,
  replies: Replies,
  budget: Size,
) -> Search<Plan<S, C, R>> {
  require device.names.states.has_all(start)
  claim if result is :found(found) {
    found.goal == goal and found.steps[0].possible.has_all(start) and plan.is_sound(device, found)
  }

  claim if result is :impossible { has_no_plan(device, start, goal, replies) }

  numbered_start = start.map(state => u32(number_of(device.names.states, state)))
  var graph = Graph.new(numbered(device, goal, replies), numbered_start, budget)
  match search.solve(edit graph) {
    :impossible(trapped) => {
      if not trap.check(graph, trapped) {
        panic("the search's verdict of impossible fails its check")
      }

      proof trap_rules_out_plans(device, start, goal, replies, graph, trapped)
      :impossible
    }
    :exhausted => :exhausted
    :found(solution) => {
      steps = steps_of(device, graph, solution.routes, replies)
      :found(
        plan.checked(device, start, goal, steps, solution.is_shortest)
          else panic("the search found a plan that fails its check")
      )
    }
  }
}

fn numbered<S: Key + Copy + Owned, C: Key + Copy + Owned, R: Key + Copy + Owned>(
  device: Device<S, C, R>,
  goal: Goal<S>,
  replies: Replies,
) -> Problem {
  claim is_faithful(device, goal, replies, result)

  names = device.names
  targets = if goal is :reach(listed) { Set.of(listed) } else { names.states }
  states = names.states.map(state => numbered_state(device, state, replies, targets.has(state)))
  Problem { states, command_count: names.commands.size, must_identify: goal is :identify }
}

fn numbered_state<S: Key + Copy + Owned, C: Key + Copy + Owned, R: Key + Copy + Owned>(
  device: Device<S, C, R>,
  state: S,
  replies: Replies,
  is_target: Bool,
) -> NumberedState {
  claim result.is_target == is_target
  claim if device.names.states.has(state) { is_faithful_state(device, state, replies, result) }

  NumberedState {
    outcomes: device.names.commands.map(command => outcomes_of(device, state, command, replies)),
    drifts: device.drifts_from(state).map(drift => u32(number_of(device.names.states, drift.to))),
    is_target,
  }
}

fn outcomes_of<S: Key + Copy + Owned, C: Key + Copy + Owned, R: Key + Copy + Owned>(
  device: Device<S, C, R>,
  state: S,
  command: C,
  replies: Replies,
) -> List<Outcome> {
  claim if device.names.states.has(state) and device.names.commands.has(command) {
    are_faithful(device, state, command, replies, result)
  }

  if device.forbids(state, command) { return [] }
  device.moves_from(state, command).map(move => Outcome {
    // To ignore the replies is to hear them all as one.
    reply: if replies is :used { number_of(device.names.replies, move.reply) } else { 0 },
    to: u32(number_of(device.names.states, move.to)),
  })
}

fn number_of<T: Key>(names: Set<T>, name: T) -> Int {
  names.position(name) else panic("a device only uses the names that it lists")
}

fn steps_of<S: Key + Copy + Owned, C: Key + Copy + Owned, R: Key + Copy + Owned>(
  device: Device<S, C, R>,
  graph: Graph,
  routes: [Route?],
  replies: Replies,
) -> List<Step<S, C, R>> {
  passed = nodes_on_route(graph, node => route_from(routes, node).choice)
  nodes = Set.of(passed.sorted_by(node => -route_from(routes, node).length))
  nodes.map(node => {
    Route { length, choice } = route_from(routes, node)
    Step {
      possible: named_states(device, graph, node),
      commands_left: length,
      action: action_for(device, graph, choice, nodes, replies),
    }
  })
}

fn named_states<S: Key + Copy + Owned, C: Key + Copy + Owned, R: Key + Copy + Owned>(
  device: Device<S, C, R>,
  graph: Graph,
  node: Int,
) -> Set<S> {
  Set.of(graph.states(node).map(state => copy device.names.states.key_at(state)))
}

// Each step has the same position in the plan as its node has in `nodes`.
fn action_for<S: Key + Copy + Owned, C: Key + Copy + Owned, R: Key + Copy + Owned>(
  device: Device<S, C, R>,
  graph: Graph,
  chosen: Int?,
  nodes: Set<Int>,
  replies: Replies,
) -> Action<C, R> {
  names = device.names
  number = chosen else return :done
  choice = graph.choices[number]
  command = copy names.commands.key_at(choice.command)
  next = choice.branches.map(
    branch => (copy names.replies.key_at(branch.reply), Size(number_of(nodes, branch.node)))
  )
  match replies {
    :used => :branch(command, Map.of_pairs(next))
    :ignored => :send(command, next[0].1)
  }
}

// The nodes that the root's route passes through, if it makes these choices.
fn nodes_on_route(graph: Graph, choice_at: pure fn(Int) -> Int?) -> List<Int> {
  var nodes = Set.of([root]), done = 0
  while done < nodes.size {
    if choice_at(nodes.key_at(done)) is some(choice) {
      for branch in graph.choices[choice].branches { nodes.add(branch.node) }
    }

    done += 1
  }

  nodes.keys()
}

fn route_from<T: Plain>(routes: [T?], node: Int) -> T {
  routes[node] else panic("a route only leads to nodes that have routes")
}

// The claims are written in terms of these definitions.

// Whether there's no plan at all, however long, that safely takes these states to the goal.
pub spec fn has_no_plan<S: Key + Copy + Owned, C: Key + Copy + Owned, R: Key + Copy + Owned>(
  device: Device<S, C, R>,
  start: Set<S>,
  goal: Goal<S>,
  replies: Replies,
) -> Bool {
  every way: Plan<S, C, R> {
    not (is_way(device, goal, replies, way) and way.steps[0].possible.has_all(start))
  }
}

spec fn is_way<S: Key + Copy + Owned, C: Key + Copy + Owned, R: Key + Copy + Owned>(
  device: Device<S, C, R>,
  goal: Goal<S>,
  replies: Replies,
  way: Plan<S, C, R>,
) -> Bool {
  way.goal == goal
    and plan.is_sound(device, way)
    and (replies is :used or every step in way.steps { step.action is not :branch(_, _) })
}
