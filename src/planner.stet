// Numbers a device for the search, and turns what that finds into a checked answer.
import ./device { Device }
import ./plan { Action, Goal, Plan, Step }
import ./search/graph { Graph, Route, root }
import ./search/problem { NumberedState, Outcome, Problem }
import ./search/search
import ./search/trap

pub type Search<T> =
  | found(T)
  // There's no safe way that's sure to reach the goal, and a larger budget wouldn't find one.
  | impossible
  // The budget ran out first, so there may or may not be a way.
  | exhausted

// Whether a plan may branch on replies.
pub type Replies = used | ignored

pub fn find<S: Key + Copy + Owned, C: Key + Copy + Owned, R: Key + Copy + Owned>(
  device: Device<S, C, R>,
  start: Set<S>,
  goal: Goal<S>,
  replies: Replies,
  budget: Size,
) -> Search<Plan<S, C, R>> {
  require device.names.states.has_all(start)
  claim if result is :found(found) {
    found.goal == goal and found.steps[0].possible.has_all(start) and plan.is_sound(device, found)
  }

  numbered_start = start.map(state => u32(number_of(device.names.states, state)))
  var graph = Graph.new(numbered(device, goal, replies), numbered_start, budget)
  match search.solve(edit graph) {
    :impossible(trapped) => {
      if not trap.check(graph, trapped) {
        panic("the search's verdict of impossible fails its check")
      }

      :impossible
    }
    :exhausted => :exhausted
    :found(solution) => {
      steps = steps_of(device, graph, solution.routes, replies)
      :found(
        plan.checked(device, start, goal, steps, solution.is_shortest)
          else panic("the search found a plan that fails its check")
      )
    }
  }
}

fn numbered<S: Key + Copy + Owned, C: Key + Copy + Owned, R: Key + Copy + Owned>(
  device: Device<S, C, R>,
  goal: Goal<S>,
  replies: Replies,
) -> Problem {
  names = device.names
  targets = if goal is :reach(states) { Set.of(states) } else { names.states }
  states = names.states.map(state => NumberedState {
    outcomes: names.commands.map(command => {
      if device.forbids(state, command) { return List<Outcome>() }
      device.moves_from(state, command).map(move => Outcome {
        // To ignore the replies is to hear them all as one.
        reply: if replies is :used { number_of(names.replies, move.reply) } else { 0 },
        to: u32(number_of(names.states, move.to)),
      })
    }),
    drifts: device.drifts_from(state).map(drift => u32(number_of(names.states, drift.to))),
    is_target: targets.has(state),
  })

  Problem { states, command_count: names.commands.size, must_identify: goal is :identify }
}

fn number_of<T: Key>(names: Set<T>, name: T) -> Int {
  names.position(name) else panic("a device only uses the names that it lists")
}

fn steps_of<S: Key + Copy + Owned, C: Key + Copy + Owned, R: Key + Copy + Owned>(
  device: Device<S, C, R>,
  graph: Graph,
  routes: [Route?],
  replies: Replies,
) -> List<Step<S, C, R>> {
  names = device.names
  nodes = nodes_on_route(graph, routes)
  nodes.map(node => {
    route = route_from(routes, node)
    possible = Set.of(graph.states(node).map(state => copy names.states.key_at(state)))
    chosen = route.choice else return Step { possible, commands_left: 0, action: :done }
    choice = graph.choices[chosen]
    command = copy names.commands.key_at(choice.command)
    next = choice.branches.map(
      branch => (copy names.replies.key_at(branch.reply), Size(number_of(nodes, branch.node)))
    )
    action: Action<C, R> = match replies {
      :used => :branch(command, Map.of_pairs(next))
      :ignored => :send(command, next[0].1)
    }

    Step { possible, commands_left: route.length, action }
  })
}

// The nodes that the root's route passes through, farthest from the goal first.
fn nodes_on_route(graph: Graph, routes: [Route?]) -> Set<Int> {
  var nodes = Set.of([root]), done = 0
  while done < nodes.size {
    if route_from(routes, nodes.key_at(done)).choice is some(choice) {
      for branch in graph.choices[choice].branches { nodes.add(branch.node) }
    }

    done += 1
  }

  Set.of(nodes.keys().sorted_by(node => -route_from(routes, node).length))
}

fn route_from(routes: [Route?], node: Int) -> Route {
  routes[node] else panic("a route only leads to nodes that have routes")
}
