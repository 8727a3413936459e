// The evidence that no plan exists even with repeats, and the check that it has to pass.
//
// It's some of a graph's nodes, none of them a goal. If any safe command is sent again and again
// from one, the device can keep to them until it's either forbidden or going round a cycle that the
// promises allow. So a driver would have to change its command without end, or never stop.
import ./ending { Link, Point, is_link }
import ./graph { Branch, Choice, Graph, OutOfBudget, is_real, root }
import ./problem { NumberedPromises, has }
import ./stages { Stages }
import ./walk { Walk, follow_all, is_cornered }

pub data RetryTrap {
  nodes: List<Bool>,
  // For a node and a safe command, this falls as the device gets nearer to a node where the command
  // is forbidden, or to a cycle. At a trapped node, only a forbidden command has no depth.
  depths: Map<(Int, Int), Int>,
  // For a point of a cycle and its command, this falls as the device gets nearer to a stride.
  cycles: Map<(Point, Int), Int>,
}

// Traps the nodes that have no routes, once the whole graph has been explored and solved.
pub fn build(edit graph: Graph, promises: NumberedPromises, stages: Stages) -> RetryTrap
    fails OutOfBudget {
  claim graph.extends(old graph)

  walk = follow_all(edit graph, stages)
  cycles = find_cycles(edit graph, promises, stages, walk)
  RetryTrap {
    nodes: stages.routes.map(route => route is none),
    depths: find_depths(graph, stages, walk, cycles),
    cycles,
  }
}

// Each group that only leaves for solved nodes has a cycle that the promises allow.
fn find_cycles(
  edit graph: Graph,
  promises: NumberedPromises,
  stages: Stages,
  walk: Walk,
) -> Map<(Point, Int), Int> fails OutOfBudget {
  claim graph.extends(old graph)

  var cycles = Map<(Point, Int), Int>()
  for group in walk.groups() {
    if not is_cornered(graph, stages, group) { continue }
    :unsure(cycle) =
      ending.of(edit graph, promises, group) else panic("its nodes would have routes")
    for at, point in cycle {
      cycles[(point, graph.choices[group[0]].command)] = cycle.size - at
    }
  }

  cycles
}

// Works back from the ends, which are the choices that are on a cycle, or that may lead to a
// trapped node where their command is forbidden.
fn find_depths(
  graph: Graph,
  stages: Stages,
  walk: Walk,
  cycles: Map<(Point, Int), Int>,
) -> Map<(Int, Int), Int> {
  ends = List.filled_by(walk.choices.size, at => at).filter(at => {
    Choice { from, command, branches, .. } = graph.choices[walk.choices.key_at(at)]
    graph.states(from).any(state => cycles.has((Point { node: from, state }, command)))
      or branches.any(
        branch => not stages.is_solved(branch.node)
          and graph.choice_for(branch.node, command) is none
      )
  })

  var depths = Map<(Int, Int), Int>()

  // allow(slow-guard): It reads the ends once.
  for depth, at in walk.links.reversed().reachable(ends) {
    choice = graph.choices[walk.choices.key_at(at)]
    depths[(choice.from, choice.command)] = depth
  }

  depths
}

// Whether it's a trap, and has the root.
pub fn check(graph: Graph, promises: NumberedPromises, trap: RetryTrap) -> Bool {
  claim if result { is_trap(graph, promises, trap) and has(trap.nodes, root) }

  if trap.nodes.size != graph.nodes.size or not trap.nodes[root] { return false }
  for node, is_trapped in trap.nodes {
    if is_trapped and not check_node(graph, trap, node) { return false }
  }

  trap.cycles.all((key, distance) => check_point(graph, promises, trap, key.0, key.1, distance))
}

fn check_node(graph: Graph, trap: RetryTrap, node: Int) -> Bool {
  claim if result { has_no_way_out(graph, trap, node) }

  choices = graph.node(node).choices else return false
  not graph.node(node).is_goal and choices.all(choice => {
    depth = trap.depths.get((node, graph.choices[choice].command)) else return false
    depth >= 0 and holds(graph, trap, choice, depth)
  })
}

// Whether the choice's node is on a cycle, or has a branch to a trapped node where the command is
// forbidden or is less deep than this.
fn holds(graph: Graph, trap: RetryTrap, choice: Int, depth: Int) -> Bool {
  claim if result {
    is_held(graph, trap, graph.choices[choice].from, graph.choices[choice].command, depth)
  }

  Choice { from, command, branches, .. } = graph.choices[choice]
  graph.states(from).any(state => trap.cycles.has((Point { node: from, state }, command)))
    or branches.any(
      branch => trap.nodes[branch.node] and match trap.depths.get((branch.node, command)) {
        some(next) => next < depth
        none => true  // The command is forbidden there.
      }
    )
}

fn check_point(
  graph: Graph,
  promises: NumberedPromises,
  trap: RetryTrap,
  point: Point,
  command: Int,
  distance: Int,
) -> Bool {
  claim if result { goes_round(graph, promises, trap, point, command, distance) }

  choice = graph.choice_for(point.node, command) else return false
  distance >= 0
    and trap.nodes[point.node]
    and graph.choices[choice].from == point.node
    and ending.links_from(graph, promises, choice, point.state).any(link => {
      trap.cycles.get((link.to, command)) is some(next) and (link.is_stride or next < distance)
    })
}

// The claims are written in terms of these definitions.

pub spec fn is_trap(graph: Graph, promises: NumberedPromises, trap: RetryTrap) -> Bool {
  (every node in 0..trap.nodes.size {
    if trap.nodes[node] { has_no_way_out(graph, trap, node) }
  })
    and every key, distance in trap.cycles {
      goes_round(graph, promises, trap, key.0, key.1, distance)
    }
}

pub spec fn has_no_way_out(graph: Graph, trap: RetryTrap, node: Int) -> Bool {
  0 <= node < graph.nodes.size
    and graph.problem.misses_goal(graph.nodes.key_at(node))
    and every command in 0..graph.problem.command_count {
      if graph.problem.is_safe(graph.nodes.key_at(node), command) {
        trap.depths.get((node, command)) is some(depth)
          and depth >= 0
          and is_held(graph, trap, node, command, depth)
      }
    }
}

pub spec fn is_held(graph: Graph, trap: RetryTrap, node: Int, command: Int, depth: Int) -> Bool {
  0 <= node < graph.nodes.size
    and ((any state in graph.nodes.key_at(node) {
      trap.cycles.has((Point { node, state }, command))
    })
      or any branch: Branch {
        is_real(graph.problem, graph.nodes, node, command, branch)
          and has(trap.nodes, branch.node)
          and match trap.depths.get((branch.node, command)) {
            some(next) => next < depth
            none => true  // The command is forbidden there.
          }
      })
}

pub spec fn goes_round(
  graph: Graph,
  promises: NumberedPromises,
  trap: RetryTrap,
  point: Point,
  command: Int,
  distance: Int,
) -> Bool {
  distance >= 0 and has(trap.nodes, point.node) and any link: Link {
    is_link(graph, promises, point, command, link)
      and trap.cycles.get((link.to, command)) is some(next)
      and (link.is_stride or next < distance)
  }
}
