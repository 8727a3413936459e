// Decides whether a repeat is sure to end.
//
// A point is one of the repeat's nodes, with the state that the device is really in. A device that
// keeps its promises can go round a cycle of points forever, unless the cycle has a setback, has no
// command, or only waits in one passing state. So setbacks get no links, and a link is marked as a
// stride if it rules out the other two. The repeat ends just when no cycle has a stride.
import graph as digraph
import ./graph { Branch, Choice, Graph, OutOfBudget, is_real }
import ./problem { NumberedPromises, Outcome, Setback }

pub data Point { node: Int, state: u32 }

// A stride is a move that isn't a wait, or a wait together with the drift that ends it.
pub data Link { to: Point, is_stride: Bool }

pub type Ending =
  // These are the heights of each node's states, in order. No link rises, and each stride falls.
  | sure(Map<Int, List<Size>>)
  // The device can go round these points forever. A stride leads from the last to the first.
  | unsure(List<Point>)

// The choices all have one command, and the repeat ends at any node that isn't one of theirs.
pub fn of(edit graph: Graph, promises: NumberedPromises, choices: [Int]) -> Ending
    fails OutOfBudget {
  claim graph.extends(old graph)

  var points = Set<Point>()
  for choice in choices {
    node = graph.choices[choice].from
    for state in graph.states(node) { points.add(Point { node, state }) }
  }

  var links = digraph.Graph.new(), strides = List<(Int, Int)>()
  for choice in choices {
    for state in copy graph.states(graph.choices[choice].from) {
      graph.spend(cost_of_links(graph, promises, choice, state))
      for link in links_from(graph, promises, choice, state) {
        to = points.position(link.to) else continue
        links.add(to)
        if link.is_stride { strides.push((links.node_count, to)) }
      }

      links.end_node()
    }
  }

  // A component's label is greater than that of any other that it leads to.
  labels = links.strongly_connected_components().labels
  if strides.first_where(((from, to)) => labels[from] == labels[to]) is some((last, first)) {
    if first == last { return :unsure([points.key_at(first)]) }
    cycle = links.shortest_path(first, at => at == last) else panic("they share a component")
    return :unsure(cycle.map(at => points.key_at(at)))
  }

  var heights = Map<Int, List<Size>>()
  for at, label in labels {
    heights.get_or_insert(points.key_at(at).node, []).push(label)
  }

  :sure(heights)
}

// Where the device can go from one state of a choice's node, other than by a setback.
pub fn links_from(graph: Graph, promises: NumberedPromises, choice: Int, state: u32) -> List<Link> {
  claim every link in result {
    is_link(
      graph,
      promises,
      Point { node: graph.choices[choice].from, state },
      graph.choices[choice].command,
      link,
    )
  }

  Choice { from, command, branches, .. } = graph.choices[choice]
  drifts = graph.problem.states[state].drifts
  var links = drifts.map(to => Link { to: Point { node: from, state: to }, is_stride: false })
  for outcome in graph.problem.states[state].outcomes[command] {
    if promises.setbacks.has(Setback { from: state, command, outcome }) { continue }
    node = node_after(branches, outcome.reply)
    is_wait = outcome.to == state and promises.passing.has(state)
    links.push(Link { to: Point { node, state: outcome.to }, is_stride: not is_wait })
    if not is_wait { continue }
    for to in drifts {
      if to != state {
        links.push(Link { to: Point { node, state: to }, is_stride: true })
      }
    }
  }

  links
}

fn node_after(branches: [Branch], reply: Int) -> Int {
  claim branches.has(Branch { reply, node: result })

  branch = branches[branches.partition_point(other => other.reply < reply)]
  if branch.reply != reply { panic("a choice has a branch for each reply, in order") }
  branch.node
}

// The command is tried in the state, and each move and drift is followed. The drifts are followed
// again after each move that stays in a passing state.
fn cost_of_links(graph: Graph, promises: NumberedPromises, choice: Int, state: u32) -> Size {
  outcomes = graph.problem.states[state].outcomes[graph.choices[choice].command]
  waits = if promises.passing.has(state) {
    outcomes.count(outcome => outcome.to == state)
  } else {
    0
  }

  1 + outcomes.size + (1 + waits) * graph.problem.states[state].drifts.size
}

// The claims are written in terms of these definitions.

// Whether the device really can follow this link while the command is repeated.
pub spec fn is_link(
  graph: Graph,
  promises: NumberedPromises,
  from: Point,
  command: Int,
  link: Link,
) -> Bool {
  (link.to.node == from.node
      and not link.is_stride
      and graph.problem.drifts_from(from.state).has(link.to.state))
    or any outcome in graph.problem.moves_from(from.state, command) {
      is_link_by(graph, promises, from, command, outcome, link)
    }
}

pub spec fn is_link_by(
  graph: Graph,
  promises: NumberedPromises,
  from: Point,
  command: Int,
  outcome: Outcome,
  link: Link,
) -> Bool {
  branch = Branch { reply: outcome.reply, node: link.to.node }
  is_wait = outcome.to == from.state and promises.passing.has(from.state)
  is_real(graph.problem, graph.nodes, from.node, command, branch)
    and not promises.setbacks.has(Setback { from: from.state, command, outcome })
    and if is_wait and link.is_stride {
      link.to.state != from.state and graph.problem.drifts_from(from.state).has(link.to.state)
    } else {
      link.to.state == outcome.to
    }
}
