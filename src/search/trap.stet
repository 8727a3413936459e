// The check that a verdict of impossible has to pass before a user gets it.
//
// A trap is some of a graph's nodes, none of them a goal, where each safe command may get a reply
// that leads to another of them. So the device can keep any driver in there for good.
import ./graph { Branch, Graph, is_real, root }
import ./problem { has }

// Whether the marked nodes are a trap, and the root is one of them.
pub fn check(graph: Graph, trap: [Bool]) -> Bool {
  claim if result { is_trap(graph, trap) and has(trap, root) }

  if trap.size != graph.nodes.size or not trap[root] { return false }
  for node, is_trapped in trap {
    if is_trapped and not check_node(graph, trap, node) { return false }
  }

  true
}

fn check_node(graph: Graph, trap: [Bool], node: Int) -> Bool {
  claim if result { has_no_way_out(graph, trap, node) }

  choices = graph.node(node).choices else return false
  not graph.node(node).is_goal
    and choices.all(choice => graph.choices[choice].branches.any(branch => trap[branch.node]))
}

// The claims are written in terms of these definitions.

pub spec fn is_trap(graph: Graph, trap: [Bool]) -> Bool {
  every node in 0..trap.size {
    if trap[node] { has_no_way_out(graph, trap, node) }
  }
}

pub spec fn has_no_way_out(graph: Graph, trap: [Bool], node: Int) -> Bool {
  0 <= node < graph.nodes.size
    and graph.problem.misses_goal(graph.nodes.key_at(node))
    and every command in 0..graph.problem.command_count {
      if graph.problem.is_safe(graph.nodes.key_at(node), command) {
        any branch: Branch {
          is_real(graph.problem, graph.nodes, node, command, branch) and has(trap, branch.node)
        }
      }
    }
}
