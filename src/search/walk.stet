// Finds the cycles that the device can go round while one command is sent again and again, among
// the nodes that have no routes. The solver makes repeats of them, and a trap is built on the rest.
import graph as digraph
import ./graph { Graph, OutOfBudget }
import ./stages { Stages }

// Some choices of nodes that have no routes. Each is linked to those that may come next if its
// command is sent again, by their positions here.
pub data Walk { choices: Set<Int>, links: digraph.Graph }

// Starts at these choices, and keeps to the command of each for as long as no route is reached
// and the next choice is wanted.
pub fn follow(
  edit graph: Graph,
  stages: Stages,
  starts: [Int],
  is_wanted: pure fn(Int) -> Bool,
) -> Walk fails OutOfBudget {
  claim graph.extends(old graph)

  var choices = Set.of(starts.filter(choice => not stages.is_solved(graph.choices[choice].from)))
  var links = digraph.Graph.new()
  while links.node_count < choices.size {
    at = choices.key_at(links.node_count)
    graph.spend(graph.choices[at].branches.size)
    for branch in graph.choices[at].branches {
      if stages.is_solved(branch.node) { continue }
      next = graph.choice_for(branch.node, graph.choices[at].command) else continue
      if not is_wanted(next) { continue }
      choices.add(next)
      links.add(choices.position(next) else panic("it has just been added"))
    }

    links.end_node()
  }

  Walk { choices, links }
}

// Takes in every choice of every node that has no route.
pub fn follow_all(edit graph: Graph, stages: Stages) -> Walk fails OutOfBudget {
  claim graph.extends(old graph)

  every_choice = List.filled_by(graph.choices.size, choice => choice)

  // They're all among the starts, so there's none to keep the walk away from.
  follow(edit graph, stages, every_choice, is_wanted: _ => true)
}

// The groups of choices that can all lead to one another. Each comes after those that it leads to.
pub fn Walk.groups(self) -> List<List<Int>> {
  @links.strongly_connected_components()
    .to_lists()
    .map(group => group.map(at => @choices.key_at(at)))
}

// Whether the nodes of these choices have no routes, and each branch that leaves them does have
// one.
pub fn is_cornered(graph: Graph, stages: Stages, group: [Int]) -> Bool {
  group.all(choice => not stages.is_solved(graph.choices[choice].from))
    and open_exit_count(graph, stages, group) == 0
}

// How many branches of these choices lead to other nodes that have no routes.
pub fn open_exit_count(graph: Graph, stages: Stages, group: [Int]) -> Int {
  nodes = Set.of(group.map(choice => graph.choices[choice].from))
  group.sum(choice => {
    graph.choices[choice].branches.count(
      branch => not stages.is_solved(branch.node) and not nodes.has(branch.node)
    )
  })
}
