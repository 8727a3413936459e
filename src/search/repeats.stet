// Finds routes that may repeat a command, in the part of a graph that has been explored.
//
// It works back from the goals. A node is solved once all the branches of a choice are. When that
// gets no further, it looks for a cycle of unsolved nodes that one command only leaves for solved
// ones, and is sure to leave. Those nodes are solved together, as a repeat.
import graph as digraph
import ./ending
import ./graph { Graph, OutOfBudget, Route, root }
import ./problem { NumberedPromises }

pub data Stages {
  // A route's length is its node's stage. That orders the nodes, and doesn't count commands.
  routes: List<Route?>,
  // Just the nodes of repeats have these.
  heights: Map<Int, List<Size>> = Map(),
}

pub fn Stages.has_route(self) -> Bool { @routes[root] is not none }

// Goes on until the root has a route, or no other node can be given one.
pub fn solve(edit graph: Graph, promises: NumberedPromises) -> Stages fails OutOfBudget {
  claim graph.extends(old graph)

  var solver = Solver {
    stages: Stages { routes: List.filled(graph.nodes.size, none) },
    open_branches: graph.choices.map(choice => Int(choice.branches.size)),
  }

  for node in 0..graph.nodes.size {
    if graph.node(node).is_goal { solver.settle(node, Route { length: 0, choice: none }) }
  }

  solver.pass_back(edit graph)
  while not solver.stages.has_route() and not solver.helped.is_empty() {
    walk = follow(edit graph, solver.stages.routes, replace(edit solver.helped, []))
    for group in walk.groups() { solver.try_repeat(edit graph, promises, group) }
  }

  solver.stages
}

type Solver {
  stages: Stages,
  last_stage: Size = 0,
  // How many of each choice's branches haven't been passed back as solved.
  open_branches: List<Int>,
  // The solved nodes that are still to be passed back.
  fresh: Deque<Int> = Deque(),
  // The choices that have had a branch solved since the last look for repeats. Any repeat that
  // wasn't found then has one of these in it.
  helped: List<Int> = [],
}

fn Solver.is_solved(self, node: Int) -> Bool { @stages.routes[node] is not none }

fn Solver.settle(edit self, node: Int, route: Route) {
  @stages.routes[node] = route
  @fresh.push_back(node)
}

// Solves every node that needs no further repeat.
fn Solver.pass_back(edit self, edit graph: Graph) fails OutOfBudget {
  claim graph.extends(old graph)

  while @fresh.pop_front() is some(node) {
    graph.spend(graph.node(node).arrivals.size)
    for choice in graph.node(node).arrivals {
      from = graph.choices[choice].from
      @open_branches[choice] -= 1
      if @is_solved(from) { continue }
      if @open_branches[choice] > 0 {
        @helped.push(choice)
      } else {
        @last_stage += 1
        @settle(from, Route { length: @last_stage, choice })
      }
    }
  }
}

// If a node of the group has been solved meanwhile, the next look finds what's left of it.
fn Solver.try_repeat(edit self, edit graph: Graph, promises: NumberedPromises, group: [Int])
    fails OutOfBudget {
  claim graph.extends(old graph)

  if @stages.has_route() or not is_cornered(graph, @stages.routes, group) { return }
  :sure(heights) = ending.of(edit graph, promises, group) else return
  for node, own in heights { @stages.heights[node] = own }
  @last_stage += 1
  for choice in group {
    @settle(graph.choices[choice].from, Route { length: @last_stage, choice })
  }

  @pass_back(edit graph)
}

// Whether the nodes of these choices have no routes, and each branch that leaves them does have
// one.
pub fn is_cornered(graph: Graph, routes: [Route?], group: [Int]) -> Bool {
  nodes = Set.of(group.map(choice => graph.choices[choice].from))
  nodes.all(node => routes[node] is none) and group.all(choice => {
    graph.choices[choice].branches.all(
      branch => nodes.has(branch.node) or routes[branch.node] is not none
    )
  })
}

// Some choices of nodes that have no routes. Each is linked to those that may come next if its
// command is sent again, by their positions here.
pub data Walk { choices: Set<Int>, links: digraph.Graph }

// Starts at these choices, and keeps to the command of each for as long as no route is reached.
pub fn follow(edit graph: Graph, routes: [Route?], starts: [Int]) -> Walk fails OutOfBudget {
  claim graph.extends(old graph)

  var choices = Set.of(starts.filter(choice => routes[graph.choices[choice].from] is none))
  var links = digraph.Graph.new()
  while links.node_count < choices.size {
    at = choices.key_at(links.node_count)
    graph.spend(graph.choices[at].branches.size)
    for branch in graph.choices[at].branches {
      if routes[branch.node] is not none { continue }
      next = graph.choice_for(branch.node, graph.choices[at].command) else continue
      choices.add(next)
      links.add(choices.position(next) else panic("it has just been added"))
    }

    links.end_node()
  }

  Walk { choices, links }
}

// The groups of choices that can all lead to one another. Each comes after those that it leads to.
pub fn Walk.groups(self) -> List<List<Int>> {
  @links.strongly_connected_components()
    .to_lists()
    .map(group => group.map(at => @choices.key_at(at)))
}
