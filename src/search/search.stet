// Explores a graph within its budget, and says what the explored part shows.
import ./explorer { Explorer }
import ./graph { Graph, OutOfBudget, Route, root }
import ./problem { NumberedPromises }
import ./repeats
import ./retry_trap { RetryTrap }
import ./stages { Stages }

pub data Solution { routes: List<Route?>, is_shortest: Bool }

pub type Verdict =
  | found(Solution)
  // This marks the nodes that have no route.
  | impossible(List<Bool>)
  | exhausted

pub fn solve(edit graph: Graph) -> Verdict {
  claim graph.extends(old graph)
  claim if result is :exhausted { Graph.spend failed OutOfBudget }

  var explorer = Explorer.new(graph.problem), has_run_out = false

  // What was explored before the budget ran out may be enough, so it's judged like any other graph.
  explorer.explore(edit graph) catch OutOfBudget {} { has_run_out = true }
  routes = graph.routes()
  route = routes[root] else {
    return if has_run_out { :exhausted } else { :impossible(routes.map(other => other is none)) }
  }

  :found(Solution { is_shortest: explorer.is_shortest(route), routes })
}

pub data RetrySolution { stages: Stages, is_shortest: Bool }

pub type RetryVerdict = found(RetrySolution) | impossible(RetryTrap) | exhausted

// Explores as `solve` does, and looks for a route with repeats on the way. That's only the
// answer if there's none without, so the exploring goes on after it's found.
pub fn solve_with_repeats(edit graph: Graph, promises: NumberedPromises) -> RetryVerdict {
  claim graph.extends(old graph)
  claim if result is :exhausted { Graph.spend failed OutOfBudget }

  var explorer = Explorer.new(graph.problem, promises)
  var latest: Stages? = none
  var has_run_out = false
  explore_with_repeats(edit graph, promises, edit explorer, edit latest) catch OutOfBudget {} {
    has_run_out = true
  }

  routes = graph.routes()
  if routes[root] is some(route) {
    is_shortest = explorer.is_shortest(route)
    return :found(RetrySolution { stages: Stages.without_repeats(routes), is_shortest })
  }

  if latest is some(stages) and stages.has_route() {
    return :found(RetrySolution { stages, is_shortest: false })
  }

  if has_run_out { return :exhausted }
  stages = latest else panic("the last look was at the whole graph")
  :impossible(retry_trap.build(edit graph, promises, stages) catch OutOfBudget {} {
    return :exhausted
  })
}

// Each look for repeats starts afresh, so it waits until the explorer looks for routes too.
fn explore_with_repeats(
  edit graph: Graph,
  promises: NumberedPromises,
  edit explorer: Explorer,
  edit latest: Stages?,
) fails OutOfBudget {
  claim graph.extends(old graph)

  while not explorer.is_over() {
    explorer.take_turn(edit graph)
    if latest is some(stages) and stages.has_route() { continue }
    if (explorer.is_look_due() or explorer.is_over()) and graph.routes()[root] is none {
      stages = repeats.solve(edit graph, promises)
      if stages.has_route() { explorer.give_up_repeats() }
      latest = stages
    }
  }
}
