// Decides which nodes to explore, when to stop, and what the explored graph shows.
import ./dive { Dive }
import ./graph { Choice, Graph, OutOfBudget, Route, root }
import ./problem { NumberedPromises, Problem }
import ./repeats { Stages }
import ./retry_trap { RetryTrap }

pub data Solution { routes: List<Route?>, is_shortest: Bool }

pub type Verdict =
  | found(Solution)
  // This marks the nodes that have no route.
  | impossible(List<Bool>)
  | exhausted

pub fn solve(edit graph: Graph) -> Verdict {
  claim graph.extends(old graph)
  claim if result is :exhausted { Graph.spend failed OutOfBudget }

  var explorer = Explorer.new(graph.problem, Dive.new()), has_run_out = false

  // What was explored before the budget ran out may be enough, so it's judged like any other graph.
  explorer.explore(edit graph) catch OutOfBudget {} { has_run_out = true }
  routes = graph.routes()
  route = routes[root] else {
    return if has_run_out { :exhausted } else { :impossible(routes.map(other => other is none)) }
  }

  :found(Solution { is_shortest: explorer.sweep.rules_out_less_than(route.length), routes })
}

pub data RetrySolution { stages: Stages, is_shortest: Bool }

pub type RetryVerdict = found(RetrySolution) | impossible(RetryTrap) | exhausted

// Explores as `solve` does, and looks for a route with repeats on the way. That's only the
// answer if there's none without, so the exploring goes on after it's found.
pub fn solve_with_repeats(edit graph: Graph, promises: NumberedPromises) -> RetryVerdict {
  claim graph.extends(old graph)
  claim if result is :exhausted { Graph.spend failed OutOfBudget }

  var explorer = Explorer.new(graph.problem, Dive.new(promises))
  var latest: Stages? = none
  var has_run_out = false
  explore_with_repeats(edit graph, promises, edit explorer, edit latest) catch OutOfBudget {} {
    has_run_out = true
  }

  routes = graph.routes()
  if routes[root] is some(route) {
    is_shortest = explorer.sweep.rules_out_less_than(route.length)
    return :found(RetrySolution { stages: Stages { routes }, is_shortest })
  }

  if latest is some(stages) and stages.has_route() {
    return :found(RetrySolution { stages, is_shortest: false })
  }

  if has_run_out { return :exhausted }
  stages = latest else panic("the last look was at the whole graph")
  :impossible(retry_trap.build(edit graph, promises, stages.routes) catch OutOfBudget {} {
    return :exhausted
  })
}

// Each look for repeats starts afresh, so it waits until the explorer looks for routes too.
fn explore_with_repeats(
  edit graph: Graph,
  promises: NumberedPromises,
  edit explorer: Explorer,
  edit latest: Stages?,
) fails OutOfBudget {
  claim graph.extends(old graph)

  while not explorer.is_over() {
    explorer.take_turn(edit graph)
    if latest is some(stages) and stages.has_route() { continue }
    if (explorer.is_look_due() or explorer.is_over()) and graph.routes()[root] is none {
      stages = repeats.solve(edit graph, promises)

      // From here on, only a route without repeats is of any use.
      if stages.has_route() { explorer.dive = Dive.new() }
      latest = stages
    }
  }
}

// Looks for a shortest route, a turn at a time.
//
// The sweep and the dives share the work evenly, so that none can starve another. Their turns don't
// depend on the budget, so a larger one never gives a worse answer.
type Explorer {
  sweep: Sweep,
  // This one stops as soon as there's any route.
  dive: Dive,
  // Switching a relay on rules out as many states as switching it off, so that dive may well head
  // away from the goal. This one avoids the commands that can undo the goal, if there are any. It
  // goes on until it has a route of its own, which is often shorter.
  careful_dive: Dive?,
  // The work of all the turns, and that of each dive's.
  work: Int = 0,
  dive_work: Int = 0,
  careful_work: Int = 0,
  best: Size? = none,
  next_look: Int = 0,
}

fn Explorer.new(posed: Problem, take dive: Dive) -> Explorer {
  undoing = posed.undoing_commands()
  Explorer {
    sweep: Sweep.new(),
    dive,
    careful_dive: if undoing.is_empty() { none } else { Dive.avoiding(undoing) },
  }
}

fn Explorer.explore(edit self, edit graph: Graph) fails OutOfBudget {
  while not @is_over() { @take_turn(edit graph) }
}

// Whether the graph is known to have a best route, or there's nothing left to explore.
fn Explorer.is_over(self) -> Bool {
  length = @best else return @sweep.has_seen_all()

  // A question wins a tie, so if there's one to ask, the graph needs the equally short routes too.
  @sweep.rules_out_less_than(if @sweep.has_met_question { length + 1 } else { length })
}

// Looking for routes reads the whole graph, so it waits until the work has doubled or a dive has
// found one.
fn Explorer.is_look_due(self) -> Bool { @work >= @next_look }

fn Explorer.take_turn(edit self, edit graph: Graph) fails OutOfBudget {
  claim graph.extends(old graph)

  before = graph.work
  if @is_look_due() {
    @best = graph.routes()[root]?.length
    @next_look = 2 * @work + 1
  } else if @best is none and not @dive.is_over() and 2 * @dive_work <= @work - @careful_work {
    @dive.step(edit graph)
    @dive_work += graph.work - before
    if @dive.has_found_route() { @next_look = 0 }
  } else if 3 * @careful_work <= @work and edit @careful_dive is some(careful) {
    careful.step(edit graph)
    @careful_work += graph.work - before
    if careful.has_found_route() { @next_look = 0 }
    if careful.is_over() { @careful_dive = none }
  } else {
    @sweep.step(edit graph)
  }

  @work += graph.work - before
}

// A breadth-first walk from the root. It keeps each node that's waiting beside its distance.
type Sweep {
  waiting: Deque<(Int, Size)>,
  seen: Set<Int>,
  // One that may lead straight back to its node doesn't count, since it's on no route.
  has_met_question: Bool = false,
}

fn Sweep.new() -> Sweep {
  var sweep = Sweep { waiting: Deque(), seen: Set.of([root]) }
  sweep.waiting.push_back((root, 0))
  sweep
}

fn Sweep.step(edit self, edit graph: Graph) fails OutOfBudget {
  // The node stays in the queue until it's expanded, in case the budget runs out first.
  (node, distance) = @waiting[0]
  if not graph.node(node).is_goal {
    for choice in graph.expand(node) {
      Choice { branches, is_question, .. } = graph.choices[choice]
      if is_question and branches.all(branch => branch.node != node) { @has_met_question = true }
      for branch in branches {
        if @seen.add(branch.node) { @waiting.push_back((branch.node, distance + 1)) }
      }
    }
  }

  _ = @waiting.pop_front()
}

fn Sweep.has_seen_all(self) -> Bool { @waiting.is_empty() }

// Whether the graph would have any route that's shorter than this. A route of n commands only sends
// them from nodes that are less than n from the root.
fn Sweep.rules_out_less_than(self, length: Size) -> Bool {
  (_, distance) = @waiting.first() else return true
  length - 1 <= distance
}
