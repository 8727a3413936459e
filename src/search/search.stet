// Decides which nodes to explore, when to stop, and what the explored graph shows.
import ./dive { Dive }
import ./graph { Choice, Graph, OutOfBudget, Route, root }
import ./problem { NumberedPromises, Problem }
import ./repeats { Stages }
import ./retry_trap { RetryTrap }

pub data Solution { routes: List<Route?>, is_shortest: Bool }

pub type Verdict =
  | found(Solution)
  // This marks the nodes that have no route.
  | impossible(List<Bool>)
  | exhausted

pub fn solve(edit graph: Graph) -> Verdict {
  claim graph.extends(old graph)
  claim if result is :exhausted { Graph.spend failed OutOfBudget }

  var explorer = Explorer.new(graph.problem), has_run_out = false

  // What was explored before the budget ran out may be enough, so it's judged like any other graph.
  explorer.explore(edit graph) catch OutOfBudget {} { has_run_out = true }
  routes = graph.routes()
  route = routes[root] else {
    return if has_run_out { :exhausted } else { :impossible(routes.map(other => other is none)) }
  }

  :found(Solution { is_shortest: explorer.is_shortest(route), routes })
}

pub data RetrySolution { stages: Stages, is_shortest: Bool }

pub type RetryVerdict = found(RetrySolution) | impossible(RetryTrap) | exhausted

// Explores as `solve` does, and looks for a route with repeats on the way. That's only the
// answer if there's none without, so the exploring goes on after it's found.
pub fn solve_with_repeats(edit graph: Graph, promises: NumberedPromises) -> RetryVerdict {
  claim graph.extends(old graph)
  claim if result is :exhausted { Graph.spend failed OutOfBudget }

  var explorer = Explorer.new(graph.problem, promises)
  var latest: Stages? = none
  var has_run_out = false
  explore_with_repeats(edit graph, promises, edit explorer, edit latest) catch OutOfBudget {} {
    has_run_out = true
  }

  routes = graph.routes()
  if routes[root] is some(route) {
    is_shortest = explorer.is_shortest(route)
    return :found(RetrySolution { stages: Stages { routes }, is_shortest })
  }

  if latest is some(stages) and stages.has_route() {
    return :found(RetrySolution { stages, is_shortest: false })
  }

  if has_run_out { return :exhausted }
  stages = latest else panic("the last look was at the whole graph")
  :impossible(retry_trap.build(edit graph, promises, stages.routes) catch OutOfBudget {} {
    return :exhausted
  })
}

// Each look for repeats starts afresh, so it waits until the explorer looks for routes too.
fn explore_with_repeats(
  edit graph: Graph,
  promises: NumberedPromises,
  edit explorer: Explorer,
  edit latest: Stages?,
) fails OutOfBudget {
  claim graph.extends(old graph)

  while not explorer.is_over() {
    explorer.take_turn(edit graph)
    if latest is some(stages) and stages.has_route() { continue }
    if (explorer.is_look_due() or explorer.is_over()) and graph.routes()[root] is none {
      stages = repeats.solve(edit graph, promises)
      if stages.has_route() { explorer.give_up_repeats() }
      latest = stages
    }
  }
}

// Looks for a shortest route, a turn at a time.
//
// A sweep and two dives share the work, so that none can starve another. Their turns don't depend
// on the budget, so a larger one never gives a worse answer.
type Explorer {
  sweep: Sweep,
  // This one stops as soon as there's any route.
  quick_dive: Dive,
  // Switching a relay on rules out as many states as switching it off, so the quick dive may well
  // head away from the goal. This one avoids the commands that can undo the goal. It goes on until
  // it has a route of its own, which is often shorter.
  careful_dive: Dive,
  // The length of the root's route at the latest look.
  best: Size? = none,
  // The work at which the next look is due.
  next_look: Int = 0,
}

type Turn = look | sweep | quick_dive | careful_dive

// Given promises, the quick dive may settle for a route with repeats.
fn Explorer.new(posed: Problem, take promises: NumberedPromises? = none) -> Explorer {
  undoing = posed.undoing_commands()
  var careful_dive = Dive.avoiding(undoing)

  // With nothing to avoid, there's no call for a second dive.
  if undoing.is_empty() { careful_dive.stop() }
  Explorer { sweep: Sweep.new(), quick_dive: Dive.new(promises), careful_dive }
}

fn Explorer.explore(edit self, edit graph: Graph) fails OutOfBudget {
  while not @is_over() { @take_turn(edit graph) }
}

// From here on, only a route without repeats is of any use.
fn Explorer.give_up_repeats(edit self) { @quick_dive.restart_without_repeats() }

fn Explorer.is_shortest(self, route: Route) -> Bool { @sweep.rules_out_less_than(route.length) }

// Whether the graph is known to have a best route, or there's nothing left to explore.
fn Explorer.is_over(self) -> Bool {
  length = @best else return @sweep.has_seen_all()

  // A question wins a tie, so if there's one to ask, the graph needs the equally short routes too.
  @sweep.rules_out_less_than(if @sweep.has_met_question { length + 1 } else { length })
}

// Looking for routes reads the whole graph, so it waits until the work has doubled or a dive has
// found one.
fn Explorer.is_look_due(self) -> Bool { @work() >= @next_look }

fn Explorer.work(self) -> Int { @sweep.work + @quick_dive.work + @careful_dive.work }

// The quick dive may do as much work as the sweep, and the careful one as much as the average of
// those two. So each has a third while they all go on.
fn Explorer.next_turn(self) -> Turn {
  if @is_look_due() { return :look }
  if @quick_dive.wants_turn(share: @sweep.work) { return :quick_dive }
  if @careful_dive.wants_turn(share: (@sweep.work + @quick_dive.work) / 2) { return :careful_dive }
  :sweep
}

fn Explorer.take_turn(edit self, edit graph: Graph) fails OutOfBudget {
  claim graph.extends(old graph)

  turn = @next_turn()
  match turn {
    :look => @look(graph)
    :sweep => @sweep.step(edit graph)
    :quick_dive | :careful_dive => {
      edit diver = if turn is :quick_dive { @quick_dive } else { @careful_dive }
      diver.step(edit graph)
      if diver.has_found_route() { @next_look = 0 }
    }
  }
}

fn Explorer.look(edit self, graph: Graph) {
  @best = graph.routes()[root]?.length
  @next_look = 2 * @work() + 1
  if @best is not none { @quick_dive.stop() }
}

// A breadth-first walk from the root. It keeps each node that's waiting beside its distance.
type Sweep {
  waiting: Deque<(Int, Size)>,
  seen: Set<Int>,
  // One that may lead straight back to its node doesn't count, since it's on no route.
  has_met_question: Bool = false,
  // What its steps have cost.
  work: Int = 0,
}

fn Sweep.new() -> Sweep {
  var sweep = Sweep { waiting: Deque(), seen: Set.of([root]) }
  sweep.waiting.push_back((root, 0))
  sweep
}

fn Sweep.step(edit self, edit graph: Graph) fails OutOfBudget {
  before = graph.work

  // The node stays in the queue until it's expanded, in case the budget runs out first.
  (node, distance) = @waiting[0]
  if not graph.node(node).is_goal {
    for choice in graph.expand(node) {
      Choice { branches, is_question, .. } = graph.choices[choice]
      if is_question and branches.all(branch => branch.node != node) { @has_met_question = true }
      for branch in branches {
        if @seen.add(branch.node) { @waiting.push_back((branch.node, distance + 1)) }
      }
    }
  }

  _ = @waiting.pop_front()
  @work += graph.work - before
}

fn Sweep.has_seen_all(self) -> Bool { @waiting.is_empty() }

// Whether the graph would have any route that's shorter than this. A route of n commands only sends
// them from nodes that are less than n from the root.
fn Sweep.rules_out_less_than(self, length: Size) -> Bool {
  (_, distance) = @waiting.first() else return true
  length - 1 <= distance
}
