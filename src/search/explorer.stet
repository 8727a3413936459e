// Decides which of a graph's nodes to expand, and when to stop.
import ./dive { Dive }
import ./graph { Choice, Graph, OutOfBudget, Route, root }
import ./problem { NumberedPromises, Problem }

// Looks for a shortest route, a turn at a time.
//
// A sweep and two dives share the work, so that none can starve another. Their turns don't depend
// on the budget, so a larger one never gives a worse answer.
pub type Explorer {
  sweep: Sweep,
  // This one stops as soon as there's any route.
  quick_dive: Dive,
  // Switching a relay on rules out as many states as switching it off, so the quick dive may well
  // head away from the goal. This one avoids the commands that can undo the goal. It goes on until
  // it has a route of its own, which is often shorter.
  careful_dive: Dive,
  // The length of the root's route at the latest look.
  best: Size? = none,
  // The work at which the next look is due.
  next_look: Int = 0,
}

type Turn = look | sweep | quick_dive | careful_dive

// Given promises, the quick dive may settle for a route with repeats.
pub fn Explorer.new(posed: Problem, take promises: NumberedPromises? = none) -> Explorer {
  undoing = posed.undoing_commands()
  var careful_dive = Dive.avoiding(undoing)

  // With nothing to avoid, there's no call for a second dive.
  if undoing.is_empty() { careful_dive.stop() }
  Explorer { sweep: Sweep.new(), quick_dive: Dive.new(promises), careful_dive }
}

pub fn Explorer.explore(edit self, edit graph: Graph) fails OutOfBudget {
  while not @is_over() { @take_turn(edit graph) }
}

// From here on, only a route without repeats is of any use.
pub fn Explorer.give_up_repeats(edit self) { @quick_dive.restart_without_repeats() }

pub fn Explorer.is_shortest(self, route: Route) -> Bool { @sweep.rules_out_less_than(route.length) }

// Whether the graph is known to have a best route, or there's nothing left to explore.
pub fn Explorer.is_over(self) -> Bool {
  length = @best else return @sweep.has_seen_all()

  // A question wins a tie, so if there's one to ask, the graph needs the equally short routes too.
  @sweep.rules_out_less_than(if @sweep.has_met_question { length + 1 } else { length })
}

// Looking for routes reads the whole graph, so it waits until the work has doubled or a dive has
// found one.
pub fn Explorer.is_look_due(self) -> Bool { @work() >= @next_look }

fn Explorer.work(self) -> Int { @sweep.work + @quick_dive.work + @careful_dive.work }

// The quick dive may do as much work as the sweep, and the careful one as much as the average of
// those two. So each has a third while they all go on.
fn Explorer.next_turn(self) -> Turn {
  if @is_look_due() { return :look }
  if @quick_dive.wants_turn(share: @sweep.work) { return :quick_dive }
  if @careful_dive.wants_turn(share: (@sweep.work + @quick_dive.work) / 2) { return :careful_dive }
  :sweep
}

pub fn Explorer.take_turn(edit self, edit graph: Graph) fails OutOfBudget {
  claim graph.extends(old graph)

  turn = @next_turn()
  match turn {
    :look => @look(graph)
    :sweep => @sweep.step(edit graph)
    :quick_dive | :careful_dive => {
      edit diver = if turn is :quick_dive { @quick_dive } else { @careful_dive }
      diver.step(edit graph)
      if diver.has_found_route() { @next_look = 0 }
    }
  }
}

fn Explorer.look(edit self, graph: Graph) {
  @best = graph.routes()[root]?.length
  @next_look = 2 * @work() + 1
  if @best is not none { @quick_dive.stop() }
}

// A breadth-first walk from the root. It keeps each node that's waiting beside its distance.
type Sweep {
  waiting: Deque<(Int, Size)>,
  seen: Set<Int>,
  // One that may lead straight back to its node doesn't count, since it's on no route.
  has_met_question: Bool = false,
  // What its steps have cost.
  work: Int = 0,
}

fn Sweep.new() -> Sweep {
  var sweep = Sweep { waiting: Deque(), seen: Set.of([root]) }
  sweep.waiting.push_back((root, 0))
  sweep
}

fn Sweep.step(edit self, edit graph: Graph) fails OutOfBudget {
  before = graph.work

  // The node stays in the queue until it's expanded, in case the budget runs out first.
  (node, distance) = @waiting[0]
  if not graph.node(node).is_goal {
    for choice in graph.expand(node) {
      Choice { branches, is_question, .. } = graph.choices[choice]
      if is_question and branches.all(branch => branch.node != node) { @has_met_question = true }
      for branch in branches {
        if @seen.add(branch.node) { @waiting.push_back((branch.node, distance + 1)) }
      }
    }
  }

  _ = @waiting.pop_front()
  @work += graph.work - before
}

fn Sweep.has_seen_all(self) -> Bool { @waiting.is_empty() }

// Whether the graph would have any route that's shorter than this. A route of n commands only sends
// them from nodes that are less than n from the root.
fn Sweep.rules_out_less_than(self, length: Size) -> Bool {
  (_, distance) = @waiting.first() else return true
  length - 1 <= distance
}
