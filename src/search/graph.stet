// The part of a search's graph that has been explored. A node is a set of possible states. It has a
// choice for each command that's safe in all of them, and a choice has a branch for each reply.
import ./problem { Outcome, Problem }

pub data Node {
  is_goal: Bool,
  // This is none until the node has been expanded.
  choices: List<Int>? = none,
  // The choices that lead here, once for each branch that does.
  arrivals: List<Int> = [],
}

pub data Choice { from: Int, command: Int, branches: List<Branch> }
pub data Branch { reply: Int, node: Int }

pub data OutOfBudget {}

pub const root = 0

pub type Graph {
  problem: Problem,
  // Each node is stored under its states, in order, and its position is its number.
  pub readonly nodes: Map<List<u32>, Node> = Map(),
  pub readonly choices: List<Choice> = [],
  // A unit of work is trying a command in a state, or following one move or drift.
  pub readonly work: Int = 0,
  pub readonly budget: Size,
  // Marks the states of the set that's being built. It's all false in between.
  is_marked: List<Bool>,
}
  claim 0 <= @work <= @budget
  claim every method { @budget == old @budget and @work >= old @work }

pub fn Graph.new(take problem: Problem, take start: List<u32>, budget: Size) -> Graph {
  claim result.budget == budget and result.work == 0

  var graph = Graph { is_marked: List.filled(problem.states.size, false), problem, budget }
  start.sort()
  _ = graph.node_for(start)
  graph
}

pub fn Graph.node(self, node: Int) -> read Node { @nodes.value_at(node) }

pub fn Graph.states(self, node: Int) -> [u32] { @nodes.key_at(node) }

// Returns a node's choices, and works them out if that's still to do. After a failure the graph
// can still be read, and every choice that it has is complete.
pub fn Graph.expand(edit self, node: Int) -> List<Int> fails OutOfBudget {
  if @node(node).choices is some(known) { return known }
  var choices = List<Int>()
  for command in 0..@problem.command_count {
    @spend(@states(node).size)
    if @problem.allows(@states(node), command) { choices.push(@add_choice(node, command)) }
  }

  @nodes.value_at(node).choices = choices
  choices
}

// Works out where a safe command leads from a node, and returns the number of that choice.
fn Graph.add_choice(edit self, from: Int, command: Int) -> Int fails OutOfBudget {
  claim if succeeds {
    @work >= old @work + @problem.move_count((old self).states(from), command)
  }

  var outcomes = @problem.outcomes(@states(from), command)
  @spend(outcomes.size)
  outcomes.sort_by(outcome => outcome.reply)
  var branches = List<Branch>()
  for alike in outcomes.chunks_by(outcome => outcome.reply) {
    states = @with_drifts(alike)
    branches.push(Branch { reply: alike[0].reply, node: @node_for(states) })
  }

  for branch in branches { @nodes.value_at(branch.node).arrivals.push(@choices.size) }
  @choices.push(Choice { from, command, branches })
  @choices.size - 1
}

// The states that these outcomes lead to, and those that they can drift to, in order.
fn Graph.with_drifts(edit self, outcomes: [Outcome]) -> List<u32> fails OutOfBudget {
  claim if succeeds { @work == old @work + @problem.drift_count(result) }

  var states = List<u32>(), done = 0, followed = 0
  for outcome in outcomes { add_once(edit states, edit @is_marked, outcome.to) }
  while done < states.size {
    invariant 0 <= done <= states.size and followed == @problem.drift_count(states[..done])

    drifts = @problem.states[states[done]].drifts
    for to in drifts { add_once(edit states, edit @is_marked, to) }
    followed += drifts.size
    done += 1
  }

  for state in states { @is_marked[state] = false }
  @spend(followed)
  states.sort()
  states
}

fn add_once(edit states: List<u32>, edit is_marked: [Bool], state: u32) {
  if not replace(edit is_marked[state], true) { states.push(state) }
}

fn Graph.node_for(edit self, states: [u32]) -> Int {
  @nodes.position_or_insert(states, Node { is_goal: @problem.is_goal(states) })
}

fn Graph.spend(edit self, work: Int) fails OutOfBudget {
  require work >= 0
  claim fails == (old @work + work > @budget)
  claim @work == old @work + if succeeds { work } else { 0 }

  if work > @budget - @work { fail OutOfBudget {} }
  @work += work
}

// How far a node is from the goal if every reply is the worst one, and the choice that's best then.
// A goal has no choice.
pub data Route { length: Size, choice: Int? }

// The shortest route from each node that the explored graph has one for.
pub fn Graph.routes(self) -> List<Route?> {
  var routes = List<Route?>(), queue = Deque<(Int, Size)>()
  for _, node in @nodes {
    if node.is_goal { queue.push_back((routes.size, 0)) }
    routes.push(if node.is_goal { Route { length: 0, choice: none } } else { none })
  }

  // Nodes leave the queue nearest first, so the branch that completes a choice is its longest.
  var open_branches = @choices.map(choice => Int(choice.branches.size))
  while queue.pop_front() is some((node, length)) {
    for choice in @node(node).arrivals {
      open_branches[choice] -= 1
      from = @choices[choice].from
      if open_branches[choice] == 0 and routes[from] is none {
        routes[from] = Route { length: length + 1, choice }
        queue.push_back((from, length + 1))
      }
    }
  }

  routes
}
