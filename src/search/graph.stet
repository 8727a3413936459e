// The part of a search's graph that has been explored. A node is a set of possible states. It has a
// choice for each command that's safe in all of them, and a choice has a branch for each reply.
import ./problem { Outcome, Problem, has, has_all }

pub data Node {
  is_goal: Bool,
  // This is none until the node has been expanded.
  choices: List<Int>? = none,
  // The choices that lead here, once for each branch that does.
  arrivals: List<Int> = [],
}

pub data Choice {
  from: Int,
  command: Int,
  branches: List<Branch>,
  // Whether the goal is to identify the state, and the command only asks.
  is_question: Bool,
}

pub data Branch { reply: Int, node: Int }

pub data OutOfBudget {}

pub const root = 0

pub type Graph {
  pub readonly problem: Problem,
  // Each node is stored under its states, in order, and its position is its number.
  pub readonly nodes: Map<List<u32>, Node> = Map(),
  pub readonly choices: List<Choice> = [],
  // A unit of work is trying a command in a state, or following one move or drift.
  pub readonly work: Int = 0,
  pub readonly budget: Size,
  // The node for each set that moves have landed in, and that drifts then made larger. Many moves
  // may land at the top of one long chain of drifts, which is only followed for the first.
  drifted: Map<List<u32>, Int> = Map(),
  // Marks the states of the set that's being built. It's all false in between.
  is_marked: List<Bool>,
}
  claim 0 <= @work <= @budget
  claim every method { @budget == old @budget and @work >= old @work }
  // Every goal is marked as one, and no branch has a state that the device couldn't be in.
  claim every node in 0..@nodes.size {
    @nodes.value_at(node).is_goal or @problem.misses_goal(@nodes.key_at(node))
  }
  claim every choice in @choices {
    every branch in choice.branches {
      is_real(@problem, @nodes, choice.from, choice.command, branch)
    }
  }
  claim every landed, node in @drifted {
    0 <= node < @nodes.size and is_forced(@problem, landed, @nodes.key_at(node))
  }
  // A node that has been expanded has a choice for every safe command.
  claim every node in 0..@nodes.size {
    if @nodes.value_at(node).choices is some(own) {
      every command in 0..@problem.command_count {
        if @problem.is_safe(@nodes.key_at(node), command) { offers(@choices, own, node, command) }
      }
    }
  }
  claim every method { @extends(old self) }

pub fn Graph.new(take problem: Problem, take start: List<u32>, budget: Size) -> Graph {
  claim result.budget == budget and result.work == 0
  claim identical(result.problem, old problem)
  claim result.nodes.size > root and every state in result.states(root) { (old start).has(state) }

  var graph = Graph { is_marked: List.filled(problem.states.size, false), problem, budget }
  start.sort()
  _ = graph.node_for(start)
  graph
}

pub fn Graph.node(self, node: Int) -> read Node { @nodes.value_at(node) }

pub fn Graph.states(self, node: Int) -> [u32] { @nodes.key_at(node) }

// The node's choice for this command, if it has been expanded and the command is safe there.
pub fn Graph.choice_for(self, node: Int, command: Int) -> Int? {
  own = try @node(node).choices
  choice = try own.get(own.partition_point(other => @choices[other].command < command))
  if @choices[choice].command == command { choice } else { none }
}

// Returns a node's choices, and works them out if that's still to do. After a failure the graph
// can still be read, and every choice that it has is complete.
pub fn Graph.expand(edit self, node: Int) -> List<Int> fails OutOfBudget {
  claim if succeeds and (old self).node(node).choices is none {
    @work >= old @work + @problem.command_count * (old self).states(node).size
  }

  if @node(node).choices is some(known) { return known }
  var choices = List<Int>()
  for command in 0..@problem.command_count {
    invariant @extends(old self) and @work >= old @work + command * (old self).states(node).size
    invariant every earlier in 0..command {
      if @problem.is_safe(@nodes.key_at(node), earlier) { offers(@choices, choices, node, earlier) }
    }

    @spend(@states(node).size)
    if @problem.allows(@states(node), command) { choices.push(@add_choice(node, command)) }
  }

  @nodes.value_at(node).choices = choices
  choices
}

// Works out where a safe command leads from a node, and returns the number of that choice.
fn Graph.add_choice(edit self, from: Int, command: Int) -> Int fails OutOfBudget {
  claim if succeeds {
    @work >= old @work + @problem.move_count((old self).states(from), command)
  }

  claim if succeeds {
    0 <= result < @choices.size
      and @choices[result].from == from
      and @choices[result].command == command
  }

  var outcomes = @problem.outcomes(@states(from), command)
  @spend(outcomes.size)
  outcomes.sort_by(outcome => outcome.reply)
  var branches = List<Branch>()
  for alike in outcomes.chunks_by(outcome => outcome.reply) {
    invariant @extends(old self) and @work >= old @work + outcomes.size
    invariant every branch in branches { is_real(@problem, @nodes, from, command, branch) }

    node = @node_after(landings(alike))
    prove every outcome in alike {
      outcome.reply == alike[0].reply and @problem.can_happen(@nodes.key_at(from), command, outcome)
    }

    prove @problem.can_lead(@nodes.key_at(from), command, alike[0].reply, @nodes.key_at(node))
    branches.push(Branch { reply: alike[0].reply, node })
  }

  for branch in branches { @nodes.value_at(branch.node).arrivals.push(@choices.size) }
  is_question = @problem.must_identify and @problem.only_asks(@states(from), command)
  @choices.push(Choice { from, command, branches, is_question })
  @choices.size - 1
}

// The states that these outcomes lead to, in order.
fn landings(outcomes: [Outcome]) -> List<u32> {
  claim every state in result {
    any outcome in outcomes { outcome.to == state }
  }

  var states = outcomes.map(outcome => outcome.to)
  states.sort()
  states.dedup()
  states
}

// The node for these states and those that they can drift to.
fn Graph.node_after(edit self, landed: [u32]) -> Int fails OutOfBudget {
  claim if succeeds {
    0 <= result < @nodes.size and is_forced(@problem, landed, @nodes.key_at(result))
  }

  claim if succeeds and not (old @drifted).has(landed) {
    @work == old @work + @problem.drift_count(@nodes.key_at(result))
  }

  if landed.all(state => @problem.states[state].drifts.is_empty()) { return @node_for(landed) }
  if @drifted.get(landed) is some(known) { return known }
  states = @with_drifts(landed)
  node = @node_for(states)
  if states.size > landed.size { @drifted[landed] = node }
  node
}

// These states and those that they can drift to, in order.
fn Graph.with_drifts(edit self, landed: [u32]) -> List<u32> fails OutOfBudget {
  claim if succeeds { @work == old @work + @problem.drift_count(result) }
  claim if succeeds { is_forced(@problem, landed, result) }

  var states = copy landed, done = 0, followed = 0
  for state in landed { @is_marked[state] = true }
  while done < states.size {
    invariant 0 <= done <= states.size and followed == @problem.drift_count(states[..done])
    invariant is_forced(@problem, landed, states)

    drifts = @problem.states[states[done]].drifts
    for to in drifts { add_once(edit states, edit @is_marked, to) }
    followed += drifts.size
    done += 1
  }

  for state in states { @is_marked[state] = false }
  @spend(followed)
  states.sort()
  states
}

fn add_once(edit states: List<u32>, edit is_marked: [Bool], state: u32) {
  if not replace(edit is_marked[state], true) { states.push(state) }
}

fn Graph.node_for(edit self, states: [u32]) -> Int {
  claim 0 <= result < @nodes.size and @nodes.key_at(result) == states

  @nodes.position_or_insert(states, Node { is_goal: @problem.is_goal(states) })
}

pub fn Graph.spend(edit self, work: Int) fails OutOfBudget {
  require work >= 0
  claim fails == (old @work + work > @budget)
  claim @work == old @work + if succeeds { work } else { 0 }

  if work > @budget - @work { fail OutOfBudget {} }
  @work += work
}

// How far a node is from the goal if every reply is the worst one, and the choice that's best then.
// A goal has no choice.
pub data Route { length: Size, choice: Int? }

// The shortest route from each node that the explored graph has one for. A question wins a tie.
pub fn Graph.routes(self) -> List<Route?> {
  var routes = List<Route?>(), queue = Deque<(Int, Size)>()
  for _, node in @nodes {
    if node.is_goal { queue.push_back((routes.size, 0)) }
    routes.push(if node.is_goal { Route { length: 0, choice: none } } else { none })
  }

  // Nodes leave the queue nearest first, so the branch that completes a choice is its longest.
  var open_branches = @choices.map(choice => Int(choice.branches.size))
  while queue.pop_front() is some((node, length)) {
    for choice in @node(node).arrivals {
      open_branches[choice] -= 1
      if open_branches[choice] > 0 { continue }
      Choice { from, is_question, .. } = @choices[choice]
      route = Route { length: length + 1, choice }
      if routes[from] is none {
        routes[from] = route
        queue.push_back((from, route.length))
      } else if is_question and routes[from]?.length == route.length {
        routes[from] = route
      }
    }
  }

  routes
}

// The claims are written in terms of these definitions.

// Whether it has the same problem as an earlier graph, and that one's nodes and choices.
pub spec fn Graph.extends(self, earlier: Graph) -> Bool {
  identical(@problem, earlier.problem)
    and earlier.choices.size <= @choices.size
    and (every at in 0..earlier.choices.size { @choices[at] == earlier.choices[at] })
    and earlier.nodes.size <= @nodes.size
    and every node in 0..earlier.nodes.size { @nodes.key_at(node) == earlier.nodes.key_at(node) }
}

// Whether the command really can take the device down this branch.
pub spec fn is_real(
  problem: Problem,
  nodes: Map<List<u32>, Node>,
  from: Int,
  command: Int,
  branch: Branch,
) -> Bool {
  0 <= from < nodes.size
    and 0 <= branch.node < nodes.size
    and problem.can_lead(nodes.key_at(from), command, branch.reply, nodes.key_at(branch.node))
}

// Whether one of a node's own choices is to send this command.
spec fn offers(choices: [Choice], own: [Int], node: Int, command: Int) -> Bool {
  any at in own {
    0 <= at < choices.size and choices[at].from == node and choices[at].command == command
  }
}

// Whether every closed set that has the landed states has these too.
spec fn is_forced(problem: Problem, landed: [u32], states: [u32]) -> Bool {
  every marks: List<Bool> {
    if problem.is_closed(marks) and has_all(marks, landed) { has_all(marks, states) }
  }
}
