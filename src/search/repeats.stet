// Finds routes that may repeat a command, in the part of a graph that has been explored.
//
// It works back from the goals. A node is solved once all the branches of a choice are. When that
// gets no further, it looks for a cycle of unsolved nodes that one command only leaves for solved
// ones, and is sure to leave. Those nodes are solved together, as a repeat.
//
// The cycles are kept, each with a count of the branches that it waits for. So a query with a
// thousand replies isn't followed again as each of them is solved.
import ./ending
import ./graph { Graph, OutOfBudget }
import ./problem { NumberedPromises }
import ./stages { StagedRoute, Stages }
import ./walk { follow, is_cornered, open_exit_count }

// Goes on until the root has a route, or no other node can be given one.
pub fn solve(edit graph: Graph, promises: NumberedPromises) -> Stages fails OutOfBudget {
  claim graph.extends(old graph)

  var solver = Solver {
    stages: Stages { routes: List.filled(graph.nodes.size, none) },
    open_branches: graph.choices.map(choice => Int(choice.branches.size)),
    group_of: List.filled(graph.choices.size, none),
  }

  for node in 0..graph.nodes.size {
    if graph.node(node).is_goal { solver.settle(node, StagedRoute { stage: 0, choice: none }) }
  }

  solver.pass_back(edit graph)
  while not solver.stages.has_route() {
    if solver.ready.pop_front() is some(group) {
      solver.try_repeat(edit graph, promises, solver.groups[group].choices)
    } else if not solver.helped.is_empty() {
      solver.add_groups(edit graph, replace(edit solver.helped, []))
    } else {
      (_, group) = solver.broken.pop(is_smaller) else break
      choices = replace(edit solver.groups[group].choices, [])
      for choice in choices { solver.group_of[choice] = none }
      solver.add_groups(edit graph, choices)
    }
  }

  solver.stages
}

type Solver {
  stages: Stages,
  last_stage: Size = 0,
  // How many of each choice's branches haven't been passed back as solved.
  open_branches: List<Int>,
  // The solved nodes that are still to be passed back.
  fresh: Deque<Int> = Deque(),
  // The choices that have had a branch solved, and aren't in a group yet.
  helped: List<Int> = [],
  groups: List<Group> = [],
  // The position of each choice's group.
  group_of: List<Int?>,
  // The groups that have no open exits, and are still to be tried as repeats.
  ready: Deque<Int> = Deque(),
  // The size and position of each broken group. One is only worked out again when nothing cheaper
  // is left to do, since it may lose many more nodes meanwhile.
  broken: Heap<(Int, Int)> = Heap(),
}

// Choices with one command that could all lead to one another.
data Group {
  choices: List<Int>,
  // How many of their branches lead to unsolved nodes outside the group.
  open_exits: Int,
  // Whether one of its nodes has since been solved, which may have cut its cycles.
  is_broken: Bool = false,
}

fn is_smaller(a: (Int, Int), b: (Int, Int)) -> Bool { a < b }

fn Solver.settle(edit self, node: Int, route: StagedRoute) {
  @stages.routes[node] = route
  @fresh.push_back(node)
}

// Solves every node that needs no further repeat.
fn Solver.pass_back(edit self, edit graph: Graph) fails OutOfBudget {
  claim graph.extends(old graph)

  while @fresh.pop_front() is some(node) {
    graph.spend(graph.node(node).arrivals.size)
    for choice in graph.node(node).arrivals {
      from = graph.choices[choice].from
      @open_branches[choice] -= 1
      if @stages.is_solved(from) { continue }
      if @open_branches[choice] > 0 {
        @help(graph, choice, node)
      } else {
        @last_stage += 1
        @settle(from, StagedRoute { stage: @last_stage, choice })
      }
    }
  }
}

// Takes in that a branch of this choice leads to a node that has just been solved.
fn Solver.help(edit self, graph: Graph, choice: Int, solved: Int) {
  position = @group_of[choice] else return @helped.push(choice)
  edit group = @groups[position]
  if group.is_broken { return }
  next = graph.choice_for(solved, graph.choices[choice].command)
  if next is some(other) and @group_of[other] == position {
    group.is_broken = true
    @broken.push((group.choices.size, position), is_smaller)
  } else {
    group.open_exits -= 1
    if group.open_exits == 0 { @ready.push_back(position) }
  }
}

// Groups these choices, and those that they lead to. A choice that's in a group only leads to
// others that are, so no new cycle goes through one.
fn Solver.add_groups(edit self, edit graph: Graph, starts: [Int]) fails OutOfBudget {
  claim graph.extends(old graph)

  walk = follow(edit graph, @stages, starts, is_wanted: choice => @group_of[choice] is none)
  for choices in take walk.groups() {
    for choice in choices { @group_of[choice] = @groups.size }
    open_exits = open_exit_count(graph, @stages, choices)
    if open_exits == 0 { @ready.push_back(@groups.size) }
    @groups.push(Group { choices, open_exits })
  }
}

// If a node of the group has been solved meanwhile, what's left of it is grouped again later.
fn Solver.try_repeat(edit self, edit graph: Graph, promises: NumberedPromises, group: [Int])
    fails OutOfBudget {
  claim graph.extends(old graph)

  if @stages.has_route() or not is_cornered(graph, @stages, group) { return }
  :sure(heights) = ending.of(edit graph, promises, group) else return
  for node, own in heights { @stages.heights[node] = own }
  @last_stage += 1
  for choice in group {
    @settle(graph.choices[choice].from, StagedRoute { stage: @last_stage, choice })
  }

  @pass_back(edit graph)
}
