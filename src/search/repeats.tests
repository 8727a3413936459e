import ./graph { root }
import ./problem { NumberedState, Outcome, Problem, Setback }

fn go_to(state: Int) -> Outcome { Outcome { reply: state, to: u32(state) } }

// A device whose replies name its new state. Each state has a list for each of two commands, of
// where that may go, and the last state is the goal. Where a command has several moves,
// those that don't go forward are setbacks.
fn stages_of(moves: List<List<List<Int>>>, budget: Size = 1_000_000) -> (Graph, Stages) {
  var states = List<NumberedState>(), promises = NumberedPromises {}
  for from, lists in moves {
    states.push(NumberedState {
      outcomes: lists.map(list => list.map(go_to)),
      drifts: [],
      is_target: false,
    })

    for command, list in lists {
      for to in list.filter(to => to <= from and list.size > 1) {
        promises.setbacks.add(Setback { from: u32(from), command, outcome: go_to(to) })
      }
    }
  }

  states.push(NumberedState { outcomes: [[], []], drifts: [], is_target: true })
  var graph = Graph.new(Problem { states, command_count: 2, must_identify: false }, [0], budget)
  for node in 0..moves.size { _ = graph.expand(node) }
  stages = solve(edit graph, promises)
  (graph, stages)
}

test "the nodes of a cycle share a stage, and a node that only leads into it isn't a repeat" {
  (_, stages) = stages_of([[[1], []], [[2], []], [[1, 3], []]])
  expect stages.routes.map(route => route?.stage) == [2, 1, 1, 0]
  expect stages.heights.keys().sorted() == [1, 2]
}

test "a cycle that needs two commands isn't a repeat" {
  (_, stages) = stages_of([[[1], []], [[], [0, 2]]])
  expect stages.routes[root] is none
}

test "a repeat may stop short of a node where its command is forbidden, once that node is solved" {
  (graph, stages) = stages_of([[[0, 1], []], [[], [1, 2]]])
  expect stages.routes[root] == StagedRoute { stage: 2, choice: graph.choice_for(root, 0) }
}

test "what's left of a cycle may be a repeat, once another command has solved one of its nodes" {
  // Command 0 goes round states 0 and 1, but from 1 it may also go to 2, which is a dead end.
  (_, stages) = stages_of([[[0, 1], []], [[0, 2, 3], [1, 3]], [[], []]])
  expect stages.routes.map(route => route?.stage) == [2, 1, none, 0]
}

test "a long run of repeats costs the same for each" {
  count = each(1, 10, 10_000)
  moves = List.filled_by(count, from => {
    var lists: List<List<Int>> = [[from], [from]]
    lists[from % 2].push(from + 1)
    lists
  })

  // Each costs 5 units to expand, 2 to follow, 3 to show that it ends and 3 to pass back.
  (graph, stages) = stages_of(moves)
  expect stages.routes[root]?.stage == count and graph.work == 13 * count
}
