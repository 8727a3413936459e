// A dial with three positions. Command 0 turns it, and clicks as it comes round to 0. Command 1
// does nothing, and is forbidden in position 2.
fn dial(drifts_from_0: List<u32> = []) -> Problem {
  states = List.filled_by(3, state => NumberedState {
    outcomes: [
      [Outcome { reply: Int(state == 2), to: u32((state + 1) % 3) }],
      if state == 2 { [] } else { [Outcome { reply: 0, to: u32(state) }] },
    ],
    drifts: if state == 0 { drifts_from_0 } else { [] },
    is_target: true,
  })

  Problem { states, command_count: 2, must_identify: true }
}

fn Graph.sets_after(self, choice: Int) -> List<List<u32>> {
  @choices[choice].branches.map(branch => copy @states(branch.node))
}

test "a node has a choice for each safe command, and a branch for each reply" {
  var graph = Graph.new(dial(), [2, 0, 1], 100)
  expect graph.expand(root) == [0]
  expect graph.sets_after(0) == [[1, 2], [0]]
}

test "a branch has the states that the device can drift to" {
  var graph = Graph.new(dial([1]), [0, 1, 2], 100)
  _ = graph.expand(root)
  expect graph.sets_after(0) == [[1, 2], [0, 1]]
}

test "a set that comes up again is the same node" {
  var graph = Graph.new(dial(), [0, 1], 100)
  expect graph.expand(root) == [0, 1]
  expect graph.choices[1].branches == [Branch { reply: 0, node: root }]
}

test "a node has a route once all the branches of a choice do" {
  var graph = Graph.new(dial(), [0, 1, 2], 100)
  _ = graph.expand(root)
  expect graph.routes()[root] is none
  _ = graph.expand(1)
  expect graph.routes()[root] == Route { length: 2, choice: 0 }
}

test "work is paid for once, and never goes over the budget" {
  var enough = Graph.new(dial(), [0, 1, 2], 9), too_little = Graph.new(dial(), [0, 1, 2], 8)
  expect enough.expand(root) == [0] and enough.expand(root) == [0] and enough.work == 9
  expect too_little.expand(root) fails OutOfBudget {}
}
