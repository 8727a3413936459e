import ./problem { NumberedState }

// A dial with three positions. Command 0 turns it, and clicks as it comes round to 0. Command 1
// does nothing, and is forbidden in position 2.
fn dial(drifts_from_0: List<u32> = []) -> Problem {
  states = List.filled_by(3, state => NumberedState {
    outcomes: [
      [Outcome { reply: Int(state == 2), to: u32((state + 1) % 3) }],
      if state == 2 { [] } else { [Outcome { reply: 0, to: u32(state) }] },
    ],
    drifts: if state == 0 { drifts_from_0 } else { [] },
    is_target: true,
  })

  Problem { states, command_count: 2, must_identify: true }
}

fn Graph.sets_after(self, choice: Int) -> List<List<u32>> {
  @choices[choice].branches.map(branch => copy @states(branch.node))
}

test "a node has a choice for each safe command, and a branch for each reply" {
  var graph = Graph.new(dial(), [2, 0, 1], 100)
  expect graph.expand(root) == [0]
  expect graph.sets_after(0) == [[1, 2], [0]]
}

test "a branch has the states that the device can drift to" {
  var graph = Graph.new(dial([1]), [0, 1, 2], 100)
  _ = graph.expand(root)
  expect graph.sets_after(0) == [[1, 2], [0, 1]]
}

test "a set that comes up again is the same node" {
  var graph = Graph.new(dial(), [0, 1], 100)
  expect graph.expand(root) == [0, 1]
  expect graph.choices[1].branches == [Branch { reply: 0, node: root }]
}

test "a node has a route once all the branches of a choice do" {
  var graph = Graph.new(dial(), [0, 1, 2], 100)
  _ = graph.expand(root)
  expect graph.routes()[root] is none
  _ = graph.expand(1)
  expect graph.routes()[root] == Route { length: 2, choice: 0 }
}

test "work is paid for once, and never goes over the budget" {
  var enough = Graph.new(dial(), [0, 1, 2], 9), too_little = Graph.new(dial(), [0, 1, 2], 8)
  expect enough.expand(root) == [0] and enough.expand(root) == [0] and enough.work == 9
  expect too_little.expand(root) fails OutOfBudget {}
}

// Gathering those moves at each node would take far longer than a test may.
test "a command that one state forbids takes no time for its moves in the others" {
  // Command 0 counts down. Command 1 has a million moves in state 0, and is forbidden elsewhere.
  states = List.filled_by(100_001, state => NumberedState {
    outcomes: [
      [Outcome { reply: 0, to: u32(max(state - 1, 0)) }],
      List.filled(if state == 0 { 1_000_000 } else { 0 }, Outcome { reply: 0, to: 0 }),
    ],
    drifts: [],
    is_target: true,
  })

  var graph =
    Graph.new(Problem { states, command_count: 2, must_identify: true }, [0, 100_000], 600_000)
  for node in 0..100_000 { expect graph.expand(node) == [node] }
  expect graph.work == 600_000
}
