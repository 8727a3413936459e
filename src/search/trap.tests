import ./problem { NumberedState, Outcome, Problem }

// Tossing leaves a coin on side 0 or side 1, and says which. If it can be turned, that makes it
// side 1, which is the goal. Node 0 is side 0, and node 1 is side 1.
fn coin(can_turn: Bool) -> Graph {
  side = NumberedState {
    outcomes: [
      [Outcome { reply: 0, to: 0 }, Outcome { reply: 1, to: 1 }],
      if can_turn { [Outcome { reply: 1, to: 1 }] } else { [] },
    ],
    drifts: [],
    is_target: false,
  }

  states: List<NumberedState> = [side, NumberedState { ..side, is_target: true }]
  Graph.new(Problem { states, command_count: 2, must_identify: false }, [0], 100)
}

test "a node is a trap if each command may lead back to it, but not before they've been tried" {
  var graph = coin(can_turn: false)
  expect not check(graph, [true])
  _ = graph.expand(root)
  expect check(graph, [true, false])
}

test "a trap has the root, and no goal" {
  var graph = coin(can_turn: false)
  for node in 0..2 { _ = graph.expand(node) }
  expect not check(graph, each<List<Bool>>([], [true], [false, false], [true, true]))
}

test "a node with one sure way out isn't a trap" {
  var graph = coin(can_turn: true)
  _ = graph.expand(root)
  expect not check(graph, [true, false])
}
