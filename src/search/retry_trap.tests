import ./problem { NumberedState, Outcome, Problem, Setback }

const miss = Outcome { reply: 1, to: 1 }

// From state 0, the one command goes to 1. There it either misses and stays, or goes to the goal,
// which is 2. Each state has a node of its own, with the same number.
fn target_practice(is_forbidden_in_1: Bool = false) -> Graph {
  tries: List<Outcome> = if is_forbidden_in_1 { [] } else { [miss, Outcome { reply: 2, to: 2 }] }
  states: List<NumberedState> = [
    NumberedState { outcomes: [[miss]], drifts: [], is_target: false },
    NumberedState { outcomes: [tries], drifts: [], is_target: false },
    NumberedState { outcomes: [[]], drifts: [], is_target: true },
  ]

  var graph = Graph.new(Problem { states, command_count: 1, must_identify: false }, [0], 100)
  for node in 0..2 { _ = graph.expand(node) }
  graph
}

fn trap_in(edit graph: Graph) -> RetryTrap {
  build(edit graph, NumberedPromises {}, Stages.without_repeats(graph.routes()))
}

test "a command is held by a node where it's forbidden, or by a cycle" {
  is_forbidden = each(false, true)
  var graph = target_practice(is_forbidden)
  trap = trap_in(edit graph)
  expect check(graph, NumberedPromises {}, trap) and trap.cycles.is_empty() == is_forbidden
}

test "a cycle is no trap if the promises rule it out" {
  promises = each(
    NumberedPromises { passing: Set.of<u32>([1]) },
    NumberedPromises { setbacks: Set.of([Setback { from: 1, command: 0, outcome: miss }]) },
  )

  var graph = target_practice()
  trap = trap_in(edit graph)
  expect not check(graph, promises, trap)
}

test "a trap has the root and no goal, and leads each command to a cycle" {
  var graph = target_practice()
  good = trap_in(edit graph)
  trap = each(
    RetryTrap { ..good, nodes: [false, true, false] },
    RetryTrap { ..good, nodes: [true, false, false] },
    RetryTrap { ..good, nodes: [true, true, true] },
    RetryTrap { ..good, cycles: Map() },
    RetryTrap { ..good, depths: Map() },
    RetryTrap { ..good, depths: Map.of_pairs([((0, 0), 0), ((1, 0), 0)]) },
  )

  expect not check(graph, NumberedPromises {}, trap)
}
