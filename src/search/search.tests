import ./problem { NumberedState, Outcome, Problem }

const highest_count = 10_000

fn count_up_to(count: Int) -> List<Outcome> {
  [Outcome { reply: 0, to: u32(min(count, highest_count)) }]
}

// One command adds 1 to a count and the other adds 2, so a search can go on past its target.
fn counter(target: Int) -> Problem {
  states = List.filled_by(highest_count + 1, count => NumberedState {
    outcomes: [count_up_to(count + 1), count_up_to(count + 2)],
    drifts: [],
    is_target: count == target,
  })

  Problem { states, command_count: 2, must_identify: false }
}

test "a search stops soon after it has the shortest way, however much budget is left" {
  target = each(0, 1, 10, 1_000)
  var graph = Graph.new(counter(target), [0], 1 << 56)
  expect solve(edit graph) is :found(solution) and solution.is_shortest

  // Each count below the target costs 4 units. The dive may do as much work as the sweep, and the
  // work may double before the next look for a route.
  expect graph.work <= 2 * 2 * 4 * target
}
