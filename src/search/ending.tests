import ./graph { root }
import ./problem { NumberedState, Outcome, Problem }

// The one command takes state 0 or 1 to those in its list, and state 2 is the goal. The reply only
// says whether it got there, so the root, where 0 and 1 are possible, is the repeat's only node.
data Case {
  moves: List<List<u32>>,
  drifts: List<List<u32>> = [[], []],
  passing: List<u32> = [],
  setbacks: List<(u32, u32)> = [],
}

fn outcome(to: u32) -> Outcome { Outcome { reply: Int(to == 2), to } }

fn Case.ending(self, budget: Size = 100) -> Ending {
  states = List.filled_by(3, state => NumberedState {
    outcomes: [(@moves.get(state) else []).map(outcome)],
    drifts: @drifts.get(state) else [],
    is_target: state == 2,
  })

  setbacks = @setbacks.map(((from, to)) => Setback { from, command: 0, outcome: outcome(to) })
  promises = NumberedPromises { passing: Set.of(@passing), setbacks: Set.of(setbacks) }
  var graph = Graph.new(Problem { states, command_count: 1, must_identify: false }, [0, 1], budget)
  choices = graph.expand(root)
  expect graph.choices[0].branches[0].node == root
  of(edit graph, promises, choices)
}

fn waiting() -> Case { Case { moves: [[0], [2]], drifts: [[1], []], passing: [0] } }

test "a wait ends if its state is passing, and the device can't come back to it" {
  expect waiting().ending() == :sure(Map.of_pairs<Int, List<Size>>([(root, [1, 0])]))
  expect Case { ..waiting(), passing: [] }.ending() is :unsure(_)
  expect Case { ..waiting(), drifts: [[1], [0]] }.ending()
    == :unsure([Point { node: root, state: 1 }, Point { node: root, state: 0 }])
  expect Case { ..waiting(), moves: [[0], [0, 2]] }.ending() is :unsure(_)
}

test "a drift to the same state doesn't end a wait" {
  expect Case { ..waiting(), drifts: [[0, 1], [1]] }.ending() is :sure(_)
}

test "moves that go back and forth leave a passing state each time" {
  case = Case { moves: [[1], [0, 2]], drifts: [[1], []], passing: [0] }
  expect case.ending() is :unsure(_)
  expect Case { ..case, setbacks: [(1, 0)] }.ending() is :sure(_)
}

test "drifts that go back and forth don't keep a repeat going by themselves" {
  case = Case { moves: [[0, 2], [2]], drifts: [[1], [0]], setbacks: [(0, 0)] }
  expect case.ending() is :sure(_)
}

test "each link is paid for" {
  // The root costs 5 units, the state that waits 4 more, and the other 2.
  expect waiting().ending(11) is :sure(_)
  expect waiting().ending(10) fails OutOfBudget {}
}
