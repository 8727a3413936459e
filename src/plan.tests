import ./description { Description, Drift, Move }

type TextStep = Step<Text, Text, Text>

// Pushing a door that's ajar opens it or shuts it, and one that's shut may swing ajar again.
fn door() -> Description<Text, Text, Text> {
  Description {
    states: ["ajar", "open", "shut"],
    commands: ["push"],
    replies: ["creak", "bang"],
    moves: [
      Move { from: "ajar", command: "push", reply: "creak", to: "open" },
      Move { from: "ajar", command: "push", reply: "bang", to: "shut" },
      Move { from: "open", command: "push", reply: "creak", to: "open" },
      Move { from: "shut", command: "push", reply: "bang", to: "shut" },
    ],
  }
}

fn push(states: List<Text>, next: List<(Text, Size)>) -> TextStep {
  Step { possible: Set.of(states), commands_left: 1, action: :branch("push", Map.of_pairs(next)) }
}

fn done(states: List<Text>) -> TextStep {
  Step { possible: Set.of(states), commands_left: 0, action: :done }
}

fn good_steps() -> List<TextStep> {
  [push(["ajar", "open"], [("creak", 1), ("bang", 2)]), done(["open"]), done(["shut"])]
}

fn passes(
  description: Description<Text, Text, Text>,
  goal: Goal<Text>,
  steps: List<TextStep>,
) -> Bool {
  checked(Device.new(description), Set.of<Text>(["ajar", "open"]), goal, steps, false) is not none
}

test "a good plan passes the check, and prints a line for each step" {
  plan = checked(Device.new(door()), Set.of<Text>(["ajar"]), :identify, good_steps(), false)
    else panic("it's good")
  expect plan.max_commands() == 1
  expect "{plan}" == """
    0. in ajar or open: send push; creak -> 1, bang -> 2
    1. in open: done
    2. in shut: done
    """
}

test "a plan has to end at its goal" {
  expect passes(door(), :reach(["open", "shut"]), good_steps())
  expect not passes(door(), :reach(["open"]), good_steps())
}

test "a plan has to allow for forbidden commands and for drift" {
  expect not passes(
    Description { ..door(), forbidden: [("open", "push")] },
    :identify,
    good_steps(),
  )
  swinging = Description { ..door(), drifts: [Drift { from: "shut", to: "ajar" }] }
  expect not passes(swinging, :identify, good_steps())
}

test "a plan with a bad step is refused" {
  (position, step) = each(
    (0, push(["ajar"], [("creak", 1), ("bang", 2)])),          // It leaves out a possible state.
    (0, push(["ajar", "open"], [("creak", 1)])),               // It leaves out a reply.
    (0, push(["ajar", "open"], [("creak", 2), ("bang", 1)])),  // Its branches are swapped.
    (0, push(["ajar", "open"], [("creak", 1), ("bang", 3)])),  // There's no such step.
    (0, push(["ajar", "open"], [("creak", 0), ("bang", 2)])),  // It could go round forever.
    (1, done(["open", "shut"])),                               // It hasn't identified the state.
  )

  var steps = good_steps()
  expect passes(door(), :identify, steps)
  steps[position] = step
  expect not passes(door(), :identify, steps) and not passes(door(), :identify, [])
}

// Looking through the targets for each state would take far longer than a test may.
test "a goal can have a great many targets" {
  states = List.filled_by(300_000, number => "state {number}")
  possible = Set.of(states)
  expect Finish<Text>.of(:reach(states)).is_reached(possible)
  expect checked(Device.new(door()), possible, :reach(states), [done(states)], true) is not none

  endings = states.map(state => done([state]))
  expect passes(door(), :reach(states + ["open", "shut"]), good_steps() + endings)
}
