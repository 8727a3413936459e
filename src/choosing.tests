import ./description { Description, Move }

// A job is idle or running. `abort` makes it idle, and `status` only asks.
fn job() -> Device<Text, Text, Text> {
  states: List<Text> = ["idle", "running"]
  moves = states.flat_map(from => [
    Move<Text, Text, Text> { from, command: "abort", reply: "idle", to: "idle" },
    Move<Text, Text, Text> { from, command: "status", reply: from, to: from },
  ])

  Device.new(Description { states, commands: ["abort", "status"], replies: states, moves })
}

fn step(
  commands_left: Size,
  command: Text,
  states: List<Text> = ["idle", "running"],
) -> Step<Text, Text, Text> {
  Step { possible: Set.of(states), commands_left, action: :send(command, 0) }
}

fn chosen(goal: Goal<Text>, steps: List<Step<Text, Text, Text>>) -> Size? {
  position_for(job(), goal, steps, Set.of<Text>(["idle", "running"]))
}

test "the nearest step that allows for every possible state is chosen, even over a question" {
  steps: List<Step<Text, Text, Text>> = [
    step(2, "abort"),
    step(2, "status"),
    step(1, "abort"),
    step(2, "status"),
    step(1, "status", ["idle"]),
  ]
  expect chosen(:identify, steps) == 2
  expect chosen(:identify, [step(1, "status", ["idle"])]) is none
}

test "the last question wins a tie, and otherwise the first step does" {
  steps = ["abort", "status", "status", "abort"].map(command => step(1, command))
  expect chosen(:identify, steps) == 2
  expect chosen(:reach(["idle"]), steps) == 0
  expect chosen(:identify, [step(1, "abort"), step(1, "abort")]) == 0
}
