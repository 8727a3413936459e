import ./description { Description, Drift }

type TextStep = RetryStep<Text, Text, Text>
type TextMove = Move<Text, Text, Text>

const jam = TextMove { from: "hot", command: "load", reply: "wait", to: "heating" }

// An oven can be loaded once it's hot, unless it jams and has to heat up again.
data Oven {
  drifts: List<Drift<Text>> = [Drift { from: "heating", to: "hot" }],
  forbidden: List<(Text, Text)> = [],
  passing: List<Text> = ["heating"],
  setbacks: List<TextMove> = [jam],
}

fn Oven.check(
  self,
  steps: List<TextStep>,
  is_shortest: Bool = false,
) -> RetryPlan<Text, Text, Text>? {
  description = Description<Text, Text, Text> {
    states: ["heating", "hot", "loaded"],
    commands: ["load", "open"],
    replies: ["wait", "ok"],
    moves: [
      jam,
      Move { from: "heating", command: "load", reply: "wait", to: "heating" },
      Move { from: "hot", command: "load", reply: "ok", to: "loaded" },
      Move { from: "hot", command: "open", reply: "ok", to: "loaded" },
      Move { from: "loaded", command: "load", reply: "ok", to: "loaded" },
    ],
    forbidden: @forbidden + [("heating", "open"), ("loaded", "open")],
    drifts: @drifts,
  }

  promises = Promises.new(description, @passing, @setbacks)
  start = Set.of<Text>(["heating", "hot"])
  checked(Device.new(description), promises, start, :reach(["loaded"]), steps, is_shortest)
}

fn load(heating: Size = 1, hot: Size = 0) -> TextStep {
  RetryStep {
    possible: Set.of<Text>(["heating", "hot"]),
    action: :branch("load", Map.of_pairs<Text, Size>([("wait", 0), ("ok", 1)])),
    is_repeat: true,
    stage: 1,
    heights: Map.of_pairs<Text, Size>([("heating", heating), ("hot", hot)]),
  }
}

fn done(state: Text = "loaded") -> TextStep {
  RetryStep { possible: Set.of([state]), action: :done, is_repeat: false, stage: 0, heights: Map() }
}

test "a plan that repeats shows where, states no maximum, and can't be called shortest" {
  plan = Oven {}.check([load(), done()]) else panic("it's good")
  expect plan.repeats() and plan.max_commands() is none
  expect "{plan}" == """
    0. in heating or hot: repeat load; wait -> 0, ok -> 1
    1. in loaded: done
    """
  expect Oven {}.check([load(), done()], is_shortest: true) is none
}

test "a repeat has to be safe, and sure to end, whatever its heights are" {
  cooling = Drift<Text> { from: "hot", to: "heating" }
  oven = each(
    Oven { passing: [] },
    Oven { setbacks: [] },
    Oven { drifts: Oven {}.drifts + [cooling] },
    Oven { forbidden: [("hot", "load")] },
  )

  expect oven.check([load(each(0, 1, 2), each(0, 1, 2)), done()]) is none
}

test "a plan with a bad step is refused" {
  steps = each<List<TextStep>>(
    [],
    [load()],
    [load(), done("hot")],
    [load(0, 0), done()],
    [RetryStep { ..load(), is_repeat: false }, done()],
    [RetryStep { ..load(), possible: Set.of<Text>(["hot"]) }, done()],
    [load(), RetryStep { ..done(), stage: 2 }],
  )

  expect Oven {}.check(steps) is none
}

test "a repeat can't share its stage with another command" {
  open = RetryStep { ..done("hot"), action: :send("open", 1), is_repeat: each(false, true) }
  expect Oven {}.check([load(), done(), RetryStep { ..open, stage: 2 }]) is not none
  expect Oven {}.check([load(), done(), RetryStep { ..open, stage: 1 }]) is none
}
