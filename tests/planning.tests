// Finding and following plans without repeats, on small devices.
import recovery { Description, Drift, Goal, Tracker }
import ./devices/laser { State, laser, laser_in }
import ./devices/sketches { Sketch, fuse, move, status }

test "a plan identifies the state by branching on replies" {
  :found(plan) = Tracker.new(laser()).find_plan(:identify) else panic("there's a plan")
  expect plan.max_commands() == 2 and plan.is_shortest
  expect "{plan}" == """
    0. in idle or armed or running: send status; ready -> 1, busy -> 2
    1. in idle or armed: send stop; ok -> 3, refused -> 3
    2. in idle or running: send stop; ok -> 4, refused -> 3
    3. in idle: done
    4. in armed: done
    """
}

test "a goal that's already met needs no commands and no budget" {
  goal = each<Goal<State>>(:identify, :reach([:armed, :idle]))
  :found(plan) = laser_in([:armed]).find_plan(goal, 0) else panic("there's a plan")
  expect plan.max_commands() == 0 and plan.is_shortest and plan.steps.size == 1
}

test "a state that the device may drift out of can't be reached for sure" {
  expect laser_in([:armed]).find_plan(:reach([:running])) is :impossible
  expect laser_in([:armed]).find_plan(:reach([])) is :impossible
}

test "a state with a watchdog can only be a goal together with the state that it drifts to" {
  states: List<Text> = ["idle", "armed"]
  watched = Sketch {
    moves: status(states) + states.map(state => move(state, "arm", "ok", "armed")),
    drifts: [Drift { from: "armed", to: "idle" }],
  }

  var tracker = watched.tracker()
  tracker.report(:replied("status", "armed"))
  expect tracker.possible == Set.of(states)
  expect tracker.find_plan(:reach(["armed"])) is :impossible
  expect tracker.find_sequence(:reach(["armed"])) is :impossible
  expect tracker.find_retry_plan(:reach(["armed"])) is :impossible

  either: Goal<Text> = :reach(["armed", "idle"])
  expect tracker.find_plan(either, 0) is :found(plan) and plan.max_commands() == 0
  expect tracker.find_sequence(either, 0) is :found(sequence) and sequence.commands.is_empty()
  expect tracker.find_retry_plan(either, 0) is :found(retrying) and retrying.max_commands() == 0
}

test "a budget that's too small is exhausted, whether or not there's a way" {
  tracker = Tracker.new(laser())
  expect tracker.find_plan(:reach([each(:armed, :running)]), each(0, 5)) is :exhausted
}

test "a goal is impossible if the only way to it is forbidden" {
  expect fuse([]).find_plan(:identify) is :found(_)
  expect fuse([("live", "probe")]).find_plan(:identify) is :impossible
}

test "a goal with a misspelled state fails" {
  expect fuse([]).find_plan(:reach(["dead", "life"])) fails :state("life")
}

test "advice follows the replies, and repeats a command whose timeout changed nothing" {
  var tracker = Tracker.new(laser())
  :found(plan) = tracker.find_plan(:reach([:idle])) else panic("there's a plan")
  expect tracker.advise(plan) == :send(:stop)
  tracker.report(:timed_out(:stop))
  expect tracker.advise(plan) == :send(:stop)
  tracker.report(:replied(:stop, :refused))
  expect tracker.advise(plan) == :done
}

test "a plan is dropped once a state is possible that it doesn't allow for" {
  var tracker = laser_in([:idle])
  :found(plan) = tracker.find_plan(:reach([:armed])) else panic("there's a plan")
  expect tracker.advise(plan) == :send(:arm)
  tracker.report(:gap([:arm, :start]))
  expect tracker.advise(plan) == :off_plan
}

test "another device's plan never leads to a command that this one forbids" {
  :found(plan) = fuse([]).find_plan(:identify) else panic("there's a plan")
  expect fuse([("live", "probe")]).advise(plan) == :off_plan
}

test "another device's plan never leads to a command that this one doesn't have" {
  :found(plan) = fuse([]).find_plan(:identify) else panic("there's a plan")
  sealed = Tracker.new(Description<Text, Text, Text> {
    states: ["live", "dead"],
    commands: [],
    replies: ["nothing"],
    moves: [],
  })

  expect sealed.advise(plan) == :off_plan
}

test "a goal prints as it's written" {
  goals: List<Goal<State>> = [:identify, :reach([:idle, :armed])]
  expect "{goals}" == "[identify, reach([idle, armed])]"
}
