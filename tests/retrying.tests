// Finding and following plans that may repeat, on small devices.
import recovery { Drift, Goal, RetryPlan }
import ./devices/sketches { Sketch, TextTracker, axis, job, modem, move, status }

fn plan_to(tracker: TextTracker, target: Text) -> RetryPlan<Text, Text, Text> {
  :found(plan) = tracker.find_retry_plan(:reach([target])) else panic("there's a plan")
  plan
}

fn is_impossible(tracker: TextTracker, target: Text) -> Bool {
  tracker.find_retry_plan(:reach([target])) is :impossible
}

test "an axis can only be brought to ready or identified by waiting, and if homing is passing" {
  goal = each<Goal<Text>>(:reach(["ready"]), :identify)
  tracker = axis().tracker()
  :found(plan) = tracker.find_retry_plan(goal) else panic("there's a plan")
  expect plan.repeats() and plan.max_commands() is none and not plan.is_shortest
  expect tracker.find_retry_plan(goal, 0) is :exhausted
  expect tracker.find_plan(goal) is :impossible and tracker.find_sequence(goal) is :impossible
  expect Sketch { ..axis(), passing: [] }.tracker().find_retry_plan(goal) is :impossible
}

test "an axis is sent home once, and then polled for as long as it takes" {
  var tracker = axis().seen(["unhomed"])
  plan = plan_to(tracker, "ready")
  expect "{plan}" == """
    0. in unhomed: send home; ok -> 1
    1. in homing or ready: repeat status; homing -> 1, ready -> 2
    2. in ready: done
    """
  expect tracker.advise_retry(plan) == :send("home")
  tracker.report(:replied("home", "ok"))
  for _ in 0..1_000 {
    expect tracker.advise_retry(plan) == :repeat("status")
    tracker.report(:replied("status", "homing"))
  }

  tracker.report(:timed_out("status"))
  expect tracker.possible == Set.of<Text>(["homing", "ready"])
  expect tracker.advise_retry(plan) == :repeat("status")
  tracker.report(:replied("status", "ready"))
  expect tracker.advise_retry(plan) == :done
}

test "a modem is dialed until it connects, if each way to fail is a setback" {
  var tracker = modem().seen(["down"])
  plan = plan_to(tracker, "up")
  for reply in ["busy", "no_carrier", "busy", "connected"] {
    expect tracker.advise_retry(plan) == :repeat("dial")
    tracker.report(:replied("dial", reply))
  }

  expect tracker.advise_retry(plan) == :done
  only_busy = Sketch { ..modem(), setbacks: [move("down", "dial", "busy", "down")] }
  expect is_impossible(only_busy.seen(["down"]), "up")
}

test "a repeat stops once the command may be forbidden, and a new plan starts by asking" {
  var tracker = modem().seen(["down"])
  plan = plan_to(tracker, "up")
  match each(0, 1, 2) {
    0 => tracker.report(:timed_out("dial"))
    1 => tracker.report(:gap(["dial"]))
    else => expect tracker.report(:replied("status", "busy")) fails :contradiction(_)
  }

  expect tracker.advise_retry(plan) == :off_plan
  expect tracker.advise_retry(plan_to(tracker, "up")) == :send("status")
}

test "a repeat has to end in every possible state" {
  var device = modem()
  device.moves.push(move("unplugged", "status", "down", "unplugged"))
  device.moves.push(move("unplugged", "dial", "busy", "unplugged"))
  expect is_impossible(device.seen(["down", "unplugged"]), "up")
  expect plan_to(device.seen(["down"]), "up").repeats()
}

test "a plan with no repeats is preferred, and is the shortest" {
  var device = modem()
  device.moves += status(["reserved"]) + [
    move("down", "reserve", "ok", "reserved"),
    move("reserved", "reserve", "ok", "reserved"),
    move("up", "reserve", "ok", "up"),
    move("reserved", "dial", "connected", "up"),
  ]

  plan = plan_to(device.seen(["down"]), "up")
  expect plan.steps.filter_map(step => step.action.command()) == ["reserve", "dial"]
  expect not plan.repeats() and plan.max_commands() == 2 and plan.is_shortest
}

test "a repeat may go through both a setback and a wait, if it's allowed all the way" {
  overheat = move("dry", "prime", "again", "hot")
  pump = Sketch {
    moves: status(["dry", "hot", "primed"]) + [
      overheat,
      move("dry", "prime", "ok", "primed"),
      move("hot", "prime", "again", "hot"),
      move("primed", "prime", "ok", "primed"),
    ],
    drifts: [Drift { from: "hot", to: "dry" }],
    passing: ["hot"],
    setbacks: [overheat],
  }

  expect plan_to(pump.seen(["dry"]), "primed").repeats()
  expect is_impossible(Sketch { ..pump, forbidden: [("hot", "prime")] }.seen(["dry"]), "primed")
}

test "a wait isn't sure to end if the device can be back in its passing state for each try" {
  var oven = Sketch {
    moves: [
      move("heating", "load", "wait", "heating"),
      move("hot", "load", "ok", "loaded"),
      move("loaded", "load", "ok", "loaded"),
    ],
    drifts: [Drift { from: "heating", to: "hot" }],
    passing: ["heating"],
  }

  expect plan_to(oven.seen(["heating"]), "loaded").repeats()
  oven.drifts.push(Drift { from: "hot", to: "heating" })
  expect is_impossible(oven.seen(["heating"]), "loaded")
}

test "two questions in turn aren't a repeat, though their replies can identify the state" {
  states: List<Text> = ["running", "done", "failed"]
  var task = Sketch { moves: [], passing: ["running"] }
  for ending in states[1..] {
    task.drifts.push(Drift { from: "running", to: ending })
    for state in states {
      task.moves.push(move(state, "is_{ending}", if state == ending { "yes" } else { "no" }, state))
    }
  }

  var tracker = task.tracker()
  expect tracker.find_retry_plan(:identify) is :impossible
  tracker.report(:replied("is_done", "no"))
  tracker.report(:replied("is_failed", "no"))
  expect tracker.possible == Set.of(states)
  tracker.report(:replied("is_done", "yes"))
  expect tracker.state() == "done"
}

test "timeouts can keep the advice at send, whatever maximum the plan states" {
  var tracker = job().tracker()
  plan = plan_to(tracker, "idle")
  expect plan.max_commands() == 1
  for _ in 0..1_000 { tracker.report(:timed_out("abort")) }
  expect tracker.possible == Set.of<Text>(["idle", "running"])
  expect tracker.advise_retry(plan) == :send("abort")
  tracker.report(:delivered("abort"))
  expect tracker.advise_retry(plan) == :done
}

test "a goal that's already met needs no budget, and one with a misspelled state fails" {
  tracker = axis().seen(["ready"])
  expect tracker.find_retry_plan(:identify, 0) is :found(plan) and plan.max_commands() == 0
  expect tracker.find_retry_plan(:reach(["redy"])) fails :state("redy")
}

test "another device's plan never leads to a repeat that this one forbids" {
  plan = plan_to(axis().seen(["homing"]), "ready")
  deaf = Sketch { ..axis(), forbidden: axis().forbidden + [("homing", "status")] }
  expect deaf.seen(["homing"]).advise_retry(plan) == :off_plan
}
