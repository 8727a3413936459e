// A plan to identify only changes the device's state if asking would take longer.
import recovery { Goal }
import ./promising_devices { Device, TextTracker, move, status }

// The commands of a shortest plan's steps, on which both searches that branch have to agree.
fn commands_to(tracker: TextTracker, goal: Goal<Text>) -> List<Text> {
  :found(plan) = tracker.find_plan(goal) else panic("there's a plan")
  :found(retrying) = tracker.find_retry_plan(goal) else panic("there's a plan")
  expect plan.is_shortest and retrying.is_shortest and "{retrying}" == "{plan}"
  plan.steps.filter_map(step => step.action.command())
}

fn aborts(states: List<Text>) -> List<promising_devices.TextMove> {
  states.map(state => move(state, "abort", "ok", "idle"))
}

fn job() -> Device {
  Device { moves: status(["idle", "running"]) + aborts(["idle", "running"]) }
}

test "a job is asked for its state and not aborted, whichever command is listed first" {
  var device = job()
  if each(false, true) { device.moves.reverse() }
  tracker = device.tracker()
  expect commands_to(tracker, :identify) == ["status"]
  expect commands_to(tracker, :reach(["idle"])) == ["abort"]
  expect tracker.find_sequence(:identify) is :found(sequence) and sequence.commands == ["abort"]
}

test "a job that has to be unlocked first is then asked" {
  var device = job()
  for state in ["idle", "running"] {
    locked = "locked {state}"
    device.moves += [move(locked, "unlock", "ok", state), move(state, "unlock", "ok", state)]
    device.forbidden += [(locked, "status"), (locked, "abort")]
  }

  if each(false, true) { device.moves.reverse() }
  tracker = device.seen(["locked idle", "locked running"])
  expect commands_to(tracker, :identify) == ["unlock", "status"]
}

test "a job is still aborted if asking takes longer, unless that's forbidden" {
  states: List<Text> = ["idle", "armed", "running"]
  var device = Device { moves: aborts(states) }
  for asked in ["idle", "armed"] {
    for state in states {
      device.moves.push(move(state, "is_{asked}", if state == asked { "yes" } else { "no" }, state))
    }
  }

  expect commands_to(device.tracker(), :identify) == ["abort"]
  device.forbidden.push(("running", "abort"))
  expect commands_to(device.tracker(), :identify).sorted() == ["is_armed", "is_idle"]
}
