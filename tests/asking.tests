// A plan to identify only changes the device's state if asking would take longer.
import random { Rng }
import recovery { Goal, Move, Tracker }
import ./devices/at_random { random_machine_of_size }
import ./devices/numbered { Machine, numbers }
import ./devices/sketches { Sketch, TextTracker, aborts, job, move }
import ./models/survey
import ./models/tracking

// The commands of a shortest plan's steps, on which both searches that branch have to agree.
fn commands_to(
  tracker: TextTracker,
  goal: Goal<Text>,
  budget: Size = recovery.default_budget,
) -> List<Text> {
  :found(plan) = tracker.find_plan(goal, budget) else panic("there's a plan")
  :found(retrying) = tracker.find_retry_plan(goal, budget) else panic("there's a plan")
  expect plan.is_shortest and retrying.is_shortest and "{retrying}" == "{plan}"
  plan.steps.filter_map(step => step.action.command())
}

test "a job is asked for its state and not aborted, whichever command is listed first" {
  var device = job()
  if each(false, true) { device.moves.reverse() }
  tracker = device.tracker()
  expect commands_to(tracker, :identify) == ["status"]
  expect commands_to(tracker, :reach(["idle"])) == ["abort"]
  expect tracker.find_sequence(:identify) is :found(sequence) and sequence.commands == ["abort"]
}

test "a job is aborted on a budget that's too small to ask, and that plan is called shortest too" {
  tracker = job().tracker()
  expect tracker.find_plan(:identify, 3) is :exhausted
  expect tracker.find_retry_plan(:identify, 3) is :exhausted
  (budget, command): (Size, Text) = each((4, "abort"), (7, "abort"), (8, "status"))
  expect commands_to(tracker, :identify, budget) == [command]
}

test "a job that has to be unlocked first is then asked" {
  var device = job()
  for state in ["idle", "running"] {
    locked = "locked {state}"
    device.moves += [move(locked, "unlock", "ok", state), move(state, "unlock", "ok", state)]
    device.forbidden += [(locked, "status"), (locked, "abort")]
  }

  if each(false, true) { device.moves.reverse() }
  tracker = device.seen(["locked idle", "locked running"])
  expect commands_to(tracker, :identify) == ["unlock", "status"]
}

test "a job is still aborted if asking takes longer, unless that's forbidden" {
  states: List<Text> = ["idle", "armed", "running"]
  var device = Sketch { moves: aborts(states) }
  for asked in ["idle", "armed"] {
    for state in states {
      device.moves.push(move(state, "is_{asked}", if state == asked { "yes" } else { "no" }, state))
    }
  }

  expect commands_to(device.tracker(), :identify) == ["abort"]
  device.forbidden.push(("running", "abort"))
  expect commands_to(device.tracker(), :identify).sorted() == ["is_armed", "is_idle"]
}

test "a search that has a shortest plan goes on to find one as short that asks" {
  var device = Sketch { moves: [] }
  for count in 0..4 {
    device.moves += [
      move("{count}", "halve", "ok", "{count / 2}"),
      move("{count}", "low_bit", "{count % 2}", "{count}"),
      move("{count}", "high_bit", "{count / 2}", "{count}"),
    ]
  }

  expect not commands_to(device.tracker(), :identify).has("halve")
}

// `status` doesn't tell armed from running, so there's a step that aborts for when all three states
// are possible. That step allows for idle and running too.
test "the advice is to ask, even if a step for more states would finish as soon" {
  var device = job()
  device.moves = aborts(["armed"]) + [move("armed", "status", "running", "armed")] + device.moves
  for state in ["idle", "armed", "running"] { device.forbidden.push((state, "wake")) }
  for from in ["off", "asleep"] {
    device.forbidden += [(from, "status"), (from, "abort")]
    device.moves += ["idle", "armed", "running"].map(to => move(from, "wake", "cold", to))
    device.moves += ["idle", "running"].map(to => move(from, "wake", "warm", to))
  }

  var tracker = device.seen(["off", "asleep"])
  :found(plan) = tracker.find_plan(:identify) else panic("there's a plan")
  :found(retrying) = tracker.find_retry_plan(:identify) else panic("there's a plan")
  (reply, command): (Text, Text) = each(("cold", "abort"), ("warm", "status"))
  tracker.report(:replied("wake", reply))
  expect tracker.advise(plan) == :send(command) and tracker.advise_retry(retrying) == :send(command)
}

// It has three more commands, which leave nearly all of its states as they are.
fn machine_with_queries(edit rng: Rng, size: Int) -> Machine {
  var machine = random_machine_of_size(edit rng, size)
  machine.replies = numbers(3)
  for command in 3..6 {
    machine.commands.push(command)
    for from in 0..size {
      for _ in 0..(1 + Int(rng.below(6) == 0)) {
        to = if rng.below(8) == 0 { rng.below(size) } else { from }
        machine.moves.push(Move { from, command, reply: rng.below(2), to })
      }
    }
  }

  rng.shuffle(edit machine.commands)
  machine
}

// Whether a plan that starts by only asking can identify the state in this many commands.
fn can_ask_first(machine: Machine, states: [Int], commands: Int) -> Bool {
  groups: List<List<Int>> = machine.replies.map(reply => [reply])
  machine.commands.any(command => {
    tracking.is_allowed(machine, states, command)
      and tracking.only_asks(machine, states, command)
      and groups.all(replies => {
        after = tracking.moved(machine, states, command, replies)
        after.is_empty()
          or (survey.of(machine, after, :identify, groups).fewest_commands is some(rest)
            and rest < commands)
      })
  })
}

test "no step and no advice does more than ask, where asking would be as quick" (seed: u32) {
  var rng = random.new(seed)
  for size in 2..=7 {
    machine = machine_with_queries(edit rng, size)
    start = Tracker.new(machine)
    :found(plan) = start.find_plan(:identify) else continue
    :found(retrying) = start.find_retry_plan(:identify) else panic("there's a plan")
    steps = plan.steps.map(step => (step.possible.keys(), step.action, step.commands_left))
    retry_steps = retrying.steps.map(step => (step.possible.keys(), step.action, step.stage))
    for at, (states, action, commands_left) in steps + retry_steps {
      planned = action.command() else continue
      var tracker = copy start
      tracker.report(:saw(states))
      advised = if at < steps.size {
        :send(command) = tracker.advise(plan) else panic("it's on the plan")
        command
      } else {
        :send(command) = tracker.advise_retry(retrying) else panic("it's on the plan")
        command
      }

      expect [planned, advised].all(command => tracking.only_asks(machine, states, command))
        or not can_ask_first(machine, states, commands_left)
    }
  }
}
