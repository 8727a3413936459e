// Tracks which states a remote device could be in after lost commands or missed observations.

pub module

part proofs/following, proofs/late, proofs/retrying, proofs/searching, proofs/tracking

import ./src/choosing
import ./src/description
import ./src/device { Device }
import ./src/plan as plans
import ./src/planner
import ./src/promises { Promises }
import ./src/reports
import ./src/retry_plan as retry_plans
import ./src/search/graph { Graph }
import ./src/sequence as sequences

pub type Description<S, C, R> = description.Description<S, C, R>
pub type DescriptionError<S, C, R> = description.DescriptionError<S, C, R>
pub type Drift<S> = description.Drift<S>
pub type Move<S, C, R> = description.Move<S, C, R>
pub type Unknown<S, C, R> = description.Unknown<S, C, R>

pub type PromiseError<S, C, R> = promises.PromiseError<S, C, R>

pub type LateReplyError = reports.LateReplyError
pub type Report<S, C, R> = reports.Report<S, C, R>
pub type ReportError<S, C, R> = reports.ReportError<S, C, R>

pub type Action<C, R: Key> = plans.Action<C, R>
pub type Goal<S> = plans.Goal<S>

pub type Plan<S: Key + Copy + Owned, C: Key + Copy + Owned, R: Key + Copy + Owned> =
  plans.Plan<S, C, R>

pub type RetryPlan<S: Key + Copy + Owned, C: Key + Copy + Owned, R: Key + Copy + Owned> =
  retry_plans.RetryPlan<S, C, R>

pub type RetryStep<S: Key + Copy + Owned, C: Key + Copy + Owned, R: Key + Copy + Owned> =
  retry_plans.RetryStep<S, C, R>

pub type Search<T> = planner.Search<T>

pub type Sequence<S: Key + Copy + Owned, C: Key + Copy + Owned, R: Key + Copy + Owned> =
  sequences.Sequence<S, C, R>

pub type Step<S: Key + Copy + Owned, C: Key + Copy + Owned, R: Key + Copy + Owned> =
  plans.Step<S, C, R>

pub type Advice<C> =
  | send(C)
  // The plan's goal is met in every possible state.
  | done
  // The plan doesn't allow for all the states that are possible now, so search for another.
  | off_plan

pub type RetryAdvice<C> =
  | send(C)
  // Send this too. It belongs to a repeat, so pause between tries, and give up if it takes too
  // long.
  | repeat(C)
  | done
  | off_plan

// A budget counts units of work. A unit is trying a command in one state, or following one move or
// drift, so a search's time and memory are in proportion to it.
pub const default_budget = 1_000_000

// What's known about one device. Copies of a tracker share its description, so they're cheap.
pub type Tracker<S: Key + Copy + Owned, C: Key + Copy + Owned, R: Key + Copy + Owned> {
  device: Frozen<Device<S, C, R>>,
  promises: Frozen<Promises<S, C, R>>,
  pub readonly possible: Set<S>,
  // The most recent timeout, for as long as it's open to an answer.
  timeout: Timeout<S, C>? = none,
}
  // Some state is always possible, and the device can't drift out of those that are.
  claim not @possible.is_empty() and @device.is_closed(@possible, [])
  // These two sets are all that reports can add to, and neither outgrows the description.
  claim @device.names.states.has_all(@possible)
  claim if @timeout is some(timeout) { @device.names.states.has_all(timeout.sent_from) }

// A command that timed out, and the states that were possible when it was sent.
data Timeout<S: Key + Copy + Owned, C> { command: C, sent_from: Set<S> }

// Starts with every state possible.
pub fn Tracker.new(described: Description<S, C, R>) -> Tracker<S, C, R>
    fails DescriptionError<S, C, R> {
  claim never panics
  claim terminates
  claim succeeds == (described.lists_its_names() and described.is_complete())
  claim if succeeds { result.device.matches(described) }
  claim if succeeds {
    every state: S { result.possible.has(state) == described.states.has(state) }
  }

  device = Device.new(described)
  Tracker {
    possible: device.names.states,
    device: Frozen.of(device),
    promises: Frozen.of(Promises<S, C, R>.nothing()),
  }
}

// Like `new`, for a device that makes promises. It never stays in a `passing` state for good, and
// makes each of the `setbacks` only finitely often while its command is sent again and again.
pub fn Tracker.with_promises(
  described: Description<S, C, R>,
  passing: [S] = [],
  setbacks: [Move<S, C, R>] = [],
) -> Tracker<S, C, R> fails DescriptionError<S, C, R> | PromiseError<S, C, R> {
  claim never panics
  claim terminates
  claim succeeds
    == (described.lists_its_names()
      and described.is_complete()
      and promises.can_be_kept(described, passing, setbacks))
  claim if succeeds {
    result.device.matches(described) and result.promises.matches(passing, setbacks)
  }

  claim if succeeds {
    every state: S { result.possible.has(state) == described.states.has(state) }
  }

  var tracker = Tracker.new(described)
  tracker.promises = Frozen.of(Promises.new(described, passing, setbacks))
  tracker
}

// Takes in what was sent and seen. Reports have to come in the order in which things happened.
//
// If this fails, every state becomes possible. The description or some report was wrong, and the
// device may have moved meanwhile, so the old states can't be trusted to keep a command safe.
pub fn Tracker.report(edit self, report: Report<S, C, R>) fails ReportError<S, C, R> {
  claim never panics
  claim terminates

  // No state that the device could be in is ruled out, and no other is kept.
  claim if succeeds { reports.covers(@device, old @possible, report, @possible) }
  claim every other: Set<S> {
    if succeeds and reports.covers(@device, old @possible, report, other) {
      other.has_all(@possible)
    }
  }

  // It fails just when the report has an unknown name or fits no possible state.
  claim succeeds
    == (reports.first_unknown(@device.names, report) is none
      and reports.fits(@device, old @possible, report))
  claim (fails :unknown(_)) == (reports.first_unknown(@device.names, report) is not none)
  claim if fails :contradiction(states) { states == (old @possible).keys() }
  claim if fails { identical(@possible, @device.names.states) }
  claim identical(@device, old @device)

  // A timeout stays open to an answer for just as long as later reports only rule states out.
  claim if succeeds and report is :timed_out(command) {
    identical(@timeout, Timeout { command, sent_from: old @possible })
  } else if succeeds and reports.narrows(@device, old @possible, report, @possible) {
    identical(@timeout, old @timeout)
  } else {
    @timeout is none
  }

  @check_names(report)
  after = reports.possible_after(@device, @possible, report)
  if after.is_empty() {
    before = @possible.keys()
    @forget()
    fail :contradiction(before)
  }

  before = replace(edit @possible, after)
  if report is :timed_out(command) {
    @timeout = Timeout { command, sent_from: before }
  } else if @timeout is not none
      and not reports.only_rules_out(@device, before, report, @possible) {
    // To go back past this report could lose the true state.
    @timeout = none
  }
}

// Takes in the reply to the most recent timeout, as if it had come in time. A timeout is open to
// one answer, until `forget`, a report that fails, or one that does more than rule states out.
//
// Calling this says that the reply answers that very try. If it could answer an earlier one, even
// one that was answered in time, drop it instead, or the true state may be ruled out.
//
// If no timeout of this command is open to an answer, this fails with `:refused` and changes
// nothing. Its other failures are those of `report`, and make every state possible.
pub fn Tracker.report_late(edit self, command: C, reply: R)
    fails ReportError<S, C, R> | LateReplyError {
  claim never panics
  claim terminates

  spec is_described =
    (old @device).names.commands.has(command) and (old @device).names.replies.has(reply)
  claim (fails :unknown(_)) == not is_described
  claim (fails :refused) == (is_described and not (old self).awaits(command))
  claim if fails :refused { identical(self, old self) } else { @timeout is none }
  claim if fails :unknown(_) | :contradiction(_) { identical(@possible, @device.names.states) }
  claim identical(@device, old @device) and identical(@promises, old @promises)

  // It leaves the states that it would have in time, apart from any that have been ruled out since.
  claim if is_described and old @timeout is some(timeout) and timeout.command == command {
    in_time = reports.possible_after(@device, timeout.sent_from, :replied(command, reply))
    if succeeds {
      every state: S {
        @possible.has(state) == (in_time.has(state) and (old @possible).has(state))
      }
    } else {
      (fails :contradiction(states) and states == timeout.sent_from.keys())
        and not in_time.has_any(old @possible)
    }
  }

  report: Report<S, C, R> = :replied(command, reply)
  @check_names(report)
  timeout = @timeout else fail LateReplyError.refused
  if timeout.command != command { fail LateReplyError.refused }

  // What later reports have ruled out stays ruled out.
  after = reports.possible_after(@device, timeout.sent_from, report).intersection(@possible)
  if after.is_empty() {
    before = timeout.sent_from.keys()
    @forget()
    fail ReportError<S, C, R>.contradiction(before)
  }

  @possible = after
  @timeout = none
}

// Makes every state possible again, as after a power cut or a repair.
pub fn Tracker.forget(edit self) {
  claim never panics
  claim terminates
  claim identical(@possible, @device.names.states) and identical(@device, old @device)
  claim @timeout is none

  @possible = @device.names.states
  @timeout = none
}

// The device's state, if only one is possible.
pub fn Tracker.state(self) -> S? {
  claim never panics
  claim terminates
  claim every state: S {
    (result == state) == (@possible.has(state) and every other in @possible { other == state })
  }

  if @possible.size == 1 { @possible.key_at(0) } else { none }
}

// Whether the command is one of the device's, and is allowed in every state that's possible.
pub fn Tracker.is_safe(self, command: C) -> Bool {
  claim never panics
  claim terminates
  claim result
    == (@device.names.commands.has(command)
      and every state in @possible { not @device.forbids(state, command) })

  @device.is_safe(@possible, command)
}

// Searches for a safe way to the goal that chooses each command by the replies so far.
pub fn Tracker.find_plan(
  self,
  goal: Goal<S>,
  budget: Size = default_budget,
) -> Search<Plan<S, C, R>> fails Unknown<S, C, R> {
  claim succeeds == @knows(goal)
  claim if succeeds and result is :found(plan) { @can_use(plan) and plan.goal == goal }
  claim if succeeds and result is :impossible {
    every plan: Plan<S, C, R> { not (@can_use(plan) and plan.goal == goal) }
  }

  // There's one search, which gets just this budget, and is only exhausted if it's refused more.
  claim before Graph.new(_, _, given) { given == budget and not Graph.new called }
  claim if succeeds and result is :exhausted { Graph.spend failed _ }

  @check_goal(goal)
  planner.find(@device, @possible, goal, :used, budget)
}

// Searches for a fixed list of commands that safely reaches the goal, whatever the replies are.
// There may be a plan even if this is impossible.
pub fn Tracker.find_sequence(
  self,
  goal: Goal<S>,
  budget: Size = default_budget,
) -> Search<Sequence<S, C, R>> fails Unknown<S, C, R> {
  claim succeeds == @knows(goal)
  claim if succeeds and result is :found(sequence) {
    @can_use(sequence.plan) and sequence.plan.goal == goal
  }

  claim if succeeds and result is :impossible {
    every sequence: Sequence<S, C, R> {
      not (@can_use(sequence.plan) and sequence.plan.goal == goal)
    }
  }

  // There's one search, which gets just this budget, and is only exhausted if it's refused more.
  claim before Graph.new(_, _, given) { given == budget and not Graph.new called }
  claim if succeeds and result is :exhausted { Graph.spend failed _ }

  @check_goal(goal)
  match planner.find(@device, @possible, goal, :ignored, budget) {
    :found(plan) =>
      :found(sequences.of(plan) else panic("a plan that ignores replies has no branches"))
    :impossible => :impossible
    :exhausted => :exhausted
  }
}

// Like `find_plan`, but the plan may send one command again and again, if the device's promises
// make that sure to end. It only does so if no plan without repeats is found.
pub fn Tracker.find_retry_plan(
  self,
  goal: Goal<S>,
  budget: Size = default_budget,
) -> Search<RetryPlan<S, C, R>> fails Unknown<S, C, R> {
  claim succeeds == @knows(goal)
  claim if succeeds and result is :found(plan) { @can_use_retry(plan) and plan.goal == goal }
  claim if succeeds and result is :impossible {
    every plan: RetryPlan<S, C, R> { not (@can_use_retry(plan) and plan.goal == goal) }
  }

  // There's one search, which gets just this budget, and is only exhausted if it's refused more.
  claim before Graph.new(_, _, given) { given == budget and not Graph.new called }
  claim if succeeds and result is :exhausted { Graph.spend failed _ }

  @check_goal(goal)
  planner.find_with_repeats(@device, @promises, @possible, goal, budget)
}

// What to do now to follow a plan. Send the command, report what came of it, and ask again.
//
// This goes by the states that are possible now, and not by what was sent before, so it stays safe
// after a timeout, a gap or a failed report.
pub fn Tracker.advise(self, plan: Plan<S, C, R>) -> Advice<C> {
  claim never panics
  claim terminates
  claim if result is :send(command) {
    @device.names.commands.has(command)
      and every state in @possible { not @device.forbids(state, command) }
  }

  claim (result is :done) == plans.is_met(plan.goal, @possible)

  // Whatever has been lost, a plan is only given up if none of its steps allows for these states.
  claim if plans.is_sound(@device, plan) and result is not :done {
    (result is :off_plan) == not any step in plan.steps { step.possible.has_all(@possible) }
  }

  match choosing.next(@device, plan.goal, plan.steps, @possible) {
    :send(command, _) => :send(command)
    :done => :done
    :off_plan => :off_plan
  }
}

// Like `advise`, for a plan that may repeat.
pub fn Tracker.advise_retry(self, plan: RetryPlan<S, C, R>) -> RetryAdvice<C> {
  claim never panics
  claim terminates
  claim if result is :send(command) | :repeat(command) {
    @device.names.commands.has(command)
      and every state in @possible { not @device.forbids(state, command) }
  }

  claim (result is :done) == plans.is_met(plan.goal, @possible)
  claim if retry_plans.is_sound(@device, @promises, plan) and result is not :done {
    (result is :off_plan) == not any step in plan.steps { step.possible.has_all(@possible) }
  }

  match choosing.next(@device, plan.goal, plan.steps, @possible) {
    :send(command, position) => if plan.steps[position].is_repeat {
      :repeat(command)
    } else {
      :send(command)
    }
    :done => :done
    :off_plan => :off_plan
  }
}

fn Tracker.check_names(edit self, report: Report<S, C, R>) fails ReportError<S, C, R> {
  if reports.first_unknown(@device.names, report) is some(name) {
    @forget()
    fail :unknown(name)
  }
}

fn Tracker.check_goal(self, goal: Goal<S>) fails Unknown<S, C, R> {
  if goal is :reach(states) and @device.names.first_unknown(states, [], []) is some(name) {
    fail name
  }
}

// Whether a timeout of this command is open to an answer.
pub spec fn Tracker.awaits(self, command: C) -> Bool {
  @timeout is some(timeout) and timeout.command == command
}

// Whether each state that the goal names is described.
pub spec fn Tracker.knows(self, goal: Goal<S>) -> Bool {
  :reach(states) = goal else return true
  every state in states { @device.names.states.has(state) }
}

// Whether the plan starts from every possible state, and safely reaches its goal on this device.
pub spec fn Tracker.can_use(self, plan: Plan<S, C, R>) -> Bool {
  plan.steps[0].possible.has_all(@possible) and plans.is_sound(@device, plan)
}

// The same for a plan that may repeat, if the device keeps its promises.
pub spec fn Tracker.can_use_retry(self, plan: RetryPlan<S, C, R>) -> Bool {
  plan.steps[0].possible.has_all(@possible) and retry_plans.is_sound(@device, @promises, plan)
}
