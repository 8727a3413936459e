// A driver that loses track of a laser cutter after a timeout, and brings it safely back to idle.
import recovery { Description, Drift, Move, Report, Tracker }

type State = idle | armed | running
type Command = arm | start | stop | status
type Reply = ok | refused | ready | busy

const cutter = Description<State, Command, Reply> {
  states: State.all,
  commands: Command.all,
  replies: Reply.all,
  moves: [
    Move { from: :idle, command: :arm, reply: :ok, to: :armed },
    Move { from: :idle, command: :start, reply: :refused, to: :idle },
    Move { from: :idle, command: :stop, reply: :refused, to: :idle },
    Move { from: :idle, command: :status, reply: :ready, to: :idle },
    Move { from: :armed, command: :arm, reply: :refused, to: :armed },
    Move { from: :armed, command: :start, reply: :ok, to: :running },
    Move { from: :armed, command: :stop, reply: :ok, to: :idle },
    Move { from: :armed, command: :status, reply: :ready, to: :armed },
    Move { from: :running, command: :stop, reply: :ok, to: :armed },
    Move { from: :running, command: :status, reply: :busy, to: :running },
  ],
  forbidden: [(:running, :arm), (:running, :start)],
  drifts: [Drift { from: :running, to: :idle }],  // A job ends by itself.
}

type CutterTracker = Tracker<State, Command, Reply>
type DriverError = unsafe_command | impossible | out_of_budget | too_many_commands

// Every command goes through here, so that it's checked first and always reported.
fn send(edit tracker: CutterTracker, edit link: Link, command: Command) {
  if not tracker.is_safe(command) { fail DriverError.unsafe_command }
  report: Report<State, Command, Reply> = match link.exchange(command) {
    some(reply) => :replied(command, reply)
    none => :timed_out(command)
  }

  tracker.report(report)
  Console.print("{report}, so it's in {tracker.possible.keys()}")
}

// A dead link would time out forever, so this gives up after a while.
fn bring_to_idle(edit tracker: CutterTracker, edit link: Link) {
  var plan = plan_to_idle(tracker)
  for _ in 0..20 {
    match tracker.advise(plan) {
      :send(command) => send(edit tracker, edit link, command)
      :off_plan => plan = plan_to_idle(tracker)
      :done => return
    }
  }

  fail DriverError.too_many_commands
}

fn plan_to_idle(tracker: CutterTracker) -> recovery.Plan<State, Command, Reply> {
  match tracker.find_plan(:reach([:idle])) {
    :found(plan) => plan
    :impossible => fail DriverError.impossible
    :exhausted => fail DriverError.out_of_budget
  }
}

fn main() {
  var tracker = Tracker.new(cutter), link = Link {}
  if tracker.find_sequence(:reach([:idle])) is :found(reset) {
    Console.print("From any state, {reset.commands} resets it.")
  }

  Console.print("A plan can finish sooner:\n{plan_to_idle(tracker)}\n")

  tracker.report(:saw([:idle]))
  send(edit tracker, edit link, :arm)
  send(edit tracker, edit link, :start)
  if not tracker.is_safe(:start) { Console.print("It isn't safe to send start again.") }
  bring_to_idle(edit tracker, edit link)
  Console.print("The cutter really is {link.state}.")
}

// Stands in for a real cutter on a bad line, which loses the second reply and the third command.
type Link { state: State = :idle, sent: Int = 0 }

fn Link.exchange(edit self, command: Command) -> Reply? {
  @sent += 1
  if @sent == 3 { return none }
  move = cutter.moves.first_where(move => move.from == @state and move.command == command)
    else panic("the cutter was sent a forbidden command")
  @state = move.to
  if @sent == 2 { none } else { move.reply }
}
