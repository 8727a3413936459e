// What each kind of report does to the possible states.
import recovery { Description, Report, Tracker }
import ./devices/laser { Command, Reply, State, laser, laser_in }

fn possible_after(start: List<State>, report: Report<State, Command, Reply>) -> List<State> {
  var tracker = laser_in(start)
  tracker.report(report)
  State.all.filter(state => tracker.possible.has(state))
}

test possible_after {
  [:idle], :replied(:arm, :ok)                 => [:armed]
  [:idle, :armed], :replied(:stop, :refused)   => [:idle]
  [:running], :garbled(:stop, [:ok, :busy])    => [:armed]
  [:running], :garbled(:stop, [:ok, :refused]) => [:idle, :armed]
  [:idle], :delivered(:arm)                    => [:armed]
  [:idle], :timed_out(:arm)                    => [:idle, :armed]
  [:idle], :gap([])                            => [:idle]
  [:idle], :gap([:start, :status])             => [:idle]
  [:idle], :gap([:start, :arm])                => [:idle, :armed, :running]
  [:idle, :armed], :saw([:armed, :running])    => [:armed]
}

test "a run that has started may already have ended" {
  expect possible_after([:armed], :replied(:start, :ok)) == [:idle, :running]
  expect possible_after([:running], :replied(:status, :ready)) == [:idle]
}

test "a forbidden command does what its moves say, or anything if it has none" {
  expect possible_after([:running], :replied(:start, :busy)) == [:idle, :running]
  expect possible_after([:running], :replied(:arm, :busy)) == [:idle, :armed, :running]
}

test "a timeout makes a command unsafe until a reply settles it" {
  var tracker = laser_in([:armed])
  expect tracker.state() == :armed and tracker.is_safe(:start)
  tracker.report(:timed_out(:start))
  expect tracker.state() is none and not tracker.is_safe(:start)
  tracker.report(:replied(:status, :ready))
  expect tracker.state() is none and tracker.is_safe(:start)
}

test "a report that fits no state fails, and leaves every state possible" {
  var tracker = laser_in([:armed])
  report: Report<State, Command, Reply> =
    each(:replied(:status, :busy), :garbled(:status, []), :saw([:idle]), :saw([]))

  expect tracker.report(report) fails :contradiction([:armed])
  expect tracker.possible == Set.of(State.all) and not tracker.is_safe(:start)
}

test "a name that isn't described fails, and leaves every state possible" {
  var tracker = Tracker.new(Description<Text, Text, Text> {
    states: ["off", "on"],
    commands: ["press"],
    replies: ["click"],
    moves: [],
    forbidden: [("off", "press"), ("on", "press")],
  })

  tracker.report(:saw(["on"]))
  (report, name): (Report<Text, Text, Text>, Text) = each(
    (:replied("press", "clack"), "reply clack"),
    (:replied("kick", "click"), "command kick"),
    (:garbled("press", ["click", "clack"]), "reply clack"),
    (:garbled("kick", ["click"]), "command kick"),
    (:delivered("kick"), "command kick"),
    (:timed_out("kick"), "command kick"),
    (:gap(["press", "kick"]), "command kick"),
    (:saw(["on", "of"]), "state of"),
  )

  var message = ""
  tracker.report(report) catch error { message = "{error}" }
  expect message == "the description doesn't list the {name}"
  expect tracker.possible == Set.of(["off", "on"])
}

test "a copy of a tracker goes its own way" {
  first = laser_in([:armed])
  var second = copy first
  second.forget()
  expect first.state() == :armed and second.possible == Tracker.new(laser()).possible
}

test "a report prints as it's written" {
  (report, text): (Report<State, Command, Reply>, Text) = each(
    (:replied(:arm, :ok), "replied(arm, ok)"),
    (:garbled(:arm, [:ok, :busy]), "garbled(arm, [ok, busy])"),
    (:delivered(:arm), "delivered(arm)"),
    (:timed_out(:arm), "timed_out(arm)"),
    (:gap([:arm, :stop]), "gap([arm, stop])"),
    (:saw([:idle]), "saw([idle])"),
  )

  expect "{report}" == text
}
