// Finding and following fixed sequences.
import recovery { Tracker }
import ./devices/laser { laser }
import ./devices/numbered { ring }
import ./devices/sketches { fuse }

test "a sequence resets the device without reading a reply" {
  :found(sequence) = Tracker.new(laser()).find_sequence(:reach([:idle])) else panic("there is one")
  expect sequence.commands == [:stop, :stop] and sequence.final_states() == Set.of([:idle])
  expect "{sequence.plan}" == """
    0. in idle or armed or running: send stop; any reply -> 1
    1. in idle or armed: send stop; any reply -> 2
    2. in idle: done
    """
}

test "a goal that needs replies has a plan but no sequence" {
  expect fuse([]).find_plan(:identify) is :found(_)
  expect fuse([]).find_sequence(:identify) is :impossible
}

test "Černý's machines take the known number of commands" {
  size = each(2..=14)
  :found(sequence) = ring(size).find_sequence(:identify) else panic("there is one")
  expect sequence.commands.size == (size - 1) * (size - 1) and sequence.plan.is_shortest
}

test "a sequence's search can run out of budget, or be given a misspelled state" {
  expect ring(10).find_sequence(:identify, 100) is :exhausted
  expect ring(10).find_sequence(:reach([10])) fails :state(10)
}

test "advice doesn't go on with a sequence as if a lost command had arrived" {
  var tracker = Tracker.new(laser())
  :found(sequence) = tracker.find_sequence(:reach([:armed])) else panic("there is one")
  expect sequence.commands == [:stop, :arm]
  tracker.report(:timed_out(:stop))
  expect tracker.advise(sequence.plan) == :send(:stop)
  tracker.report(:delivered(:stop))
  expect tracker.advise(sequence.plan) == :send(:arm)
}
