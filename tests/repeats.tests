// Lists that name the same thing many times, as a driver's log of what it sent does.
import ./devices { ring }

// Following each copy from each state would take far longer than a test may.
test "a gap can list a command for each time that it was sent" {
  var tracker = ring(20_000)
  tracker.report(:saw([0]))
  tracker.report(:gap(List.filled(1_000_000, 0)))
  expect tracker.possible.size == 20_000
}
