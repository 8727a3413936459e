// The law about whole runs stops at an event that it thinks can't happen, so it would say little if
// it thought that of real ones.
test "the law about whole runs allows for each kind of event" {
  (on, off) = (Move { from: 0, command: 7, reply: 8, to: 1 }, Drift { from: 1, to: 0 })
  lamp = Description { states: [0, 1], commands: [7], replies: [8, 9], moves: [on], drifts: [off] }
  (from, event, to): (Int, Event, Int) = each(
    (1, :drifted(off), 0),
    (0, :answered(on), 1),
    (0, :reply_garbled(on, [9, 8]), 1),
    (0, :reply_lost(on), 1),
    (0, :arrived_but_timed_out(on), 1),
    (0, :command_lost(7), 0),
    (0, :unwatched([], [7]), 0),
    (0, :unwatched([:moved(on), :drifted(off), :moved(on)], [7]), 1),
    (1, :seen_among([0, 1]), 1),
    (1, :reply_turned_up(7, 8), 1),
  )

  expect state_after(lamp, from, event) == to
}
