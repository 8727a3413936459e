import system { FakeLog, FakeStdout }

test "the driver doesn't repeat a start that timed out, and gets the cutter back to idle" {
  var stdout = FakeStdout.new()
  code = with Console = edit stdout, Log = FakeLog.new() { main() }
  expect code == 0
  expect stdout.out.utf8_lossy() == """
    From any state, [stop, stop] resets it.
    A plan can finish sooner:
    0. in idle or armed or running: send stop; ok -> 1, refused -> 2
    1. in idle or armed: send stop; ok -> 2, refused -> 2
    2. in idle: done

    replied(arm, ok), so it's in [armed]
    timed_out(start), so it's in [running, armed, idle]
    It isn't safe to send start again.
    timed_out(stop), so it's in [armed, idle, running]
    replied(stop, ok), so it's in [idle, armed]
    replied(stop, ok), so it's in [idle]
    The cutter really is idle.

    """
}
