// The law about late replies, as a function that makes two runs and is proved to return true.
part of recovery

// One driver hears a reply in time. Another reports a timeout, and hands in the reply after the
// reports that both have made since. Unless it's refused, they end with the same possible states,
// or it fails, as one of the first driver's reports did. It isn't refused if nothing has been
// reported since. The run stops at another timeout, as a late reply would answer that one.
fn late_is_as_good_as_in_time(
  start: Tracker<Int, Int, Int>,
  command: Int,
  reply: Int,
  since: [Report<Int, Int, Int>],
) -> Bool {
  proved require start.device.names.commands.has(command) and start.device.names.replies.has(reply)
  claim result

  var prompt = copy start, late = copy start, has_failed = false
  prove reports.explains(
    start.device,
    :timed_out(command),
    start.possible.key_at(0),
    start.possible.key_at(0),
  )
  late.report(:timed_out(command)) catch _ { return false }
  prompt.report(:replied(command, reply)) catch _ { has_failed = true }
  in_time = reports.possible_after(start.device, start.possible, :replied(command, reply))
  prove reports.covers(start.device, start.possible, :replied(command, reply), late.possible)
  for at, report in since {
    invariant identical(late.device, start.device) and identical(prompt.device, start.device)
    invariant at > 0 or late.timeout is not none
    invariant if late.timeout is some(timeout) {
      timeout.command == command and identical(timeout.sent_from, start.possible)
    }

    invariant if late.timeout is not none {
      every state: Int {
        (not has_failed and prompt.possible.has(state))
          == (in_time.has(state) and late.possible.has(state))
      }
    }

    if report is :timed_out(_) { return true }
    if not report_to_both(edit late, edit prompt, report) { has_failed = true }
  }

  spec witness = prompt.possible.key_at(0)
  prove has_failed or late.timeout is none or (in_time.has(witness) and late.possible.has(witness))
  late.report_late(command, reply) catch error {
    return if error is LateReplyError.refused { not since.is_empty() } else { has_failed }
  }

  prove in_time.has(late.possible.key_at(0))
  not has_failed and late.possible == prompt.possible
}

// Returns whether `prompt` took the report. If it leaves the timeout open, it rules out the same
// states for both.
fn report_to_both(
  edit late: Tracker<Int, Int, Int>,
  edit prompt: Tracker<Int, Int, Int>,
  report: Report<Int, Int, Int>,
) -> Bool {
  proved require identical(late.device, prompt.device) and report is not :timed_out(_)
  claim identical(late.device, old late.device) and identical(prompt.device, old prompt.device)
  claim if late.timeout is not none {
    identical(late.timeout, old late.timeout) and (old late.possible).has_all(late.possible)
  }

  claim if late.timeout is not none and (old late.possible).has_all(old prompt.possible) {
    every state: Int {
      (result and prompt.possible.has(state))
        == ((old prompt.possible).has(state) and late.possible.has(state))
    }
  }

  spec wide = late.possible
  spec narrow = prompt.possible
  late.report(report) catch _ {}
  proof narrowing_stays_within(late.device, wide, report, late.possible, narrow)
  prove if late.timeout is not none and wide.has_all(narrow) {
    reports.covers(late.device, narrow, report, late.possible) and every state in narrow {
      if late.possible.has(state) { reports.explains(late.device, report, state, state) }
    }
  }

  prompt.report(report) catch _ { return false }
  true
}

// If a report only rules states out, it can't lead out of any part of them that drifts don't.
proof fn narrowing_stays_within(
  device: Device<Int, Int, Int>,
  before: Set<Int>,
  report: Report<Int, Int, Int>,
  after: Set<Int>,
  within: Set<Int>,
) {
  claim if reports.narrows(device, before, report, after)
      and before.has_all(within)
      and device.is_closed(within, []) {
    reports.covers(device, within, report, within)
  }
}
