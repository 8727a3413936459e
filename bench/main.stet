// Times tracking and searching on large devices. Its one argument, which is optional, is the
// budget.
import random
import recovery { Description, Goal, Move, Search, Tracker }

fn numbers(count: Int) -> List<Int> { List.filled_by(count, number => number) }

// Each command takes each state to a random one, with a random reply.
fn scrambled(states: Int, commands: Int, replies: Int) -> Description<Int, Int, Int> {
  var rng = random.new(1), moves = List<Move<Int, Int, Int>>()
  for from in 0..states {
    for command in 0..commands {
      moves.push(Move { from, command, reply: rng.below(replies), to: rng.below(states) })
    }
  }

  Description {
    states: numbers(states),
    commands: numbers(commands),
    replies: numbers(replies),
    moves,
  }
}

// The same, but each command may also fail with a reply of its own, which is a setback.
fn flaky(machine: Description<Int, Int, Int>) -> Tracker<Int, Int, Int> {
  failure = machine.replies.size
  setbacks = machine.moves.map(move => Move { ..move, reply: failure, to: move.from })
  Tracker.with_promises(
    Description { ..machine, replies: numbers(failure + 1), moves: machine.moves + setbacks },
    setbacks: setbacks,
  )
}

fn outcome<T>(search: Search<T>, describe: fn(T) -> Text) -> Text {
  match search {
    :found(way) => describe(way)
    :impossible => "impossible"
    :exhausted => "exhausted"
  }
}

fn timed<E>(title: Str, work: fn() -> Text fails E) fails E {
  start = Clock.monotonic()
  answer = work()
  Console.print("  {title}: {answer}, in {(Clock.monotonic() - start).ms()} ms")
}

fn main() {
  budget = match Env.args() {
    [] => recovery.default_budget
    [word] if word.to_int() is some(number) and Size.of(number) is some(size) => size
    else => fail Usage {}
  }

  for states in [10, 100, 1_000, 10_000, 100_000] {
    Console.print("{states} states, 8 commands and 3 replies")
    tracker = Tracker.new(scrambled(states, 8, 3))
    retrying = flaky(scrambled(states, 8, 3))
    timed("a timeout", () => {
      var after = copy tracker
      after.report(:timed_out(0))
      "{after.possible.size} states"
    })

    goals: List<Goal<Int>> = [:identify, :reach([0])]
    for goal in goals {
      timed(
        "a plan to {goal}",
        () => outcome(tracker.find_plan(goal, budget), plan => "{plan.max_commands()} commands"),
      )
      timed(
        "a sequence to {goal}",
        () => outcome(
          tracker.find_sequence(goal, budget),
          sequence => "{sequence.commands.size} commands",
        ),
      )
      timed(
        "a plan to {goal}, if each command may need retries",
        () => outcome(retrying.find_retry_plan(goal, budget), plan => "{plan.steps.size} steps"),
      )
    }
  }
}

data Usage {}

Usage is Shown {
  fn text(self) -> LogLine { "usage: bench [BUDGET]" }
}
