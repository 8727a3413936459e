// The laws that compare searches, as functions that make them and are proved to return true.
part of recovery

// What's called impossible on one budget is never found on another. If there's no plan, there's no
// sequence either.
fn impossible_is_final(
  tracker: Tracker<Int, Int, Int>,
  goal: Goal<Int>,
  budget: Size,
  other: Size,
) -> Bool fails Unknown<Int, Int, Int> {
  claim if succeeds { result }

  has_plan = tracker.find_plan(goal, other) is :found(_)
  has_sequence = tracker.find_sequence(goal, other) is :found(_)
  if tracker.find_plan(goal, budget) is :impossible and (has_plan or has_sequence) { return false }
  not (tracker.find_sequence(goal, budget) is :impossible and has_sequence)
}

// The same holds of searches that allow repeats.
fn impossible_is_final_with_repeats(
  tracker: Tracker<Int, Int, Int>,
  goal: Goal<Int>,
  budget: Size,
  other: Size,
) -> Bool fails Unknown<Int, Int, Int> {
  claim if succeeds { result }

  has_plan = tracker.find_retry_plan(goal, other) is :found(_)
  not (tracker.find_retry_plan(goal, budget) is :impossible and has_plan)
}
