// The law that compares searches, as a function that makes them and is proved to return true.
part of recovery

// What's called impossible on one budget is never found on another. If there's no plan, there's no
// sequence either.
fn impossible_is_final(
  tracker: Tracker<Int, Int, Int>,
  goal: Goal<Int>,
  budget: Size,
  other: Size,
) -> Bool fails Unknown<Int, Int, Int> {
  claim if succeeds { result }

  has_plan = tracker.find_plan(goal, other) is :found(_)
  has_sequence = tracker.find_sequence(goal, other) is :found(_)
  if tracker.find_plan(goal, budget) is :impossible and (has_plan or has_sequence) { return false }
  not (tracker.find_sequence(goal, budget) is :impossible and has_sequence)
}
