// A greedy walk that heads for the smallest sets first. It finds a route where there are far too
// many sets to walk breadth first, though often not the shortest. It only picks nodes to expand, so
// no verdict rests on it.
import ./ending
import ./graph { Graph, OutOfBudget, root }
import ./problem { NumberedPromises }

// A choice that's being tried. Its branches are solved one at a time, so that no work goes into the
// later ones if an early one is a dead end.
data Attempt { choice: Int, solved_branches: Size }

// The lowest priority is tried first.
data Entry { priority: (Int, Int, Int), attempt: Attempt }

pub type Dive {
  queue: Heap<Entry> = Heap(),
  opened: Set<Int> = Set(),
  solved: Set<Int> = Set(),
  // The attempts that wait for each node to be solved.
  blocked: Map<Int, List<Attempt>> = Map(),
  promises: NumberedPromises? = none,
  // The choices that may lead straight back to their own node, but are sure to stop doing so.
  repeats: Set<Int> = Set(),
  avoided_commands: Set<Int> = Set(),
  is_stopped: Bool = false,
  // What its steps have cost.
  pub readonly work: Int = 0,
}

// Given promises, its route may have repeats of a single node, as most polls and retries are.
pub fn Dive.new(take promises: NumberedPromises? = none) -> Dive { Dive { promises } }

pub fn Dive.avoiding(take commands: Set<Int>) -> Dive { Dive { avoided_commands: commands } }

// The work that it has done still counts against its share.
pub fn Dive.restart_without_repeats(edit self) {
  self = Dive { avoided_commands: @avoided_commands, work: @work }
}

pub fn Dive.stop(edit self) { @is_stopped = true }

pub fn Dive.has_found_route(self) -> Bool { @solved.has(root) }

// Whether it has more to do, and hasn't gone over this share of the work.
pub fn Dive.wants_turn(self, share: Int) -> Bool { @work <= share and not @is_over() }

fn Dive.is_over(self) -> Bool {
  @is_stopped or @has_found_route() or (@queue.is_empty() and @opened.has(root))
}

pub fn Dive.step(edit self, edit graph: Graph) fails OutOfBudget {
  before = graph.work
  @try_next_attempt(edit graph)
  @work += graph.work - before
}

fn Dive.try_next_attempt(edit self, edit graph: Graph) fails OutOfBudget {
  Entry { attempt, .. } = @queue.pop(is_sooner) else return @open(edit graph, root)
  choice = graph.choices[attempt.choice]
  if @solved.has(choice.from) { return }
  for at in attempt.solved_branches..choice.branches.size {
    node = choice.branches[at].node
    if @needs_solving(graph, attempt.choice, node) and not @solved.has(node) {
      @blocked.get_or_insert(node, []).push(Attempt { ..attempt, solved_branches: at })
      return @open(edit graph, node)
    }
  }

  @solved.add(choice.from)
  for resumed in @blocked.swap_remove(choice.from) else [] { @schedule(resumed, 0) }
}

fn Dive.open(edit self, edit graph: Graph, node: Int) fails OutOfBudget {
  if not @opened.add(node) { return }
  for choice in graph.expand(node) {
    if @avoided_commands.has(graph.choices[choice].command) { continue }
    if @promises is some(promises)
        and graph.choices[choice].branches.any(branch => branch.node == node)
        and ending.of(edit graph, promises, [choice]) is :sure(_) {
      @repeats.add(choice)
    }

    @schedule(Attempt { choice, solved_branches: 0 }, @hardest_branch(graph, choice))
  }
}

// Whether a choice can only be used once this node, which it may lead to, has been solved.
fn Dive.needs_solving(self, graph: Graph, choice: Int, node: Int) -> Bool {
  not graph.node(node).is_goal and not (node == graph.choices[choice].from and @repeats.has(choice))
}

// Attempts from before the latest node was solved come last, since most were other ways to solve
// it. Equally hard ones go in the order they were found, which crosses a plateau breadth first.
fn Dive.schedule(edit self, attempt: Attempt, hardness: Int) {
  @queue.push(Entry { priority: (-@solved.size, hardness, attempt.choice), attempt }, is_sooner)
}

fn is_sooner(a: Entry, b: Entry) -> Bool { a.priority < b.priority }

// The size of the largest set that a choice can lead to, of those that need solving.
fn Dive.hardest_branch(self, graph: Graph, choice: Int) -> Int {
  var hardest = 0
  for branch in graph.choices[choice].branches {
    if @needs_solving(graph, choice, branch.node) {
      hardest = max(hardest, graph.states(branch.node).size)
    }
  }

  hardest
}
