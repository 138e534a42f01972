// Adds nodes and edges to a labeling, plain or shuffled, without starting it again.

part of components

// Adds a node with no edges to either kind of run, at any pause, and returns its number.
pub fn add_node<Weight: Owned + Copy>(edit run: Run<Int, Int, Weight>) -> Int {
  claim result == (old run).graph().node_count() and run.graph().node_count() == result + 1

  node = run.graph().node_count()

  // A plain run's states are its labels, so there a node has to start with its own number.
  state = if is_shuffled(run) { late_mark(node) } else { Int(node) }
  run.change([:add_node(state)]) catch _ { panic("the batch names no node") }
  node
}

// The two kinds of run have the same types and the same step, and may even have the same states. So
// only the algorithm's name tells them apart, and `Run.load` makes sure that a run keeps it.
fn is_shuffled<Weight: Owned + Copy>(run: Run<Int, Int, Weight>) -> Bool {
  run.algorithm.name == shuffled_algorithm<Weight>().name
}

// The mark of a node that's added to a shuffled run is a 1, followed by the bits of its number in
// reverse. So nodes that are added in a row aren't in order, and no two share a mark. It's also
// above all that the run started with, so a new node doesn't make their components change theirs.
fn late_mark(node: Size) -> Int {
  var mark = 1
  for bit in 0..u64(node).bit_width() { mark = 2 * mark + ((node >> bit) & 1) }
  mark
}

// Joins two nodes in either kind of run, at any pause. The labels are right again once the run has
// finished.
pub fn add_edge<Weight: Owned + Copy>(
  edit run: Run<Int, Int, Weight>,
  from: Int,
  to: Int,
  take weight: Weight,
) fails UnknownNode {
  claim succeeds == ((old run).graph().has_node(from) and (old run).graph().has_node(to))
  claim if fails { identical(run, old run) }

  run.graph().check_ends(from, to)
  var batch: List<Change<Int, Int, Weight>> = [
    :add_edge(from, to, weight),
    :add_edge(to, from, weight),
  ]

  // Waking both ends would do too, but then all of their neighbors would take a step.
  (at_from, at_to) = (smallest_at(run, from), smallest_at(run, to))
  if at_from < at_to { batch.push(:send(to, at_from)) }
  if at_to < at_from { batch.push(:send(from, at_to)) }
  run.change(batch) catch _ { panic("both ends exist") }
}

// This includes unread mail, so that a chain of new edges passes a number along without a round for
// each.
fn smallest_at<Weight: Owned + Copy>(run: Run<Int, Int, Weight>, node: Int) -> Int {
  state = run.states()[node]
  min(state, run.inbox(node).min() else state)
}
