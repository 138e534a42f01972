// An example: labels each node with the smallest number in its connected component.
//
// Each node starts with its own number, and tells its neighbors whenever it hears of a smaller one.

pub module

import random
import ./graphs { Graph, UnknownNode }
import ./thinknode { Algorithm, Change, Node, Outcome, Report, Run }

fn step<Weight>(node: Node<Int, Weight>, inbox: [Int]) -> Outcome<Int, Int, Weight> {
  // It only names its neighbors, which is why a run can't fail.
  claim result.edge_changes.is_empty()
  claim every letter in result.messages {
    any edge in node.edges { edge.to == letter.to }
  }

  smallest = min(node.state, inbox.min() else node.state)
  is_news = node.was_woken or smallest < node.state
  Outcome { state: smallest, messages: if is_news { node.to_neighbors(smallest) } else { [] } }
}

fn smaller(a: Int, b: Int) -> Int { min(a, b) }

pub fn algorithm<Weight>() -> Algorithm<Int, Int, Weight> {
  Algorithm { step, combine: smaller, name: "thinknode/components 1" }
}

// Sets up a run whose states end as the labels. An edge joins its ends whichever way it points.
// On a long path or a grid that's numbered in order, most nodes hear of a smaller number in every
// round, so `start_shuffled` and `label` are far quicker there.
pub fn start<Weight: Owned + Copy>(graph: Graph<Weight>) -> Run<Int, Int, Weight> {
  Run.new(graph.both_ways(), algorithm(), node => node)
}

// This has a name of its own, since a shuffled run's states mustn't be mistaken for labels.
pub fn shuffled_algorithm<Weight>() -> Algorithm<Int, Int, Weight> {
  Algorithm { ..algorithm<Weight>(), name: "thinknode/components shuffled 1" }
}

// Sets up a run in which the nodes start with shuffled numbers, so that each only hears of a
// smaller one a few times. Its states aren't labels, so give its report to `labels_from`.
pub fn start_shuffled<Weight: Owned + Copy>(graph: Graph<Weight>) -> Run<Int, Int, Weight> {
  var marks = List<Int>.filled_by(graph.node_count(), node => node)
  var rng = random.new(seed_for(graph))
  rng.shuffle(edit marks)

  Run.new(graph.both_ways(), shuffled_algorithm(), node => marks[node])
}

// A hash of the graph's shape. With a fixed seed, a graph that its user had shuffled with that seed
// could have its marks in order. It's a sum, so that the order of the edges doesn't matter.
fn seed_for<Weight: Owned + Copy>(graph: Graph<Weight>) -> u64 {
  var seed = hash_of(graph.node_count(), -1)
  for from in 0..graph.node_count() {
    for edge in graph.edges_from(from) { seed +%= hash_of(from, edge.to) }
  }

  seed
}

fn hash_of(a: Int, b: Int) -> u64 {
  var rng = random.stream(a, b)
  rng.next()
}

// Adds a node with no edges to either kind of run, at any pause, and returns its number.
pub fn add_node<Weight: Owned + Copy>(edit run: Run<Int, Int, Weight>) -> Int {
  claim result == (old run).graph().node_count() and run.graph().node_count() == result + 1

  node = run.graph().node_count()
  is_shuffled = run.algorithm.name == shuffled_algorithm<Weight>().name
  state = if is_shuffled { late_mark(node) } else { Int(node) }
  run.change([:add_node(state)]) catch _ { panic("the batch names no node") }
  node
}

// The mark of a node that's added to a shuffled run is a 1, followed by the bits of its number in
// reverse. So nodes that are added in a row aren't in order, and no two share a mark. It's also
// above all that the run started with, so a new node doesn't make their components change theirs.
fn late_mark(node: Size) -> Int {
  var mark = 1
  for bit in 0..u64(node).bit_width() { mark = 2 * mark + ((node >> bit) & 1) }
  mark
}

// Joins two nodes in either kind of run, at any pause. The labels are right again once the run has
// finished.
pub fn add_edge<Weight: Owned + Copy>(
  edit run: Run<Int, Int, Weight>,
  from: Int,
  to: Int,
  take weight: Weight,
) fails UnknownNode {
  claim succeeds == ((old run).graph().has_node(from) and (old run).graph().has_node(to))
  claim if fails { identical(run, old run) }

  run.graph().check_ends(from, to)
  var batch: List<Change<Int, Int, Weight>> = [
    :add_edge(from, to, weight),
    :add_edge(to, from, weight),
  ]

  // Waking both ends would do too, but then all of their neighbors would take a step.
  (at_from, at_to) = (smallest_at(run, from), smallest_at(run, to))
  if at_from < at_to { batch.push(:send(to, at_from)) }
  if at_to < at_from { batch.push(:send(from, at_to)) }
  run.change(batch) catch _ { panic("both ends exist") }
}

// This includes unread mail, so that a chain of new edges passes a number along without a round for
// each.
fn smallest_at<Weight: Owned + Copy>(run: Run<Int, Int, Weight>, node: Int) -> Int {
  state = run.states()[node]
  min(state, run.inbox(node).min() else state)
}

// Returns each node's label, from the report of a run that was set up here.
pub fn labels_from<Weight: Owned + Copy>(report: Report<Int, Weight>) -> List<Int> {
  // The nodes of a component share a mark, and the first of them gives it its label.
  var first_nodes = Map<Int, Int>()
  List.filled_by(report.states.size, node => first_nodes.get_or_insert(report.states[node], node))
}

// Returns each node's label.
pub fn label<Weight: Owned + Copy>(graph: Graph<Weight>) -> List<Int> {
  report = start_shuffled(graph).finish() catch _ { panic("labels are only sent along edges") }
  labels_from(report)
}
