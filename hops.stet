// An example: counts the fewest edges that lead from a source to each node.
//
// A node keeps the smallest count that reaches it, and offers its neighbors one more. Unless an
// edge is added, that's the first, because a message travels one edge in each round.

pub module

import ./graphs { Graph, UnknownNode }
import ./thinknode { Algorithm, Change, Node, Outcome, Run }

fn step<Weight>(node: Node<Int?, Weight>, inbox: [Int]) -> Outcome<Int?, Int, Weight> {
  // It only names its neighbors, which is why a run can't fail.
  claim result.edge_changes.is_empty()
  claim every letter in result.messages {
    any edge in node.edges { edge.to == letter.to }
  }

  var hop_count: Int? = node.state
  if inbox.min() is some(offer) and improves(offer, hop_count) { hop_count = offer }

  // Only the source starts with a count.
  is_news = node.was_woken or hop_count != node.state
  if is_news and hop_count is some(known) {
    return Outcome { state: hop_count, messages: node.to_neighbors(known + 1) }
  }

  Outcome { state: hop_count }
}

fn improves(offer: Int, hop_count: Int?) -> Bool {
  known = hop_count else return true
  offer < known
}

fn smaller(a: Int, b: Int) -> Int { min(a, b) }

pub fn algorithm<Weight>() -> Algorithm<Int?, Int, Weight> {
  Algorithm { step, combine: smaller, name: "thinknode/hops 1" }
}

// Sets up a run whose states end as the counts. Edges are only followed the way that they point.
pub fn start<Weight: Owned + Copy>(take graph: Graph<Weight>, source: Int) -> Run<Int?, Int, Weight>
    fails UnknownNode {
  if not graph.has_node(source) { fail UnknownNode { node: source } }
  Run.new(graph, algorithm(), node => if node == source { 0 } else { none })
}

// Adds a node with no edges, at any pause, and returns its number.
pub fn add_node<Weight: Owned + Copy>(edit run: Run<Int?, Int, Weight>) -> Int {
  claim result == (old run).graph().node_count() and run.graph().node_count() == result + 1

  node = run.graph().node_count()
  run.change([:add_node(none)]) catch _ { panic("the batch names no node") }
  node
}

// Adds an edge at any pause. The counts are right again once the run has finished.
pub fn add_edge<Weight: Owned + Copy>(
  edit run: Run<Int?, Int, Weight>,
  from: Int,
  to: Int,
  take weight: Weight,
) fails UnknownNode {
  claim succeeds == ((old run).graph().has_node(from) and (old run).graph().has_node(to))
  claim if fails { identical(run, old run) }

  run.graph().check_ends(from, to)
  var batch: List<Change<Int?, Int, Weight>> = [:add_edge(from, to, weight)]

  // Waking `from` would do too, but then all of its neighbors would take a step.
  if run.states()[from] is some(known) and improves(known + 1, run.states()[to]) {
    batch.push(:send(to, known + 1))
  }

  run.change(batch) catch _ { panic("both ends exist") }
}

// Returns each node's count, or none if it can't be reached.
pub fn count<Weight: Owned + Copy>(take graph: Graph<Weight>, source: Int) -> List<Int?>
    fails UnknownNode {
  run = start(graph, source)
  report = run.finish() catch _ { panic("counts are only sent along edges") }
  report.states
}
