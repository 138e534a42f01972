// An example: counts the fewest edges that lead from a source to each node.
//
// A node keeps the first count that reaches it, and offers its neighbors one more. The first is the
// smallest, because a message travels one edge in each round.

pub module

import ./graphs { Graph, UnknownNode }
import ./thinknode { Algorithm, Node, Outcome, Run }

fn step<Weight>(node: Node<Int?, Weight>, inbox: [Int]) -> Outcome<Int?, Int, Weight> {
  // It only names its neighbors, which is why a run can't fail.
  claim result.edge_changes.is_empty()
  claim every letter in result.messages {
    any edge in node.edges { edge.to == letter.to }
  }

  hop_count = node.state else inbox.min()

  // Only the source starts with a count.
  is_news = node.round == 0 or node.state is none
  if is_news and hop_count is some(known) {
    return Outcome { state: hop_count, messages: node.to_neighbors(known + 1) }
  }

  Outcome { state: hop_count }
}

fn smaller(a: Int, b: Int) -> Int { min(a, b) }

pub fn algorithm<Weight>() -> Algorithm<Int?, Int, Weight> {
  Algorithm { step, combine: smaller, name: "thinknode/hops 1" }
}

// Sets up a run whose states end as the counts. Edges are only followed the way that they point.
pub fn start<Weight: Owned + Copy>(take graph: Graph<Weight>, source: Int) -> Run<Int?, Int, Weight>
    fails UnknownNode {
  if not graph.has_node(source) { fail UnknownNode { node: source } }
  Run.new(graph, algorithm(), node => if node == source { 0 } else { none })
}

// Returns each node's count, or none if it can't be reached.
pub fn count<Weight: Owned + Copy>(take graph: Graph<Weight>, source: Int) -> List<Int?>
    fails UnknownNode {
  run = start(graph, source)
  report = run.finish() catch _ { panic("counts are only sent along edges") }
  report.states
}
