// An example: labels each node with the smallest number in its connected component.
//
// Each node starts with its own number, and tells its neighbors whenever it hears of a smaller one.

pub module

import ./graphs { Graph }
import ./thinknode { Algorithm, Node, Outcome, Run }

fn step<Weight>(node: Node<Int, Weight>, inbox: [Int]) -> Outcome<Int, Int, Weight> {
  // It only names its neighbors, which is why a run can't fail.
  claim result.edge_changes.is_empty()
  claim every letter in result.messages {
    any edge in node.edges { edge.to == letter.to }
  }

  smallest = min(node.state, inbox.min() else node.state)
  is_news = node.round == 0 or smallest < node.state
  Outcome { state: smallest, messages: if is_news { node.to_neighbors(smallest) } else { [] } }
}

fn smaller(a: Int, b: Int) -> Int { min(a, b) }

pub fn algorithm<Weight>() -> Algorithm<Int, Int, Weight> { Algorithm { step, combine: smaller } }

// Sets up a run whose states end as the labels. An edge joins its ends whichever way it points.
pub fn start<Weight: Owned + Copy>(graph: Graph<Weight>) -> Run<Int, Int, Weight> {
  Run.new(graph.both_ways(), algorithm(), node => node)
}

// Returns each node's label.
pub fn label<Weight: Owned + Copy>(graph: Graph<Weight>) -> List<Int> {
  report = start(graph).finish() catch _ { panic("labels are only sent along edges") }
  report.states
}
