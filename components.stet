// An example: labels each node with the smallest number in its connected component.
//
// Each node starts with its own number, and tells its neighbors whenever it hears of a smaller one.

pub module

import random
import ./graphs { Graph }
import ./thinknode { Algorithm, Node, Outcome, Run }

fn step<Weight>(node: Node<Int, Weight>, inbox: [Int]) -> Outcome<Int, Int, Weight> {
  // It only names its neighbors, which is why a run can't fail.
  claim result.edge_changes.is_empty()
  claim every letter in result.messages {
    any edge in node.edges { edge.to == letter.to }
  }

  smallest = min(node.state, inbox.min() else node.state)
  is_news = node.round == 0 or smallest < node.state
  Outcome { state: smallest, messages: if is_news { node.to_neighbors(smallest) } else { [] } }
}

fn smaller(a: Int, b: Int) -> Int { min(a, b) }

pub fn algorithm<Weight>() -> Algorithm<Int, Int, Weight> {
  Algorithm { step, combine: smaller, name: "thinknode/components 1" }
}

// Sets up a run whose states end as the labels. An edge joins its ends whichever way it points.
// On a long path or a grid that's numbered in order, most nodes hear of a smaller number in every
// round, so `label` is far quicker there.
pub fn start<Weight: Owned + Copy>(graph: Graph<Weight>) -> Run<Int, Int, Weight> {
  Run.new(graph.both_ways(), algorithm(), node => node)
}

// Returns each node's label.
pub fn label<Weight: Owned + Copy>(graph: Graph<Weight>) -> List<Int> {
  // If the nodes start with shuffled numbers, each only hears of a smaller one a few times.
  var marks = List<Int>.filled_by(graph.node_count(), node => node)
  var rng = random.new(0)
  rng.shuffle(edit marks)

  run = Run.new(graph.both_ways(), algorithm<Weight>(), node => marks[node])
  report = run.finish() catch _ { panic("labels are only sent along edges") }

  // The nodes of a component now share a mark, and the first of them gives it its label.
  var first_nodes = Map<Int, Int>()
  List.filled_by(graph.node_count(), node => first_nodes.get_or_insert(report.states[node], node))
}
