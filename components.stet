// An example: labels each node with the smallest number in its connected component.
//
// Each node starts with its own number, and tells its neighbors whenever it hears of a smaller one.
//
// This file is the whole plain labeling, and is the one to copy. components/shuffling.stet makes it
// quick on any ordinary graph, and has `label`, the call that most users want.
// components/growth.stet adds nodes and edges to a run.

pub module

part components/growth, components/shuffling

import random
import ./graphs { Graph, UnknownNode }
import ./thinknode { Algorithm, Change, Node, Outcome, Report, Run }

// Sets up a run whose states end as the labels. An edge joins its ends whichever way it points.
// On a long path or a grid that's numbered in order, most nodes hear of a smaller number in every
// round, so `start_shuffled` and `label` are far quicker there.
pub fn start<Weight: Owned + Copy>(graph: Graph<Weight>) -> Run<Int, Int, Weight> {
  Run.new(graph.both_ways(), algorithm(), node => node)
}

pub fn algorithm<Weight>() -> Algorithm<Int, Int, Weight> {
  Algorithm { step, combine: smaller, name: "thinknode/components 1" }
}

fn step<Weight>(node: Node<Int, Weight>, inbox: [Int]) -> Outcome<Int, Int, Weight> {
  // It only names its neighbors, which is why a run can't fail.
  claim result.edge_changes.is_empty()
  claim every letter in result.messages {
    any edge in node.edges { edge.to == letter.to }
  }

  smallest = smallest_of(node.state, inbox)
  is_news = node.was_woken or smallest < node.state
  Outcome { state: smallest, messages: if is_news { node.to_neighbors(smallest) } else { [] } }
}

// The number that a node has once it has read its mail.
fn smallest_of(state: Int, inbox: [Int]) -> Int { min(state, inbox.min() else state) }

fn smaller(a: Int, b: Int) -> Int { min(a, b) }
