import graph as reference
import ./graphs
import ./tests/shapes

test "hops follow the edges' direction, by the shortest way" {
  graph = graphs.from_pairs(6, [(1, 2), (2, 3), (3, 4), (1, 3), (4, 1), (0, 1)])
  expect count(graph, 1) == [none, 0, 1, 1, 2, none]
  expect count(graph.both_ways(), 1) == [1, 0, 1, 1, 1, none]
}

expect count(Graph<()>.new(2), 2) fails UnknownNode { node: 2 }
expect count(Graph<()>.new(2), -1) fails UnknownNode { node: -1 }

test "after round 0, a path wakes one node at a time" {
  report = start(shapes.path(100), 0).finish()
  expect report.rounds.size == 100 and report.rounds[1..].all(round => round.activity.steps == 1)
}

test "any node may start with a count, which a lower offer replaces" {
  counts: List<Int?> = [0, none, 9, none, 0, none]
  report = Run.new(shapes.path(6), algorithm<()>(), node => counts[node]).finish()
  expect report.states == [0, 1, 2, 3, 0, 1]
  expect report.rounds.map(round => round.activity.steps) == [6, 3, 2, 1, 1]
}

type NodeId = Int where 0 <= it < 10

test "counts agree with the graph library's shortest paths" (
  edges: List<(NodeId, NodeId)>,
  source: NodeId,
) {
  pairs = edges.map(((from, to)) => (Int(from), Int(to)))
  same_graph = try reference.Graph.from_edges(10, pairs)
  for goal, hop_count in count(graphs.from_pairs(10, pairs), source) {
    // The library's paths have at least one edge, so it would take a cycle back to the source.
    path: List<Int>? = if goal == source {
      [goal]
    } else {
      same_graph.shortest_path(source, node => node == goal)
    }

    expect hop_count == path.map(nodes => nodes.size - 1)
  }
}
