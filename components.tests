import graph as reference
import ./graphs

test "edges join nodes whichever way they point, and a lone node is its own component" {
  graph = graphs.from_pairs(7, [(4, 1), (4, 6), (5, 2), (2, 5), (3, 3)])
  expect label(graph) == [0, 1, 2, 3, 1, 2, 1]
}

expect label(Graph<Text>.new(0)).is_empty()

type NodeId = Int where 0 <= it < 16

test "labels agree with the graph library's components" (edges: List<(NodeId, NodeId)>) {
  pairs = edges.map(((from, to)) => (Int(from), Int(to)))
  labels = label(graphs.from_pairs(16, pairs))
  for members in (try reference.Graph.from_edges(16, pairs)).connected_components().to_lists() {
    expect members.all(node => labels[node] == members.min())
  }
}

// This would run past Stet's limit on a test's work if each node changed its label in each round.
test "a long path that's numbered in order is labeled quickly" {
  node_count = 20_000
  graph = graphs.from_pairs(node_count, List.filled_by(node_count - 1, node => (node, node + 1)))
  expect label(graph) == List.filled(node_count, 0)
}
