fn neighbors(graph: Graph, node: Int) -> List<Int> { graph.edges_from(node).map(edge => edge.to) }

test "edges keep their order, with loops and repeats" {
  graph = from_pairs(3, [(0, 2), (0, 0), (1, 0), (0, 2)])
  expect graph.node_count() == 3
  expect neighbors(graph, 0) == [2, 0, 2] and neighbors(graph, 1) == [0]
  expect neighbors(graph, 2).is_empty()
}

test "an edge needs a node at each end" {
  var graph = Graph<Int>.new(2)
  missing = each(-1, 2, Int.min_value(), Int.max_value())
  expect graph.add_edge(0, missing, 5) fails UnknownNode { node } and node == missing
  expect graph.add_edge(missing, 0, 5) fails UnknownNode { node } and node == missing
  expect graph.edges_from(0).is_empty()
}

expect from_pairs(0, [(0, 0)]) fails UnknownNode { node: 0 }
expect "{UnknownNode { node: 7 }}" == "the graph has no node 7"

test "a graph can grow a node at a time" {
  var graph = Graph<Text>.new(0)
  expect graph.add_node() == 0 and graph.add_node() == 1
  graph.add_edge(1, 0, "ferry")
  expect graph.edges_from(1) == [Edge<Text> { to: 0, weight: "ferry" }]
}

test "both_ways adds each edge's opposite, with its weight" {
  var graph = Graph<Int>.new(3)
  graph.add_edge(0, 1, 10)
  graph.add_edge(1, 2, 20)
  both = graph.both_ways()
  expect both.edges_from(0) == [Edge { to: 1, weight: 10 }]
  expect both.edges_from(1) == [Edge { to: 2, weight: 20 }, Edge { to: 0, weight: 10 }]
  expect both.edges_from(2) == [Edge { to: 1, weight: 20 }]
}

test "both_ways adds an opposite even for a loop, or for an edge that has one" {
  var graph = Graph<Int>.new(2)
  graph.add_edge(0, 0, 5)
  graph.add_edge(0, 1, 6)
  graph.add_edge(1, 0, 7)
  both = graph.both_ways()
  expect both.edges_from(0).map(edge => (edge.to, edge.weight)) == [(0, 5), (1, 6), (0, 5), (1, 7)]
  expect both.edges_from(1).map(edge => (edge.to, edge.weight)) == [(0, 7), (0, 6)]
}

type Neighbor = Int where 0 <= it < 3
type Request = link(Neighbor, Int) | unlink(Neighbor)

test "making a node's edge changes together is the same as making them one at a time" (
  first: List<(Neighbor, Int)>,
  requests: List<Request>,
) {
  var graph = Graph<Int>.new(3), expected = List<Edge<Int>>(), changes = List<EdgeChange<Int>>()
  for (to, weight) in first {
    graph.add_edge(1, to, weight)
    expected.push(Edge { to, weight })
  }

  for request in requests {
    match request {
      :link(to, weight) => {
        changes.push(:add(Edge { to, weight }))
        expected.push(Edge { to, weight })
      }
      :unlink(to) => {
        changes.push(:remove(to))
        expected.retain(edge => edge.to != to)
      }
    }
  }

  graph.change_edges(1, changes)
  expect graph.edges_from(1) == expected
  expect graph.edges_from(0).is_empty() and graph.edges_from(2).is_empty()
}
