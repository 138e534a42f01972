// The directed graph that an algorithm runs on.

pub module

part proofs/graphs

import bytes { Bytes }

// An edge that leaves some node. A graph without weights uses () as its Weight.
pub data Edge<Weight = ()> { to: Int, weight: Weight }

// A change to one node's outgoing edges. `remove` takes away every edge to that neighbor, if any.
pub type EdgeChange<Weight = ()> = add(Edge<Weight>) | remove(Int)

// The node at the far end of the edges that are changed.
internal fn EdgeChange.neighbor(self) -> Int {
  match self {
    :add(edge) => edge.to
    :remove(to) => to
  }
}

// Nodes are numbered from 0. Each keeps its outgoing edges in the order that they were added, and
// may have edges to itself, or several to one neighbor.
pub type Graph<Weight: Owned + Copy = ()> { outgoing: List<List<Edge<Weight>>> }
  claim every edges in @outgoing {
    every edge in edges { 0 <= edge.to < @outgoing.size }
  }

Graph is Equal
pub Graph<Weight: Bytes<For>> is Bytes

// A number was given for a node that the graph doesn't have.
pub data UnknownNode { node: Int }

UnknownNode is Shown {
  fn text(self) -> Text { "the graph has no node {@node}" }
}

// Makes a graph with no edges.
pub fn Graph.new(node_count: Size) -> Graph<Weight> {
  claim result.node_count() == node_count
  claim every node in 0..node_count { result.edges_from(node).is_empty() }

  Graph { outgoing: List.filled(node_count, List<Edge<Weight>>()) }
}

// Makes a graph without weights, that has an edge for each (from, to) pair.
pub fn from_pairs(node_count: Size, pairs: [(Int, Int)]) -> Graph fails UnknownNode {
  claim fails == pairs.any(pair => not (0 <= pair.0 < node_count and 0 <= pair.1 < node_count))
  claim if succeeds {
    result.node_count() == node_count
      and every node in 0..node_count { follow_pairs(result.edges_from(node), node, pairs) }
  }

  var graph = Graph<()>.new(node_count)
  for (from, to) in pairs { graph.add_edge(from, to, ()) }
  graph
}

pub fn Graph.node_count(self) -> Size { @outgoing.size }

pub fn Graph.has_node(self, node: Int) -> Bool {
  claim result == (0 <= node < @node_count())

  0 <= node < @outgoing.size
}

pub fn Graph.edges_from(self, node: Int) -> [Edge<Weight>] {
  require @has_node(node)

  @outgoing[node]
}

// Adds a node with no edges, and returns its number.
pub fn Graph.add_node(edit self) -> Int {
  claim result == (old self).node_count() and @node_count() == result + 1
  claim @edges_from(result).is_empty() and @edge_count() == (old self).edge_count()
  claim every node in 0..result { identical(@edges_from(node), (old self).edges_from(node)) }

  @outgoing.push([])
  @outgoing.size - 1
}

// Fails with the first end of an edge that the graph doesn't have.
pub fn Graph.check_ends(self, from: Int, to: Int) fails UnknownNode {
  if not @has_node(from) { fail UnknownNode { node: from } }
  if not @has_node(to) { fail UnknownNode { node: to } }
}

// Adds an edge that goes one way.
pub fn Graph.add_edge(edit self, from: Int, to: Int, take weight: Weight) fails UnknownNode {
  claim succeeds == ((old self).has_node(from) and (old self).has_node(to))
  claim @node_count() == (old self).node_count()
  claim every node in 0..@node_count() {
    if succeeds and node == from {
      identical(@edges_from(node), (old self).edges_from(node) + [Edge { to, weight: old weight }])
    } else {
      identical(@edges_from(node), (old self).edges_from(node))
    }
  }

  @check_ends(from, to)
  @outgoing[from].push(Edge { to, weight })
}

// Returns the graph with an opposite edge of the same weight added for each edge, even for one that
// already has an opposite. A node's new edges come after its own.
pub fn Graph.both_ways(self) -> Graph<Weight> {
  claim result.node_count() == @node_count()
  claim every node in 0..@node_count() {
    identical(result.edges_from(node), @edges_from(node) + @opposites_below(@node_count(), node))
  }

  var outgoing = copy @outgoing
  for from, edges in @outgoing {
    for at, edge in edges {
      invariant every node in 0..@node_count() {
        identical(
          outgoing[node],
          @edges_from(node) + @opposites_below(from, node) + opposites(edges[..at], from, node),
        )
      }

      outgoing[edge.to].push(Edge { to: from, weight: edge.weight })
    }
  }

  Graph { outgoing }
}

// Has the effect of making the changes one after another. It goes over the node's edges only once,
// so that a hub can drop many of them in one step.
internal fn Graph.change_edges(edit self, node: Int, changes: [EdgeChange<Weight>]) {
  require @has_node(node), changes.all(change => @has_node(change.neighbor()))
  claim @node_count() == (old self).node_count()
  claim identical(@edges_from(node), edges_after((old self).edges_from(node), changes))
  claim every other in 0..@node_count() {
    other == node or identical(@edges_from(other), (old self).edges_from(other))
  }

  claim @edge_count() - (old self).edge_count()
    == @edges_from(node).size - (old self).edges_from(node).size

  var last_removals = Map<Int, Int>()
  for at, change in changes {
    invariant every i in 0..at {
      if changes[i] is :remove(to) { last_removals.get(to) is some(last) and last >= i }
    }

    invariant every to, last in last_removals {
      0 <= last < at and changes[last] is :remove(removed) and removed == to
    }

    if change is :remove(to) { last_removals[to] = at }
  }

  edit edges = @outgoing[node]
  spec before = edges
  if not last_removals.is_empty() { edges.retain(edge => not last_removals.has(edge.to)) }
  prove identical(edges, outlasting(before, changes, 0)) by {
    filter_same(
      before,
      edge => not last_removals.has(edge.to),
      edge => not is_removed_from(changes, 0, edge.to),
    )
    if last_removals.is_empty() {
      filter_all(before, edge => not is_removed_from(changes, 0, edge.to))
    }
  }

  for at, change in changes {
    invariant identical(edges, outlasting(edges_after(before, changes[..at]), changes, at))

    proof one_more_change(before, changes, at)
    :add(edge) = change else continue
    is_removed_later = last_removals.get(edge.to) is some(removal) and removal > at
    prove is_removed_later == is_removed_from(changes, at + 1, edge.to)
    if not is_removed_later { edges.push(edge) }
  }

  proof filter_all(
    edges_after(before, changes),
    edge => not is_removed_from(changes, changes.size, edge.to),
  )
}

// The claims above are written in terms of these definitions.

internal spec fn Graph.edge_count(self) -> Int { @outgoing.sum(edges => edges.size) }

// A node's edges after the changes are made one at a time.
internal spec fn edges_after<Weight>(
  edges: [Edge<Weight>],
  changes: [EdgeChange<Weight>],
) -> [Edge<Weight>] {
  change = changes.last() else return edges
  earlier = edges_after(edges, changes[..changes.size - 1])
  match change {
    :add(edge) => earlier + [edge]
    :remove(to) => earlier.filter(edge => edge.to != to)
  }
}

internal spec fn added_by<Weight>(changes: [EdgeChange<Weight>]) -> Int {
  changes.count(change => change is :add(_))
}

// How many edges the changes take away. That includes any that an earlier one of them added.
internal spec fn removed_by<Weight>(edges: [Edge<Weight>], changes: [EdgeChange<Weight>]) -> Int {
  claim result == edges.size + added_by(changes) - edges_after(edges, changes).size

  change = changes.last() else return 0
  earlier = changes[..changes.size - 1]
  removed_by(edges, earlier) + match change {
    :add(_) => 0
    :remove(to) => edges_after(edges, earlier).count(edge => edge.to == to)
  }
}

// Whether there's one edge for each pair that starts at the node, in the same order.
spec fn follow_pairs(edges: [Edge], node: Int, pairs: [(Int, Int)]) -> Bool {
  own = pairs.filter(pair => pair.0 == node)
  edges.size == own.size and every at, edge in edges { edge.to == own[at].1 }
}

// The opposite of each of these edges of `from` that leads to `node`.
spec fn opposites<Weight>(edges: [Edge<Weight>], from: Int, node: Int) -> [Edge<Weight>] {
  edges.filter(edge => edge.to == node).map(edge => Edge { to: from, weight: edge.weight })
}

// The opposites of the edges that lead to `node` from the nodes below `end`.
spec fn Graph.opposites_below(self, end: Int, node: Int) -> [Edge<Weight>] {
  if not 0 < end <= @node_count() { return [] }
  @opposites_below(end - 1, node) + opposites(@edges_from(end - 1), end - 1, node)
}
