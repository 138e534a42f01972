// What holds partway through a round, as definitions for the helpers' claims in rounds.stet. Those
// about edge changes serve batches.stet too.

part of thinknode

// Whether the work is exactly that of these nodes' steps.
spec fn RoundWork.is_from(
  self,
  checkpoint: Checkpoint<State, Message, Weight, Total>,
  algorithm: Algorithm<State, Message, Weight, Total>,
  nodes: [Int],
) -> Bool {
  @states.size == nodes.size
    and (every at, node in nodes {
      checkpoint.outcome_of(algorithm, node) is some(outcome)
        and @states[at].0 == node
        and identical(@states[at].1, outcome.state)
        and @awake.has(node) == outcome.stays_awake
    })
    and every node in @awake { nodes.has(node) }
}

// Whether the edge changes are exactly those of these nodes' steps.
spec fn RoundWork.has_edges_from(
  self,
  checkpoint: Checkpoint<State, Message, Weight, Total>,
  algorithm: Algorithm<State, Message, Weight, Total>,
  nodes: [Int],
) -> Bool {
  (every entry in @edges {
    nodes.has(entry.0) and identical(entry.1, checkpoint.edge_changes_of(algorithm, entry.0))
  })
    and every node in nodes {
      checkpoint.edge_changes_of(algorithm, node).size == 0 or is_listed(@edges, node)
    }
}

// Whether the work counts these nodes' steps and messages, and has as many edges to add and
// remove. Edges aren't counted until they're changed.
spec fn RoundWork.has_counts_from(
  self,
  checkpoint: Checkpoint<State, Message, Weight, Total>,
  algorithm: Algorithm<State, Message, Weight, Total>,
  nodes: [Int],
) -> Bool {
  @activity.steps == nodes.size
    and @activity.messages_sent == checkpoint.count_sent(algorithm, nodes)
    and @activity.messages_delivered == checkpoint.mail.exact_count()
    and @activity.edges_added == 0
    and @activity.edges_removed == 0
    and added_in(@edges) == checkpoint.count_added(algorithm, nodes)
    and removed_in(checkpoint.graph, @edges) == checkpoint.count_removed(algorithm, nodes)
}

spec fn added_in<Weight>(by_node: [NodeEdgeChanges<Weight>]) -> Int {
  by_node.sum(entry => added_by(entry.1))
}

spec fn removed_in<Weight: Owned + Copy>(
  graph: Graph<Weight>,
  by_node: [NodeEdgeChanges<Weight>],
) -> Int {
  by_node.sum(entry => removed_at(graph, entry.0, entry.1))
}

spec fn is_listed<Weight>(by_node: [NodeEdgeChanges<Weight>], node: Int) -> Bool {
  any entry in by_node { entry.0 == node }
}

// Whether each entry is for a different node of the graph, in ascending order.
spec fn are_in_order<Weight>(by_node: [NodeEdgeChanges<Weight>], node_count: Int) -> Bool {
  (every entry in by_node { 0 <= entry.0 < node_count }) and every j in 0..by_node.size {
    every i in 0..j { by_node[i].0 < by_node[j].0 }
  }
}

// Whether `after` is `before` with these edge changes made, and no others.
spec fn is_changed_by<Weight: Owned + Copy>(
  before: Graph<Weight>,
  by_node: [NodeEdgeChanges<Weight>],
  after: Graph<Weight>,
) -> Bool {
  after.node_count() == before.node_count()
    and after.edge_count() == before.edge_count() + added_in(by_node) - removed_in(before, by_node)
    and (every entry in by_node {
      before.has_node(entry.0)
        and identical(after.edges_from(entry.0), edges_after(before.edges_from(entry.0), entry.1))
    })
    and every node in 0..before.node_count() {
      is_listed(by_node, node) or identical(after.edges_from(node), before.edges_from(node))
    }
}

// Whether the work names only nodes that the graph has.
spec fn RoundWork.fits(self, node_count: Int) -> Bool {
  (every entry in @states { 0 <= entry.0 < node_count })
    and (every j in 0..@states.size {
      every i in 0..j { @states[i].0 < @states[j].0 }
    })
    and are_in_order(@edges, node_count)
    and (every node in @awake { 0 <= node < node_count })
    and (every i in 1..@awake.size { @awake[i - 1] < @awake[i] })
    and every node: Int { @outbox.held_for(node).size == 0 or 0 <= node < node_count }
}
