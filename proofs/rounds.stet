// What holds partway through a round, as definitions for the helpers' claims in rounds.stet.

part of thinknode

// Whether the changes are exactly those of these nodes' steps.
spec fn Changes.are_from(
  self,
  checkpoint: Checkpoint<State, Message, Weight, Total>,
  algorithm: Algorithm<State, Message, Weight, Total>,
  nodes: [Int],
) -> Bool {
  @states.size == nodes.size
    and (every at, node in nodes {
      checkpoint.outcome_of(algorithm, node) is some(outcome)
        and @states[at].0 == node
        and identical(@states[at].1, outcome.state)
        and @awake.has(node) == outcome.stays_awake
    })
    and every node in @awake { nodes.has(node) }
}

// Whether the edge changes are exactly those of these nodes' steps.
spec fn Changes.have_edges_from(
  self,
  checkpoint: Checkpoint<State, Message, Weight, Total>,
  algorithm: Algorithm<State, Message, Weight, Total>,
  nodes: [Int],
) -> Bool {
  (every batch in @edges {
    nodes.has(batch.0) and identical(batch.1, checkpoint.edge_changes_of(algorithm, batch.0))
  })
    and every node in nodes {
      checkpoint.edge_changes_of(algorithm, node).size == 0 or is_listed(@edges, node)
    }
}

// Whether the changes count these nodes' steps and messages, and have as many edges to add and
// remove. Edges aren't counted until they're changed.
spec fn Changes.have_counts_from(
  self,
  checkpoint: Checkpoint<State, Message, Weight, Total>,
  algorithm: Algorithm<State, Message, Weight, Total>,
  nodes: [Int],
) -> Bool {
  @activity.steps == nodes.size
    and @activity.messages_sent == checkpoint.count_sent(algorithm, nodes)
    and @activity.messages_delivered == checkpoint.mail.exact_count()
    and @activity.edges_added == 0
    and @activity.edges_removed == 0
    and added_in(@edges) == checkpoint.count_added(algorithm, nodes)
    and removed_in(checkpoint.graph, @edges) == checkpoint.count_removed(algorithm, nodes)
}

spec fn added_in<Weight>(batches: [EdgeBatch<Weight>]) -> Int {
  batches.sum(batch => added_by(batch.1))
}

spec fn removed_in<Weight: Owned + Copy>(
  graph: Graph<Weight>,
  batches: [EdgeBatch<Weight>],
) -> Int {
  batches.sum(batch => removed_at(graph, batch.0, batch.1))
}

// Whether `after` is `before` with the edges that these batches add and remove counted too.
spec fn counts_batches<Weight: Owned + Copy>(
  before: Activity,
  graph: Graph<Weight>,
  batches: [EdgeBatch<Weight>],
  after: Activity,
) -> Bool {
  after.steps == before.steps
    and after.messages_sent == before.messages_sent
    and after.messages_delivered == before.messages_delivered
    and after.edges_added == before.edges_added + added_in(batches)
    and after.edges_removed == before.edges_removed + removed_in(graph, batches)
}

spec fn is_listed<Weight>(batches: [EdgeBatch<Weight>], node: Int) -> Bool {
  any batch in batches { batch.0 == node }
}

// Whether each batch is for a different node of the graph, in ascending order.
spec fn are_in_order<Weight>(batches: [EdgeBatch<Weight>], node_count: Int) -> Bool {
  (every batch in batches { 0 <= batch.0 < node_count }) and every j in 0..batches.size {
    every i in 0..j { batches[i].0 < batches[j].0 }
  }
}

// Whether `after` is `before` with these batches of changes made, and no others.
spec fn is_changed_by<Weight: Owned + Copy>(
  before: Graph<Weight>,
  batches: [EdgeBatch<Weight>],
  after: Graph<Weight>,
) -> Bool {
  after.node_count() == before.node_count()
    and after.edge_count() == before.edge_count() + added_in(batches) - removed_in(before, batches)
    and (every batch in batches {
      before.has_node(batch.0)
        and identical(after.edges_from(batch.0), edges_after(before.edges_from(batch.0), batch.1))
    })
    and every node in 0..before.node_count() {
      is_listed(batches, node) or identical(after.edges_from(node), before.edges_from(node))
    }
}

// Whether the changes name only nodes that the graph has.
spec fn Changes.fit(self, node_count: Int) -> Bool {
  (every entry in @states { 0 <= entry.0 < node_count })
    and (every j in 0..@states.size {
      every i in 0..j { @states[i].0 < @states[j].0 }
    })
    and are_in_order(@edges, node_count)
    and (every node in @awake { 0 <= node < node_count })
    and (every i in 1..@awake.size { @awake[i - 1] < @awake[i] })
    and every node: Int { @outbox.held_for(node).size == 0 or 0 <= node < node_count }
}
