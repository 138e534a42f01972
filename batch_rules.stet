// What a batch should do, one change at a time, as definitions for the claims to use. None of this
// runs.

part of thinknode

spec fn Change.named_nodes(self) -> [Int] {
  match self {
    :add_node(_) | :wake_all => []
    :add_edge(from, to, _) | :remove_edges(from, to) => [from, to]
    :set_state(node, _) | :send(node, _) | :wake(node) => [node]
  }
}

spec fn Change.first_stray(self, node_count: Int) -> Int? {
  @named_nodes().first_where(node => not 0 <= node < node_count)
}

spec fn nodes_added_by<State, Message, Weight>(batch: [Change<State, Message, Weight>]) -> Int {
  batch.count(change => change is :add_node(_))
}

// Whether each change names only nodes that exist by then.
spec fn is_acceptable<State, Message, Weight>(
  batch: [Change<State, Message, Weight>],
  node_count: Int,
) -> Bool {
  every at, change in batch {
    change.first_stray(node_count + nodes_added_by(batch[..at])) is none
  }
}

spec fn BadChange.is_first_in<State, Message, Weight>(
  self,
  batch: [Change<State, Message, Weight>],
  node_count: Int,
) -> Bool {
  0 <= @position < batch.size
    and is_acceptable(batch[..@position], node_count)
    and batch[@position].first_stray(node_count + nodes_added_by(batch[..@position])) == @node
}

spec fn Change.next_states(self, states: [State]) -> [State] {
  match self {
    :add_node(state) => states + [state]
    :set_state(node, state) if 0 <= node < states.size => states.with_item_at(node, state)
    else => states
  }
}

spec fn states_after<State, Message, Weight>(
  states: [State],
  batch: [Change<State, Message, Weight>],
) -> [State] {
  last = batch.last() else return states
  last.next_states(states_after(states, batch[..batch.size - 1]))
}

spec fn Change.next_inbox(
  self,
  node: Int,
  inbox: [Message],
  combiner: Combiner<Message>?,
) -> [Message] {
  if self is :send(to, message) and to == node {
    inbox_with(inbox, message, combiner)
  } else {
    inbox
  }
}

spec fn inbox_after<State, Message, Weight>(
  node: Int,
  inbox: [Message],
  batch: [Change<State, Message, Weight>],
  combiner: Combiner<Message>?,
) -> [Message] {
  last = batch.last() else return inbox
  last.next_inbox(node, inbox_after(node, inbox, batch[..batch.size - 1], combiner), combiner)
}

spec fn sent_to<State, Message, Weight>(
  node: Int,
  batch: [Change<State, Message, Weight>],
) -> [Message] {
  batch.flat_map(change => if change is :send(to, message) and to == node { [message] } else { [] })
}

// What the node's own step would ask for, to change its edges as this does.
spec fn Change.edge_changes_at(self, node: Int) -> [EdgeChange<Weight>] {
  match self {
    :add_edge(from, to, weight) if from == node => [:add(Edge { to, weight })]
    :remove_edges(from, to) if from == node => [:remove(to)]
    else => []
  }
}

spec fn edge_changes_in<State, Message, Weight>(
  batch: [Change<State, Message, Weight>],
  node: Int,
) -> [EdgeChange<Weight>] {
  last = batch.last() else return []
  edge_changes_in(batch[..batch.size - 1], node) + last.edge_changes_at(node)
}

spec fn Change.wakes(self, node: Int, node_count: Int) -> Bool {
  match self {
    :add_node(_) => node == node_count
    :wake(woken) => node == woken
    :wake_all => 0 <= node < node_count
    else => false
  }
}

spec fn is_woken_by<State, Message, Weight>(
  batch: [Change<State, Message, Weight>],
  node: Int,
  node_count: Int,
) -> Bool {
  last = batch.last() else return false
  earlier = batch[..batch.size - 1]
  is_woken_by(earlier, node, node_count) or last.wakes(node, node_count + nodes_added_by(earlier))
}

// A node that's yet to be added has no edges.
spec fn edges_at<Weight: Owned + Copy>(graph: Graph<Weight>, node: Int) -> [Edge<Weight>] {
  if graph.has_node(node) { graph.edges_from(node) } else { [] }
}

// Whether the batch's nodes have been added since `before`, and they and its messages are counted.
spec fn Checkpoint.counts_nodes_and_mail(
  self,
  before: Checkpoint<State, Message, Weight, Total>,
  batch: [Change<State, Message, Weight>],
) -> Bool {
  @graph.node_count() == before.graph.node_count() + nodes_added_by(batch)
    and @batch_activity.nodes_added == before.batch_activity.nodes_added + nodes_added_by(batch)
    and @batch_activity.messages_sent
      == before.batch_activity.messages_sent + batch.count(change => change is :send(_, _))
}
