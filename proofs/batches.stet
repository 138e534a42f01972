// What holds partway through a batch, and the lemmas behind the claims in batches.stet.

part of thinknode

spec fn Deferred.changes_at(self, node: Int) -> [EdgeChange<Weight>] {
  if @edge_changes.get(node) is some(changes) { changes } else { [] }
}

spec fn Deferred.edges_to_add(self) -> Int {
  @edge_changes.values().sum(changes => added_by(changes))
}

spec fn Deferred.wakes(self, node: Int, node_count: Int) -> Bool {
  @woken.has(node) or (@wakes_all and 0 <= node < node_count)
}

// Whether the work is only for nodes that the graph has.
spec fn Deferred.fits(self, node_count: Int) -> Bool {
  (every node in @woken { 0 <= node < node_count })
    and every node, _ in @edge_changes { 0 <= node < node_count }
}

// Whether all that a batch puts off, or never touches, is as it was.
spec fn Checkpoint.defers_from(self, before: Checkpoint<State, Message, Weight, Total>) -> Bool {
  identical(@rounds, before.rounds)
    and @awake == before.awake
    and @woken == before.woken
    and @batch_activity.edges_added == before.batch_activity.edges_added
    and @batch_activity.edges_removed == before.batch_activity.edges_removed
    and @graph.edge_count() == before.graph.edge_count()
    and every node: Int {
      identical(edges_at(@graph, node), edges_at(before.graph, node))
    }
}

// Whether these changes have been made since `before`, apart from what's deferred.
spec fn Checkpoint.is_partway(
  self,
  before: Checkpoint<State, Message, Weight, Total>,
  changes: [Change<State, Message, Weight>],
  combiner: Combiner<Message>?,
  deferred: Deferred<Weight>,
) -> Bool {
  @defers_from(before)
    and @counts_nodes_and_mail(before, changes)
    and identical(@states, states_after(before.states, changes))
    and (every node: Int {
      identical(@mail.inbox(node), inbox_after(node, before.mail.inbox(node), changes, combiner))
    })
    and deferred.fits(@graph.node_count())
    and deferred.edges_to_add() == changes.count(change => change is :add_edge(_, _, _))
    and (every node: Int {
      identical(deferred.changes_at(node), edge_changes_in(changes, node))
    })
    and every node: Int {
      deferred.wakes(node, @graph.node_count())
        == is_woken_by(changes, node, before.graph.node_count())
    }
}

proof fn sending_appends<State, Message, Weight>(
  node: Int,
  inbox: [Message],
  batch: [Change<State, Message, Weight>],
) {
  claim identical(inbox_after(node, inbox, batch, none), inbox + sent_to(node, batch))

  if batch.size > 0 { sending_appends(node, inbox, batch[..batch.size - 1]) }
}

// No later change takes back a message, or puts a node to sleep.
proof fn leaves_work<State, Message, Weight>(
  batch: [Change<State, Message, Weight>],
  at: Int,
  node: Int,
  node_count: Int,
  inbox: [Message],
  combiner: Combiner<Message>?,
) {
  require 0 <= at < batch.size
  claim if batch[at] is :send(to, _) and to == node {
    inbox_after(node, inbox, batch, combiner).size > 0
  }

  claim if batch[at].wakes(node, node_count + nodes_added_by(batch[..at])) {
    is_woken_by(batch, node, node_count)
  }

  if at < batch.size - 1 {
    leaves_work(batch[..batch.size - 1], at, node, node_count, inbox, combiner)
  }
}
