// Changes a run from outside, between two rounds.

part of thinknode

// A batch is a list of these. Changing an edge or a state wakes nothing.
pub type Change<State, Message, Weight = ()> =
  | add_node(State)  // It takes the next number, has no edges, and is woken.
  | add_edge(Int, Int, Weight)  // It goes from the first node to the second.
  | remove_edges(Int, Int)  // This removes all that go from the first node to the second, if any.
  | set_state(Int, State)
  | send(Int, Message)  // It goes after the node's pending mail, and a combiner folds it in last.
  | wake(Int)
  | wake_all

// The change at this position in a batch, counting from 0, named a node that wasn't there by then.
pub data BadChange { position: Int, node: Int }

BadChange is Shown {
  fn text(self) -> Text {
    "change {@position} of the batch names node {@node}, which the graph doesn't have by then"
  }
}

// What all of a run's batches have done. Their messages count as delivered in the round that reads
// them, and nothing else here is counted in a round's Activity.
pub data BatchActivity {
  nodes_added: Int = 0,
  edges_added: Int = 0,
  edges_removed: Int = 0,
  messages_sent: Int = 0,
}

// Makes the changes in order, or refuses them all. A finished run goes on if they leave it with
// something to do.
pub fn Run.change(edit self, take batch: List<Change<State, Message, Weight>>) fails BadChange {
  spec before = old @checkpoint
  spec node_count = before.graph.node_count()

  // It's refused exactly when a change names a node that isn't there by then, and then does
  // nothing.
  claim succeeds == is_acceptable(old batch, node_count)
  claim if fails refusal {
    refusal.is_first_in(old batch, node_count) and identical(self, old self)
  }

  // A batch isn't a round.
  claim identical(@rounds(), before.rounds) and identical(@algorithm, old @algorithm)
  claim @checkpoint.has_dropped_as(before)
  claim identical(@checkpoint.previous_total(), before.previous_total())

  // Each part of the run is as the changes would leave it, made one at a time.
  claim if succeeds { identical(@states(), states_after(before.states, old batch)) }
  claim if succeeds {
    every node: Int {
      identical(
        @inbox(node),
        inbox_after(node, before.mail.inbox(node), old batch, @algorithm.combine),
      )
    }
  }

  claim if succeeds {
    every node in 0..@graph().node_count() {
      identical(
        @graph().edges_from(node),
        edges_after(edges_at(before.graph, node), edge_changes_in(old batch, node)),
      )
    }
  }

  claim if succeeds {
    every node: Int {
      is_woken = is_woken_by(old batch, node, node_count)
      @awake_nodes().has(node) == (before.awake.has(node) or is_woken)
        and @checkpoint.woken.has(node) == (before.woken.has(node) or is_woken)
    }
  }

  // Whatever the rules above come to, a batch loses no pending message, and each of its own is
  // there once, after those.
  claim if succeeds and @algorithm.combine is none {
    every node: Int {
      identical(@inbox(node), before.mail.inbox(node) + sent_to(node, old batch))
    }
  }

  // Nor is a run ever finished with a message unread, or a node that's yet to take its step.
  claim if succeeds and @is_finished() {
    every change in old batch { change is not (:add_node(_) | :send(_, _) | :wake(_)) }
  }

  // The counts are the batch's, and no node or edge appears or vanishes without being counted.
  claim if succeeds {
    added = @batch_activity().edges_added - before.batch_activity.edges_added
    removed = @batch_activity().edges_removed - before.batch_activity.edges_removed
    added == (old batch).count(change => change is :add_edge(_, _, _))
      and @graph().edge_count() == before.graph.edge_count() + added - removed
  }

  claim if succeeds { @checkpoint.counts_nodes_and_mail(before, old batch) }

  check_batch(batch, @graph().node_count())
  deferred = @checkpoint.make_changes(batch, @algorithm.combine)
  woken = deferred.nodes_to_wake(@graph().node_count())
  @checkpoint.make_queued_edge_changes(deferred)
  @checkpoint.wake(woken)

  prove every node: Int {
    identical(
      inbox_after(node, before.mail.inbox(node), old batch, none),
      before.mail.inbox(node) + sent_to(node, old batch),
    )
  } by {
    sending_appends(node, before.mail.inbox(node), old batch)
  }

  prove every at, change in old batch {
    if change is (:add_node(_) | :send(_, _) | :wake(_)) { not @is_finished() }
  } by {
    node = change.named_nodes().first() else (node_count + nodes_added_by((old batch)[..at]))
    leaves_work(old batch, at, node, node_count, before.mail.inbox(node), @algorithm.combine)
    prove if change is (:add_node(_) | :send(_, _) | :wake(_)) { @checkpoint.is_due(node) }
  }
}

fn check_batch<State, Message, Weight>(
  batch: [Change<State, Message, Weight>],
  first_node_count: Size,
) fails BadChange {
  claim succeeds == is_acceptable(batch, first_node_count)
  claim if fails refusal { refusal.is_first_in(batch, first_node_count) }

  var node_count = Int(first_node_count)
  for position, change in batch {
    invariant node_count == first_node_count + nodes_added_by(batch[..position])
    invariant every at in 0..position {
      batch[at].first_stray(first_node_count + nodes_added_by(batch[..at])) is none
    }

    if change.unknown_node(node_count) is some(node) { fail BadChange { position, node } }
    if change is :add_node(_) { node_count += 1 }
  }
}

fn Change.unknown_node(self, node_count: Int) -> Int? {
  claim result == @first_stray(node_count)

  match self {
    :add_node(_) | :wake_all => none
    :add_edge(from, to, _) | :remove_edges(from, to) =>
      if_unknown(from, node_count) else if_unknown(to, node_count)
    :set_state(node, _) | :send(node, _) | :wake(node) => if_unknown(node, node_count)
  }
}

fn if_unknown(node: Int, node_count: Int) -> Int? {
  if 0 <= node < node_count { none } else { node }
}

// The part of a batch that's put off until its end, since doing it for each change would take a
// pass over a long list each time.
type Deferred<Weight: Owned + Copy> {
  edge_changes: Map<Int, List<EdgeChange<Weight>>> = Map(),
  woken: List<Int> = [],
  wakes_all: Bool = false,
}

fn Deferred.queue_edge_change(edit self, node: Int, take change: EdgeChange<Weight>) {
  @edge_changes.get_or_insert(node, []).push(change)
}

fn Deferred.nodes_to_wake(self, node_count: Size) -> List<Int> {
  proved require @fits(node_count)
  claim every node: Int { result.has(node) == @wakes(node, node_count) }

  if @wakes_all { List.filled_by(node_count, node => node) } else { @woken }
}

// Adds the nodes, sets the states and sends the messages, and returns what's left to do.
fn Checkpoint.make_changes(
  edit self,
  take batch: List<Change<State, Message, Weight>>,
  combiner: Combiner<Message>?,
) -> Deferred<Weight> {
  proved require is_acceptable(batch, @graph.node_count())
  claim @is_partway(old self, old batch, combiner, result)

  var deferred = Deferred<Weight> {}
  for at, change in take batch {
    invariant @is_partway(old self, (old batch)[..at], combiner, deferred)

    @make_change(change, combiner, edit deferred)
  }

  deferred
}

fn Checkpoint.make_change(
  edit self,
  take change: Change<State, Message, Weight>,
  combiner: Combiner<Message>?,
  edit deferred: Deferred<Weight>,
) {
  proved require change.first_stray(@graph.node_count()) is none, deferred.fits(@graph.node_count())
  claim @defers_from(old self) and @counts_nodes_and_mail(old self, [old change])
  claim identical(@states, (old change).next_states(old @states))
  claim every node: Int {
    identical(
      @mail.inbox(node),
      (old change).next_inbox(node, (old self).mail.inbox(node), combiner),
    )
  }

  claim deferred.fits(@graph.node_count())
  claim deferred.edges_to_add()
    == (old deferred).edges_to_add() + if old change is :add_edge(_, _, _) { 1 } else { 0 }
  claim every node: Int {
    identical(
      deferred.changes_at(node),
      (old deferred).changes_at(node) + (old change).edge_changes_at(node),
    )
  }

  claim every node: Int {
    node_count = (old self).graph.node_count()
    deferred.wakes(node, @graph.node_count())
      == ((old deferred).wakes(node, node_count) or (old change).wakes(node, node_count))
  }

  match take change {
    :add_node(state) => {
      deferred.woken.push(@graph.add_node())
      @states.push(state)
      @batch_activity.nodes_added += 1
    }
    :add_edge(from, to, weight) => deferred.queue_edge_change(from, :add(Edge { to, weight }))
    :remove_edges(from, to) => deferred.queue_edge_change(from, :remove(to))
    :set_state(node, state) => @states[node] = state
    :send(to, message) => {
      @mail.add(Letter { to, message }, combiner)
      @batch_activity.messages_sent += 1
    }
    :wake(node) => deferred.woken.push(node)
    :wake_all => deferred.wakes_all = true
  }
}

fn Checkpoint.make_queued_edge_changes(edit self, take deferred: Deferred<Weight>) {
  proved require deferred.fits(@graph.node_count())
  claim every node in 0..@graph.node_count() {
    identical(
      @graph.edges_from(node),
      edges_after(edges_at(old @graph, node), (old deferred).changes_at(node)),
    )
  }

  claim @batch_activity.edges_added
    == old @batch_activity.edges_added + (old deferred).edges_to_add()
  claim @batch_activity.edges_removed - old @batch_activity.edges_removed
    == (old @graph).edge_count() + (old deferred).edges_to_add() - @graph.edge_count()

  var by_node = deferred.edge_changes.into_list()
  prove added_in(by_node) == (old deferred).edges_to_add()
  prove every node, _ in (old deferred).edge_changes { is_listed(by_node, node) }
  by_node.sort_by_int(entry => entry.0)
  prove every entry in by_node { identical(entry.1, (old deferred).changes_at(entry.0)) }
  prove every node, _ in (old deferred).edge_changes { is_listed(by_node, node) }
  counts = make_edge_changes(edit @graph, by_node)
  @batch_activity.edges_added += counts.added
  @batch_activity.edges_removed += counts.removed
}

fn Checkpoint.wake(edit self, take nodes: List<Int>) {
  proved require every node in nodes { @graph.has_node(node) }
  claim every node: Int {
    @awake.has(node) == ((old @awake).has(node) or (old nodes).has(node))
      and @woken.has(node) == ((old @woken).has(node) or (old nodes).has(node))
  }

  ascending.add_all(edit @awake, nodes)
  ascending.add_all(edit @woken, nodes)
}
