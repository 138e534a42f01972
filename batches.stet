// Changes a run from outside, between two rounds.

part of thinknode

// A batch is a list of these. Changing an edge or a state wakes nothing.
pub type Change<State, Message, Weight = ()> =
  | add_node(State)  // It takes the next number, has no edges, and is woken.
  | add_edge(Int, Int, Weight)  // It goes from the first node to the second.
  | remove_edges(Int, Int)  // This removes all that go from the first node to the second, if any.
  | set_state(Int, State)
  | send(Int, Message)  // It goes after the node's pending mail, and a combiner folds it in last.
  | wake(Int)
  | wake_all

// The change at this position in a batch, counting from 0, named a node that wasn't there by then.
pub data BadChange { position: Int, node: Int }

BadChange is Shown {
  fn text(self) -> Text {
    "change {@position} of the batch names node {@node}, which the graph doesn't have by then"
  }
}

// What all of a run's batches have done. Their messages count as delivered in the round that reads
// them, and nothing else here is counted in a round's Activity.
pub data BatchActivity {
  nodes_added: Int = 0,
  edges_added: Int = 0,
  edges_removed: Int = 0,
  messages_sent: Int = 0,
}

// Makes the changes in order, or refuses them all. A finished run goes on if they leave it with
// something to do.
pub fn Run.change(edit self, take batch: List<Change<State, Message, Weight>>) fails BadChange {
  check_batch(batch, @graph().node_count())

  var deferred = Deferred<Weight> {}
  for change in take batch {
    @checkpoint.make_change(change, @algorithm.combine, edit deferred)
  }

  Deferred { edge_changes, woken, wakes_all } = take deferred
  @checkpoint.change_edges(edge_changes)
  @checkpoint.wake(
    if wakes_all { List.filled_by(@graph().node_count(), node => node) } else { woken }
  )
}

fn check_batch<State, Message, Weight>(
  batch: [Change<State, Message, Weight>],
  first_node_count: Size,
) fails BadChange {
  var node_count = Int(first_node_count)
  for position, change in batch {
    if change.unknown_node(node_count) is some(node) { fail BadChange { position, node } }
    if change is :add_node(_) { node_count += 1 }
  }
}

fn Change.unknown_node(self, node_count: Int) -> Int? {
  match self {
    :add_node(_) | :wake_all => none
    :add_edge(from, to, _) | :remove_edges(from, to) =>
      if_unknown(from, node_count) else if_unknown(to, node_count)
    :set_state(node, _) | :send(node, _) | :wake(node) => if_unknown(node, node_count)
  }
}

fn if_unknown(node: Int, node_count: Int) -> Int? {
  if 0 <= node < node_count { none } else { node }
}

// The part of a batch that's put off until its end, since doing it for each change would take a
// pass over a long list each time.
type Deferred<Weight: Owned + Copy> {
  edge_changes: Map<Int, List<EdgeChange<Weight>>> = Map(),
  woken: List<Int> = [],
  wakes_all: Bool = false,
}

fn Deferred.change_edges(edit self, node: Int, take change: EdgeChange<Weight>) {
  @edge_changes.get_or_insert(node, []).push(change)
}

fn Checkpoint.make_change(
  edit self,
  take change: Change<State, Message, Weight>,
  combiner: Combiner<Message>?,
  edit deferred: Deferred<Weight>,
) {
  match take change {
    :add_node(state) => {
      deferred.woken.push(@graph.add_node())
      @states.push(state)
      @batch_activity.nodes_added += 1
    }
    :add_edge(from, to, weight) => deferred.change_edges(from, :add(Edge { to, weight }))
    :remove_edges(from, to) => deferred.change_edges(from, :remove(to))
    :set_state(node, state) => @states[node] = state
    :send(to, message) => {
      @mail.add(Letter { to, message }, combiner)
      @batch_activity.messages_sent += 1
    }
    :wake(node) => deferred.woken.push(node)
    :wake_all => deferred.wakes_all = true
  }
}

fn Checkpoint.change_edges(edit self, take changes: Map<Int, List<EdgeChange<Weight>>>) {
  var by_node = changes.into_list(), counts = Activity {}
  by_node.sort_by_int(entry => entry.0)
  make_edge_changes(edit @graph, by_node, edit counts)
  @batch_activity.edges_added += counts.edges_added
  @batch_activity.edges_removed += counts.edges_removed
}

fn Checkpoint.wake(edit self, take nodes: List<Int>) {
  ascending.add_all(edit @awake, nodes)
  ascending.add_all(edit @woken, nodes)
}
