// Plays one round: first every step is taken, and then what they did is applied.

part of thinknode

// What a round's steps did. It's kept apart from the run until all of them have been taken, so that
// no step sees another's work, and a round that fails leaves no trace.
type Changes<State: Owned + Copy, Message: Owned + Copy, Weight: Owned + Copy, Total: Summable> {
  states: List<(Int, State)> = [],
  edges: List<(Int, List<EdgeChange<Weight>>)> = [],
  awake: List<Int> = [],
  outbox: Outbox<Message>,
  activity: Activity = Activity {},
  total: Total? = none,
}

// Returns the nodes that are awake or have mail, in ascending order.
fn Checkpoint.due_nodes(self) -> List<Int> {
  var nodes = @awake + @mail.nodes_with_mail()
  nodes.sort()
  nodes.dedup()
  nodes
}

fn Checkpoint.step_node(
  self,
  algorithm: Algorithm<State, Message, Weight, Total>,
  id: Int,
) -> Outcome<State, Message, Weight, Total> {
  node = Node {
    id,
    state: @states[id],
    edges: @graph.edges_from(id),
    round: @rounds.size,
    node_count: @graph.node_count(),
    total: @rounds.last()?.total,
  }

  algorithm.step(node, @mail.inbox(id))
}

fn Checkpoint.take_steps(
  self,
  algorithm: Algorithm<State, Message, Weight, Total>,
) -> Changes<State, Message, Weight, Total> fails BadAddress {
  var changes = Changes<State, Message, Weight, Total> { outbox: Outbox.new(algorithm.combine) }
  changes.activity.messages_delivered = @mail.message_count()

  // Going in ascending order is what puts each inbox in order of sender.
  for id in @due_nodes() {
    outcome = @step_node(algorithm, id)
    if outcome.unknown_address(@graph) is some(to) {
      fail BadAddress { round: @rounds.size, from: id, to }
    }

    changes.add(id, outcome)
  }

  changes
}

// Returns the first node that the outcome names and the graph doesn't have.
fn Outcome.unknown_address<State, Message, Weight: Owned + Copy, Total>(
  self,
  graph: Graph<Weight>,
) -> Int? {
  if @messages.first_where(letter => not graph.has_node(letter.to)) is some(letter) {
    return letter.to
  }

  @edge_changes.first_where(change => not graph.has_node(change.neighbor()))?.neighbor()
}

fn Changes.add(edit self, id: Int, take outcome: Outcome<State, Message, Weight, Total>) {
  Outcome { state, messages, edge_changes, contribution, stays_awake } = take outcome
  @activity.steps += 1
  @activity.messages_sent += messages.size
  @states.push((id, state))
  if not edge_changes.is_empty() { @edges.push((id, edge_changes)) }
  if stays_awake { @awake.push(id) }
  @outbox.post_all(messages)
  if contribution is some(amount) {
    @total = if @total is some(sum) { sum.plus(amount) } else { amount }
  }
}

fn Checkpoint.apply(edit self, take changes: Changes<State, Message, Weight, Total>) {
  Changes { states, edges, awake, outbox, activity, total } = take changes
  var counts = activity
  for (id, edge_changes) in edges {
    added = edge_changes.count(change => change is :add(_))
    edges_before = @graph.edges_from(id).size
    @graph.change_edges(id, edge_changes)
    counts.edges_added += added
    counts.edges_removed += edges_before + added - @graph.edges_from(id).size
  }

  for (id, state) in take states { @states[id] = state }
  @awake = awake
  @mail = outbox.into_mail()
  @rounds.push(Round { activity: counts, total })
}
