// Plays one round: first every step is taken, and then what they did is applied.

part of thinknode

fn Run.play_round(edit self) fails BadAddress {
  spec before = old @checkpoint
  spec algorithm = old @algorithm

  // It fails exactly when a step names a node that doesn't exist, and then it changes nothing.
  claim if fails { identical(self, old self) }
  claim if fails problem { before.is_to_blame(algorithm, problem) }
  claim if succeeds {
    every node in before.steppers() { before.is_well_addressed(algorithm, node) }
  }

  claim identical(@algorithm, algorithm) and @states().size == before.states.size

  // A node is only told once that it was woken.
  claim if succeeds { @checkpoint.woken.is_empty() }
  claim @batch_activity() == before.batch_activity and @checkpoint.has_dropped_as(before)

  // One round is recorded after the earlier ones. Its total adds up the steps' contributions.
  claim if succeeds {
    @rounds().last() is some(round)
      and identical(@rounds(), before.rounds + [round])
      and identical(round.total, before.total_from(algorithm, before.steppers()))
  }

  // Each inbox has just what this round sent to it, by sender and then as sent.
  claim if succeeds {
    every node: Int {
      identical(
        @inbox(node),
        inbox_from(before.sent_by(algorithm, before.steppers()), node, algorithm.combine),
      )
    }
  }

  // A node that's awake or has mail takes one step, which sees the run as it was before the round.
  claim if succeeds {
    every node in 0..before.states.size {
      if before.is_due(node) {
        before.outcome_of(algorithm, node) is some(outcome)
          and identical(@states()[node], outcome.state)
          and @awake_nodes().has(node) == outcome.stays_awake
      } else {
        identical(@states()[node], before.states[node]) and not @awake_nodes().has(node)
      }
    }
  }

  // A node's edges change only by its own step, as if its changes were made one at a time.
  claim if succeeds {
    every node in 0..before.states.size {
      identical(
        @graph().edges_from(node),
        edges_after(
          before.graph.edges_from(node),
          if before.is_due(node) { before.edge_changes_of(algorithm, node) } else { [] },
        ),
      )
    }
  }

  // The round's activity counts what its steps were given and did.
  claim if succeeds {
    activity = @rounds()[before.rounds.size].activity
    activity.steps == before.steppers().size
      and activity.messages_sent == before.count_sent(algorithm, before.steppers())
      and activity.messages_delivered == before.mail.count_for(before.steppers())
      and activity.edges_added == before.count_added(algorithm, before.steppers())
      and activity.edges_removed == before.count_removed(algorithm, before.steppers())
  }

  // Whatever the rules above come to, no message or edge appears or vanishes without being counted.
  claim if succeeds {
    activity = @rounds()[before.rounds.size].activity
    activity.messages_delivered == before.mail.exact_count()
      and (algorithm.combine is not none
        or @checkpoint.mail.exact_count() == activity.messages_sent)
      and @graph().edge_count()
        == before.graph.edge_count() + activity.edges_added - activity.edges_removed
  }

  proof @checkpoint.steppers_have_all_mail()
  work = @checkpoint.take_steps(@algorithm)
  @checkpoint.apply(work)
}

// A node, and the changes to make to its edges, in order.
type NodeEdgeChanges<Weight> = (Int, List<EdgeChange<Weight>>)

// What a round's steps did. It's kept apart from the run until all of them have been taken, so that
// no step sees another's work, and a round that fails leaves no trace.
type RoundWork<State: Owned + Copy, Message: Owned + Copy, Weight: Owned + Copy, Total: Summable> {
  states: List<(Int, State)> = [],
  edges: List<NodeEdgeChanges<Weight>> = [],
  awake: List<Int> = [],
  outbox: Outbox<Message>,
  activity: Activity = Activity {},
  total: Total? = none,
}

// Returns the nodes that are awake or have mail, in ascending order.
fn Checkpoint.due_nodes(self) -> List<Int> {
  claim result == @steppers()

  var nodes = @awake + @mail.nodes_with_mail()
  nodes.sort()
  nodes.dedup()
  prove every node: Int { nodes.has(node) == @is_due(node) }
  prove every node in nodes { @steppers().has(node) }
  proof same_members_sorted(nodes, @steppers(), (a, b) => a < b)
  nodes
}

fn Checkpoint.step_node(
  self,
  algorithm: Algorithm<State, Message, Weight, Total>,
  id: Int,
) -> Outcome<State, Message, Weight, Total> {
  claim identical(@outcome_of(algorithm, id), some(result))

  node = Node {
    id,
    state: @states[id],
    edges: @graph.edges_from(id),
    round: @next_round_number(),
    node_count: @graph.node_count(),
    total: @last_total(),
    was_woken: @next_round_number() == 0 or ascending.has(@woken, id),
  }

  algorithm.step(node, @mail.inbox(id))
}

fn Checkpoint.take_steps<State, Message, Weight, Total: Summable>(
  self,
  algorithm: Algorithm<State, Message, Weight, Total>,
) -> RoundWork<State, Message, Weight, Total> fails BadAddress {
  from algorithm  // The outbox borrows its combiner.
  claim if fails problem { @is_to_blame(algorithm, problem) }
  claim if succeeds {
    every node in @steppers() { @is_well_addressed(algorithm, node) }
  }

  claim if succeeds {
    result.fits(@graph.node_count()) and result.is_from(self, algorithm, @steppers())
  }

  claim if succeeds { result.has_edges_from(self, algorithm, @steppers()) }
  claim if succeeds { result.has_counts_from(self, algorithm, @steppers()) }
  claim if succeeds and algorithm.combine is none {
    result.outbox.size() == result.activity.messages_sent
  }

  claim if succeeds { identical(result.total, @total_from(algorithm, @steppers())) }
  claim if succeeds {
    every node: Int {
      identical(
        result.outbox.held_for(node),
        inbox_from(@sent_by(algorithm, @steppers()), node, algorithm.combine),
      )
    }
  }

  var work = RoundWork<State, Message, Weight, Total> { outbox: Outbox.new(algorithm.combine) }
  work.activity.messages_delivered = @mail.message_count()

  // Going in ascending order is what puts each inbox in order of sender.
  due = @due_nodes()
  for at, id in due {
    invariant every node in due[..at] { @is_well_addressed(algorithm, node) }
    invariant work.fits(@graph.node_count())
    invariant work.is_from(self, algorithm, due[..at])
    invariant work.has_edges_from(self, algorithm, due[..at])
    invariant work.has_counts_from(self, algorithm, due[..at])
    invariant if algorithm.combine is none { work.outbox.size() == work.activity.messages_sent }

    invariant identical(work.total, @total_from(algorithm, due[..at]))
    invariant identical(work.outbox.combiner(), algorithm.combine)
    invariant every node: Int {
      identical(
        work.outbox.held_for(node),
        inbox_from(@sent_by(algorithm, due[..at]), node, algorithm.combine),
      )
    }

    outcome = @step_node(algorithm, id)
    prove identical(@outcome_of(algorithm, id), some(outcome))
    proof @one_more_contributor(algorithm, due, at, id, outcome)
    if outcome.unknown_address(@graph) is some(to) {
      prove every node in 0..id { not @is_due(node) or due[..at].has(node) }
      fail BadAddress { round: @next_round_number(), from: id, to }
    }

    prove every node in work.awake { node < id }
    prove every entry in work.edges { entry.0 < id }
    prove identical(@edge_changes_of(algorithm, id), outcome.edge_changes)
    prove identical(@letters_from(algorithm, due[at]), outcome.messages)
    spec sent = @sent_by(algorithm, due[..at])
    spec outbox = work.outbox
    spec letters = outcome.messages
    work.add(id, outcome)
    prove identical(work.total, @total_from(algorithm, due[..at + 1]))
    proof @one_more_sender(algorithm, due, at)

    // The proof passes without this, but only by a much longer search.
    prove added_in(work.edges) == @count_added(algorithm, due[..at + 1])
      and removed_in(@graph, work.edges) == @count_removed(algorithm, due[..at + 1])

    prove every node: Int {
      identical(work.outbox.held_for(node), inbox_from(sent + letters, node, algorithm.combine))
    } by {
      outbox.posting_more(sent, letters, node)
    }

    prove identical(@sent_by(algorithm, due[..at + 1]), sent + letters)
  }

  work
}

// Returns the first node that the outcome names and the graph doesn't have.
fn Outcome.unknown_address<State, Message, Weight: Owned + Copy, Total>(
  self,
  graph: Graph<Weight>,
) -> Int? {
  claim result == @first_stray(graph.node_count())
  claim if result is none {
    every letter in @messages { graph.has_node(letter.to) }
  }

  claim (result is none) == every to in @addresses() { 0 <= to < graph.node_count() }

  if @messages.first_where(letter => not graph.has_node(letter.to)) is some(letter) {
    return letter.to
  }

  @edge_changes.first_where(change => not graph.has_node(change.neighbor()))?.neighbor()
}

fn RoundWork.add(edit self, id: Int, take outcome: Outcome<State, Message, Weight, Total>) {
  claim identical(@states, old @states + [(id, (old outcome).state)])
  claim @awake == if (old outcome).stays_awake { old @awake + [id] } else { old @awake }
  claim if (old outcome).edge_changes.is_empty() {
    identical(@edges, old @edges)
  } else {
    identical(@edges, old @edges + [(id, (old outcome).edge_changes)])
  }

  claim identical(@total, total_with(old @total, (old outcome).contribution))
  claim @activity.steps == old @activity.steps + 1
    and @activity.messages_sent == old @activity.messages_sent + (old outcome).messages.size
    and @activity.messages_delivered == old @activity.messages_delivered
    and @activity.edges_added == old @activity.edges_added
    and @activity.edges_removed == old @activity.edges_removed

  claim identical(@outbox.combiner(), (old self).outbox.combiner())
  claim if @outbox.combiner() is none {
    @outbox.size() == (old self).outbox.size() + (old outcome).messages.size
  }

  claim every node: Int {
    identical(@outbox.held_for(node), (old self).outbox.held_with((old outcome).messages, node))
  }

  Outcome { state, messages, edge_changes, contribution, stays_awake } = take outcome
  @activity.steps += 1
  @activity.messages_sent += messages.size
  @states.push((id, state))
  if not edge_changes.is_empty() { @edges.push((id, edge_changes)) }
  if stays_awake { @awake.push(id) }
  @outbox.post_all(messages)
  if contribution is some(amount) {
    if edit @total is some(sum) { sum.add(amount) } else { @total = amount }
  }
}

fn Checkpoint.apply<State, Message, Weight, Total: Summable>(
  edit self,
  take work: RoundWork<State, Message, Weight, Total>,
) {
  proved require work.fits(@graph.node_count())
  claim @awake == (old work).awake and @rounds.size == old @rounds.size + 1
  claim identical(@rounds[..@rounds.size - 1], old @rounds)
  claim identical(@rounds[@rounds.size - 1].total, (old work).total)
  claim @rounds[@rounds.size - 1].activity == Activity {
    ..(old work).activity,
    edges_added: added_in((old work).edges),
    edges_removed: removed_in(old @graph, (old work).edges),
  }

  claim @mail.exact_count() == (old work).outbox.size()
  claim @woken.is_empty() and @batch_activity == old @batch_activity
  claim @states.size == old @states.size
  claim is_changed_by(old @graph, (old work).edges, @graph)
  claim every node: Int {
    identical(@mail.inbox(node), (old work).outbox.held_for(node))
  }

  claim every entry in (old work).states { identical(@states[entry.0], entry.1) }
  claim every node in 0..@states.size {
    (any entry in (old work).states { entry.0 == node })
      or identical(@states[node], (old self).states[node])
  }

  RoundWork { states, edges, awake, outbox, activity, total } = take work
  counts = make_edge_changes(edit @graph, edges)
  for (id, state) in take states { @states[id] = state }

  @awake = awake
  @woken.clear()
  @mail = outbox.into_mail()
  prove every node in @mail.recipients { @mail.inbox(node).size > 0 and @graph.has_node(node) }
  @record_round(Round {
    activity: Activity { ..activity, edges_added: counts.added, edges_removed: counts.removed },
    total,
  })
}

data EdgeCounts { added: Int = 0, removed: Int = 0 }

// Makes each node's edge changes, and returns how many edges that added and removed.
fn make_edge_changes<Weight: Owned + Copy>(
  edit graph: Graph<Weight>,
  by_node: [NodeEdgeChanges<Weight>],
) -> EdgeCounts {
  proved require are_in_order(by_node, graph.node_count())
  claim is_changed_by(old graph, by_node, graph)
  claim result.added == added_in(by_node) and result.removed == removed_in(old graph, by_node)

  var counts = EdgeCounts {}
  for at, (id, edge_changes) in by_node {
    invariant is_changed_by(old graph, by_node[..at], graph)
    invariant counts.added == added_in(by_node[..at])
    invariant counts.removed == removed_in(old graph, by_node[..at])

    added = edge_changes.count(change => change is :add(_))
    edges_before = graph.edges_from(id).size
    graph.change_edges(id, edge_changes)
    counts.added += added
    counts.removed += edges_before + added - graph.edges_from(id).size
  }

  counts
}
