// What a round should do, as definitions for the claims to use. None of this runs.

part of thinknode

spec fn Checkpoint.is_due(self, node: Int) -> Bool {
  @awake.has(node) or @mail.inbox(node).size > 0
}

// The nodes that should take a step in the next round, in ascending order.
spec fn Checkpoint.steppers(self) -> [Int] {
  claim every node: Int {
    result.has(node) == (@graph.has_node(node) and @is_due(node))
  }

  claim every j in 0..result.size {
    every i in 0..j { result[i] < result[j] }
  }

  range_list(0, @graph.node_count()).filter(node => @is_due(node))
}

// What a node's step should be shown, besides its inbox.
fn Checkpoint.view_of(self, node: Int) -> Node<State, Weight, Total>? {
  if not 0 <= node < @states.size { return none }
  Node {
    id: node,
    state: @states[node],
    edges: @graph.edges_from(node),
    round: @rounds_dropped + @rounds.size,
    node_count: @states.size,
    total: if @rounds.is_empty() { @dropped_total } else { @rounds[@rounds.size - 1].total },
    was_woken: (@rounds_dropped == 0 and @rounds.is_empty()) or ascending.has(@woken, node),
  }
}

// What a node's step returns. It's optional because a proof takes a call that never returns as
// none.
fn Checkpoint.outcome_of(
  self,
  algorithm: Algorithm<State, Message, Weight, Total>,
  node: Int,
) -> Outcome<State, Message, Weight, Total>? {
  algorithm.step(try @view_of(node), @mail.inbox(node))
}

spec fn Checkpoint.letters_from(
  self,
  algorithm: Algorithm<State, Message, Weight, Total>,
  node: Int,
) -> List<Letter<Message>> {
  if @outcome_of(algorithm, node) is some(outcome) { outcome.messages } else { [] }
}

spec fn Checkpoint.edge_changes_of(
  self,
  algorithm: Algorithm<State, Message, Weight, Total>,
  node: Int,
) -> List<EdgeChange<Weight>> {
  if @outcome_of(algorithm, node) is some(outcome) { outcome.edge_changes } else { [] }
}

spec fn Checkpoint.contribution_of(
  self,
  algorithm: Algorithm<State, Message, Weight, Total>,
  node: Int,
) -> Total? {
  if @outcome_of(algorithm, node) is some(outcome) { outcome.contribution } else { none }
}

// All that these nodes' steps send, by sender and then as sent.
spec fn Checkpoint.sent_by(
  self,
  algorithm: Algorithm<State, Message, Weight, Total>,
  senders: [Int],
) -> [Letter<Message>] {
  opaque
  senders.flat_map(sender => @letters_from(algorithm, sender))
}

// These nodes' contributions, added from first to last. It's none if they make none.
spec fn Checkpoint.total_from<State, Message, Weight, Total: Summable>(
  self,
  algorithm: Algorithm<State, Message, Weight, Total>,
  nodes: [Int],
) -> Total? {
  last = nodes.last() else return none
  earlier = @total_from(algorithm, nodes[..nodes.size - 1])
  total_with(earlier, @contribution_of(algorithm, last))
}

spec fn total_with<Total: Summable>(earlier: Total?, contribution: Total?) -> Total? {
  amount = contribution else return earlier
  sum = earlier else return amount
  sum_of(sum, amount)
}

// This is optional for the same reason as `outcome_of`.
fn sum_of<Total: Summable>(earlier: Total, later: Total) -> Total? {
  var sum = copy earlier
  sum.add(later)
  sum
}

// These count the messages that the nodes' steps send, and the edges that they add and remove.
spec fn Checkpoint.count_sent(
  self,
  algorithm: Algorithm<State, Message, Weight, Total>,
  nodes: [Int],
) -> Int {
  nodes.sum(node => @letters_from(algorithm, node).size)
}

spec fn Checkpoint.count_added(
  self,
  algorithm: Algorithm<State, Message, Weight, Total>,
  nodes: [Int],
) -> Int {
  nodes.sum(node => added_by(@edge_changes_of(algorithm, node)))
}

spec fn Checkpoint.count_removed(
  self,
  algorithm: Algorithm<State, Message, Weight, Total>,
  nodes: [Int],
) -> Int {
  nodes.sum(node => removed_at(@graph, node, @edge_changes_of(algorithm, node)))
}

spec fn removed_at<Weight: Owned + Copy>(
  graph: Graph<Weight>,
  node: Int,
  changes: [EdgeChange<Weight>],
) -> Int {
  if graph.has_node(node) { removed_by(graph.edges_from(node), changes) } else { 0 }
}

// Every node that a step names, with its messages before its edge changes.
spec fn Outcome.addresses(self) -> [Int] {
  @messages.map(letter => letter.to) + @edge_changes.map(change => match change {
    :add(edge) => edge.to
    :remove(to) => to
  })
}

spec fn Outcome.first_stray(self, node_count: Int) -> Int? {
  opaque
  @addresses().first_where(to => not 0 <= to < node_count)
}

// Whether a node's step names only nodes that the graph has.
spec fn Checkpoint.is_well_addressed(
  self,
  algorithm: Algorithm<State, Message, Weight, Total>,
  node: Int,
) -> Bool {
  @outcome_of(algorithm, node) is some(outcome)
    and every to in outcome.addresses() { 0 <= to < @states.size }
}

// Whether this is the next round's first bad address, by sender and then as named.
spec fn Checkpoint.is_to_blame(
  self,
  algorithm: Algorithm<State, Message, Weight, Total>,
  problem: BadAddress,
) -> Bool {
  problem.round == @rounds_played()
    and @is_due(problem.from)
    and not 0 <= problem.to < @states.size
    and @outcome_of(algorithm, problem.from) is some(outcome)
    and outcome.addresses().has(problem.to)
    and outcome.first_stray(@states.size) == problem.to
    and every node in 0..problem.from { not @is_due(node) or @is_well_addressed(algorithm, node) }
}
