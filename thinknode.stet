// Runs graph algorithms as rounds of messages between nodes.
//
// An algorithm is a step function, written from the view of one node. A Run calls it in rounds, for
// the nodes that are awake or have mail. Nothing that a step does is seen until the next round.

pub module

import ./graphs { Edge, EdgeChange, Graph }
import ./mail { Mail, Outbox }
import ./totals { Summable }

// A message, and the node that it's for: Letter { to, message }.
pub type Letter<Message> = mail.Letter<Message>

// What a step knows besides its inbox. Rounds are numbered from 0.
pub data Node<State, Weight = (), Total = ()> {
  id: Int,
  state: read State,
  edges: [Edge<Weight>],
  round: Int,
  node_count: Int,

  // The sum of the previous round's contributions, or none if there weren't any.
  total: read Total?,
}

// Addresses a copy of the message along each of the node's edges.
pub fn Node.to_neighbors<State, Weight, Total, Message: Owned + Copy>(
  self,
  message: Message,
) -> List<Letter<Message>> {
  @edges.map(edge => Letter { to: edge.to, message })
}

// What a step returns.
pub data Outcome<State, Message, Weight = (), Total = ()> {
  state: State,

  // These can go to any node, and not only to a neighbor.
  messages: List<Letter<Message>> = [],

  // These are made to the node's own edges, in order, when the round ends.
  edge_changes: List<EdgeChange<Weight>> = [],

  // This is added to the round's total, which every step of the next round sees.
  contribution: Total? = none,

  // Unless this is set, the node sleeps until it gets mail.
  stays_awake: Bool = false,
}

pub data Algorithm<State, Message, Weight = (), Total = ()> {
  // This is given a node and its inbox, which is in order of sender, and then as sent.
  step: fn(Node<State, Weight, Total>, [Message]) -> Outcome<State, Message, Weight, Total>,

  // With this, a node's messages are folded into one, from first to last.
  combine: (fn(Message, Message) -> Message)? = none,
}

// How much was done, in one round or in several. Messages that were combined are delivered as one.
pub data Activity {
  steps: Int = 0,
  messages_sent: Int = 0,
  messages_delivered: Int = 0,
  edges_added: Int = 0,
  edges_removed: Int = 0,
}

fn Activity.plus(self, other: Activity) -> Activity {
  Activity {
    steps: @steps + other.steps,
    messages_sent: @messages_sent + other.messages_sent,
    messages_delivered: @messages_delivered + other.messages_delivered,
    edges_added: @edges_added + other.edges_added,
    edges_removed: @edges_removed + other.edges_removed,
  }
}

// A round that has been played. Its total is none if no step contributed.
pub data Round<Total = ()> { activity: Activity = Activity {}, total: Total? = none }

// The result of a finished run. `states` has an item for each node, and `rounds` for each round.
pub data Report<State, Weight: Owned + Copy = (), Total = ()> {
  states: List<State>,
  graph: Graph<Weight>,
  rounds: List<Round<Total>>,
}

// Adds up the activity of all the rounds.
pub fn Report.activity(self) -> Activity {
  var sum = Activity {}
  for round in @rounds { sum = sum.plus(round.activity) }
  sum
}

// A message or an edge change named a node, `to`, that the graph doesn't have.
pub data BadAddress { round: Int, from: Int, to: Int }

BadAddress is Shown {
  fn text(self) -> Text {
    "in round {@round}, node {@from} addressed node {@to}, which the graph doesn't have"
  }
}

// An algorithm at work on a graph. It's always between two rounds.
pub type Run<State: Owned + Copy, Message: Owned + Copy, Weight: Owned + Copy = (), Total: Summable = ()> {
  algorithm: Algorithm<State, Message, Weight, Total>,
  graph: Graph<Weight>,
  states: List<State>,
  awake: List<Int>,
  mail: Mail<Message>,
  rounds: List<Round<Total>>,
}

// Sets up a run in which every node is awake, and no round has been played.
pub fn Run.new(
  take graph: Graph<Weight>,
  take algorithm: Algorithm<State, Message, Weight, Total>,
  initial_state: fn(Int) -> State,
) -> Run<State, Message, Weight, Total> {
  states = List.filled_by(graph.node_count(), initial_state)
  awake = List.filled_by(graph.node_count(), node => node)
  Run { algorithm, graph, states, awake, mail: Mail.empty(), rounds: [] }
}

pub fn Run.is_finished(self) -> Bool { @awake.is_empty() and @mail.message_count() == 0 }

// Each node's state, by its number.
pub fn Run.states(self) -> [State] { @states }

pub fn Run.graph(self) -> read Graph<Weight> { @graph }

// The rounds that have been played.
pub fn Run.rounds(self) -> [Round<Total>] { @rounds }

// The nodes that will take a step in the next round even if they have no mail, in ascending order.
pub fn Run.awake_nodes(self) -> [Int] { @awake }

// The messages that a node will be given in the next round.
pub fn Run.inbox(self, node: Int) -> [Message] { @mail.inbox(node) }

// Plays that many more rounds and pauses, or stops early if the run finishes. A round that fails
// changes nothing, so the run stays paused just before it.
pub fn Run.advance(edit self, round_count: Size = 1) fails BadAddress {
  for _ in 0..round_count {
    if @is_finished() { return }
    @play_round()
  }
}

// Plays rounds until the run is finished. It never returns if the algorithm never settles, so use
// `advance` to set a limit.
pub fn Run.finish(take self) -> Report<State, Weight, Total> fails BadAddress {
  var run = take self
  while not run.is_finished() { run.play_round() }
  Report { states: take run.states, graph: take run.graph, rounds: take run.rounds }
}

fn Run.play_round(edit self) fails BadAddress { @apply(@take_steps()) }

// What a round's steps did. It's kept apart from the run until all of them have been taken, so that
// no step sees another's work, and a round that fails leaves no trace.
type Changes<State: Owned + Copy, Message: Owned + Copy, Weight: Owned + Copy, Total: Summable> {
  states: List<(Int, State)> = [],
  edges: List<(Int, List<EdgeChange<Weight>>)> = [],
  awake: List<Int> = [],
  outbox: Outbox<Message>,
  activity: Activity = Activity {},
  total: Total? = none,
}

// Returns the nodes that are awake or have mail, in ascending order.
fn Run.due_nodes(self) -> List<Int> {
  var nodes = @awake + @mail.nodes_with_mail()
  nodes.sort()
  nodes.dedup()
  nodes
}

fn Run.step_node(self, id: Int) -> Outcome<State, Message, Weight, Total> {
  node = Node {
    id,
    state: @states[id],
    edges: @graph.edges_from(id),
    round: @rounds.size,
    node_count: @graph.node_count(),
    total: @rounds.last()?.total,
  }

  @algorithm.step(node, @mail.inbox(id))
}

fn Run.take_steps(self) -> Changes<State, Message, Weight, Total> fails BadAddress {
  var changes = Changes<State, Message, Weight, Total> { outbox: Outbox.new(@algorithm.combine) }
  changes.activity.messages_delivered = @mail.message_count()

  // Going in ascending order is what puts each inbox in order of sender.
  for id in @due_nodes() {
    outcome = @step_node(id)
    if outcome.unknown_address(@graph) is some(to) {
      fail BadAddress { round: @rounds.size, from: id, to }
    }

    changes.add(id, outcome)
  }

  changes
}

// Returns the first node that the outcome names and the graph doesn't have.
fn Outcome.unknown_address<State, Message, Weight: Owned + Copy, Total>(
  self,
  graph: Graph<Weight>,
) -> Int? {
  if @messages.first_where(letter => not graph.has_node(letter.to)) is some(letter) {
    return letter.to
  }

  @edge_changes.first_where(change => not graph.has_node(change.neighbor()))?.neighbor()
}

fn Changes.add(edit self, id: Int, take outcome: Outcome<State, Message, Weight, Total>) {
  Outcome { state, messages, edge_changes, contribution, stays_awake } = take outcome
  @activity.steps += 1
  @activity.messages_sent += messages.size
  @states.push((id, state))
  if not edge_changes.is_empty() { @edges.push((id, edge_changes)) }
  if stays_awake { @awake.push(id) }
  for letter in take messages { @outbox.post(letter) }
  if contribution is some(amount) {
    @total = if @total is some(sum) { sum.plus(amount) } else { amount }
  }
}

fn Run.apply(edit self, take changes: Changes<State, Message, Weight, Total>) {
  Changes { states, edges, awake, outbox, activity, total } = take changes
  var counts = activity
  for (id, edge_changes) in edges {
    added = edge_changes.count(change => change is :add(_))
    edges_before = @graph.edges_from(id).size
    @graph.change_edges(id, edge_changes)
    counts.edges_added += added
    counts.edges_removed += edges_before + added - @graph.edges_from(id).size
  }

  for (id, state) in take states { @states[id] = state }
  @awake = awake
  @mail = outbox.into_mail()
  @rounds.push(Round { activity: counts, total })
}
