// Runs graph algorithms as rounds of messages between nodes.
//
// An algorithm is a step function, written from the view of one node. A Run calls it in rounds, for
// the nodes that are awake or have mail. Nothing that a step does is seen until the next round.

pub module

part batch_rules, batches, rounds, rules, saving, proofs/batches, proofs/rounds, proofs/thinknode

import bytes { Anywhere, Bytes }
import format
import ./ascending
import ./envelope
import ./graphs { Edge, EdgeChange, Graph, added_by, edges_after, removed_by }
import ./mail { Combiner, Mail, Outbox, inbox_from, inbox_with }
import ./totals { Summable }

// A message, and the node that it's for: Letter { to, message }.
pub type Letter<Message> = mail.Letter<Message>

// What a step knows besides its inbox. Rounds are numbered from 0.
pub data Node<State, Weight = (), Total = ()> {
  id: Int,
  state: read State,
  edges: [Edge<Weight>],
  round: Int,
  node_count: Int,

  // The sum of the previous round's contributions, or none if there weren't any.
  total: read Total?,

  // This is true in round 0, and in the first round that's completed after a batch woke the node.
  // Mail and staying awake don't count.
  was_woken: Bool = false,
}

// Addresses a copy of the message along each of the node's edges.
pub fn Node.to_neighbors<State, Weight, Total, Message: Owned + Copy>(
  self,
  message: Message,
) -> List<Letter<Message>> {
  claim result.size == @edges.size
  claim every at, letter in result {
    letter.to == @edges[at].to and identical(letter.message, message)
  }

  @edges.map(edge => Letter { to: edge.to, message })
}

// What a step returns.
pub data Outcome<State, Message, Weight = (), Total = ()> {
  state: State,

  // These can go to any node, and not only to a neighbor.
  messages: List<Letter<Message>> = [],

  // These are made to the node's own edges, in order, when the round ends.
  edge_changes: List<EdgeChange<Weight>> = [],

  // This is added to the round's total, which every step of the next round sees.
  contribution: Total? = none,

  // Unless this is set, the node sleeps until it gets mail or is woken.
  stays_awake: Bool = false,
}

pub type AlgorithmName = Text where not it.is_empty()

pub data Algorithm<State, Message, Weight = (), Total = ()> {
  // This is given a node and its inbox, which is in order of sender, and then as sent. Batches'
  // messages come last.
  step: fn(Node<State, Weight, Total>, [Message]) -> Outcome<State, Message, Weight, Total>,

  // With this, a node's messages are folded into one, from first to last.
  combine: (fn(Message, Message) -> Message)? = none,

  // A run can only be saved and loaded if its algorithm has a name. That's all that a save knows it
  // by, so put any version or setting in it.
  name: AlgorithmName? = none,
}

// How much was done, in one round or in several. Messages that were combined are delivered as one.
pub data Activity {
  steps: Int = 0,
  messages_sent: Int = 0,
  messages_delivered: Int = 0,
  edges_added: Int = 0,
  edges_removed: Int = 0,
}

fn Activity.plus(self, other: Activity) -> Activity {
  Activity {
    steps: @steps + other.steps,
    messages_sent: @messages_sent + other.messages_sent,
    messages_delivered: @messages_delivered + other.messages_delivered,
    edges_added: @edges_added + other.edges_added,
    edges_removed: @edges_removed + other.edges_removed,
  }
}

fn Activity.plus_rounds<Total>(self, rounds: [Round<Total>]) -> Activity {
  claim result.is_sum_of(self, rounds)

  var sum = self
  for round in rounds { sum = sum.plus(round.activity) }
  sum
}

// A round that has been played. Its total is none if no step contributed.
pub data Round<Total = ()> { activity: Activity = Activity {}, total: Total? = none }

// What a run has come to. `states` has an item for each node, and `rounds` for each round whose
// record hasn't been dropped, oldest first.
pub data Report<State, Weight: Owned + Copy = (), Total = ()> {
  states: List<State>,
  graph: Graph<Weight>,
  rounds: List<Round<Total>>,
  batch_activity: BatchActivity = BatchActivity {},

  // How many rounds came before those in `rounds`, and the sum of their activity.
  rounds_dropped: Int = 0,
  dropped_activity: Activity = Activity {},
}

// Adds up the activity of all the rounds, including those whose records were dropped.
pub fn Report.activity(self) -> Activity {
  claim result.is_sum_of(@dropped_activity, @rounds)

  @dropped_activity.plus_rounds(@rounds)
}

// A message or an edge change named a node, `to`, that the graph doesn't have.
pub data BadAddress { round: Int, from: Int, to: Int }

BadAddress is Shown {
  fn text(self) -> Text {
    "in round {@round}, node {@from} addressed node {@to}, which the graph doesn't have"
  }
}

// All that a paused run holds, apart from its algorithm. One that's read from bytes is refused if
// it breaks the claims below, but only `Run.load` notices other damage.
//
// Total isn't Summable here, since `stet check` can't compare a program's saved types with its last
// release's if one of them asks for that trait. The methods that need it say so.
pub type Checkpoint<State: Owned + Copy, Message: Owned + Copy, Weight: Owned + Copy = (), Total: Owned + Copy = ()> {
  graph: Graph<Weight>,
  states: List<State>,
  awake: List<Int>,
  mail: Mail<Message>,
  rounds: List<Round<Total>>,

  // The nodes that batches have woken since the last round. They're in `awake` too.
  woken: List<Int> = [],
  batch_activity: BatchActivity = BatchActivity {},

  // How many rounds came before those in `rounds`, and the sum of their activity.
  rounds_dropped: Size = 0,
  dropped_activity: Activity = Activity {},

  // The last round's total, if even its record was dropped. The next round still has to see it.
  dropped_total: Total? = none,
}
  claim @states.size == @graph.node_count()
  claim every node in @awake { @graph.has_node(node) }
  claim every i in 1..@awake.size { @awake[i - 1] < @awake[i] }
  claim every node in @mail.recipients { @graph.has_node(node) }
  claim every node, _ in @mail.extended { @graph.has_node(node) }
  claim every node in @woken { @graph.has_node(node) }
  claim every i in 1..@woken.size { @woken[i - 1] < @woken[i] }
  claim @dropped_total is none or (@rounds.is_empty() and @rounds_dropped > 0)

pub Checkpoint<State: Bytes<For>, Message: Bytes<For>, Weight: Bytes<For>, Total: Bytes<For>> is Bytes {
  // This writes the versions of the user's records, so that older ones are upgraded when read.
  is_saved = true
}

// An algorithm at work on a graph. It's always between two rounds.
pub type Run<State: Owned + Copy, Message: Owned + Copy, Weight: Owned + Copy = (), Total: Summable = ()> {
  pub readonly algorithm: Algorithm<State, Message, Weight, Total>,
  pub readonly checkpoint: Checkpoint<State, Message, Weight, Total>,
}

// Sets up a run in which every node is awake, and no round has been played.
pub fn Run.new(
  take graph: Graph<Weight>,
  take algorithm: Algorithm<State, Message, Weight, Total>,
  initial_state: fn(Int) -> State,
) -> Run<State, Message, Weight, Total> {
  claim result.rounds().is_empty() and result.checkpoint.mail.exact_count() == 0
  claim result.batch_activity() == BatchActivity {}
  claim result.rounds_dropped() == 0 and result.checkpoint.dropped_activity == Activity {}
  claim identical(result.graph(), old graph)
  claim result.awake_nodes() == range_list(0, (old graph).node_count())
  claim identical(result.algorithm, old algorithm)
  claim result.states().size == (old graph).node_count()
  claim every node, state in result.states() { identical(state, initial_state(node)) }

  states = List.filled_by(graph.node_count(), initial_state)
  awake = List.filled_by(graph.node_count(), node => node)
  Run.resume(Checkpoint { graph, states, awake, mail: Mail.empty(), rounds: [] }, algorithm)
}

// Carries on from a checkpoint. Nothing checks that the algorithm is the one that led to it, as
// `Run.load` does.
pub fn Run.resume(
  take checkpoint: Checkpoint<State, Message, Weight, Total>,
  take algorithm: Algorithm<State, Message, Weight, Total>,
) -> Run<State, Message, Weight, Total> {
  claim identical(result.checkpoint, old checkpoint) and identical(result.algorithm, old algorithm)

  Run { algorithm, checkpoint }
}

pub fn Run.is_finished(self) -> Bool {
  claim result
    == every node in 0..@states().size { not @awake_nodes().has(node) and @inbox(node).is_empty() }

  prove if @checkpoint.mail.recipients.first() is some(node) {
    0 <= node < @states().size and not @inbox(node).is_empty()
  }

  prove if @checkpoint.mail.extended.keys().first() is some(node) {
    0 <= node < @states().size and not @inbox(node).is_empty()
  }

  prove if @checkpoint.awake.first() is some(node) {
    0 <= node < @states().size and @awake_nodes().has(node)
  }

  @checkpoint.awake.is_empty() and @checkpoint.mail.is_empty()
}

// Each node's state, by its number.
pub fn Run.states(self) -> [State] { @checkpoint.states }

pub fn Run.graph(self) -> read Graph<Weight> { @checkpoint.graph }

// The rounds that have been played, oldest first, apart from those that `keep_rounds` has dropped.
pub fn Run.rounds(self) -> [Round<Total>] { @checkpoint.rounds }

// How many records have been dropped in all, which is also the number of the first in `rounds()`.
pub fn Run.rounds_dropped(self) -> Int { @checkpoint.rounds_dropped }

pub fn Run.batch_activity(self) -> BatchActivity { @checkpoint.batch_activity }

// The nodes that will take a step in the next round even if they have no mail, in ascending order.
pub fn Run.awake_nodes(self) -> [Int] { @checkpoint.awake }

// The messages that a node will be given in the next round.
pub fn Run.inbox(self, node: Int) -> [Message] { @checkpoint.mail.inbox(node) }

// Returns the report so far, which has its own copy of the states, the graph and the rounds.
pub fn Run.report(self) -> Report<State, Weight, Total> {
  claim @is_shown_by(result)

  Report {
    states: @states(),
    graph: @graph(),
    rounds: @rounds(),
    batch_activity: @batch_activity(),
    rounds_dropped: @rounds_dropped(),
    dropped_activity: @checkpoint.dropped_activity,
  }
}

// Drops the records of all but the latest `count` rounds. Later rounds are recorded as usual. No
// step can tell, and a report's `activity()` still counts the dropped rounds.
pub fn Run.keep_rounds(edit self, count: Size) {
  spec before = old @checkpoint

  claim identical(@rounds(), before.rounds[max(0, before.rounds.size - count)..])
  claim if before.rounds.size <= count { identical(self, old self) }
  claim @checkpoint.counts_rounds_as(before)
  claim @checkpoint.is_paused_as(before) and identical(@algorithm, old @algorithm)

  // Whatever the rules above come to, no node's next step is shown anything different.
  claim every node in 0..@states().size {
    identical(@checkpoint.view_of(node), before.view_of(node))
      and identical(@inbox(node), before.mail.inbox(node))
  }

  if @rounds().size > count { @checkpoint.drop_rounds(@rounds().size - count) }
}

fn Checkpoint.drop_rounds(edit self, count: Int) {
  proved require 0 < count <= @rounds.size

  @rounds_dropped += count
  @dropped_activity = @dropped_activity.plus_rounds(@rounds[..count])
  if count == @rounds.size { @dropped_total = @rounds[count - 1].total.take() }
  @rounds.remove_range(0, count)

  // A list keeps its room, which is only worth giving back if most of it has been emptied.
  if count > @rounds.size { @rounds.shrink_to_fit() }
}

// Plays that many more rounds and pauses, or stops early if the run finishes. A round that fails
// changes nothing, so the run stays paused just before it.
pub fn Run.advance(edit self, round_count: Size = 1) fails BadAddress {
  spec rounds_before = (old self).rounds_played()

  claim identical(@algorithm, old @algorithm)
  claim if succeeds { identical((old self).after(round_count), some(self)) }

  // A failure keeps the rounds before the one that failed, and nothing of that one.
  claim if fails problem {
    0 <= problem.round - rounds_before < round_count
      and identical((old self).after(problem.round - rounds_before), some(self))
      and @is_stuck_on(problem)
  }

  for played in 0..round_count {
    invariant identical((old self).after(played), some(self))
    invariant @rounds_played() == rounds_before + played

    proof { (old self).stays_finished(played, round_count) }
    if @is_finished() { return }
    @play_round()
  }
}

// Plays rounds until the run is finished. It never returns if the algorithm never settles, so use
// `advance` to set a limit.
pub fn Run.play_on(edit self) fails BadAddress {
  spec rounds_before = (old self).rounds_played()

  claim @rounds_played() >= rounds_before
  claim identical((old self).after(@rounds_played() - rounds_before), some(self))
  claim if succeeds { @is_finished() }
  claim if fails problem { @is_stuck_on(problem) }

  while not @is_finished() {
    invariant identical((old self).after(@rounds_played() - rounds_before), some(self))

    @play_round()
  }
}

// Plays on, and then turns the run into its report, without copying it.
pub fn Run.finish(take self) -> Report<State, Weight, Total> fails BadAddress {
  spec rounds_before = (old self).rounds_played()
  claim if succeeds {
    result.rounds_played() >= rounds_before
      and (old self).after(result.rounds_played() - rounds_before) is some(end)
      and end.ends_with(result)
  }

  claim if fails problem {
    problem.round >= rounds_before
      and (old self).after(problem.round - rounds_before) is some(end)
      and end.is_stuck_on(problem)
  }

  var run = take self
  run.play_on()
  Checkpoint { states, graph, rounds, batch_activity, rounds_dropped, dropped_activity, .. } =
    take run.checkpoint
  Report { states, graph, rounds, batch_activity, rounds_dropped, dropped_activity }
}
