// Runs graph algorithms as rounds of messages between nodes.
//
// An algorithm is a step function, written from the view of one node. A Run calls it in rounds, for
// the nodes that are awake or have mail. Nothing that a step does is seen until the next round.
//
// This file has what an algorithm is written with, and the calls that start, play and look inside a
// run. `Run.change` is in batches.stet, `Run.keep_rounds` is in records.stet, and `Run.save` and
// `Run.load` are in saving.stet.

pub module

part batches, checkpoint, records, rounds, saving
part batch_rules, record_rules, round_rules, run_rules
part proofs/batches, proofs/rounds, proofs/thinknode

import bytes { Anywhere, Bytes }
import format
import ./ascending
import ./envelope
import ./graphs { Edge, EdgeChange, Graph, added_by, edges_after, removed_by }
import ./mail { Combiner, Mail, Outbox, inbox_from, inbox_with }
import ./totals { Summable }

// A message, and the node that it's for: Letter { to, message }.
pub type Letter<Message> = mail.Letter<Message>

// What a step knows besides its inbox. Rounds are numbered from 0.
pub data Node<State, Weight = (), Total = ()> {
  id: Int,
  state: read State,
  edges: [Edge<Weight>],
  round: Int,
  node_count: Int,

  // The sum of the previous round's contributions, or none if there weren't any.
  total: read Total?,

  // This is true in round 0, and in the first round that's completed after a batch woke the node.
  // Mail and staying awake don't count.
  was_woken: Bool = false,
}

// Addresses a copy of the message along each of the node's edges.
pub fn Node.to_neighbors<State, Weight, Total, Message: Owned + Copy>(
  self,
  message: Message,
) -> List<Letter<Message>> {
  claim result.size == @edges.size
  claim every at, letter in result {
    letter.to == @edges[at].to and identical(letter.message, message)
  }

  @edges.map(edge => Letter { to: edge.to, message })
}

// What a step returns.
pub data Outcome<State, Message, Weight = (), Total = ()> {
  state: State,

  // These can go to any node, and not only to a neighbor.
  messages: List<Letter<Message>> = [],

  // These are made to the node's own edges, in order, when the round ends.
  edge_changes: List<EdgeChange<Weight>> = [],

  // This is added to the round's total, which every step of the next round sees.
  contribution: Total? = none,

  // Unless this is set, the node sleeps until it gets mail or is woken.
  stays_awake: Bool = false,
}

pub type AlgorithmName = Text where not it.is_empty()

pub data Algorithm<State, Message, Weight = (), Total = ()> {
  // This is given a node and its inbox, which is in order of sender, and then as sent. Batches'
  // messages come last.
  step: fn(Node<State, Weight, Total>, [Message]) -> Outcome<State, Message, Weight, Total>,

  // With this, a node's messages are folded into one, from first to last.
  combine: (fn(Message, Message) -> Message)? = none,

  // A run can only be saved and loaded if its algorithm has a name. That's all that a save knows it
  // by, so put any version or setting in it.
  name: AlgorithmName? = none,
}

// What a run has come to. `states` has an item for each node, and `rounds` for each round whose
// record hasn't been dropped, oldest first.
pub data Report<State, Weight: Owned + Copy = (), Total = ()> {
  states: List<State>,
  graph: Graph<Weight>,
  rounds: List<Round<Total>>,
  batch_activity: BatchActivity = BatchActivity {},

  // How many rounds came before those in `rounds`, and the sum of their activity.
  rounds_dropped: Int = 0,
  dropped_activity: Activity = Activity {},
}

// Adds up the activity of all the rounds, including those whose records were dropped.
pub fn Report.activity(self) -> Activity {
  claim result.is_sum_of(@dropped_activity, @rounds)

  @dropped_activity.plus_rounds(@rounds)
}

// A message or an edge change named a node, `to`, that the graph doesn't have.
pub data BadAddress { round: Int, from: Int, to: Int }

BadAddress is Shown {
  fn text(self) -> Text {
    "in round {@round}, node {@from} addressed node {@to}, which the graph doesn't have"
  }
}

// An algorithm at work on a graph. It's always between two rounds.
pub type Run<State: Owned + Copy, Message: Owned + Copy, Weight: Owned + Copy = (), Total: Summable = ()> {
  pub readonly algorithm: Algorithm<State, Message, Weight, Total>,
  pub readonly checkpoint: Checkpoint<State, Message, Weight, Total>,
}

// Sets up a run in which every node is awake, and no round has been played.
pub fn Run.new(
  take graph: Graph<Weight>,
  take algorithm: Algorithm<State, Message, Weight, Total>,
  initial_state: fn(Int) -> State,
) -> Run<State, Message, Weight, Total> {
  claim result.rounds().is_empty() and result.checkpoint.mail.exact_count() == 0
  claim result.batch_activity() == BatchActivity {}
  claim result.rounds_dropped() == 0 and result.checkpoint.dropped_activity == Activity {}
  claim identical(result.graph(), old graph)
  claim result.awake_nodes() == range_list(0, (old graph).node_count())
  claim identical(result.algorithm, old algorithm)
  claim result.states().size == (old graph).node_count()
  claim every node, state in result.states() { identical(state, initial_state(node)) }

  states = List.filled_by(graph.node_count(), initial_state)
  awake = List.filled_by(graph.node_count(), node => node)
  Run.resume(Checkpoint { graph, states, awake, mail: Mail.empty(), rounds: [] }, algorithm)
}

// Carries on from a checkpoint. Nothing checks that the algorithm is the one that led to it, as
// `Run.load` does.
pub fn Run.resume(
  take checkpoint: Checkpoint<State, Message, Weight, Total>,
  take algorithm: Algorithm<State, Message, Weight, Total>,
) -> Run<State, Message, Weight, Total> {
  claim identical(result.checkpoint, old checkpoint) and identical(result.algorithm, old algorithm)

  Run { algorithm, checkpoint }
}

pub fn Run.is_finished(self) -> Bool {
  claim result
    == every node in 0..@states().size { not @awake_nodes().has(node) and @inbox(node).is_empty() }

  prove if @checkpoint.mail.recipients.first() is some(node) {
    0 <= node < @states().size and not @inbox(node).is_empty()
  }

  prove if @checkpoint.mail.extended.keys().first() is some(node) {
    0 <= node < @states().size and not @inbox(node).is_empty()
  }

  prove if @checkpoint.awake.first() is some(node) {
    0 <= node < @states().size and @awake_nodes().has(node)
  }

  @checkpoint.awake.is_empty() and @checkpoint.mail.is_empty()
}

// Each node's state, by its number.
pub fn Run.states(self) -> [State] { @checkpoint.states }

pub fn Run.graph(self) -> read Graph<Weight> { @checkpoint.graph }

// The rounds that have been played, oldest first, apart from those that `keep_rounds` has dropped.
pub fn Run.rounds(self) -> [Round<Total>] { @checkpoint.rounds }

// How many records have been dropped in all, which is also the number of the first in `rounds()`.
pub fn Run.rounds_dropped(self) -> Int { @checkpoint.rounds_dropped }

pub fn Run.batch_activity(self) -> BatchActivity { @checkpoint.batch_activity }

// The nodes that will take a step in the next round even if they have no mail, in ascending order.
pub fn Run.awake_nodes(self) -> [Int] { @checkpoint.awake }

// The messages that a node will be given in the next round.
pub fn Run.inbox(self, node: Int) -> [Message] { @checkpoint.mail.inbox(node) }

// Returns the report so far, which has its own copy of the states, the graph and the rounds.
pub fn Run.report(self) -> Report<State, Weight, Total> {
  claim @is_shown_by(result)

  Report {
    states: @states(),
    graph: @graph(),
    rounds: @rounds(),
    batch_activity: @batch_activity(),
    rounds_dropped: @rounds_dropped(),
    dropped_activity: @checkpoint.dropped_activity,
  }
}

// Plays that many more rounds and pauses, or stops early if the run finishes. A round that fails
// changes nothing, so the run stays paused just before it.
pub fn Run.advance(edit self, round_count: Size = 1) fails BadAddress {
  spec rounds_before = (old self).rounds_played()

  claim identical(@algorithm, old @algorithm)
  claim if succeeds { identical((old self).after(round_count), some(self)) }

  // A failure keeps the rounds before the one that failed, and nothing of that one.
  claim if fails problem {
    0 <= problem.round - rounds_before < round_count
      and identical((old self).after(problem.round - rounds_before), some(self))
      and @is_stuck_on(problem)
  }

  for played in 0..round_count {
    invariant identical((old self).after(played), some(self))
    invariant @rounds_played() == rounds_before + played

    proof { (old self).stays_finished(played, round_count) }
    if @is_finished() { return }
    @play_round()
  }
}

// Plays rounds until the run is finished. It never returns if the algorithm never settles, so use
// `advance` to set a limit.
pub fn Run.play_on(edit self) fails BadAddress {
  spec rounds_before = (old self).rounds_played()

  claim @rounds_played() >= rounds_before
  claim identical((old self).after(@rounds_played() - rounds_before), some(self))
  claim if succeeds { @is_finished() }
  claim if fails problem { @is_stuck_on(problem) }

  while not @is_finished() {
    invariant identical((old self).after(@rounds_played() - rounds_before), some(self))

    @play_round()
  }
}

// Plays on, and then turns the run into its report, without copying it.
pub fn Run.finish(take self) -> Report<State, Weight, Total> fails BadAddress {
  spec rounds_before = (old self).rounds_played()
  claim if succeeds {
    result.rounds_played() >= rounds_before
      and (old self).after(result.rounds_played() - rounds_before) is some(end)
      and end.ends_with(result)
  }

  claim if fails problem {
    problem.round >= rounds_before
      and (old self).after(problem.round - rounds_before) is some(end)
      and end.is_stuck_on(problem)
  }

  var run = take self
  run.play_on()
  Checkpoint { states, graph, rounds, batch_activity, rounds_dropped, dropped_activity, .. } =
    take run.checkpoint
  Report { states, graph, rounds, batch_activity, rounds_dropped, dropped_activity }
}
