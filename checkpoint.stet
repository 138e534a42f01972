// The data of a paused run, which is also the form that it's saved in.

part of thinknode

// All that a paused run holds, apart from its algorithm. One that's read from bytes is refused if
// it breaks the claims below, but only `Run.load` notices other damage.
//
// Total isn't Summable here, since `stet check` can't compare a program's saved types with its last
// release's if one of them asks for that trait. The methods that need it say so.
pub type Checkpoint<State: Owned + Copy, Message: Owned + Copy, Weight: Owned + Copy = (), Total: Owned + Copy = ()> {
  graph: Graph<Weight>,
  states: List<State>,
  awake: List<Int>,
  mail: Mail<Message>,
  rounds: List<Round<Total>>,

  // The nodes that batches have woken since the last round. They're in `awake` too.
  woken: List<Int> = [],
  batch_activity: BatchActivity = BatchActivity {},

  // How many rounds came before those in `rounds`, and the sum of their activity.
  rounds_dropped: Size = 0,
  dropped_activity: Activity = Activity {},

  // The last round's total, if even its record was dropped. records.stet explains this.
  dropped_total: Total? = none,
}
  claim @states.size == @graph.node_count()
  claim every node in @awake { @graph.has_node(node) }
  claim every i in 1..@awake.size { @awake[i - 1] < @awake[i] }
  claim every node in @mail.recipients { @graph.has_node(node) }
  claim every node, _ in @mail.extended { @graph.has_node(node) }
  claim every node in @woken { @graph.has_node(node) }
  claim every i in 1..@woken.size { @woken[i - 1] < @woken[i] }
  claim @dropped_total is none or (@rounds.is_empty() and @rounds_dropped > 0)

pub Checkpoint<State: Bytes<For>, Message: Bytes<For>, Weight: Bytes<For>, Total: Bytes<For>> is Bytes {
  // This writes the versions of the user's records, so that older ones are upgraded when read.
  is_saved = true
}
