// Changes a run from outside, between two rounds.

part of thinknode

// A batch is a list of these. Changing a state wakes nothing.
pub type Change<State> =
  | add_node(State)  // It takes the next number, has no edges, and is woken.
  | set_state(Int, State)
  | wake(Int)
  | wake_all

// The change at this position in a batch, counting from 0, named a node that wasn't there by then.
pub data BadChange { position: Int, node: Int }

BadChange is Shown {
  fn text(self) -> Text {
    "change {@position} of the batch names node {@node}, which the graph doesn't have by then"
  }
}

// What all of a run's batches have done. None of it is counted in a round's Activity.
pub data BatchActivity { nodes_added: Int = 0 }

// Makes the changes in order, or refuses them all. A finished run goes on if they leave it with
// something to do.
pub fn Run.change(edit self, take batch: List<Change<State>>) fails BadChange {
  check_batch(batch, @graph().node_count())

  var deferred = Deferred {}
  for change in take batch { @checkpoint.make_change(change, edit deferred) }
  @checkpoint.complete(deferred)
}

fn check_batch<State>(batch: [Change<State>], first_node_count: Size) fails BadChange {
  var node_count = Int(first_node_count)
  for position, change in batch {
    if change.unknown_node(node_count) is some(node) { fail BadChange { position, node } }
    if change is :add_node(_) { node_count += 1 }
  }
}

fn Change.unknown_node(self, node_count: Int) -> Int? {
  match self {
    :add_node(_) | :wake_all => none
    :set_state(node, _) | :wake(node) => if_unknown(node, node_count)
  }
}

fn if_unknown(node: Int, node_count: Int) -> Int? {
  if 0 <= node < node_count { none } else { node }
}

// The part of a batch that's put off until its end, since doing it for each change would take a
// pass over a long list each time.
type Deferred { woken: List<Int> = [], wakes_all: Bool = false }

fn Checkpoint.make_change(edit self, take change: Change<State>, edit deferred: Deferred) {
  match take change {
    :add_node(state) => {
      deferred.woken.push(@graph.add_node())
      @states.push(state)
      @batch_activity.nodes_added += 1
    }
    :set_state(node, state) => @states[node] = state
    :wake(node) => deferred.woken.push(node)
    :wake_all => deferred.wakes_all = true
  }
}

fn Checkpoint.complete(edit self, take deferred: Deferred) {
  Deferred { woken, wakes_all } = take deferred
  nodes = if wakes_all { List<Int>.filled_by(@graph.node_count(), node => node) } else { woken }
  ascending.add_all(edit @awake, nodes)
  ascending.add_all(edit @woken, nodes)
}
