# Think Like a Node

A Stet package for graph algorithms that are written from the view of one node. You write a step function, which takes a node and its inbox, and returns a new state, messages and edge changes. The package runs it in synchronized rounds, wakes only the nodes that have something to do, and returns the final states and activity counts. Between rounds, you can change a run and carry on.

## Start here
Add this folder to your program with `stet add PATH/TO/THIS/FOLDER me/thinknode`.

```stet
import me/thinknode { Algorithm, Node, Outcome, Run }
import me/thinknode/components
import me/thinknode/graphs
import me/thinknode/hops

// Each node learns the highest score of any node that leads to it.
fn spread_highest(node: Node<Int>, inbox: [Int]) -> Outcome<Int, Int> {
  highest = max(node.state, inbox.max() else node.state)
  is_news = node.was_woken or highest > node.state
  Outcome { state: highest, messages: if is_news { node.to_neighbors(highest) } else { [] } }
}

fn higher(a: Int, b: Int) -> Int { max(a, b) }

fn main() {
  graph = graphs.from_pairs(4, [(0, 1), (1, 2)])
  scores = [9, 1, 2, 3]
  algorithm = Algorithm { step: spread_highest, combine: higher }
  var run = Run.new(graph, algorithm, node => scores[node])

  run.advance(2)  // Plays two rounds, and pauses.
  Console.print("{run.states()}")  // [9, 9, 2, 3]

  report = run.finish()
  Console.print("{report.states} in {report.activity().steps} steps")  // [9, 9, 9, 3] in 7 steps

  // Two algorithms come with the package.
  Console.print("{components.label(graph)}")  // [0, 0, 0, 3]
  Console.print("{hops.count(graph, 0).map(count => count else -1)}")  // [0, 1, 2, -1]
}
```

demo/main.stet is a longer program, with named nodes, weights and a total. components.stet and hops.stet are short enough to copy from.

## Graphs
Nodes are numbered from 0, and edges go one way. Make a graph with `graphs.from_pairs`, or for weights, with `Graph<Weight>.new(node_count)`, `add_node()` and `add_edge(from, to, weight)`. `both_ways()` adds the opposite of each edge. Loops and repeated edges are allowed.

## Steps
A step is a named function from a `Node<State, Weight, Total>` and an inbox to an `Outcome<State, Message, Weight, Total>`. Leave out `Weight` and `Total` if you use neither, or write `()` for one. To give a step a setting, store it with the function, as in `step: my_step(_, _, damping)`. A step can't fail or use ports, so it reports trouble in its state or its total.

A Node has `id`, `state`, `edges`, `round` (from 0), `node_count`, `total` and `was_woken`. That's true in round 0, and in the first round completed after a batch woke the node, even if it was already awake. Mail and staying awake don't count. An Outcome has:

| Field | What it does |
|-|-|
| `state` | Replaces the node's state. It's the only field that's required. |
| `messages` | Sends each `Letter { to, message }` to any node. `node.to_neighbors(message)` makes one for each edge. |
| `edge_changes` | Changes the node's own edges, in order. `:add(Edge { to, weight })` adds one, and `:remove(to)` removes all that go to that node. |
| `contribution` | Adds to this round's total, which the next round sees as `node.total`. That's none if no step contributed. |
| `stays_awake` | Asks for a step in the next round. Otherwise the node sleeps until it gets mail or a batch wakes it. |

Every node takes a step in round 0. Nothing that a step does is seen until the next round.

- **Inboxes** are in order of the sender's number, and then as sent. Batches' messages come last. If you need the sender, put it in the message.
- **With `combine`,** a node's messages are folded into one, from first to last.
- **A total** can be an Int or an F64, which is summed in order of node. For several totals, or a largest value, make a record `totals.Summable` by giving it an `add`, which adds a later contribution to it in place.

```stet
import me/thinknode/totals { Summable }

data Histogram { counts: Map<Int, Int> }

Histogram is Summable {
  fn add(edit self, other: Histogram) {
    for group, count in other.counts { @counts.get_or_insert(group, 0) += count }
  }
}
```

## Runs
| Call | What it does |
|-|-|
| `Run.new(graph, algorithm, initial_state)` | Sets up a run, paused before round 0. |
| `advance(round_count = 1)` | Plays that many rounds and pauses, or stops early if the run finishes. |
| `is_finished()` | Says whether every node sleeps and no message is pending. |
| `play_on()` | Plays until the run is finished. If your algorithm may never settle, call `advance(limit)` and check `is_finished()` instead. |
| `report()` | Returns a Report of the `states`, `graph`, `rounds` and `batch_activity` so far, at any pause. It's a copy. |
| `finish()` | Plays on, and turns the run into its Report with no copy. If you'll use the run again, call `play_on()`. |
| `change(batch)` | Makes a list of changes (see [Changing a run](docs/changing.md)). |
| `keep_rounds(count)` | Drops the records of all but the latest `count` rounds (see [Dropping old records](docs/changing.md#dropping-old-records)). |
| `states()`, `graph()`, `rounds()`, `rounds_dropped()`, `batch_activity()`, `awake_nodes()`, `inbox(node)` | Look inside a paused run. |
| `save()`, `Run.load(saved, algorithm)` | Turn a run into bytes, and back (see [Saving](docs/saving.md)). |
| `Run.resume(checkpoint, algorithm)` | Carries on from a `run.checkpoint`. Pass the algorithm that it came from. |

Each of the `rounds` has its `total` and its `activity`: the steps taken, messages sent and delivered, and edges added and removed. `report.activity()` adds them up.

If a step names a node that doesn't exist, the call fails with a `BadAddress`, and that whole round is left unplayed. An `advance` of several rounds keeps those before it.

## Where to read more
- [Changing a run](docs/changing.md) shows how to add nodes, edges and messages between rounds, run a job in phases, and drop old records.
- [Saving](docs/saving.md) shows how to keep a paused run as bytes, and says which mistakes loading can't notice.
- [Updating](docs/updating.md) says what to do when you take a new version of this package, or change a type that you've saved. Read it before you do either.
- [Speed](docs/speed.md) says what each call costs, and which uses are slow.

## What's proved
The rules below are proved for stand-in algorithms over Ints (proved.stet), whose step, combiner, total and initial states can give any answers. **The proofs aren't repeated for your own types or functions.**

**A round** (the claims of `Run.play_round`, in the terms of round_rules.stet)
- Each inbox has exactly the messages that the round sent to that node, once each, by sender and then as sent. With a combiner, it has the one message that they combine into, from first to last.
- A node that's awake or has mail gets the state and the sleep that its step asks for, given its inbox and the run as it was before the round. Its `was_woken` is true in round 0, or if a batch has woken it since the last round, and at no other time. Any other node keeps its state and stays asleep.
- A node's edges are what its step's changes make of them, taken one at a time. No other edge changes.
- The round's total is its contributions, added by the total's `add` in order of node, or none if there aren't any. That's what the next round's steps see.
- Its activity counts exactly the steps taken, the messages sent and delivered, and the edges added and removed. Earlier rounds' records don't change, and `report.activity()` is the sum of them all, dropped or not.
- The counts balance. Every message that was pending is counted as delivered. Without a combiner, as many are left pending as were sent. The number of edges changes by those added less those removed.
- It fails exactly when a message or an edge change names a node that doesn't exist. It then names the first such address, and changes nothing.

**A run**
- It starts with the given graph and states, every node awake, no mail and nothing dropped.
- `is_finished()` is true exactly when every node sleeps and no message is pending, and `play_on()` and `finish()` only succeed with a finished run. A report has just what its run has.
- `advance` plays that many rounds, unless the run finishes first. If it fails, the run is paused just before the round that failed.
- Pausing a run and resuming it from its checkpoint never changes how it ends: it gives the same report, or fails with the same bad address. Calling `advance` again after a failure doesn't change that either.
- A checkpoint whose states, messages, weights and totals are Ints is read back from bytes just as it was.

**A batch** (the claims of `Run.change`, in the terms of batch_rules.stet)
- It's refused exactly when a change names a node that doesn't exist by then. It then gives the first such change and node, and changes nothing.
- Otherwise the states, the edges, the inboxes, and which nodes are awake and woken, are as its changes would leave them one at a time. No round's record changes.
- Without a combiner, each inbox has what it had, and then the batch's messages for that node, once each and in order. With one, they're folded in last.
- It never leaves a run finished if it adds a node, sends a message or wakes a node by its number.
- The nodes and edges that it adds and the messages that it sends are counted exactly, and the number of edges changes by those added less those removed. A round leaves those counts alone.
- In the two examples, `add_node` returns the new node's number. `add_edge` and `hops.add_edges` fail exactly when an end doesn't exist, and then change nothing.

**Dropping records** (the claims of `Run.keep_rounds`)
- It leaves exactly the latest records, unchanged and in order, and counts the rest as dropped. If there are no more than were asked for, it changes nothing.
- A report sums to the same activity after it as before. A round adds just its own record, and neither a round nor a batch changes the count or the sum of those dropped, so every round is counted exactly once.
- The states, edges, mail, awake and woken nodes, and batches' counts stay as they were. Each step of the next round sees just what it would have seen without the drop, including the round's number and the last total.

**A save** (proved.stet)
- Loading what `save` returned, with the same algorithm, gives exactly the run that was saved, whatever batches it has had and records it has dropped.
- A save with any one byte changed, or that's cut short or added to, is refused as damaged by every algorithm that has a name.
- A whole save is refused under any other name, and the failure gives both names. An algorithm with no name is refused by both calls.
- Loading never panics, whatever the bytes.

**A graph.** `new`, `from_pairs`, `add_node`, `add_edge` and `both_ways` make exactly the nodes and edges that they should, and fail only when an edge's end doesn't exist. `to_neighbors` addresses one copy of the message along each edge.

**Where the proofs stop**
- They're about calls that return or fail. They don't say that a run ever ends, or that a round or a batch never panics. Nor do they say what's left after a panic, such as one in your step or combiner.
- `Run.resume` has to be given the algorithm that its checkpoint came from, and doesn't check that. `Run.load` checks only the name.

**Only tested**
- The two examples' answers, which are compared with Stet's graph library. After additions they're compared with a fresh run, and tests check which nodes take steps, and that `hops.add_edges` lowers each count only once.
- That a whole run with records dropped along the way ends as it would without, and that its save stays small.
- That `save` accepts a named algorithm's run, unless one of its types skips a field.
- Saving and loading any types but the stand-ins', including the examples' runs.
- Opening an earlier version's saves, and refusing a save of other types or a bare checkpoint that's cut short.
- Upgrading a run's values, which drawn runs check across three versions of a type.
- That `stet check` says the same of a change to a type, whether or not it's in a run.
- Adding up Int and F64 totals.
- Speed. Tests check that a large setting, total, weight or sleeping state doesn't slow a round, that a total that grows is added up quickly, and that a shuffled path is labeled in a few steps for each node.

A plain model of the spec also checks whole runs, including those that fail and those that mix batches with rounds, saves and dropped records. A script checks graphs of a million nodes.

**Checked at run time**
- A change to several bytes of a save is left to its checksum, which misses about one in 2^64.
- A bare checkpoint is refused when it's read if it names a node that its graph doesn't have, has the wrong number of states, has its mail or its awake or woken nodes out of order, has dropped a negative number of records, or holds a dropped total that can't be its last round's. Other damage to one isn't noticed, and can give wrong answers.
- An empty name panics, so for text from outside use `AlgorithmName.of(text)`, which gives none instead.
- An Int total panics if it overflows, even partway through a sum that would fit.
- `edges_from` panics for a node that doesn't exist.
- The examples would panic on a bad address, though each one's step is proved to name only its node's neighbors.
