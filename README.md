# Think Like a Node

This is a Stet package for running your own graph algorithms. Many of those, such as finding shortest routes or connected groups, are easiest to write from the view of one node that hears from its neighbors.

You write what one node does with the messages that it has been sent, as a function called a *step*. The package calls it in rounds, for just the nodes that have something to do, and delivers each message in the next round. When every node is asleep and no message is left, you get each node's final state, and counts of the work that was done. Between rounds, you can pause a run, look inside it, change it or save it.

## Your first algorithm
Add the package to your program with `stet add PATH/TO/THIS/FOLDER me/thinknode`. Then put this in src/main.stet, and run it with `stet run`.

```stet
import me/thinknode { Algorithm, Node, Outcome, Run }
import me/thinknode/components
import me/thinknode/graphs
import me/thinknode/hops

// Each node learns the highest score of any node that leads to it.
fn spread_highest(node: Node<Int>, inbox: [Int]) -> Outcome<Int, Int> {
  highest = max(node.state, inbox.max() else node.state)
  is_news = node.was_woken or highest > node.state
  Outcome { state: highest, messages: if is_news { node.to_neighbors(highest) } else { [] } }
}

fn higher(a: Int, b: Int) -> Int { max(a, b) }

fn main() {
  graph = graphs.from_pairs(4, [(0, 1), (1, 2)])
  scores = [9, 1, 2, 3]
  algorithm = Algorithm { step: spread_highest, combine: higher }
  var run = Run.new(graph, algorithm, node => scores[node])

  run.advance(2)  // Plays two rounds, and pauses.
  Console.print("after two rounds: {run.states()}")

  report = run.finish()
  Console.print("at the end: {report.states}, in {report.activity().steps} steps")

  // Two algorithms come with the package.
  Console.print("components: {components.label(graph)}")
  Console.print("hops from node 0: {hops.count(graph, 0).map(count => count else -1)}")
}
```

It prints this:

```text
after two rounds: [9, 9, 2, 3]
at the end: [9, 9, 9, 3], in 7 steps
components: [0, 0, 0, 3]
hops from node 0: [0, 1, 2, -1]
```

The graph has four nodes, with edges from 0 to 1 and from 1 to 2, and each node starts with its score as its state. In round 0, every node is woken, and sends its score along its edges. In round 1, node 1 hears of the 9 and passes it on. In round 2, node 2 hears of it and has nobody to tell, so the run is finished.

The last two lines use the package's examples. `components.label` gives each node the smallest number in its connected component, whichever way the edges point. `hops.count` gives the fewest edges that lead from a source to each node, following their direction, or none if the node can't be reached.

To write your own, copy from [components.stet](components.stet) or the first part of [hops.stet](hops.stet). [demo/main.stet](demo/main.stet) is a longer program, with named nodes, weights and a total.

## Making a graph
Nodes are numbered from 0, and edges go one way. Loops and repeated edges are allowed. `graphs.from_pairs` makes a graph with no weights. For one with weights, start with `Graph<Weight>.new(node_count)`, and call `add_node()` and `add_edge(from, to, weight)`. `both_ways()` returns the graph with the opposite of each edge added.

## Writing a step
A step is a named function that takes a `Node<State, Weight, Total>` and an inbox, and returns an `Outcome<State, Message, Weight, Total>`. You choose those four types. Leave out `Weight` and `Total` if you use neither, or write `()` for the one that you don't use.

Every node takes a step in round 0. After that, a node only takes one if it has mail or is awake. Nothing that a step does is seen until the next round.

The Node tells a step its `id`, `state` and `edges`, the number of the `round`, the graph's `node_count` and the last round's `total`. It also has `was_woken`, which is true in round 0. Later you can wake a node with a *batch*, which is a list of changes that you make between rounds. `was_woken` is then true in the first round that's completed, even if the node was already awake. Getting mail or staying awake doesn't set it.

The Outcome says what the node does. It can't add or remove nodes.

| Field | What it does |
|-|-|
| `state` | Replaces the node's state. It's the only field that's required. |
| `messages` | Sends each `Letter { to, message }` to any node. `node.to_neighbors(message)` makes one for each edge. |
| `edge_changes` | Changes the node's own edges, in order. `:add(Edge { to, weight })` adds one, and `:remove(to)` removes all that go to that node. |
| `contribution` | Adds to this round's total, which the next round sees as `node.total`. That's none if no step contributed. |
| `stays_awake` | Asks for a step in the next round. Otherwise the node sleeps until it gets mail or a batch wakes it. |

A step can't fail or use ports, so it reports trouble in its state or its total. To give it a setting, store that with the function, as in `step: my_step(_, _, damping)`.

An inbox is in order of the sender's number, and then as sent, with any messages from batches last. If you need the sender, put it in the message. If you give the algorithm a `combine` function, as the program above does, each node's messages are folded into one, from first to last.

A total lets the nodes work out one value together, such as how many of them changed. It can be an Int or an F64, and is summed in order of node. For several totals, or a largest value, make a record `totals.Summable` by giving it an `add`, which adds a later contribution to it in place.

```stet
import me/thinknode/totals { Summable }

data Histogram { counts: Map<Int, Int> }

Histogram is Summable {
  fn add(edit self, other: Histogram) {
    for group, count in other.counts { @counts.get_or_insert(group, 0) += count }
  }
}
```

## Running it
A Run is an algorithm at work on a graph, and is always paused between two rounds.

| Call | What it does |
|-|-|
| `Run.new(graph, algorithm, initial_state)` | Sets up a run, paused before round 0. |
| `advance(round_count = 1)` | Plays that many rounds and pauses, or stops early if the run finishes. |
| `is_finished()` | Says whether every node sleeps and no message is pending. |
| `play_on()` | Plays until the run is finished. If your algorithm may never settle, call `advance(limit)` and check `is_finished()` instead. |
| `report()` | Returns a Report of the `states`, `graph`, `rounds` and `batch_activity` so far, at any pause. It's a copy. |
| `finish()` | Plays on, and turns the run into its Report with no copy. If you'll use the run again, call `play_on()`. |
| `change(batch)` | Makes a list of changes (see [Changing a run](docs/changing.md)). |
| `keep_rounds(count)` | Drops the records of all but the latest `count` rounds (see [Dropping old records](docs/changing.md#dropping-old-records)). |
| `states()`, `graph()`, `rounds()`, `rounds_dropped()`, `batch_activity()`, `awake_nodes()`, `inbox(node)` | Look inside a paused run. |
| `save()`, `Run.load(saved, algorithm)` | Turn a run into bytes, and back (see [Saving](docs/saving.md)). |
| `Run.resume(checkpoint, algorithm)` | Carries on from a `run.checkpoint`. Pass the algorithm that it came from. |

A run keeps a record of each round in `rounds`. A record has the round's `total` and its `activity`, which counts the steps taken, the messages sent and delivered, and the edges added and removed. `report.activity()` adds up the activity of every round that was played, including those whose records have been dropped from `rounds`.

If a step names a node that doesn't exist, the call fails with a `BadAddress`, and that whole round is left unplayed. An `advance` of several rounds keeps those before it.

## What's proved, and what's only tested
Stet proves these rules, which [The proofs in detail](#the-proofs-in-detail) states exactly:
- Each message arrives once, in the next round, and inboxes are in the order that's given above.
- Just the nodes that are awake or have mail take a step, and a round does what those steps ask, or fails and changes nothing. Its counts are exact.
- A run is finished exactly when every node sleeps and no message is pending.
- Pausing and resuming never changes how a run ends.
- A batch has the effect of its changes made one at a time, or is refused and has none.
- Dropping records changes nothing that the next round's steps see, and every round is still counted.
- Loading a save gives the run that was saved. A save is refused if one byte was changed, if it was cut short or added to, or if it has another algorithm's name.

The proofs have three limits:
- **They aren't repeated for your own types or functions.** They're made for stand-in algorithms over Ints (proved.stet), whose step, combiner, total and initial states can give any answers.
- They're about calls that return or fail. They don't say that a run ever ends, or that a round or a batch never panics. Nor do they say what's left after a panic, such as one in your step or combiner.
- `Run.resume` has to be given the algorithm that its checkpoint came from, and doesn't check that. `Run.load` checks only the name.

The rest is only tested:
- The two examples' answers are compared with Stet's graph library, and after additions, with a fresh run. Tests also check which nodes take steps, and that `hops.add_edges` lowers each count only once.
- Tests add up Int and F64 totals.
- Tests check that a whole run with records dropped along the way ends as it would without, and that its save stays small.
- Tests save and load types other than the stand-ins', including the examples' runs. They check that `save` accepts a named algorithm's run, unless a type skips a field or a value is nested too deeply.
- Tests open earlier versions' saves, and check that a save of other types and a bare checkpoint that's cut short are refused.
- Generated runs check that values are upgraded across three versions of a type. A script checks that `stet check` says the same of a change to a type, whether or not it's in a run.
- Tests of speed check that a large setting, total, weight or sleeping state doesn't slow a round, that a total that grows is added up quickly, and that a shuffled path is labeled in a few steps for each node.

A plain model of the spec also checks whole runs, including those that fail and those that mix batches with rounds, saves and dropped records. One script checks graphs of a million nodes, and another runs the program at the top of this page.

## Where to read more
- [Changing a run](docs/changing.md) shows how to add nodes, edges and messages between rounds, run a job in phases, and drop old records.
- [Saving](docs/saving.md) shows how to keep a paused run as bytes, and says which mistakes loading can't notice.
- [Updating](docs/updating.md) says what to do when you take a new version of this package, or change a type that you've saved. Read it before you do either.
- [Speed](docs/speed.md) says what each call costs, and which uses are slow.

## The proofs in detail
All of these have the three limits above.

**A round** (the claims of `Run.play_round`, in the terms of round_rules.stet)
- Each inbox has exactly the messages that the round sent to that node, once each, by sender and then as sent. With a combiner, it has the one message that they combine into, from first to last.
- A node that's awake or has mail gets the state and the sleep that its step asks for, given its inbox and the run as it was before the round. Its `was_woken` is true in round 0, or if a batch has woken it since the last round, and at no other time. Any other node keeps its state and stays asleep.
- A node's edges are what its step's changes make of them, taken one at a time. No other edge changes.
- The round's total is its contributions, added by the total's `add` in order of node, or none if there aren't any. That's what the next round's steps see.
- Its activity counts exactly the steps taken, the messages sent and delivered, and the edges added and removed. Earlier rounds' records don't change, and `report.activity()` is the sum of them all, dropped or not.
- The counts balance. Every message that was pending is counted as delivered. Without a combiner, as many are left pending as were sent. The number of edges changes by those added less those removed.
- It fails exactly when a message or an edge change names a node that doesn't exist. It then names the first such address, and changes nothing.

**A run** (the claims in thinknode.stet and proved.stet, in the terms of run_rules.stet)
- It starts with the given graph and states, every node awake, no mail and nothing dropped.
- `is_finished()` is true exactly when every node sleeps and no message is pending, and `play_on()` and `finish()` only succeed with a finished run. A report has just what its run has.
- `advance` plays that many rounds, unless the run finishes first. If it fails, the run is paused just before the round that failed.
- Pausing a run and resuming it from its checkpoint never changes how it ends: it gives the same report, or fails with the same bad address. Calling `advance` again after a failure doesn't change that either.
- A checkpoint whose states, messages, weights and totals are Ints is read back from bytes just as it was.

**A batch** (the claims of `Run.change`, in the terms of batch_rules.stet)
- It's refused exactly when a change names a node that doesn't exist by then. It then gives the first such change and node, and changes nothing.
- Otherwise the states, the edges, the inboxes, and which nodes are awake and woken, are as its changes would leave them one at a time. No round's record changes.
- Without a combiner, each inbox has what it had, and then the batch's messages for that node, once each and in order. With one, they're folded in last.
- It never leaves a run finished if it adds a node, sends a message or wakes a node by its number.
- The nodes and edges that it adds and the messages that it sends are counted exactly, and the number of edges changes by those added less those removed. A round leaves those counts alone.
- In the two examples, `add_node` returns the new node's number. `add_edge` and `hops.add_edges` fail exactly when an end doesn't exist, and then change nothing.

**Dropping records** (the claims of `Run.keep_rounds`, in the terms of record_rules.stet)
- It leaves exactly the latest records, unchanged and in order, and counts the rest as dropped. If there are no more than were asked for, it changes nothing.
- A report sums to the same activity after it as before. A round adds just its own record, and neither a round nor a batch changes the count or the sum of those dropped, so every round is counted exactly once.
- The states, edges, mail, awake and woken nodes, and batches' counts stay as they were. Each step of the next round sees just what it would have seen without the drop, including the round's number and the last total.

**A save** (proved.stet)
- Loading what `save` returned, with the same algorithm, gives exactly the run that was saved, whatever batches it has had and records it has dropped.
- A save with any one byte changed, or that's cut short or added to, is refused as damaged by every algorithm that has a name.
- A whole save is refused under any other name, and the failure gives both names. An algorithm with no name is refused by both calls.
- Loading never panics, whatever the bytes.

**A graph.** `new`, `from_pairs`, `add_node`, `add_edge` and `both_ways` make exactly the nodes and edges that they should, and fail only when an edge's end doesn't exist. `to_neighbors` addresses one copy of the message along each edge.

## What's checked at run time
- A change to several bytes of a save is left to its checksum, which misses about one in 2^64.
- A bare checkpoint is refused when it's read if it names a node that its graph doesn't have, has the wrong number of states, has its mail or its awake or woken nodes out of order, has dropped a negative number of records, or holds a dropped total that can't be its last round's. Other damage to one isn't noticed, and can give wrong answers.
- An empty name panics, so for text from outside use `AlgorithmName.of(text)`, which gives none instead.
- An Int total panics if it overflows, even partway through a sum that would fit.
- `edges_from` panics for a node that doesn't exist.
- The examples would panic on a bad address, though each one's step is proved to name only its node's neighbors.
