# Think Like a Node

A Stet package for graph algorithms that are written from the view of one node. You write a step function, which takes a node and its inbox, and returns a new state, messages and edge changes. The package runs it in synchronized rounds, wakes only the nodes that have something to do, and returns the final states and activity counts. Between rounds, you can change a run and carry on.

## Start here
Add this folder to your program with `stet add PATH/TO/THIS/FOLDER me/thinknode`.

```stet
import me/thinknode { Algorithm, Node, Outcome, Run }
import me/thinknode/components
import me/thinknode/graphs
import me/thinknode/hops

// Each node learns the highest score of any node that leads to it.
fn spread_highest(node: Node<Int>, inbox: [Int]) -> Outcome<Int, Int> {
  highest = max(node.state, inbox.max() else node.state)
  is_news = node.was_woken or highest > node.state
  Outcome { state: highest, messages: if is_news { node.to_neighbors(highest) } else { [] } }
}

fn higher(a: Int, b: Int) -> Int { max(a, b) }

fn main() {
  graph = graphs.from_pairs(4, [(0, 1), (1, 2)])
  scores = [9, 1, 2, 3]
  algorithm = Algorithm { step: spread_highest, combine: higher }
  var run = Run.new(graph, algorithm, node => scores[node])

  run.advance(2)  // Plays two rounds, and pauses.
  Console.print("{run.states()}")  // [9, 9, 2, 3]

  report = run.finish()
  Console.print("{report.states} in {report.activity().steps} steps")  // [9, 9, 9, 3] in 7 steps

  // Two algorithms come with the package.
  Console.print("{components.label(graph)}")  // [0, 0, 0, 3]
  Console.print("{hops.count(graph, 0).map(count => count else -1)}")  // [0, 1, 2, -1]
}
```

demo/main.stet is a longer program, with named nodes, weights and a total. components.stet and hops.stet are short enough to copy from.

## Graphs
Nodes are numbered from 0, and edges go one way. Make a graph with `graphs.from_pairs`, or for weights, with `Graph<Weight>.new(node_count)`, `add_node()` and `add_edge(from, to, weight)`. `both_ways()` adds the opposite of each edge. Loops and repeated edges are allowed.

## Steps
A step is a named function from a `Node<State, Weight, Total>` and an inbox to an `Outcome<State, Message, Weight, Total>`. Leave out `Weight` and `Total` if you use neither, or write `()` for one. To give a step a setting, store it with the function, as in `step: my_step(_, _, damping)`. A step can't fail or use ports, so it reports trouble in its state or its total.

A Node has `id`, `state`, `edges`, `round` (from 0), `node_count`, `total` and `was_woken`. That's true in round 0, and in the first round completed after a batch woke the node, even if it was already awake. Mail and staying awake don't count. An Outcome has:

| Field | What it does |
|-|-|
| `state` | Replaces the node's state. It's the only field that's required. |
| `messages` | Sends each `Letter { to, message }` to any node. `node.to_neighbors(message)` makes one for each edge. |
| `edge_changes` | Changes the node's own edges, in order. `:add(Edge { to, weight })` adds one, and `:remove(to)` removes all that go to that node. |
| `contribution` | Adds to this round's total, which the next round sees as `node.total`. That's none if no step contributed. |
| `stays_awake` | Asks for a step in the next round. Otherwise the node sleeps until it gets mail or a batch wakes it. |

Every node takes a step in round 0. Nothing that a step does is seen until the next round.

- **Inboxes** are in order of the sender's number, and then as sent. Batches' messages come last. If you need the sender, put it in the message.
- **With `combine`,** a node's messages are folded into one, from first to last.
- **A total** can be an Int or an F64, which is summed in order of node. For several totals, or a largest value, make a record `totals.Summable` by giving it an `add`, which adds a later contribution to it in place.

```stet
import me/thinknode/totals { Summable }

data Histogram { counts: Map<Int, Int> }

Histogram is Summable {
  fn add(edit self, other: Histogram) {
    for group, count in other.counts { @counts.get_or_insert(group, 0) += count }
  }
}
```

If your total still has a `plus(self, other)`, rewrite it as `add(edit self, other)`, and have it change `self` to what it returned. Its totals stay the same.

## Runs
| Call | What it does |
|-|-|
| `Run.new(graph, algorithm, initial_state)` | Sets up a run, paused before round 0. |
| `advance(round_count = 1)` | Plays that many rounds and pauses, or stops early if the run finishes. |
| `is_finished()` | Says whether every node sleeps and no message is pending. |
| `play_on()` | Plays until the run is finished. If your algorithm may never settle, call `advance(limit)` and check `is_finished()` instead. |
| `report()` | Returns a Report of the `states`, `graph`, `rounds` and `batch_activity` so far, at any pause. It's a copy. |
| `finish()` | Plays on, and turns the run into its Report with no copy. If you'll use the run again, call `play_on()`. |
| `change(batch)` | Makes a list of changes (see Changing a run). |
| `keep_rounds(count)` | Drops the records of all but the latest `count` rounds (see Dropping old records). |
| `states()`, `graph()`, `rounds()`, `rounds_dropped()`, `batch_activity()`, `awake_nodes()`, `inbox(node)` | Look inside a paused run. |
| `save()`, `Run.load(saved, algorithm)` | Turn a run into bytes, and back (see Saving). |
| `Run.resume(checkpoint, algorithm)` | Carries on from a `run.checkpoint`. Pass the algorithm that it came from. |

Each of the `rounds` has its `total` and its `activity`: the steps taken, messages sent and delivered, and edges added and removed. `report.activity()` adds them up.

If a step names a node that doesn't exist, the call fails with a `BadAddress`, and that whole round is left unplayed. An `advance` of several rounds keeps those before it.

## Changing a run
`run.change(batch)` makes a list of `Change<State, Message, Weight>`, in order. Call it at any pause: before round 0, between rounds, after a round that failed, or once the run is finished. A finished run that now has an awake node or mail goes on with the next round number.

| Change | What it does |
|-|-|
| `:add_node(state)` | Adds a node with the next number and no edges, and wakes it. Later changes can name it. |
| `:add_edge(from, to, weight)` | Adds an edge, and wakes nothing. |
| `:remove_edges(from, to)` | Removes every edge from one node to the other, and wakes nothing. |
| `:set_state(node, state)` | Replaces a state, and wakes nothing. |
| `:send(node, message)` | Puts a message after the node's pending mail. A combiner folds it in last. |
| `:wake(node)`, `:wake_all` | Gives a step in the next round, with `was_woken` set. Waking twice is the same as once. |

If a change names a node that doesn't exist by then, the whole batch is refused with a `BadChange`, which has the first such change's `position`, from 0, and that `node`. An edge's start is checked before its end.

A batch isn't a round, so the next round still sees the last one's total. `batch_activity` counts the nodes added, edges added, edges removed and messages sent by all batches. Those messages count as delivered in the round that reads them.

### A growing graph
This goes on from the `graph`, `scores` and `algorithm` at the top of this page.

```stet
var run = Run.new(graph, algorithm, node => scores[node])
run.play_on()
run.change([:add_edge(2, 3, ()), :add_node(5), :add_edge(3, 4, ()), :wake(2)])
run.play_on()
Console.print("{run.states()}")  // [9, 9, 9, 9, 9]
```

The examples have their own `add_node` and `add_edge`, for a run from `hops.start`, `components.start` or `components.start_shuffled`. After those, at any pause, the run ends with the same counts or labels as a fresh one on the grown graph, and only the nodes that the news reaches take extra steps. `add_edge` refuses an end that doesn't exist with an `UnknownNode`, and changes nothing. **The examples don't repair their answers after any other change,** such as a removal, so start a fresh run then.

```stet
var labeling = components.start_shuffled(graph)
labeling.play_on()
added = components.add_node(edit labeling)
components.add_edge(edit labeling, added, 3, ())  // () is the edge's weight.
labeling.play_on()
Console.print("{components.labels_from(labeling.report())}")  // [0, 0, 0, 3, 3]
```

**To give a hop count many edges at one pause, pass them all to one `hops.add_edges`.** Its time grows about in step with the edges, in any order, and the part of the graph that their news reaches. With `add_edge`, each edge's news spreads by itself, and the time can grow with the square of the graph's size. A shortcut at every tenth node of a path of 200,000 took 3 minutes that way, and 50 ms with `add_edges`. It refuses them all with an `UnknownNode` if any end doesn't exist.

```stet
var counting = hops.start(graph, 0)
counting.play_on()
hops.add_edges(edit counting, [(2, 3, ()), (0, 2, ())])  // Each is (from, to, weight).
counting.play_on()
Console.print("{counting.states().map(count => count else -1)}")  // [0, 1, 1, 2]
```

### A job in two phases
Let the first phase finish, and wake the nodes for the second. None has to stay awake to wait for it. For more phases, say which is next in a message or a state.

```stet
// First the highest scores spread. Then, when it's woken, each node adds its score to the total.
fn spread_then_sum(node: Node<Int, (), Int>, inbox: [Int]) -> Outcome<Int, Int, (), Int> {
  if node.was_woken and node.round > 0 {
    return Outcome { state: node.state, contribution: node.state }
  }

  highest = max(node.state, inbox.max() else node.state)
  is_news = node.round == 0 or highest > node.state
  Outcome { state: highest, messages: if is_news { node.to_neighbors(highest) } else { [] } }
}
```

```stet
var job = Run.new(graph, Algorithm { step: spread_then_sum }, node => scores[node])
job.play_on()
job.change([:wake_all])
job.play_on()
Console.print("{job.rounds().last()?.total else 0}")  // 30
```

## Dropping old records
A run holds a record of each round, so one that goes on for long keeps growing. `run.keep_rounds(count)` keeps the latest `count` records, which is zero or more, and drops any older ones. Call it at any pause. It acts once, so call it regularly, and the run stops growing with its rounds, both in memory and in its saves.

```stet
var run = Run.new(graph, algorithm, node => scores[node])
run.play_on()
run.keep_rounds(2)
Console.print("{run.rounds().map(round => round.activity.steps)}")  // [2, 1]
Console.print("{run.rounds_dropped()} dropped")  // 1 dropped
Console.print("{run.report().activity().steps} steps")  // 7 steps
```

The run and its report list the records that are left, oldest first, so `rounds()[i]` is round number `rounds_dropped() + i`. A report has `rounds_dropped` too, and those rounds' sum as `dropped_activity`, so its `activity()` still covers every round. A report that you took earlier keeps its records.

No step can tell. Even with no record left, the next round has its usual number and sees the last one's total.

## Saving
To pause for longer than the program runs, give the algorithm a `name`, which is any text but the empty one. The examples have their own. Your own types need to be `Bytes`, with no field skipped.

```stet
algorithm = Algorithm { step: spread_highest, combine: higher, name: "highest 1" }
var run = Run.new(graph, algorithm, node => scores[node])
run.advance(2)
saved = run.save()  // A List<u8>, to keep wherever you like.

loaded = Run.load(saved, algorithm) catch refusal {
  Log.line("can't carry on: {refusal}")
  return
}

Console.print("{loaded.finish().states}")  // [9, 9, 9, 3]
```

`Run.load` fails with the first `LoadError` that applies:

| Case | Why |
|-|-|
| `:unnamed` | The algorithm has no name. |
| `:damaged` | The bytes were changed, cut short or added to, or never came from `save`. |
| `:other_algorithm(names)` | The save is whole, but `names.saved` isn't exactly `names.given`. |
| `:other_types` | The save is whole and has the right name, but can't be read as the algorithm's types. |

Leave out both calls' last parameters, `encode` and `decode`, which have defaults. `save` fails with the first `SaveError` that applies:

| Case | Why |
|-|-|
| `:unnamed` | The algorithm has no name. |
| `:skipped_field` | The type of the state, message, weight or total skips a field, at any depth, even if the run holds no such value. The run can still be played. |
| `:too_deep` | A type that contains itself is nested more deeply than Stet's `bytes` can read. |

There are two limits:
- **The name is all that identifies an algorithm,** so put any version or setting in it, as in `name: "rank 2, damping {damping}"`. A different step under the same name gives wrong answers with no warning.
- **The check on damage is for accidents, and not for forgery.** It's a size and a 64-bit checksum, which anyone can work out for bytes of their own.

A checkpoint that was saved as `bytes.encode(run.checkpoint)` still opens with `bytes.try_decode<Checkpoint<State, Message, Weight, Total>>(saved)`, for `Run.resume`. That way checks neither the name nor for damage, and silently loses a skipped field. `Run.load` refuses its bytes as damaged.

### Changing your types
Once you've run `stet accept`, `stet check` treats the types in a run like any others that you save. It passes a new optional field, and refuses a narrower one.

To change a field's unit, or make a change that the check refuses, give the type a new `version` and an `upgrade` (`stet doc HOW.migrate`). It needs no `is_saved`. States, messages, weights and totals are upgraded as they're read, from a save or a bare checkpoint, once for each version that has come since.

```stet
data AccountV1 is Bytes { dollars: u32 }
data Account { cents: Int }

Account is Bytes {
  version = 2
  fn upgrade(take old: AccountV1) -> Account { Account { cents: Int(old.dollars) * 100 } }
}
```

- **Saves and checkpoints from before the package upgraded them count as version 1,** since they don't say which they hold. If your type was already at a later version when it wrote one, that's upgraded again with no warning, or refused if it can't be read as version 1.
- **If you accepted the type with a `Bytes` line of its own,** `stet check` says that it may also be saved where versions aren't written, as it would without a run. If you only save it in runs, run the `stet accept … Account:same` that it suggests, which vouches for that type alone.
- **A checkpoint inside a record of your own** only has versions if that record's line says `is_saved = true`. The bytes from `save` have them wherever you keep them.
- **A plain number can't be upgraded to a record** as a state or a message, and such a save is refused as other types. If one may change, make it a record from the start.

### Updating the package
Saves and checkpoints from before the package had batches open as runs that have had none, and those from before `keep_rounds` as runs that have dropped nothing. Those versions can't read today's. An earlier save that skipped a field still loads, with that field's default. A pattern that lists every field of a Node or a Report now needs the new fields too, or `..`, and a match on a SaveError needs `:skipped_field`.

If you ran `stet accept` with an earlier version, Stet may say that it can't compare the saved types. **Run the `stet accept … saved:same` that it suggests only while your own saved types are unchanged** since your last accept. It vouches for every type, even those outside the run, so it would let through a change that makes your old data unreadable. Update the package, accept, and only then change your types. If you've changed some already, put them back until you've accepted.

## Speed
A run uses one core. A round's cost depends on its steps and messages, and not on the nodes that sleep, though removing edges takes a pass over that node's edges. With a million nodes, labeling a random graph of three million edges took about 6 s, labeling a grid took 4 s, and counting hops along a path, in a million rounds, took 0.1 s. Saving a run in which every node had mail took about 20 ms, and loading it 30 ms.

A round copies neither the algorithm's settings nor the total that its steps are shown. A total is added up in place, so its time grows in step with its contributions. But a step returns a whole new state, and `combine` returns a new message. So a large state is copied at each of its node's steps, and a combined message that grows may be copied for each thing that's added to it.

A batch's cost depends on its changes, in any order, and not on past rounds, or on the sleeping nodes and the mail that it leaves alone. Waking a million nodes and writing to each took 0.1 s, and 10,000 turns of adding to a path of a million and playing on took 3 ms in all. Two things are paid for once in each batch, so put many such changes in one. Removing edges takes a pass over that node's edges. Waking a node shifts the awake nodes that have higher numbers, so 100,000 batches that each woke one node, from last to first with no round between them, took 1 s. `report()` copies the whole run, so look at `states()` between small changes.

Dropping records takes a pass over those that go, and shifts those that stay. A million turns of sending a message, playing on and keeping 100 records took 0.2 s, and left a save of 5 KB for 1,000 nodes. Keeping 10,000 after each turn took 10 s, so if you keep that many, drop less often.

`components.label` shuffles the nodes' numbers for its run, so that no ordinary way of numbering or shuffling a graph slows it down. The shuffle's seed is a hash of the graph's nodes and edges, so the same graph always gives the same run. **That's no secret, so a graph that's built or grown on purpose can still be slow,** taking time that grows with the square of its size. `components.start` can't shuffle, since its states are the labels. On a long path or a grid that's numbered in order, most of its nodes change their label in every round, so a path of 20,000 nodes or a grid of 500 by 500 takes it about 13 s. For a labeling that's as quick as `label` and can be paused, use `start_shuffled`. Its states aren't the labels, so end with `labels_from`.

```stet
var run = components.start_shuffled(graph)
run.advance(100)
saved = run.save()

loaded = Run.load(saved, components.shuffled_algorithm<()>())  // () is the graph's Weight.
labels = components.labels_from(loaded.finish())
```

## What's proved
The rules below are proved for stand-in algorithms over Ints (proved.stet), whose step, combiner, total and initial states can give any answers. **The proofs aren't repeated for your own types or functions.**

**A round** (the claims of `Run.play_round`, in the terms of round_rules.stet)
- Each inbox has exactly the messages that the round sent to that node, once each, by sender and then as sent. With a combiner, it has the one message that they combine into, from first to last.
- A node that's awake or has mail gets the state and the sleep that its step asks for, given its inbox and the run as it was before the round. Its `was_woken` is true in round 0, or if a batch has woken it since the last round, and at no other time. Any other node keeps its state and stays asleep.
- A node's edges are what its step's changes make of them, taken one at a time. No other edge changes.
- The round's total is its contributions, added by the total's `add` in order of node, or none if there aren't any. That's what the next round's steps see.
- Its activity counts exactly the steps taken, the messages sent and delivered, and the edges added and removed. Earlier rounds' records don't change, and `report.activity()` is the sum of them all, dropped or not.
- The counts balance. Every message that was pending is counted as delivered. Without a combiner, as many are left pending as were sent. The number of edges changes by those added less those removed.
- It fails exactly when a message or an edge change names a node that doesn't exist. It then names the first such address, and changes nothing.

**A run**
- It starts with the given graph and states, every node awake, no mail and nothing dropped.
- `is_finished()` is true exactly when every node sleeps and no message is pending, and `play_on()` and `finish()` only succeed with a finished run. A report has just what its run has.
- `advance` plays that many rounds, unless the run finishes first. If it fails, the run is paused just before the round that failed.
- Pausing a run and resuming it from its checkpoint never changes how it ends: it gives the same report, or fails with the same bad address. Calling `advance` again after a failure doesn't change that either.
- A checkpoint whose states, messages, weights and totals are Ints is read back from bytes just as it was.

**A batch** (the claims of `Run.change`, in the terms of batch_rules.stet)
- It's refused exactly when a change names a node that doesn't exist by then. It then gives the first such change and node, and changes nothing.
- Otherwise the states, the edges, the inboxes, and which nodes are awake and woken, are as its changes would leave them one at a time. No round's record changes.
- Without a combiner, each inbox has what it had, and then the batch's messages for that node, once each and in order. With one, they're folded in last.
- It never leaves a run finished if it adds a node, sends a message or wakes a node by its number.
- The nodes and edges that it adds and the messages that it sends are counted exactly, and the number of edges changes by those added less those removed. A round leaves those counts alone.
- In the two examples, `add_node` returns the new node's number. `add_edge` and `hops.add_edges` fail exactly when an end doesn't exist, and then change nothing.

**Dropping records** (the claims of `Run.keep_rounds`)
- It leaves exactly the latest records, unchanged and in order, and counts the rest as dropped. If there are no more than were asked for, it changes nothing.
- A report sums to the same activity after it as before. A round adds just its own record, and neither a round nor a batch changes the count or the sum of those dropped, so every round is counted exactly once.
- The states, edges, mail, awake and woken nodes, and batches' counts stay as they were. Each step of the next round sees just what it would have seen without the drop, including the round's number and the last total.

**A save** (proved.stet)
- Loading what `save` returned, with the same algorithm, gives exactly the run that was saved, whatever batches it has had and records it has dropped.
- A save with any one byte changed, or that's cut short or added to, is refused as damaged by every algorithm that has a name.
- A whole save is refused under any other name, and the failure gives both names. An algorithm with no name is refused by both calls.
- Loading never panics, whatever the bytes.

**A graph.** `new`, `from_pairs`, `add_node`, `add_edge` and `both_ways` make exactly the nodes and edges that they should, and fail only when an edge's end doesn't exist. `to_neighbors` addresses one copy of the message along each edge.

**Where the proofs stop**
- They're about calls that return or fail. They don't say that a run ever ends, or that a round or a batch never panics. Nor do they say what's left after a panic, such as one in your step or combiner.
- `Run.resume` has to be given the algorithm that its checkpoint came from, and doesn't check that. `Run.load` checks only the name.

**Only tested**
- The two examples' answers, which are compared with Stet's graph library. After additions they're compared with a fresh run, and tests check which nodes take steps, and that `hops.add_edges` lowers each count only once.
- That a whole run with records dropped along the way ends as it would without, and that its save stays small.
- That `save` accepts a named algorithm's run, unless one of its types skips a field.
- Saving and loading any types but the stand-ins', including the examples' runs.
- Opening an earlier version's saves, and refusing a save of other types or a bare checkpoint that's cut short.
- Upgrading a run's values, which drawn runs check across three versions of a type.
- That `stet check` says the same of a change to a type, whether or not it's in a run.
- Adding up Int and F64 totals.
- Speed. Tests check that a large setting, total, weight or sleeping state doesn't slow a round, that a total that grows is added up quickly, and that a shuffled path is labeled in a few steps for each node.

A plain model of the spec also checks whole runs, including those that fail and those that mix batches with rounds, saves and dropped records. A script checks graphs of a million nodes.

**Checked at run time**
- A change to several bytes of a save is left to its checksum, which misses about one in 2^64.
- A bare checkpoint is refused when it's read if it names a node that its graph doesn't have, has the wrong number of states, has its mail or its awake or woken nodes out of order, has dropped a negative number of records, or holds a dropped total that can't be its last round's. Other damage to one isn't noticed, and can give wrong answers.
- An empty name panics, so for text from outside use `AlgorithmName.of(text)`, which gives none instead.
- An Int total panics if it overflows, even partway through a sum that would fit.
- `edges_from` panics for a node that doesn't exist.
- The examples would panic on a bad address, though each one's step is proved to name only its node's neighbors.
