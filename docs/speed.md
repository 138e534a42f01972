# Speed
A run uses one core. The times on this page are rough, and will differ on your machine.

## Rounds
A round's cost depends on its steps and messages, and not on the nodes that sleep. It copies neither the algorithm's settings nor the total that its steps are shown. A total is added up in place, so its time grows in step with its contributions.

| With a million nodes | Time |
|-|-|
| Labeling a random graph of three million edges | 6 s |
| Labeling a grid | 4 s |
| Counting hops along a path, in a million rounds | 0.1 s |
| Saving a run in which every node has mail | 20 ms |
| Loading that run | 30 ms |

Three things can make a round slow:
- A step returns a whole new state, so a large state is copied at each of its node's steps.
- `combine` returns a new message, so a combined message that grows may be copied for each thing that's added to it.
- Removing edges takes a pass over all of that node's edges, even to remove one.

## Batches
A batch's cost depends on its changes, in any order, and not on past rounds, or on the sleeping nodes and the mail that it leaves alone. Waking a million nodes and writing to each took 0.1 s, and 10,000 turns of adding to a path of a million and playing on took 3 ms in all.

Two things are paid for once in each batch, so put many such changes in one:
- Removing edges takes a pass over that node's edges.
- Waking a node shifts the awake nodes that have higher numbers. So 100,000 batches that each woke one node, from last to first with no round between them, took 1 s.

`report()` copies the whole run, so look at `states()` between small changes.

## Dropping records
Dropping records takes a pass over those that go, and shifts those that stay. A million turns of sending a message, playing on and keeping 100 records took 0.2 s, and left a save of 5 KB for 1,000 nodes. Keeping 10,000 after each turn took 10 s, so if you keep that many, drop less often.

## Counting hops
To add many edges at one pause, pass them all to one `hops.add_edges` (see [A growing graph](changing.md#a-growing-graph)). A shortcut at every tenth node of a path of 200,000 took 50 ms that way, and 3 minutes with an `add_edge` for each.

## Labeling components
`components.label` shuffles the nodes' numbers for its run, so that no ordinary way of numbering or shuffling a graph slows it down. The shuffle's seed is a hash of the graph's nodes and edges, so the same graph always gives the same run. **That's no secret, so a graph that's built or grown on purpose can still be slow,** taking time that grows with the square of its size.

`components.start` can't shuffle, since its states are the labels. On a long path or a grid that's numbered in order, most of its nodes change their label in every round, so a path of 20,000 nodes or a grid of 500 by 500 takes it about 13 s. For a labeling that's as quick as `label` and can be paused, use `start_shuffled`. Its states aren't the labels, so end with `labels_from`.

```stet
var run = components.start_shuffled(graph)
run.advance(100)
saved = run.save()

loaded = Run.load(saved, components.shuffled_algorithm<()>())  // () is the graph's Weight.
labels = components.labels_from(loaded.finish())
```

The shuffle only covers the nodes that a run starts with, so start with as many as you can. An empty shuffled run that was given a million nodes by `add_node`, and then a path's edges from its far end, took 27 s. With the nodes there from the start, it took 0.7 s.
