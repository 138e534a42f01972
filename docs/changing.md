# Changing a run
`run.change(batch)` makes a list of `Change<State, Message, Weight>`, in order. Call it at any pause: before round 0, between rounds, after a round that failed, or once the run is finished. A finished run that now has an awake node or mail goes on with the next round number.

| Change | What it does |
|-|-|
| `:add_node(state)` | Adds a node with the next number and no edges, and wakes it. Later changes can name it. |
| `:add_edge(from, to, weight)` | Adds an edge, and wakes nothing. |
| `:remove_edges(from, to)` | Removes every edge from one node to the other, and wakes nothing. |
| `:set_state(node, state)` | Replaces a state, and wakes nothing. |
| `:send(node, message)` | Puts a message after the node's pending mail. A combiner folds it in last. |
| `:wake(node)`, `:wake_all` | Gives a step in the next round, with `was_woken` set. Waking twice is the same as once. |

If a change names a node that doesn't exist by then, the whole batch is refused with a `BadChange`, which has the first such change's `position`, from 0, and that `node`. An edge's start is checked before its end.

A batch isn't a round, so the next round still sees the last one's total. `batch_activity` counts the nodes added, edges added, edges removed and messages sent by all batches. Those messages count as delivered in the round that reads them.

## A growing graph
The code on this page uses the imports, `graph`, `scores` and `algorithm` of the program in [README.md](../README.md#your-first-algorithm).

```stet
var run = Run.new(graph, algorithm, node => scores[node])
run.play_on()
run.change([:add_edge(2, 3, ()), :add_node(5), :add_edge(3, 4, ()), :wake(2)])
run.play_on()
Console.print("{run.states()}")  // [9, 9, 9, 9, 9]
```

The examples have their own `add_node` and `add_edge`, for a run from `hops.start`, `components.start` or `components.start_shuffled`. After those, at any pause, the run ends with the same counts or labels as a fresh one on the grown graph, and only the nodes that the news reaches take extra steps. `add_edge` refuses an end that doesn't exist with an `UnknownNode`, and changes nothing. **The examples don't repair their answers after any other change,** such as a removal, so start a fresh run then.

```stet
var labeling = components.start_shuffled(graph)
labeling.play_on()
added = components.add_node(edit labeling)
components.add_edge(edit labeling, added, 3, ())  // () is the edge's weight.
labeling.play_on()
Console.print("{components.labels_from(labeling.report())}")  // [0, 0, 0, 3, 3]
```

**To give a hop count many edges at one pause, pass them all to one `hops.add_edges`.** Its time grows about in step with the edges, in any order, and the part of the graph that their news reaches. With `add_edge`, each edge's news spreads by itself, and the time can grow with the square of the graph's size. `add_edges` refuses them all with an `UnknownNode` if any end doesn't exist.

```stet
var counting = hops.start(graph, 0)
counting.play_on()
hops.add_edges(edit counting, [(2, 3, ()), (0, 2, ())])  // Each is (from, to, weight).
counting.play_on()
Console.print("{counting.states().map(count => count else -1)}")  // [0, 1, 1, 2]
```

## A job in two phases
Let the first phase finish, and wake the nodes for the second. None has to stay awake to wait for it. For more phases, say which is next in a message or a state.

```stet
// First the highest scores spread. Then, when it's woken, each node adds its score to the total.
fn spread_then_sum(node: Node<Int, (), Int>, inbox: [Int]) -> Outcome<Int, Int, (), Int> {
  if node.was_woken and node.round > 0 {
    return Outcome { state: node.state, contribution: node.state }
  }

  highest = max(node.state, inbox.max() else node.state)
  is_news = node.round == 0 or highest > node.state
  Outcome { state: highest, messages: if is_news { node.to_neighbors(highest) } else { [] } }
}
```

```stet
var job = Run.new(graph, Algorithm { step: spread_then_sum }, node => scores[node])
job.play_on()
job.change([:wake_all])
job.play_on()
Console.print("{job.rounds().last()?.total else 0}")  // 30
```

## Dropping old records
A run holds a record of each round, so one that goes on for long keeps growing. `run.keep_rounds(count)` keeps the latest `count` records, which is zero or more, and drops any older ones. Call it at any pause. It acts once, so call it regularly, and the run stops growing with its rounds, both in memory and in its saves.

```stet
var run = Run.new(graph, algorithm, node => scores[node])
run.play_on()
run.keep_rounds(2)
Console.print("{run.rounds().map(round => round.activity.steps)}")  // [2, 1]
Console.print("{run.rounds_dropped()} dropped")  // 1 dropped
Console.print("{run.report().activity().steps} steps")  // 7 steps
```

The run and its report list the records that are left, oldest first, so `rounds()[i]` is round number `rounds_dropped() + i`. A report has `rounds_dropped` too, and those rounds' sum as `dropped_activity`, so its `activity()` still covers every round. A report that you took earlier keeps its records.

No step can tell. Even with no record left, the next round has its usual number and sees the last one's total.
