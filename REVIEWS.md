# Reviews

## 2027-01-07, at a5de2f7
One bug was found, and it's a slowdown. I saw no wrong answer, lost data or panic in any use that README.md allows. Everything was tried from a separate program that added the package with `stet add`, and timed after `stet build`.

### Bug: a hop count that's given many shortcuts at one pause takes minutes, where a fresh count takes milliseconds
**Input.** A path of 200,000 nodes has an edge from each to the next. Count hops from node 0, and play on. Then add an edge from every tenth node to the tenth after it, and play on once.

```stet
n = 200_000
var run = hops.start(graphs.from_pairs(n, List.filled_by(n - 1, i => (i, i + 1))), 0)
run.play_on()
for i in 0..n - 10 by 10 { hops.add_edge(edit run, i, i + 10, ()) }
run.play_on()
```

**The right answer** is the grown graph's counts, in seconds at most. A fresh count of that graph takes 13 ms. The owner asked for `add_edge` to save the cost of starting again, and README.md gives no warning that it can cost far more.

**What it did.** The counts were right, but took 192 s and 2 billion steps. Twice the nodes take four times as long. Other ordinary graphs do the same:

| Graph, and the edges added at one pause | Grown | Fresh |
|-|-|-|
| That path, with 40,000 nodes | 6 s, 80 million steps | 2 ms, 84,000 steps |
| That path, with 200,000 nodes | 192 s, 2,000 million steps | 13 ms, 420,000 steps |
| A grid of 1,000 by 1,000, with edges right and down and its source at the top left, gains each diagonal down and right | 50 s, 334 million steps | 162 ms, 3 million steps |
| The source's path of 40,000 nodes gains an edge from its node 2i to node i of a separate path of 20,000, for each i | 13 s, 200 million steps | 6 ms, 140,000 steps |

### For the owner to decide
README.md names the first two, and no ticket has settled them.
- **Should `save` refuse a type that skips a field?** A state `{ kept: 1, lost: 2 }`, whose Bytes line says `skip lost`, was saved and loaded with no failure, and came back with `lost: 0`.
- **Should keeping many records after every turn be quick?** The ticket's million turns took 0.2 s keeping 100, 5 s keeping 10,000, and 57 s keeping 100,000.
- **Is it too slow to label a graph whose nodes all came from `add_node`?** An empty `start_shuffled` run was given a million nodes, and then a path's edges from its far end, at one pause. That took 27 s. With the nodes there from the start it took 0.7 s, and `label` takes 4 s.

Earlier tickets accepted these gaps, which README.md also names. They can still hurt:
- `Run.resume` takes the wrong algorithm. A shuffled labeling of 2 nodes and no edges gained a node, was resumed with `components.algorithm()`, and gained 3 more. Its labels were 0, 1, 2, 3, 4, 2, which joins two nodes that have no edge.
- A damaged bare checkpoint may open. Of the 1,264 one-bit changes to a hop count of six nodes after two rounds, 154 opened, and 28 of those ended with wrong counts.
- A hop count keeps its old counts after a batch removes an edge, with no warning.
- A combiner that merges Maps took 1 s for 40,000 messages to one node, and 4 s for 80,000.
- `components.start` took 15 s on a path of 20,000 nodes that's numbered in order.

### What held
- README.md's programs print what it says.
- 20,000 random runs mixed rounds, bad addresses, batches, saves, bare checkpoints and keeping 0 to 2 records. Each matched a twin that was never trimmed or saved, and had its changes one at a time. They used Text states, optional messages, NaN and -0.0 as weights, a Map as the total, odd names and empty graphs, with a combiner and without.
- 100,000 small graphs grew by the examples' calls, between rounds, saves and drops. Their counts and both labelings matched a plain calculation.
- A run that was trimmed through 20 million turns stayed at 14 MB of memory, and saved as 3 KB. Keeping 2^56 records, or advancing that many rounds, works.
- A million states and messages of type `()` are saved and loaded. A state that contains itself is loaded at every depth that `save` accepts, even at 64 KB a level, and a chain of a million is refused as too deep. A state whose field was renamed is refused as other types.
- The proof prints "Not proved, since this program doesn't build their code" for some lines of batches.stet. Batches are still proved for the stand-ins: in a scratch copy, checking an edge's end before its start made a claim fail, and so did folding a batch's message in first.
