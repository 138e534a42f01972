# Reviews

## 2027-01-07, at a5de2f7
One bug was found, and it's a slowdown. I saw no wrong answer, lost data or panic in any use that README.md allows. Everything was tried from a separate program that added the package with `stet add`, and timed after `stet build`.

### Bug: a hop count that's given many shortcuts at one pause takes minutes, where a fresh count takes milliseconds
**Input.** A path of 200,000 nodes has an edge from each to the next. Count hops from node 0, and play on. Then add an edge from every tenth node to the tenth after it, and play on once.

```stet
n = 200_000
var run = hops.start(graphs.from_pairs(n, List.filled_by(n - 1, i => (i, i + 1))), 0)
run.play_on()
for i in 0..n - 10 by 10 { hops.add_edge(edit run, i, i + 10, ()) }
run.play_on()
```

**The right answer** is the grown graph's counts, in seconds at most. A fresh count of that graph takes 13 ms. The owner asked for `add_edge` to save the cost of starting again, and README.md gives no warning that it can cost far more.

**What it did.** The counts were right, but took 192 s and 2 billion steps. Twice the nodes take four times as long. Other ordinary graphs do the same:

| Graph, and the edges added at one pause | Grown | Fresh |
|-|-|-|
| That path, with 40,000 nodes | 6 s, 80 million steps | 2 ms, 84,000 steps |
| That path, with 200,000 nodes | 192 s, 2,000 million steps | 13 ms, 420,000 steps |
| A grid of 1,000 by 1,000, with edges right and down and its source at the top left, gains each diagonal down and right | 50 s, 334 million steps | 162 ms, 3 million steps |
| The source's path of 40,000 nodes gains an edge from its node 2i to node i of a separate path of 20,000, for each i | 13 s, 200 million steps | 6 ms, 140,000 steps |

### For the owner to decide
README.md names the first two, and no ticket has settled them.
- **Should `save` refuse a type that skips a field?** A state `{ kept: 1, lost: 2 }`, whose Bytes line says `skip lost`, was saved and loaded with no failure, and came back with `lost: 0`.
- **Should keeping many records after every turn be quick?** The ticket's million turns took 0.2 s keeping 100, 5 s keeping 10,000, and 57 s keeping 100,000.
- **Is it too slow to label a graph whose nodes all came from `add_node`?** An empty `start_shuffled` run was given a million nodes, and then a path's edges from its far end, at one pause. That took 27 s. With the nodes there from the start it took 0.7 s, and `label` takes 4 s.

Earlier tickets accepted these gaps, which README.md also names. They can still hurt:
- `Run.resume` takes the wrong algorithm. A shuffled labeling of 2 nodes and no edges gained a node, was resumed with `components.algorithm()`, and gained 3 more. Its labels were 0, 1, 2, 3, 4, 2, which joins two nodes that have no edge.
- A damaged bare checkpoint may open. Of the 1,264 one-bit changes to a hop count of six nodes after two rounds, 154 opened, and 28 of those ended with wrong counts.
- A hop count keeps its old counts after a batch removes an edge, with no warning.
- A combiner that merges Maps took 1 s for 40,000 messages to one node, and 4 s for 80,000.
- `components.start` took 15 s on a path of 20,000 nodes that's numbered in order.

### What held
- README.md's programs print what it says.
- 20,000 random runs mixed rounds, bad addresses, batches, saves, bare checkpoints and keeping 0 to 2 records. Each matched a twin that was never trimmed or saved, and had its changes one at a time. They used Text states, optional messages, NaN and -0.0 as weights, a Map as the total, odd names and empty graphs, with a combiner and without.
- 100,000 small graphs grew by the examples' calls, between rounds, saves and drops. Their counts and both labelings matched a plain calculation.
- A run that was trimmed through 20 million turns stayed at 14 MB of memory, and saved as 3 KB. Keeping 2^56 records, or advancing that many rounds, works.
- A million states and messages of type `()` are saved and loaded. A state that contains itself is loaded at every depth that `save` accepts, even at 64 KB a level, and a chain of a million is refused as too deep. A state whose field was renamed is refused as other types.
- The proof prints "Not proved, since this program doesn't build their code" for some lines of batches.stet. Batches are still proved for the stand-ins: in a scratch copy, checking an edge's end before its start made a claim fail, and so did folding a batch's message in first.

## 2027-01-08, at 1aadf62
This review looked where the last one didn't, mostly at what happens to saves when the user's program changes. It found three bugs, worst first. The code is as it was, so the last review's bug and questions are still open. Everything was tried from separate programs that added the package with `stet add`, and timed after `stet build`.

### Bug 1: a loaded state skips its type's `upgrade`, and has wrong values with no warning
**Input.** Save a run named "accounts", of two nodes whose states have the balances 3 and 4, in dollars.

```stet
data Account is Bytes { balance: u32 }
```

Then change the type to cents, as `stet doc HOW.migrate` says to, and load that save under the same name.

```stet
data Account { balance: Int }
Account is Bytes {
  version = 2
  fn upgrade(take old: AccountV1) -> Account { Account { balance: Int(old.balance) * 100 } }
}

data AccountV1 is Bytes { balance: u32 }
```

**The right answer** is 300 and 400, or else a refusal. A pause must never change the result, and all that README.md asks of a type is that it's `Bytes` with no field skipped. The same states, in a saved record of the program's own, came back as 300 and 400. NOTES.md says that a save doesn't record its types, but this type declares its version and how to convert it.

**What it did.** `Run.load` succeeded, with 3 and 4 cents. Saying `is_saved = true` on Account, in both versions, made no difference. If the program has never run `stet accept`, nothing warns of this. If it has, `stet check` stops it, and says to mark the outermost saved type, which is the package's. The other ways that it offers are to keep the old type, to give up the old saves, or to accept `Account:same`. After that last, the release passed, and loaded 3 and 4.

### Bug 2: in a released program, a safe change to a state's type fails the build, and the way past lets unsafe ones through
**Input.** A program saves a run whose state is `data Score is Bytes { points: Int = 0 }`. Separately it saves a `data Settings is Bytes { limit: Int = 0 }`, with the limit -7. Run `stet accept`, as a release requires. Then, with the package unchanged, make one of the changes below, and run `stet check`.

**The right answer** is what Stet gives for those types when they aren't in a run. It passes a new optional field, and refuses a narrower one, with an example of a value that would be lost.

**What it did.** All three got just the same error: "Stet can't compare the saved types with today's (`()` doesn't meet the trait `Summable`…)". A run with an Int total got it too, for the first change and for narrowing `points`. The error suggests `stet accept … saved:same`, which is also README.md's advice when those words appear after an update of the package.

| Change | Without the package | With it |
|-|-|-|
| Score gains `note: Text? = none` | Passes | Fails to build |
| `points` becomes a u8, where 999 was saved | Refused, naming the field | After `saved:same`, it's released, and refuses its old run as other types |
| Score gains `note`, and `limit` becomes a u8 | `limit` is refused, naming the field | `limit` isn't mentioned. After `saved:same`, it's released, and can't read its old Settings |

A renamed field of the state is still reported properly. I didn't work out whether the package or the toolchain is at fault.

### Bug 3: `components.label` takes minutes on a path that its user shuffled with the seed 0
**Input.** Give each node a random place in a line, and join the neighbors.

```stet
n = 40_000
var places = List<Int>.filled_by(n, node => node), rng = random.new(0)
rng.shuffle(edit places)
line = List<Int>.filled_by(n, node => node).sorted_by(node => places[node])
labels = components.label(graphs.from_pairs(n, List.filled_by(n - 1, i => (line[i], line[i + 1]))))
```

**The right answer** is all zeros, in well under a second. With the seed 1 it takes 146 ms. README.md says that `label` shuffles so that the numbering doesn't slow it down, and names no exception. It takes a coincidence, but 0 is a common seed, and anyone who supplies a graph can do it on purpose.

**What it did.** The labels were right, but took 116 s. With 20,000 nodes they took 25 s.

### For the owner to decide
README.md names both of these costs, and the last review didn't try them.
- **Should a hub lose one edge quickly?** Finding a 3-core by removing edges, on a path whose nodes are all joined to one hub, takes two edges from the hub in each round. With 500,000 nodes that took 118 s, against 0.24 s for a step that only counts them. And 100,000 batches that each removed one of a hub's 100,000 edges took 7 s.
- **Should a state that grows be quick?** One node that adds each message to a List took 2 s for 100,000 turns, and 10 s for 200,000.

### What held
- 26 types were each saved and loaded as the state, message, weight and total at once, on 1 to 70,000 nodes, with a batch's mail pending, and with the last record kept or dropped. They included empty records, fields set to none against their defaults, variants, the ends of Int, u64 and i128, Sets, Maps and Frozen. An `Int??` as the message is refused when the program is built.
- The package at ac63ab1, 2063268, 023cf39 and 67383b7 wrote 144 checkpoints and saves, with record states, Text messages, weights, totals and edge changes. Today's opened each as the run that the same calls make now, and it ended with the same states.
- A message, a batch's message, a weight or a total that contains itself is loaded at every depth that `save` accepts, even as a dropped record's total.
- Two million turns, each with a failed round, a refused batch, Text values, a Map as the total and a drop, and with a save and a load in every tenth, stayed at 14 MB of memory.
- Shuffled labelings of 131,072 nodes were grown into stars, paths, trees, grids and random graphs, at one pause and an edge at a time. Each matched `label`, in about 3 s at most. A hop count that gained 1.2 million random edges, playing on after each, matched a fresh one in 2.5 s.
- A batch that's built from `states()`, `inbox()`, `graph()` and `rounds()` doesn't copy the run, and nor does one that's refused. Five million small batches on a million nodes took under 1 s.
