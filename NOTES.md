# Notes

## Open questions about the spec
- **Which reason does a whole save get if it has the right name but other types?** Here it has a third, `:other_types`, since it's neither damaged nor another algorithm's. An algorithm with no name has a fourth, `:unnamed`, which comes before any look at the bytes.

## Rules that must always hold
1. A message arrives exactly once, at the node it was sent to, in the round after it was sent. If it's combined, it counts exactly once in the combined message.
2. An inbox is always in the same order: by sender, and then as sent.
3. A node takes one step in a round if it's awake or has mail, and otherwise is left alone.
4. A run is finished exactly when every node sleeps and no message is pending.
5. Pausing and resuming, or saving and loading, never changes the result, whether that's a report or a bad address.
6. No step sees anything that was done in its own round, and a round happens completely or not at all.
7. A round doesn't pay for what its steps leave alone: sleeping nodes, settings, weights or the size of the last total. Adding a contribution doesn't copy the sum so far.
8. `Run.load` never gives a run from a save with a changed byte, a missing or added end, or another algorithm's name, and never panics on one.

## Other rules
- A step changes only the edges that leave its own node. It can't add or remove nodes.
- A total is summed in one round, and seen only in the next. The report keeps each round's.
- A step and a combiner return new values, and change nothing in place.
- An Int total that overflows panics.
- Only mail wakes a sleeping node. An edge change or a total doesn't, and neither keeps a run going.
- A message is still delivered if its sender removes the edge to that node in the same step.
- Removing an edge that isn't there does nothing, provided that the node it names exists.
- If a round has several bad addresses, the failure names the first, by sender, with a step's messages before its edge changes.
- Messages that were combined count as sent one by one, and as one delivered, in the round that reads them.
- A graph with no nodes is finished before any round, and advancing a finished run does nothing.
- A component's label is its smallest node, whichever way the edges point. Hops follow the edges' direction, and an unreachable node has no count.
- A save doesn't record its types, so under the right name it loads as any that its bytes can be read as, such as F64s for F32s.
- The examples' names are "thinknode/hops 1", "thinknode/components 1" and "thinknode/components shuffled 1". Changing one turns away its users' saves.
