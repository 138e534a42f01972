# Notes

## Rules that must always hold
1. A message arrives exactly once, at the node it was sent to, in the next round, whether a step or a batch sent it. If it's combined, it counts exactly once in the combined message.
2. An inbox is always in the same order: by sender, and then as sent. Batches' messages come after the steps', in the order given.
3. A node takes one step in a round if it's awake or has mail, and otherwise is left alone. A run is finished exactly when every node sleeps and no message is pending.
4. A step is told that its node was woken in round 0, and in the first round completed after a batch woke or added it, and at no other time.
5. No step sees anything that was done in its own round, and a round happens completely or not at all.
6. A batch has exactly the effect of its changes made one at a time, or is refused and has none. It changes no round's record.
7. Pausing and resuming, or saving and loading, before or after any batch, never changes the result, whether that's a report or a bad address.
8. Dropping records leaves exactly the latest ones, unchanged and in order, and changes no other result and nothing that a step sees. Even with none left, rounds keep their numbers, the next one sees the last one's total, and a report's summed activity counts every round exactly once. A run whose records are dropped regularly doesn't grow with its rounds, in memory or in its saves.
9. `Run.save` never loses a value, so it refuses a run whose types skip a field.
10. `Run.load` never gives a run from a save with a changed byte, a missing or added end, or another algorithm's name, and never panics on one.
11. Older saves and bare checkpoints still open, even one that skipped a field. One from before batches has had none, and one from before `keep_rounds` has dropped nothing. Each value is upgraded exactly once for each version of its type that has come since, and counts as the first version if its bytes don't say.
12. Keeping a type in a run doesn't change what `stet check` says of a change to it.
13. A run that's grown by an example's calls ends with the answers of a fresh run on the grown graph.
14. A round doesn't pay for what its steps leave alone: sleeping nodes, settings, weights or the size of the last total. Adding a contribution doesn't copy the sum so far.
15. A batch doesn't pay for past rounds, or for sleeping nodes that it leaves alone, even if they have mail. Its time grows about in step with its changes, whatever their order, though one that wakes a node may pay for the nodes that are already awake.
16. The time for one `hops.add_edges`, and the rounds after it, grows about in step with its edges and the part of the graph that their news reaches, whatever their order.
17. No ordinary numbering or shuffle of the graph that a shuffled labeling starts with slows it, and the same graph always gives the same run.

## Other rules
- A message is still delivered if its sender removes the edge to that node in the same step.
- Removing an edge that isn't there does nothing, provided that the node it names exists.
- If a round has several bad addresses, the failure names the first, by sender, with a step's messages before its edge changes.
- Messages that were combined count as sent one by one, whether a step or a batch sent them, and as one delivered, in the round that reads them.
- A batch counts each edge that it removes, even one that it added.
- A graph with no nodes is finished before any round, and advancing a finished run does nothing.
- A hop count takes any offer that's lower than its own, so a starting count that a caller gives `hops.algorithm()` can be lowered too.
- `hops.add_edges` works out the new counts itself, and sends each improved node its own. So no state changes until the next round, and those count as a batch's messages. Its failure names the first missing end, with an edge's start before its end.
- A save records its types' versions but not the types, so under the right name it loads as any that its bytes can be read as, such as F64s for F32s.
- Only a `skip` in what `bytes` writes today stops a save. One in a type's Json line, in an earlier version of it, or behind a stand-in that leaves nothing out, doesn't.
- The examples' names are "thinknode/hops 1", "thinknode/components 1" and "thinknode/components shuffled 1". Changing one turns away its users' saves.
