# Notes

## Open questions about the spec
- Should a bare checkpoint refuse a skipped field too? Only `Run.save` does, since a user writes a checkpoint with Stet's own `bytes.encode`, which has no such failure. README.md warns of the loss.

## Rules that must always hold
1. A message arrives exactly once, at the node it was sent to, in the round after it was sent. If it's combined, it counts exactly once in the combined message.
2. An inbox is always in the same order: by sender, and then as sent. Batches' messages come after the steps', in the order given, and arrive exactly once, in the next round.
3. A node takes one step in a round if it's awake or has mail, and otherwise is left alone.
4. A run is finished exactly when every node sleeps and no message is pending.
5. Pausing and resuming, or saving and loading, before or after any batch, never changes the result, whether that's a report or a bad address.
6. No step sees anything that was done in its own round, and a round happens completely or not at all.
7. A round doesn't pay for what its steps leave alone: sleeping nodes, settings, weights or the size of the last total. Adding a contribution doesn't copy the sum so far.
8. `Run.load` never gives a run from a save with a changed byte, a missing or added end, or another algorithm's name, and never panics on one.
9. A batch has exactly the effect of its changes made one at a time, or is refused and has none. It changes no round's record.
10. A step is told that its node was woken in round 0, and in the first round completed after a batch woke or added it, and at no other time.
11. A batch doesn't pay for past rounds, or for sleeping nodes that it leaves alone, even if they have mail. Its time grows about in step with its changes, whatever their order, though one that wakes a node may pay for the nodes that are already awake.
12. A run that's grown by an example's calls ends with the answers of a fresh run on the grown graph.
13. Saves and checkpoints from before batches still open, as runs that have had none. Those from before `keep_rounds` open as runs that have dropped nothing.
14. The records that `keep_rounds` leaves are exactly the latest ones, unchanged and in order.
15. A report's summed activity counts every round exactly once, however often records are dropped.
16. Dropping records, even all of them, changes nothing that a step sees, and no result but the records. Rounds keep their numbers, and the next one still sees the last one's total.
17. A run that's trimmed regularly doesn't grow with its rounds, in memory or in its saves.
18. Keeping a type in a run doesn't change what `stet check` says of a change to it.
19. A save or a bare checkpoint is read with each value upgraded exactly once for each version that has come since. One that doesn't say its versions counts as the first.
20. `Run.save` never loses a value. It refuses a run whose types skip a field, though an earlier save of one still loads.
21. The time for one `hops.add_edges`, and the rounds after it, grows about in step with its edges and the part of the graph that their news reaches, whatever their order.
22. No ordinary numbering or shuffle of the graph that a shuffled labeling starts with slows it, and the same graph always gives the same run.

## Other rules
- A step changes only the edges that leave its own node. It can't add or remove nodes.
- A total is summed in one round, and seen only in the next. The report keeps each round's, until its record is dropped.
- A step and a combiner return new values, and change nothing in place.
- An Int total that overflows panics.
- A sleeping node only takes a step if it has mail or a batch wakes it. An edge change, a new state or a total doesn't wake it, or keep a run going.
- A message is still delivered if its sender removes the edge to that node in the same step.
- Removing an edge that isn't there does nothing, provided that the node it names exists.
- If a round has several bad addresses, the failure names the first, by sender, with a step's messages before its edge changes.
- Messages that were combined count as sent one by one, and as one delivered, in the round that reads them.
- A batch counts each edge that it removes, even one that it added, and each message that it sends, even one that's combined.
- A graph with no nodes is finished before any round, and advancing a finished run does nothing.
- A component's label is its smallest node, whichever way the edges point. Hops follow the edges' direction, and an unreachable node has no count.
- A hop count takes any offer that's lower than its own, so a starting count that a caller gives `hops.algorithm()` can be lowered too.
- `hops.add_edges` works out the new counts itself, and sends each improved node its own. So no state changes until the next round, and those count as a batch's messages. Its failure names the first missing end, with an edge's start before its end.
- A save records its types' versions but not the types, so under the right name it loads as any that its bytes can be read as, such as F64s for F32s.
- Only a `skip` in what `bytes` writes today stops a save. One in a type's Json line, in an earlier version of it, or behind a stand-in that leaves nothing out, doesn't.
- The examples' names are "thinknode/hops 1", "thinknode/components 1" and "thinknode/components shuffled 1". Changing one turns away its users' saves.
