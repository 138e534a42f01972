# Notes

## Open questions about the spec
- **Which fixed order does an inbox have?** The spec doesn't say. Here it's by the sender's number, and then in the order that the sender listed its messages.
- **Whose edges may a step change?** Here, only those that leave its own node. It can't add or remove nodes, which the spec doesn't mention.

## Rules that must always hold
1. A message arrives exactly once, at the node it was sent to, in the round after it was sent. If it's combined, it counts exactly once in the combined message.
2. An inbox is always in the same order: by sender, and then as sent.
3. A node takes one step in a round if it's awake or has mail, and otherwise is left alone.
4. A run is finished exactly when every node sleeps and no message is pending.
5. Pausing and resuming never changes the result.
6. No step sees anything that was done in its own round, and a round happens completely or not at all.
