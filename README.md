# Think Like a Node

A Stet package that runs graph algorithms as rounds of messages between nodes. SPEC.md describes it.
