# Saving
To pause for longer than the program runs, give the algorithm a `name`, which is any text but the empty one. The examples have their own. Your own types need to be `Bytes`, with no field skipped. This saves and loads the run in [README.md](../README.md#your-first-algorithm).

```stet
algorithm = Algorithm { step: spread_highest, combine: higher, name: "highest 1" }
var run = Run.new(graph, algorithm, node => scores[node])
run.advance(2)
saved = run.save()  // A List<u8>, to keep wherever you like.

loaded = Run.load(saved, algorithm) catch refusal {
  Log.line("can't carry on: {refusal}")
  return
}

Console.print("{loaded.finish().states}")  // [9, 9, 9, 3]
```

Leave out both calls' last parameters, `encode` and `decode`, which have defaults. Before you change a type that you've saved, read [Updating](updating.md).

## Failures
`Run.load` fails with the first `LoadError` that applies:

| Case | Why |
|-|-|
| `:unnamed` | The algorithm has no name. |
| `:damaged` | The bytes were changed, cut short or added to, or never came from `save`. |
| `:other_algorithm(names)` | The save is whole, but `names.saved` isn't exactly `names.given`. |
| `:other_types` | The save is whole and has the right name, but can't be read as the algorithm's types. |

`save` fails with the first `SaveError` that applies:

| Case | Why |
|-|-|
| `:unnamed` | The algorithm has no name. |
| `:skipped_field` | The type of the state, message, weight or total skips a field, at any depth, even if the run holds no such value. The run can still be played. |
| `:too_deep` | A type that contains itself is nested more deeply than Stet's `bytes` can read. |

## Limits
- **The name is all that identifies an algorithm,** so put any version or setting in it, as in `name: "rank 2, damping {damping}"`. A different step under the same name gives wrong answers with no warning.
- **The check on damage is for accidents, and not for forgery.** It's a size and a 64-bit checksum, which anyone can work out for bytes of their own.

## Bare checkpoints
A checkpoint is all that a paused run holds, apart from its algorithm. One that was written by itself, as `bytes.encode(run.checkpoint)`, opens with `bytes.try_decode<Checkpoint<State, Message, Weight, Total>>(saved)`, for `Run.resume`. **That way checks neither the name nor for damage, and silently loses a skipped field.** `Run.load` refuses its bytes as damaged.
