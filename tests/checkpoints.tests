import bytes { Bytes }
import thinknode { Checkpoint, Round, Run }
import thinknode/graphs { Edge }
import thinknode/hops
import ./erratic { Setup, expect_saving_is_harmless }
import ./shapes { path }

test "a run that's saved after every round gives the same report or failure" (setup: Setup) {
  expect_saving_is_harmless(setup, :bare_checkpoint)
}

test "saving changes nothing in long runs" {
  expect_saving_is_harmless(erratic.each_long_setup(), :bare_checkpoint)
}

type HopsCheckpoint = Checkpoint<Int?, Int>

test "a run with no weights or totals can be saved, and isn't read if it's cut short" {
  var run = hops.start(path(3), 0)
  run.advance()
  saved = bytes.encode(run.checkpoint)
  checkpoint = try bytes.try_decode<HopsCheckpoint>(saved)
  expect Run.resume(checkpoint, hops.algorithm()).finish().states == [0, 1, 2]
  for size in 0..saved.size {
    expect bytes.try_decode<HopsCheckpoint>(saved[..size]) is none
  }
}

// These are written as a checkpoint is, but can hold anything.
data ForgedGraph { outgoing: List<List<Edge>> }

data ForgedMail {
  recipients: List<Int>,
  messages: List<Int>,
  extended: Map<Int, List<Int>> = Map(),
}

data Forged is Bytes {
  graph: ForgedGraph,
  states: List<Int?>,
  awake: List<Int>,
  mail: ForgedMail,
  rounds: List<Round>,
  woken: List<Int> = [],
  rounds_dropped: Int = 0,
  dropped_total: ()? = none,
}

fn Forged.with_inbox(self, node: Int, inbox: [Int]) -> Forged {
  var forged = copy self
  forged.mail.extended[node] = inbox
  forged
}

fn is_read(forged: Forged) -> Bool {
  bytes.try_decode<HopsCheckpoint>(bytes.encode(forged)) is not none
}

test "a checkpoint whose parts don't fit together is refused" {
  sound = Forged {
    graph: ForgedGraph { outgoing: [[Edge { to: 1, weight: () }], []] },
    states: [0, none],
    awake: [0, 1],
    mail: ForgedMail { recipients: [0, 1], messages: [5, 5] },
    rounds: [],
  }

  expect is_read(sound)
  expect not is_read(Forged {
    ..sound,
    graph: ForgedGraph { outgoing: [[Edge { to: 2, weight: () }], []] },
  })

  expect not is_read(Forged { ..sound, states: [0] })
  expect not is_read(Forged { ..sound, awake: [2] })
  expect not is_read(Forged { ..sound, awake: [0, 0] })
  expect not is_read(Forged { ..sound, mail: ForgedMail { recipients: [2], messages: [5] } })
  expect not is_read(Forged { ..sound, mail: ForgedMail { recipients: [0], messages: [] } })
  expect not is_read(Forged { ..sound, mail: ForgedMail { recipients: [1, 0], messages: [5, 5] } })

  expect is_read(Forged { ..sound, woken: [0, 1] })
  expect not is_read(Forged { ..sound, woken: [2] })
  expect not is_read(Forged { ..sound, woken: [1, 0] })
  expect is_read(sound.with_inbox(1, [5]))
  expect not is_read(sound.with_inbox(2, [5]))
  expect not is_read(sound.with_inbox(1, []))

  expect is_read(Forged { ..sound, rounds_dropped: 1, dropped_total: () })
  expect not is_read(Forged { ..sound, rounds_dropped: -1 })
  expect not is_read(Forged { ..sound, dropped_total: () })
  expect not is_read(Forged { ..sound, rounds: [Round {}], rounds_dropped: 1, dropped_total: () })
}
