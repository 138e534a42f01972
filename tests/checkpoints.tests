import bytes { Bytes }
import thinknode { Checkpoint, Round, Run }
import thinknode/graphs { Edge }
import thinknode/hops
import ./erratic { Setup, expect_saving_is_harmless }
import /test/shapes { path }

test "a run that's saved after every round gives the same report or failure" (setup: Setup) {
  expect_saving_is_harmless(setup, :bare_checkpoint)
}

test "saving changes nothing in long runs" {
  expect_saving_is_harmless(erratic.each_long_setup(), :bare_checkpoint)
}

type HopsCheckpoint = Checkpoint<Int?, Int>

test "a run with no weights or totals can be saved, and isn't read if it's cut short" {
  var run = hops.start(path(3), 0)
  run.advance()
  saved = bytes.encode(run.checkpoint)
  checkpoint = try bytes.try_decode<HopsCheckpoint>(saved)
  expect Run.resume(checkpoint, hops.algorithm()).finish().states == [0, 1, 2]
  for size in 0..saved.size {
    expect bytes.try_decode<HopsCheckpoint>(saved[..size]) is none
  }
}

// A hop count on a path of six nodes after two rounds, written before the package had `save`.
const old_checkpoint: List<u8> = [
  0x85, 0xbe, 0x09, 0x2d, 0x3d, 0xed, 0x80, 0x3f, 0xbf, 0xcc, 0xe3, 0x82, 0x00, 0x21, 0xb6, 0x45,
  0x41, 0x02, 0x41, 0x02, 0x66, 0x00, 0x01, 0xe0, 0xe0, 0xe0, 0xe0, 0xa2, 0x02, 0xc5, 0x70, 0x2d,
  0x96, 0x85, 0x49, 0x47, 0xe3, 0x98, 0x01, 0x9d, 0x87, 0xb4, 0x4c, 0xca, 0x01, 0x00, 0x06, 0x00,
  0x00, 0xe0, 0x85, 0x49, 0x47, 0xe3, 0x98, 0x01, 0x9d, 0x87, 0xb4, 0x4c, 0xca, 0x01, 0x00, 0x01,
  0x01, 0x00, 0xe0, 0x81, 0xe6, 0x4d, 0x66, 0xa1, 0x02, 0x61, 0x0a, 0x19, 0xce, 0x01, 0x60, 0xa1,
  0x02, 0x61, 0x0a, 0x19, 0xce, 0x02, 0x60, 0xa1, 0x02, 0x61, 0x0a, 0x19, 0xce, 0x03, 0x60, 0xa1,
  0x02, 0x61, 0x0a, 0x19, 0xce, 0x04, 0x60, 0xa1, 0x02, 0x61, 0x0a, 0x19, 0xce, 0x05, 0x60, 0x60,
  0x40,
]

test "a checkpoint that an earlier version wrote still resumes" {
  checkpoint = try bytes.try_decode<HopsCheckpoint>(old_checkpoint)
  expect Run.resume(checkpoint, hops.algorithm()).finish().states == [0, 1, 2, 3, 4, 5]
}

test "a bare checkpoint isn't loaded as a save" {
  expect Run.load(old_checkpoint, hops.algorithm<()>()) fails :damaged
}

// Users keep their saves, so a later version has to go on loading these bytes.
test "a save is a header, a name and a checkpoint" {
  var saved = copy "thinkno1".bytes
  saved.put_le64(154)
  saved.put_le64(0x7486_da54_264d_ffdb)
  saved.push(0x50)
  saved.extend("thinknode/hops 1")
  saved.extend(old_checkpoint)
  expect Run.load(saved, hops.algorithm<()>()).finish().states == [0, 1, 2, 3, 4, 5]
}

// These are written as a checkpoint is, but can hold anything.
data ForgedGraph { outgoing: List<List<Edge>> }

data ForgedMail {
  recipients: List<Int>,
  messages: List<Int>,
  extended: Map<Int, List<Int>> = Map(),
}

data Forged is Bytes {
  graph: ForgedGraph,
  states: List<Int?>,
  awake: List<Int>,
  mail: ForgedMail,
  rounds: List<Round>,
  woken: List<Int> = [],
  rounds_dropped: Int = 0,
  dropped_total: ()? = none,
}

fn Forged.with_inbox(self, node: Int, inbox: [Int]) -> Forged {
  var forged = copy self
  forged.mail.extended[node] = inbox
  forged
}

fn is_read(forged: Forged) -> Bool {
  bytes.try_decode<HopsCheckpoint>(bytes.encode(forged)) is not none
}

test "a checkpoint whose parts don't fit together is refused" {
  sound = Forged {
    graph: ForgedGraph { outgoing: [[Edge { to: 1, weight: () }], []] },
    states: [0, none],
    awake: [0, 1],
    mail: ForgedMail { recipients: [0, 1], messages: [5, 5] },
    rounds: [],
  }

  expect is_read(sound)
  expect not is_read(Forged {
    ..sound,
    graph: ForgedGraph { outgoing: [[Edge { to: 2, weight: () }], []] },
  })

  expect not is_read(Forged { ..sound, states: [0] })
  expect not is_read(Forged { ..sound, awake: [2] })
  expect not is_read(Forged { ..sound, awake: [0, 0] })
  expect not is_read(Forged { ..sound, mail: ForgedMail { recipients: [2], messages: [5] } })
  expect not is_read(Forged { ..sound, mail: ForgedMail { recipients: [0], messages: [] } })
  expect not is_read(Forged { ..sound, mail: ForgedMail { recipients: [1, 0], messages: [5, 5] } })

  expect is_read(Forged { ..sound, woken: [0, 1] })
  expect not is_read(Forged { ..sound, woken: [2] })
  expect not is_read(Forged { ..sound, woken: [1, 0] })
  expect is_read(sound.with_inbox(1, [5]))
  expect not is_read(sound.with_inbox(2, [5]))
  expect not is_read(sound.with_inbox(1, []))

  expect is_read(Forged { ..sound, rounds_dropped: 1, dropped_total: () })
  expect not is_read(Forged { ..sound, rounds_dropped: -1 })
  expect not is_read(Forged { ..sound, dropped_total: () })
  expect not is_read(Forged { ..sound, rounds: [Round {}], rounds_dropped: 1, dropped_total: () })
}
