import bytes { Bytes }
import thinknode { Algorithm, AlgorithmName, Node, Outcome, Run }
import thinknode/graphs { Graph }
import ./old_saves

data Lossy { kept: Int, lost: Int = 0 }

Lossy is Bytes { skip lost }

data Parcel is Bytes { items: List<Lossy> }

fn rest<State: Owned + Copy, Message>(
  node: Node<State>,
  _inbox: [Message],
) -> Outcome<State, Message> {
  Outcome { state: node.state }
}

fn resting<State: Owned + Copy, Message>(name: AlgorithmName?) -> Algorithm<State, Message> {
  Algorithm { step: rest, name }
}

fn lossy_run(name: AlgorithmName?) -> Run<Lossy, Int> {
  Run.new(Graph<()>.new(1), resting<Lossy, Int>(name), _ => Lossy { kept: 1, lost: 2 })
}

test "a run whose state skips a field plays, but isn't saved" {
  var run = lossy_run("rest")
  run.play_on()
  expect run.states() == [Lossy { kept: 1, lost: 2 }]
  expect run.save() fails _
}

test "nor is one whose message has such a type inside, even with no message pending" {
  expect Run.new(Graph<()>.new(1), resting<Int, Parcel>("rest"), _ => 0).save() fails _
}

test "a missing name is the first reason" { expect lossy_run(none).save() fails :unnamed }

test "an old save that skipped a field still loads" {
  run = Run.load(old_saves.skipping_state, resting<Lossy, Int>("rest"))
  expect run.finish().states == [Lossy { kept: 1, lost: 0 }]
}
