import bytes { Anywhere, Bytes }
import json { Json }
import thinknode { Algorithm, AlgorithmName, Checkpoint, Node, Outcome, Run }
import thinknode/graphs { Graph }
import thinknode/totals { Summable }
import ./old_saves

data Lossy { kept: Int, lost: Int = 0 }

Lossy is Bytes { skip lost }

data Parcel is Bytes { items: List<Lossy> }

fn rest<State: Owned + Copy, Message>(
  node: Node<State>,
  _inbox: [Message],
) -> Outcome<State, Message> {
  Outcome { state: node.state }
}

fn resting<State: Owned + Copy, Message>(name: AlgorithmName?) -> Algorithm<State, Message> {
  Algorithm { step: rest, name }
}

fn lossy_run(name: AlgorithmName?) -> Run<Lossy, Int> {
  Run.new(Graph<()>.new(1), resting<Lossy, Int>(name), _ => Lossy { kept: 1, lost: 2 })
}

test "a run whose state skips a field plays, but isn't saved" {
  var run = lossy_run("rest")
  run.play_on()
  expect run.states() == [Lossy { kept: 1, lost: 2 }]
  expect run.save() fails :skipped_field
}

test "nor is one whose message has such a type inside, even with no message pending" {
  expect Run.new(Graph<()>.new(1), resting<Int, Parcel>("rest"), _ => 0).save() fails :skipped_field
}

test "a missing name is the first reason" { expect lossy_run(none).save() fails :unnamed }

test "an old save that skipped a field still loads" {
  run = Run.load(old_saves.pre_version_skipped_field_save, resting<Lossy, Int>("rest"))
  expect run.finish().states == [Lossy { kept: 1, lost: 0 }]
}

test "a bare checkpoint loses a skipped field, with no failure" {
  run = lossy_run("rest")
  checkpoint = try bytes.try_decode<Checkpoint<Lossy, Int>>(bytes.encode(run.checkpoint))
  expect Run.resume(checkpoint, run.algorithm).states() == [Lossy { kept: 1, lost: 0 }]
}

// This lets any type be a total.
data Latest<Value> { value: Value }

Latest<Value: Bytes<For>> is Bytes

Latest<Value: Owned + Copy> is Summable {
  fn add(edit self, other: Latest<Value>) { self = other }
}

fn contribute<State: Owned + Copy, Message, Weight, Total: Owned + Copy>(
  node: Node<State, Weight, Latest<Total>>,
  _inbox: [Message],
  value: Total,
) -> Outcome<State, Message, Weight, Latest<Total>> {
  Outcome { state: node.state, contribution: Latest { value } }
}

type Fate = refused | kept | changed

// What comes of saving and loading a run that has these four values.
fn fate_of<State: Bytes<Anywhere> + Owned + Copy + Equal, Message: Bytes<Anywhere> + Owned + Copy + Equal, Weight: Bytes<Anywhere> + Owned + Copy + Equal, Total: Bytes<Anywhere> + Owned + Copy + Equal>(
  state: State,
  message: Message,
  weight: Weight,
  total: Total,
) -> Fate {
  algorithm = Algorithm<State, Message, Weight, Latest<Total>> {
    step: contribute(_, _, total),
    name: "fate",
  }

  var run = Run.new(Graph<Weight>.new(1), algorithm, _ => state)
  run.advance()
  run.change([:send(0, message), :add_edge(0, 0, weight)])
  saved = run.save() catch :skipped_field { return :refused }
  loaded = Run.load(saved, algorithm)
  if loaded.report() == run.report() and loaded.inbox(0) == run.inbox(0) { :kept } else { :changed }
}

fn expect_in_every_place<Value: Bytes<Anywhere> + Owned + Copy + Equal>(value: Value, fate: Fate) {
  expect fate_of(value, 0, 0, 0) == fate
  expect fate_of(0, value, 0, 0) == fate
  expect fate_of(0, 0, value, 0) == fate
  expect fate_of(0, 0, 0, value) == fate
}

type Choice is Bytes = empty | pair(Int, Lossy)
data Shelf is Bytes { by_name: Map<Text, [Lossy?; 2]> }
data Trunk is Bytes { branches: List<Branch> }
data Branch { trunks: List<Trunk>, leaf: Box<Lossy>? }
data Disguised { kept: Int, lost: Int }

Disguised is StandIn {
  fn stand_in(self) -> Lossy { Lossy { kept: @kept, lost: @lost } }
  fn from_stand_in(take it: Lossy) -> Disguised? { Disguised { kept: it.kept, lost: it.lost } }
}

test "a field that's skipped is refused at any depth, in any place, whatever the value" (
  lossy: Lossy,
  choice: Choice,
  shelf: Shelf,
  disguised: Disguised,
) {
  expect_in_every_place(lossy, :refused)
  expect_in_every_place(choice, :refused)
  expect_in_every_place(shelf, :refused)
  expect_in_every_place(disguised, :refused)
  expect_in_every_place(Trunk { branches: [] }, :refused)
}

// Each of these has a `skip` somewhere, but loses nothing by it in a save.
data ShortInJson { kept: Int, hidden: Int = 0 }
data Mended { kept: Int, lost: Int }
data Unpacked { lossy: Lossy }

ShortInJson is Bytes
ShortInJson is Json { skip hidden }

Mended is Bytes {
  version = 2
  fn upgrade(take old: Lossy) -> Mended { Mended { kept: old.kept, lost: old.lost } }
}

Unpacked is StandIn {
  fn stand_in(self) -> (Int, Int) { (@lossy.kept, @lossy.lost) }

  fn from_stand_in(take pair: (Int, Int)) -> Unpacked? {
    Unpacked { lossy: Lossy { kept: pair.0, lost: pair.1 } }
  }
}

test "a type that's written whole is saved, and keeps every value" (
  short: ShortInJson,
  mended: Mended,
  unpacked: Unpacked,
) {
  expect_in_every_place(short, :kept)
  expect_in_every_place(mended, :kept)
  expect_in_every_place(unpacked, :kept)
}
