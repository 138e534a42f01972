// Bytes that the package has written in the past. Users keep theirs, so don't rewrite these.
//
// A name ends with what the bytes are, a save or a bare checkpoint, and begins with their format:
// - pre_batch: the first, from before a run could be changed by a batch.
// - pre_drop: has what batches need, and is from before records could be dropped.
// - pre_version: has what dropping needs too, but doesn't say which versions of its types it holds.
// - versioned: says those too. This is what the package writes today.
import bytes
import codec
import thinknode { Activity, Algorithm, Checkpoint, Node, Outcome, Run }
import thinknode/components
import thinknode/hops
import ./shapes { path, three_pairs }

fn from_hex(lines: [Str]) -> List<u8> {
  codec.from_hex(lines.join("")) else panic("that isn't hex")
}

// A hop count on a path of six nodes after two rounds, written before the package had `save`.
const pre_batch_hops_checkpoint: List<u8> = from_hex([
  "85be092d3ded803fbfcce3820021b64541024102660001e0e0e0e0a202c5702d96854947e398019d87b44cca0100",
  "060000e0854947e398019d87b44cca0100010100e081e64d66a102610a19ce0160a102610a19ce0260a102610a19",
  "ce0360a102610a19ce0460a102610a19ce05606040",
])

test "a checkpoint that an earlier version wrote still resumes" {
  checkpoint = try bytes.try_decode<Checkpoint<Int?, Int>>(pre_batch_hops_checkpoint)
  expect Run.resume(checkpoint, hops.algorithm()).finish().states == [0, 1, 2, 3, 4, 5]
}

test "a bare checkpoint isn't loaded as a save" {
  expect Run.load(pre_batch_hops_checkpoint, hops.algorithm<()>()) fails :damaged
}

test "a save is a header, a name and a checkpoint" {
  var saved = copy "thinkno1".bytes
  saved.put_le64(154)
  saved.put_le64(0x7486_da54_264d_ffdb)
  saved.push(0x50)
  saved.extend("thinknode/hops 1")
  saved.extend(pre_batch_hops_checkpoint)
  expect Run.load(saved, hops.algorithm<()>()).finish().states == [0, 1, 2, 3, 4, 5]
}

// These two count hops from node 0 on that path. The second has played five rounds.
pub const pre_batch_unplayed_hops_save: List<u8> = from_hex([
  "7468696e6b6e6f317700000000000000a2176e000eed00e9507468696e6b6e6f64652f686f7073203185be092d3d",
  "ed803fbfcce3820021b64540406600e0e0e0e0e06081e64d66a102610a19ce0160a102610a19ce0260a102610a19",
  "ce0360a102610a19ce0460a102610a19ce05606046000102030405",
])

pub const pre_batch_hops_save: List<u8> = from_hex([
  "7468696e6b6e6f31cd00000000000000b102d3c7e39a0c8f507468696e6b6e6f64652f686f7073203185be092d3d",
  "ed803fbfcce3820021b64541054105660001020304e0a502c5702d96854947e398019d87b44cca0100060000e085",
  "4947e398019d87b44cca0100010100e0854947e398019d87b44cca0100010100e0854947e398019d87b44cca0100",
  "010100e0854947e398019d87b44cca0100010100e081e64d66a102610a19ce0160a102610a19ce0260a102610a19",
  "ce0360a102610a19ce0460a102610a19ce05606040",
])

// These label the three pairs, and have played one round.
pub const pre_batch_labeling_save: List<u8> = from_hex([
  "7468696e6b6e6f31a00000000000000063b69833afefb1e0567468696e6b6e6f64652f636f6d706f6e656e747320",
  "3185be092d3ded803fbfcce3820021b645460001020304054601000302050446000102030405a102c5702d968549",
  "47e398019d87b44cca0600060000e081e64d66a102610a19ce0160a102610a19ce0060a102610a19ce0360a10261",
  "0a19ce0260a102610a19ce0560a102610a19ce046040",
])

pub const pre_batch_shuffled_labeling_save: List<u8> = from_hex([
  "7468696e6b6e6f31aa00000000000000996a4dca898ac7ac581f7468696e6b6e6f64652f636f6d706f6e656e7473",
  "2073687566666c6564203185be092d3ded803fbfcce3820021b64546000102030405460204000103054604020100",
  "0503a102c5702d96854947e398019d87b44cca0600060000e081e64d66a102610a19ce0160a102610a19ce0060a1",
  "02610a19ce0360a102610a19ce0260a102610a19ce0560a102610a19ce046040",
])

test "an old hop count loads as the run that the same calls make today" {
  var run = hops.start(path(6), 0)
  expect Run.load(pre_batch_unplayed_hops_save, hops.algorithm<()>()).save() == run.save()
  run.advance(5)
  expect Run.load(pre_batch_hops_save, hops.algorithm<()>()).save() == run.save()
}

test "an old labeling loads as the run that its starting states make today" {
  old_marks = [4, 2, 1, 0, 5, 3]
  var plain = components.start(three_pairs())
  var shuffled =
    Run.new(three_pairs().both_ways(), components.shuffled_algorithm<()>(), node => old_marks[node])
  plain.advance()
  shuffled.advance()
  expect Run.load(pre_batch_labeling_save, components.algorithm<()>()).save() == plain.save()
  expect Run.load(pre_batch_shuffled_labeling_save, components.shuffled_algorithm<()>()).save()
    == shuffled.save()
}

// The same hop count after five rounds.
pub const pre_drop_hops_save: List<u8> = from_hex([
  "7468696e6b6e6f31e200000000000000603df257b03ea44f507468696e6b6e6f64652f686f7073203187be099a31",
  "2d3ded80a0893fbfcce3830021b645ed7d410541056040660001020304e0a502c5702d96854947e398019d87b44c",
  "ca0100060000e0854947e398019d87b44cca0100010100e0854947e398019d87b44cca0100010100e0854947e398",
  "019d87b44cca0100010100e0854947e398019d87b44cca0100010100e0844947e3984cca55d30000000081e64d66",
  "a102610a19ce0160a102610a19ce0260a102610a19ce0360a102610a19ce0460a102610a19ce05606040",
])

// That run's bare checkpoint, once it has gained a node and an edge to it from node 0.
const pre_drop_grown_hops_checkpoint: List<u8> = from_hex([
  "87be099a312d3ded80a0893fbfcce3830021b645ed7d41054105620641014106670001020304e0e0a502c5702d96",
  "854947e398019d87b44cca0100060000e0854947e398019d87b44cca0100010100e0854947e398019d87b44cca01",
  "00010100e0854947e398019d87b44cca0100010100e0854947e398019d87b44cca0100010100e0844947e3984cca",
  "55d30101000181e64d67a202610a19ce01600660a102610a19ce0260a102610a19ce0360a102610a19ce0460a102",
  "610a19ce056060604106",
])

test "a save and a checkpoint from before drops open as the runs that the same calls make today" {
  var run = hops.start(path(6), 0)
  run.advance(5)
  expect Run.load(pre_drop_hops_save, hops.algorithm<()>()).save() == run.save()

  node = hops.add_node(edit run)
  hops.add_edge(edit run, 0, node, ())
  checkpoint = try bytes.try_decode<Checkpoint<Int?, Int>>(pre_drop_grown_hops_checkpoint)
  expect Run.resume(checkpoint, hops.algorithm()).save() == run.save()
}

// In these, two nodes have 3 and 4 dollars.
pub const pre_version_dollars_save: List<u8> = from_hex([
  "7468696e6b6e6f3170000000000000006609bdeccf3cc7ca486163636f756e74738abe094d176e2d9a312d3ded80",
  "a089939f3fbfcce3830021b645ed7d406060e00040a201710a030460844947e3984cca55d300000000854947e398",
  "019d87b44cca000000000081e64d626060420001",
])

pub const pre_version_dollars_checkpoint: List<u8> = from_hex([
  "8abe094d176e2d9a312d3ded80a089939f3fbfcce3830021b645ed7d406060e00040a201710a030460844947e398",
  "4cca55d300000000854947e398019d87b44cca000000000081e64d626060420001",
])

// This is from before saving refused a skipped field. Its state had kept 1, and skipped lost 2.
pub const pre_version_skipped_field_save: List<u8> = from_hex([
  "7468696e6b6e6f3169000000000000005c14ec25211fad3544726573748abe094d176e2d9a312d3ded80a089939f",
  "3fbfcce3830021b645ed7d404060e00040a10138af0160844947e3984cca55d300000000854947e398019d87b44c",
  "ca000000000081e64d61604100",
])

// This labels the path after one round, and is from when every shuffle had the seed 0.
const pre_version_shuffled_labeling_save: List<u8> = from_hex([
  "7468696e6b6e6f31df00000000000000139775ce7a5e2d60581f7468696e6b6e6f64652f636f6d706f6e656e7473",
  "2073687566666c656420318abe094d176e2d9a312d3ded80a089939f3fbfcce3830021b645ed7d46000102030405",
  "4602010001000560e0004046040201000503a102c5702d96854947e398019d87b44cca0a00060000e0844947e398",
  "4cca55d300000000854947e398019d87b44cca000000000081e64d66a102610a19ce0160a202610a19ce02600060",
  "a202610a19ce03600160a202610a19ce04600260a202610a19ce05600360a102610a19ce046040",
])

test "a labeling with the old shuffle ends with the same labels" {
  run = Run.load(pre_version_shuffled_labeling_save, components.shuffled_algorithm<()>())
  expect components.labels_from(run.finish()) == [0, 0, 0, 0, 0, 0]
}

// This has a step's mail and a batch's, woken nodes, and the total of a round that was dropped.
const versioned_adding_save: List<u8> = from_hex([
  "7468696e6b6e6f318700000000000000cf346196b5b7de7146616464696e678abe094d176e2d9a312d3ded80a089",
  "939f3fbfcce3830021b645ed7d420102420102620142010a0601420003440102030460844947e3984cca55d30100",
  "0001854947e398019d87b44cca020003000081e64d64a102610a19ce0160a102610a19ce02606060420003",
])

fn add_up(node: Node<Int, (), Int>, inbox: [Int]) -> Outcome<Int, Int, (), Int> {
  state = node.state
  if node.round == 0 {
    return Outcome { state, messages: node.to_neighbors(state), contribution: state }
  }

  bonus = if node.was_woken { 100 } else { 0 }
  Outcome { state: state + inbox.sum() + (node.total else 0) + bonus }
}

fn adding() -> Algorithm<Int, Int, (), Int> { Algorithm { step: add_up, name: "adding" } }

test "a run that has had a batch and dropped its records is saved as exactly those bytes" {
  var run = Run.new(path(3), adding(), node => node + 1)
  run.advance()
  run.keep_rounds(0)
  run.change([:send(1, 10), :wake(0), :add_node(4)])
  expect run.save() == versioned_adding_save
}

test "that save carries on with its mail, its woken nodes and its last total" {
  run = Run.load(versioned_adding_save, adding())
  expect run.inbox(1) == [1, 10] and run.awake_nodes() == [0, 3]

  report = run.finish()
  expect report.states == [107, 19, 11, 110]
  expect report.rounds.size == 1 and report.rounds_dropped == 1
  expect report.activity() == Activity { steps: 7, messages_sent: 2, messages_delivered: 3 }
}
