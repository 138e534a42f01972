// A hop count that gains many edges at one pause.
import random
import thinknode { BatchActivity, Run }
import thinknode/graphs { Edge, Graph, UnknownNode }
import thinknode/hops
import ./shapes { path, path_pairs }

fn add_at_one_pause(edit run: Run<Int?, Int>, pairs: [(Int, Int)]) {
  hops.add_edges(edit run, pairs.map(((from, to)) => (from, to, ())))
}

test "each node that comes closer is sent its new count, and takes it in the next round" {
  var run = hops.start(path(6), 0)
  run.play_on()
  played = run.rounds().size
  add_at_one_pause(edit run, [(0, 3), (0, 4), (5, 1)])
  expect run.states() == [0, 1, 2, 3, 4, 5] and not run.is_finished()
  expect run.inbox(3) == [1] and run.inbox(4) == [1] and run.inbox(5) == [2]
  for node in 0..3 { expect run.inbox(node).is_empty() }
  expect run.batch_activity() == BatchActivity { edges_added: 3, messages_sent: 3 }

  run.play_on()
  expect run.rounds()[played..].map(round => round.activity.steps) == [3, 3]
  expect run.states() == [0, 1, 2, 1, 1, 2]
}

test "a path that gains a shortcut at every tenth node takes a few steps for each node" {
  var run = hops.start(path(2000), 0)
  run.play_on()
  run.keep_rounds(0)
  add_at_one_pause(edit run, List.filled_by(199, i => (10 * i, 10 * i + 10)))
  run.play_on()
  expect run.states() == List<Int?>.filled_by(2000, node => node / 10 + node % 10)
  expect run.rounds().sum(round => round.activity.steps) <= 3 * 2000
}

// Most edges are short, so that the ways through the graph are long, and one shortcut helps
// another.
fn draw_pairs(edit rng: random.Rng, node_count: Size, pair_count: Size) -> List<(Int, Int)> {
  List.filled_by(pair_count, _ => {
    from = rng.below(node_count)
    reach = if rng.below(10) == 0 { rng.below(node_count) } else { rng.below(6) }
    (from, (from + reach) % node_count)
  })
}

// Plays on, and returns the most times that any one node's count changed.
fn most_changes(edit run: Run<Int?, Int>) -> Int {
  var changes = List.filled(run.states().size, 0)
  while not run.is_finished() {
    before = copy run.states()
    run.advance()
    for node, count in run.states() {
      if count != before[node] { changes[node] += 1 }
    }
  }

  changes.max() else 0
}

type PairCount = Int where 0 <= it <= 40
type Pause = Int where 0 <= it <= 60

test "whatever edges are added at one pause, a count only changes once for them" (
  seed: u16,
  pair_counts: [PairCount; 2],
  pause: Pause?,
) {
  var rng = random.new(seed), pairs = path_pairs(60)
  pairs.retain(_ => rng.below(30) > 0)
  var run = hops.start(graphs.from_pairs(60, pairs), 0)
  if pause is some(round_count) { run.advance(round_count) } else { run.play_on() }

  // The first count may reach a node later, if it's still on its way.
  allowed = if run.is_finished() { 1 } else { 2 }
  for pair_count in pair_counts {
    more = draw_pairs(edit rng, 60, pair_count)
    add_at_one_pause(edit run, more)
    pairs.extend(more)
  }

  expect most_changes(edit run) <= allowed
  expect run.graph() == graphs.from_pairs(60, pairs)
  expect run.states() == hops.count(run.graph(), 0)
}

test "only the nodes whose counts improve, and their neighbors, take a step" (
  seed: u16,
  pair_count: PairCount,
) {
  var rng = random.new(seed), run = hops.start(path(60), 0)
  run.play_on()
  run.keep_rounds(0)
  before = copy run.states()
  add_at_one_pause(edit run, draw_pairs(edit rng, 60, pair_count))
  run.play_on()

  var allowed = 0
  for node, count in run.states() {
    if count != before[node] { allowed += 1 + run.graph().edges_from(node).size }
  }

  expect run.rounds().sum(round => round.activity.steps) <= allowed
}

test "edges keep their weights and order, and one with a missing end refuses them all" {
  var run = hops.start(Graph<Text>.new(3), 0)
  run.play_on()
  saved = run.save()
  expect hops.add_edges(edit run, [(0, 1, "a"), (1, 3, "b"), (4, 0, "c")]) fails UnknownNode {
    node: 3,
  }

  expect hops.add_edges(edit run, [(-1, 3, "a")]) fails UnknownNode { node: -1 }
  hops.add_edges(edit run, [])
  expect run.save() == saved

  hops.add_edges(edit run, [(1, 2, "a"), (0, 1, "b"), (1, 1, "c")])
  expect run.graph().edges_from(1) == [Edge { to: 2, weight: "a" }, Edge { to: 1, weight: "c" }]
  expect Run.load(run.save(), hops.algorithm<Text>()).finish().states == [0, 1, 2]
}
