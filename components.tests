import graph as reference
import random
import ./graphs
import ./tests/shapes { line_by, path, path_pairs, path_through, shuffled_numbers }

test "edges join nodes whichever way they point, and a lone node is its own component" {
  graph = graphs.from_pairs(7, [(4, 1), (4, 6), (5, 2), (2, 5), (3, 3)])
  expect label(graph) == [0, 1, 2, 3, 1, 2, 1]
}

expect label(Graph<Text>.new(0)).is_empty()

type NodeId = Int where 0 <= it < 16
type Pause = Int where 0 <= it <= 20

test "labels agree with the graph library's components" (
  edges: List<(NodeId, NodeId)>,
  pause: Pause,
) {
  pairs = edges.map(((from, to)) => (Int(from), Int(to)))
  graph = graphs.from_pairs(16, pairs)
  labels = label(graph)
  expect start(graph).finish().states == labels
  expect label_with_pause(graph, pause) == labels
  for members in (try reference.Graph.from_edges(16, pairs)).connected_components().to_lists() {
    expect members.all(node => labels[node] == members.min())
  }
}

// This would run past Stet's limit on a test's work if each node changed its label in each round.
test "a long path that's numbered in order is labeled quickly" {
  expect label(path(20_000)) == List.filled(20_000, 0)
}

// The ways that a user might number things that lie in a row.
type Numbering = forward | backward | two_kinds_in_turn | from_both_ends

fn Numbering.number_at(self, position: Int, count: Int) -> Int {
  match self {
    :forward => position
    :backward => count - 1 - position
    :two_kinds_in_turn => position / 2 + position % 2 * count / 2
    :from_both_ends => if position % 2 == 0 { position / 2 } else { count - 1 - position / 2 }
  }
}

test "a long strip is labeled quickly, however it's numbered, with a pause or without" {
  node_count = 20_000
  width = each(1, 2)
  numbering = each(Numbering.all)
  numbers = List.filled_by(node_count, position => numbering.number_at(position, node_count))

  var pairs = List<(Int, Int)>()
  for position, node in numbers {
    if position % width > 0 { pairs.push((numbers[position - 1], node)) }
    if position >= width { pairs.push((numbers[position - width], node)) }
  }

  graph = graphs.from_pairs(node_count, pairs)
  expect label(graph) == List.filled(node_count, 0)
  expect label_with_pause(graph, 100) == List.filled(node_count, 0)
}

test "a long path that its user shuffled is labeled quickly, with a pause or without" {
  graph = path_through(line_by(shuffled_numbers(40_000, each(0, 1, 2, 42))))
  expect label(graph) == List.filled(40_000, 0)
  expect label_with_pause(graph, 100) == List.filled(40_000, 0)
}

// The ways that a user might line nodes up at random.
type Shuffle = numbers_are_nodes | numbers_are_places | sample | random_keys

fn Shuffle.line(self, count: Size, seed: Int) -> List<Int> {
  var rng = random.new(seed)
  match self {
    :numbers_are_nodes => shuffled_numbers(count, seed)
    :numbers_are_places => line_by(shuffled_numbers(count, seed))
    :sample => rng.sample(List<Int>.filled_by(count, node => node), count)
    :random_keys => line_by(List.filled_by(count, _ => rng.below(1_000_000)))
  }
}

// In a line of 500, a node hears of a smaller mark about 7 times if the marks are in no order, and
// 250 times if they're in order. Each time, it and its two neighbors take a step.
fn expect_few_steps(shuffle: Shuffle, seed: Int) {
  report = start_shuffled(path_through(shuffle.line(500, seed))).finish()
  expect labels_from(report) == List.filled(500, 0)
  expect report.activity().steps <= 30 * 500
}

test "no usual seed or way of shuffling costs more than a few steps for each node" {
  shuffle = each(Shuffle.all)
  for seed in List<Int>.filled_by(100, it => it) + [-1, 123, 1234, 1337, 12345, 0xdead_beef] {
    expect_few_steps(shuffle, seed)
  }
}

test "nor does a drawn seed" (shuffle: Shuffle, seed: Int) { expect_few_steps(shuffle, seed) }

test "a graph that's numbered by another's marks is labeled in a few steps too" {
  marks = start_shuffled(Graph<()>.new(500)).report().states
  expect start_shuffled(path_through(line_by(marks))).finish().activity().steps <= 30 * 500
}

test "a path of six nodes always starts with the same marks" {
  expect start_shuffled(path(6)).states() == [3, 0, 5, 1, 4, 2]
}

test "the same edges give the same marks, in any order" (edges: List<(NodeId, NodeId)>) {
  pairs = edges.map(((from, to)) => (Int(from), Int(to)))
  marks = start_shuffled(graphs.from_pairs(16, pairs)).report().states
  expect start_shuffled(graphs.from_pairs(16, pairs.reversed())).states() == marks
  expect marks.sorted() == List<Int>.filled_by(16, node => node)
}

// Labels the graph in a run that's saved and loaded after that many rounds.
fn label_with_pause(graph: Graph, round_count: Size) -> List<Int> {
  var run = start_shuffled(graph)
  run.advance(round_count)
  labels_from(Run.load(run.save(), shuffled_algorithm<()>()).finish())
}

test "two long paths are labeled quickly in a run that's paused, saved and loaded" {
  pairs = path_pairs(20_000).filter(((from, _)) => from != 9_999)
  labels = label_with_pause(graphs.from_pairs(20_000, pairs), 100)
  expect labels == List.filled(10_000, 0) + List.filled(10_000, 10_000)
}

test "a shuffled run isn't loaded as one whose states are the labels" {
  saved = start_shuffled(Graph<()>.new(3)).save()
  expect Run.load(saved, algorithm<()>()) fails :other_algorithm(_)
}

test "no two late marks are alike, and each is above its node's number" {
  marks = List.filled_by(70_000, node => late_mark(node))
  expect Set.of(marks).size == marks.size
  for node, mark in marks { expect mark > node }
}
