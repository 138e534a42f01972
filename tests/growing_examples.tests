import random
import thinknode { Run }
import thinknode/components
import thinknode/graphs { Graph, UnknownNode }
import thinknode/hops
import ./old_saves
import ./shapes { path, three_pairs }

test "a hop count is brought up to date after each addition" {
  var run = hops.start(path(6), 0)
  run.play_on()
  hops.add_edge(edit run, 0, 4, ())
  run.play_on()
  expect run.states() == [0, 1, 2, 3, 1, 2]

  expect hops.add_node(edit run) == 6
  run.play_on()
  expect run.states()[6] is none

  hops.add_edge(edit run, 5, 6, ())
  run.play_on()
  expect run.states() == [0, 1, 2, 3, 1, 2, 3]

  saved = run.save()
  expect hops.add_edge(edit run, 5, 7, ()) fails UnknownNode { node: 7 }
  expect hops.add_edge(edit run, -1, 7, ()) fails UnknownNode { node: -1 }
  expect run.save() == saved
}

fn counts_after_additions(take run: Run<Int?, Int>) -> List<Int?> {
  hops.add_edge(edit run, 0, 4, ())
  node = hops.add_node(edit run)
  hops.add_edge(edit run, 5, node, ())
  run.finish().states
}

test "additions give the same counts before round 0, and after any round" {
  var run = hops.start(path(6), 0)
  run.advance(each(0..=6))
  expect counts_after_additions(run) == [0, 1, 2, 3, 1, 2, 3]
}

test "additions give the same counts after an old save is loaded" {
  run = Run.load(old_saves.pre_batch_hops_save, hops.algorithm<()>())
  expect counts_after_additions(run) == [0, 1, 2, 3, 1, 2, 3]
}

test "a hop count that grows at any pauses ends as a fresh one does" (seed: u16) {
  var graph = path(6), run = hops.start(path(6), 0), rng = random.new(seed)
  for _ in 0..30 {
    if rng.below(3) == 0 {
      expect hops.add_node(edit run) == graph.add_node()
    } else {
      (from, to) = (rng.below(graph.node_count()), rng.below(graph.node_count()))
      hops.add_edge(edit run, from, to, ())
      graph.add_edge(from, to, ())
    }

    if rng.below(4) == 0 {
      size = graph.node_count()
      edges = List.filled_by(rng.below(4), _ => (Int(rng.below(size)), Int(rng.below(size)), ()))
      hops.add_edges(edit run, edges)
      for (from, to, _) in edges { graph.add_edge(from, to, ()) }
    }

    expect run.graph() == graph and run.finish().states == hops.count(graph, 0)
    if rng.below(3) == 0 { run.advance() }
  }
}

// Plays on, and returns how many steps that took.
fn steps_to_finish<State: Owned + Copy>(edit run: Run<State, Int>) -> Int {
  played = run.rounds().size
  run.play_on()
  run.rounds()[played..].sum(round => round.activity.steps)
}

fn star() -> Graph {
  graphs.from_pairs(100, List.filled_by(99, leaf => (0, leaf + 1)))
}

test "a new edge only gives a step to the nodes whose counts it improves" {
  var run = hops.start(star(), 0)
  leaf = hops.add_node(edit run)
  run.play_on()
  hops.add_edge(edit run, 0, leaf, ())
  expect steps_to_finish(edit run) == 1
  hops.add_edge(edit run, 1, 2, ())
  expect run.is_finished()
}

type Labeling = plain | shuffled

fn Labeling.start(self, graph: Graph) -> Run<Int, Int> {
  match self {
    :plain => components.start(graph)
    :shuffled => components.start_shuffled(graph)
  }
}

fn Labeling.final_labels(self, run: Run<Int, Int>) -> List<Int> {
  match self {
    :plain => run.finish().states
    :shuffled => components.labels_from(run.finish())
  }
}

fn expect_pairs_grow(labeling: Labeling, take run: Run<Int, Int>) {
  run.play_on()
  expect labeling.final_labels(run) == [0, 0, 2, 2, 4, 4]

  components.add_edge(edit run, 5, 2, ())
  run.play_on()
  expect labeling.final_labels(run) == [0, 0, 2, 2, 2, 2]

  expect components.add_node(edit run) == 6
  run.play_on()
  expect labeling.final_labels(run) == [0, 0, 2, 2, 2, 2, 6]

  components.add_edge(edit run, 6, 1, ())
  run.play_on()
  expect labeling.final_labels(run) == [0, 0, 2, 2, 2, 2, 0]

  saved = run.save()
  expect components.add_edge(edit run, 5, 7, ()) fails UnknownNode { node: 7 }
  expect components.add_edge(edit run, -1, 7, ()) fails UnknownNode { node: -1 }
  expect run.save() == saved
}

test "labels are brought up to date after each addition" {
  labeling = each(Labeling.all)
  expect_pairs_grow(labeling, labeling.start(three_pairs()))
}

test "an old save of either labeling can grow" {
  plain = Run.load(old_saves.pre_batch_labeling_save, components.algorithm<()>())
  expect_pairs_grow(:plain, plain)
  shuffled =
    Run.load(old_saves.pre_batch_shuffled_labeling_save, components.shuffled_algorithm<()>())
  expect_pairs_grow(:shuffled, shuffled)
}

test "a labeling that grows at any pauses ends as a fresh one does" (
  labeling: Labeling,
  seed: u16,
) {
  var rng = random.new(seed)
  var graph = if rng.below(4) == 0 { Graph<()>.new(0) } else { three_pairs() }
  var run = labeling.start(graph)
  for _ in 0..30 {
    if graph.node_count() == 0 or rng.below(2) == 0 {
      expect components.add_node(edit run) == graph.add_node()
    } else {
      (from, to) = (rng.below(graph.node_count()), rng.below(graph.node_count()))
      components.add_edge(edit run, from, to, ())
      graph.add_edge(from, to, ())
    }

    expect labeling.final_labels(run) == components.label(graph)
    if rng.below(3) == 0 { run.advance() }
  }
}

test "when a node joins a component, only it and its new neighbor take a step" {
  var run = each(Labeling.all).start(star())
  run.play_on()
  for _ in 0..300 {
    leaf = components.add_node(edit run)
    components.add_edge(edit run, 0, leaf, ())
    expect steps_to_finish(edit run) == 2
  }

  components.add_edge(edit run, 1, 2, ())
  expect run.is_finished()
}

test "a long path that's added from its start at one pause is labeled in a few steps for each node" {
  labeling = each(Labeling.all)
  var run = labeling.start(Graph<()>.new(1))
  for _ in 1..20_000 {
    node = components.add_node(edit run)
    components.add_edge(edit run, node - 1, node, ())
  }

  expect steps_to_finish(edit run) <= 2 * 20_000
  expect labeling.final_labels(run) == List.filled(20_000, 0)
}

// If the new nodes' marks were in order, each node would take 10,000 steps on average. The limit
// here is the square of the 15 bits in a number.
test "a long path that's joined from its far end doesn't slow a shuffled run" {
  var run = components.start_shuffled(Graph<()>.new(0))
  for _ in 0..20_000 { _ = components.add_node(edit run) }
  for node in reverse 1..20_000 { components.add_edge(edit run, node - 1, node, ()) }

  expect steps_to_finish(edit run) <= 15 * 15 * 20_000
  expect components.labels_from(run.report()) == List.filled(20_000, 0)
}
