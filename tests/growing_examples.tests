import random
import thinknode { Run }
import thinknode/graphs { Graph, UnknownNode }
import thinknode/hops
import ./old_saves { path }

test "a hop count is brought up to date after each addition" {
  var run = hops.start(path(), 0)
  run.play_on()
  hops.add_edge(edit run, 0, 4, ())
  run.play_on()
  expect run.states() == [0, 1, 2, 3, 1, 2]

  expect hops.add_node(edit run) == 6
  run.play_on()
  expect run.states()[6] is none

  hops.add_edge(edit run, 5, 6, ())
  run.play_on()
  expect run.states() == [0, 1, 2, 3, 1, 2, 3]

  saved = run.save()
  expect hops.add_edge(edit run, 5, 7, ()) fails UnknownNode { node: 7 }
  expect hops.add_edge(edit run, -1, 7, ()) fails UnknownNode { node: -1 }
  expect run.save() == saved
}

fn counts_after_additions(take run: Run<Int?, Int>) -> List<Int?> {
  hops.add_edge(edit run, 0, 4, ())
  node = hops.add_node(edit run)
  hops.add_edge(edit run, 5, node, ())
  run.finish().states
}

test "additions give the same counts before round 0, and after any round" {
  var run = hops.start(path(), 0)
  run.advance(each(0..=6))
  expect counts_after_additions(run) == [0, 1, 2, 3, 1, 2, 3]
}

test "additions give the same counts after an old save is loaded" {
  run = Run.load(old_saves.hops_after_five_rounds, hops.algorithm<()>())
  expect counts_after_additions(run) == [0, 1, 2, 3, 1, 2, 3]
}

test "a hop count that grows at any pauses ends as a fresh one does" (seed: u16) {
  var graph = path(), run = hops.start(path(), 0), rng = random.new(seed)
  for _ in 0..30 {
    if rng.below(3) == 0 {
      expect hops.add_node(edit run) == graph.add_node()
    } else {
      (from, to) = (rng.below(graph.node_count()), rng.below(graph.node_count()))
      hops.add_edge(edit run, from, to, ())
      graph.add_edge(from, to, ())
    }

    expect run.graph() == graph and run.finish().states == hops.count(graph, 0)
    if rng.below(3) == 0 { run.advance() }
  }
}

// Plays on, and returns how many steps that took.
fn steps_to_finish<State: Owned + Copy>(edit run: Run<State, Int>) -> Int {
  played = run.rounds().size
  run.play_on()
  run.rounds()[played..].sum(round => round.activity.steps)
}

fn star() -> Graph {
  graphs.from_pairs(100, List.filled_by(99, leaf => (0, leaf + 1)))
}

test "a new edge only gives a step to the nodes whose counts it improves" {
  var run = hops.start(star(), 0)
  leaf = hops.add_node(edit run)
  run.play_on()
  hops.add_edge(edit run, 0, leaf, ())
  expect steps_to_finish(edit run) == 1
  hops.add_edge(edit run, 1, 2, ())
  expect run.is_finished()
}
