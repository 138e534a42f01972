// A hop count that gains many edges at one pause.
import thinknode { Run }
import thinknode/graphs
import thinknode/hops

fn path_pairs(node_count: Size) -> List<(Int, Int)> {
  List.filled_by(node_count - 1, node => (node, node + 1))
}

fn add_at_one_pause(edit run: Run<Int?, Int>, pairs: [(Int, Int)]) {
  for (from, to) in pairs { hops.add_edge(edit run, from, to, ()) }
}

test "a path that gains a shortcut at every tenth node takes a few steps for each node" {
  var run = hops.start(graphs.from_pairs(2000, path_pairs(2000)), 0)
  run.play_on()
  run.keep_rounds(0)
  add_at_one_pause(edit run, List.filled_by(199, i => (10 * i, 10 * i + 10)))
  run.play_on()
  expect run.states() == List<Int?>.filled_by(2000, node => node / 10 + node % 10)
  expect run.rounds().sum(round => round.activity.steps) <= 3 * 2000
}
