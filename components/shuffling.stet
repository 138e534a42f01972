// Speeds up a labeling, by starting each node with a shuffled number, its mark, in place of its
// own. The step is the same, and the marks are turned into labels at the end.

part of components

// Returns each node's label.
pub fn label<Weight: Owned + Copy>(graph: Graph<Weight>) -> List<Int> {
  report = start_shuffled(graph).finish() catch _ { panic("labels are only sent along edges") }
  labels_from(report)
}

// Sets up a run in which the nodes start with shuffled numbers, so that each only hears of a
// smaller one a few times. Its states aren't labels, so give its report to `labels_from`.
pub fn start_shuffled<Weight: Owned + Copy>(graph: Graph<Weight>) -> Run<Int, Int, Weight> {
  var marks = List<Int>.filled_by(graph.node_count(), node => node)
  var rng = random.new(seed_for(graph))
  rng.shuffle(edit marks)

  Run.new(graph.both_ways(), shuffled_algorithm(), node => marks[node])
}

// This has a name of its own, since a shuffled run's states mustn't be mistaken for labels.
pub fn shuffled_algorithm<Weight>() -> Algorithm<Int, Int, Weight> {
  Algorithm { ..algorithm<Weight>(), name: "thinknode/components shuffled 1" }
}

// Returns each node's label, from the report of a plain run or a shuffled one.
pub fn labels_from<Weight: Owned + Copy>(report: Report<Int, Weight>) -> List<Int> {
  // The nodes of a component share a mark, and the first of them gives it its label.
  var first_nodes = Map<Int, Int>()
  List.filled_by(report.states.size, node => first_nodes.get_or_insert(report.states[node], node))
}

// A hash of the graph's shape. With a fixed seed, a graph that its user had shuffled with that seed
// could have its marks in order. It's a sum, so that the order of the edges doesn't matter.
fn seed_for<Weight: Owned + Copy>(graph: Graph<Weight>) -> u64 {
  var seed = hash_of(graph.node_count(), -1)
  for from in 0..graph.node_count() {
    for edge in graph.edges_from(from) { seed +%= hash_of(from, edge.to) }
  }

  seed
}

fn hash_of(a: Int, b: Int) -> u64 {
  var rng = random.stream(a, b)
  rng.next()
}
