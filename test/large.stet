// Runs large graphs of awkward shapes, checks the answers, and prints how long each took. Work that
// grew with the square of a graph's size would take hours here.
import bytes
import graph as reference
import random
import thinknode { Algorithm, Checkpoint, Letter, Node, Outcome, Run }
import thinknode/components
import thinknode/graphs
import thinknode/hops

const node_count = 1_000_000

data WrongAnswer { title: Text }

fn timed(title: Str, is_right: fn() -> Bool) {
  started = Clock.monotonic()
  if not is_right() { fail WrongAnswer { title } }
  Console.print("{title}: {(Clock.monotonic() - started).ms()} ms")
}

fn label_random_graph() {
  var rng = random.new(1)
  pairs =
    List.filled_by(3 * node_count, _ => (Int(rng.below(node_count)), Int(rng.below(node_count))))
  graph = graphs.from_pairs(node_count, pairs)

  same_graph = reference.Graph.from_edges(node_count, pairs) else panic("the pairs are in range")
  var expected = List.filled(node_count, 0)
  for members in same_graph.connected_components().to_lists() {
    smallest = members.min() else panic("a component isn't empty")
    for node in members { expected[node] = smallest }
  }

  timed("components of a random graph", () => components.label(graph) == expected)
}

// The nodes are numbered row by row, as an image's pixels are.
fn label_grid() {
  width = node_count.isqrt()
  var pairs = List<(Int, Int)>()
  for node in 0..node_count {
    if node % width > 0 { pairs.push((node - 1, node)) }
    if node >= width { pairs.push((node - width, node)) }
  }

  graph = graphs.from_pairs(node_count, pairs)
  timed("components of a grid", () => components.label(graph) == List.filled(node_count, 0))
}

// This takes a round for each node, so a round mustn't look at the nodes that are asleep.
fn walk_long_path() {
  graph = graphs.from_pairs(node_count, List.filled_by(node_count - 1, node => (node, node + 1)))
  var run = hops.start(graph, 0)
  timed("hops along a path, pausing after each round", () => {
    while not run.is_finished() {
      run.advance() catch _ { return false }
    }

    run.states() == List<Int?>.filled_by(node_count, node => node)
  })
}

// Every node writes to node 0, which drops its edge to each, and notes if they came in order.
fn leave_hub(node: Node<Bool>, inbox: [Int]) -> Outcome<Bool, Int> {
  if node.round == 0 {
    return Outcome { state: false, messages: [Letter { to: 0, message: node.id }] }
  }

  Outcome { state: inbox.is_sorted(), edge_changes: inbox.map(sender => :remove(sender)) }
}

fn empty_hub() {
  graph = graphs.from_pairs(node_count, List.filled_by(node_count, node => (0, node)))
  timed("a hub that hears from every node and drops every edge", () => {
    report = Run.new(graph, Algorithm { step: leave_hub }, _ => false).finish() catch _ {
      return false
    }

    report.states[0] and report.activity().edges_removed == node_count
  })
}

// After round 0 on a ring, every node has mail.
fn save_busy_run() {
  ring = List.filled_by(node_count, node => (node, (node + 1) % node_count))
  var run = components.start(graphs.from_pairs(node_count, ring))
  run.advance()
  timed("saving a checkpoint and reading it back", () => {
    saved = bytes.encode(run.checkpoint)
    checkpoint = bytes.try_decode<Checkpoint<Int, Int>>(saved) else return false
    resumed = Run.resume(checkpoint, components.algorithm())
    resumed.graph() == run.graph() and resumed.inbox(node_count - 1) == [0]
  })

  timed("saving a run and loading it", () => {
    loaded = Run.load(run.save(), components.algorithm<()>()) catch _ { return false }
    loaded.graph() == run.graph() and loaded.inbox(node_count - 1) == [0]
  })
}

fn main() {
  label_random_graph()
  label_grid()
  walk_long_path()
  empty_hub()
  save_busy_run()
}
