// Runs large graphs of awkward shapes, checks the answers, and prints how long each took. Work that
// grew with the square of a graph's size would take hours here.
import bytes
import graph as reference
import random
import thinknode { Algorithm, Change, Checkpoint, Letter, Node, Outcome, Run }
import thinknode/components
import thinknode/graphs { Graph }
import thinknode/hops
import ../tests/shapes { line_by, path, path_through, shuffled_numbers }

const node_count = 1_000_000

data WrongAnswer { title: Text }
data TooSlow { title: Text }

fn timed(title: Str, is_right: fn() -> Bool, limit: Duration? = none) {
  started = Clock.monotonic()
  if not is_right() { fail WrongAnswer { title } }
  elapsed = Clock.monotonic() - started
  Console.print("{title}: {elapsed.ms()} ms")
  if limit is some(longest) and elapsed >= longest { fail TooSlow { title } }
}

fn label_random_graph() {
  var rng = random.new(1)
  pairs =
    List.filled_by(3 * node_count, _ => (Int(rng.below(node_count)), Int(rng.below(node_count))))
  graph = graphs.from_pairs(node_count, pairs)

  same_graph = reference.Graph.from_edges(node_count, pairs) else panic("the pairs are in range")
  var expected = List.filled(node_count, 0)
  for members in same_graph.connected_components().to_lists() {
    smallest = members.min() else panic("a component isn't empty")
    for node in members { expected[node] = smallest }
  }

  timed("components of a random graph", () => components.label(graph) == expected)
}

// A square whose edges go right and down. Its nodes are numbered row by row, as an image's pixels
// are.
fn grid(width: Size) -> Graph {
  var pairs = List<(Int, Int)>()
  for node in 0..width * width {
    if node % width > 0 { pairs.push((node - 1, node)) }
    if node >= width { pairs.push((node - width, node)) }
  }

  graphs.from_pairs(width * width, pairs)
}

fn label_grid() {
  graph = grid(node_count.isqrt())
  timed("components of a grid", () => components.label(graph) == List.filled(node_count, 0))
}

// Each node's place in the line comes from a shuffle.
fn label_shuffled_path(seed: Int) {
  length = 40_000
  graph = path_through(line_by(shuffled_numbers(length, seed)))
  timed("components of a path that's shuffled with the seed {seed}", () => {
    components.label(graph) == List.filled(length, 0)
  }, limit: 1s)
}

// This takes a round for each node, so a round mustn't look at the nodes that are asleep.
fn walk_long_path() {
  var run = hops.start(path(node_count), 0)
  timed("hops along a path, pausing after each round", () => {
    while not run.is_finished() {
      run.advance() catch _ { return false }
    }

    run.states() == List<Int?>.filled_by(node_count, node => node)
  })

  // Nor must a batch look at those nodes, or at the million rounds.
  timed("10,000 turns of adding to that path and playing on", () => {
    for _ in 0..10_000 {
      node = hops.add_node(edit run)
      hops.add_edge(edit run, node - 1, node, ()) catch _ { return false }
      run.play_on() catch _ { return false }
    }

    run.states()[1_009_999] == 1_009_999
  }, limit: 1s)
}

fn finished_hops(take graph: Graph) -> Run<Int?, Int> {
  var run = hops.start(graph, 0)
  run.play_on()
  run
}

type Order = first_to_last | last_to_first | shuffled

fn add_shortcuts(order: Order) {
  var run = finished_hops(path(200_000)), rng = random.new(1)
  var shortcuts = List.filled_by(19_999, i => (10 * i, 10 * i + 10, ()))
  match order {
    :first_to_last => {}
    :last_to_first => shortcuts.reverse()
    :shuffled => rng.shuffle(edit shortcuts)
  }

  timed("a shortcut at every tenth node of a path, {order}", () => {
    hops.add_edges(edit run, shortcuts) catch _ { return false }
    run.play_on() catch _ { return false }
    run.states() == List<Int?>.filled_by(200_000, node => node / 10 + node % 10)
  }, limit: 3s)
}

fn add_diagonals() {
  width = node_count.isqrt()
  var diagonals = List<(Int, Int, ())>()
  for node in 0..node_count {
    if node % width > 0 and node >= width { diagonals.push((node - width - 1, node, ())) }
  }

  var run = finished_hops(grid(width))
  timed("every diagonal of a grid", () => {
    hops.add_edges(edit run, diagonals) catch _ { return false }
    run.play_on() catch _ { return false }
    run.states() == List<Int?>.filled_by(node_count, node => max(node / width, node % width))
  }, limit: 5s)
}

type Call = add_edge | add_edges

fn add_leaves(call: Call) {
  var run = finished_hops(path(node_count))
  timed("10,000 turns of giving a path 100 leaves by {call}", () => {
    for turn in 0..10_000 {
      edges = List.filled_by(100, i => (100 * turn + i, hops.add_node(edit run), ()))
      match call {
        :add_edge => for (from, to, _) in edges {
          hops.add_edge(edit run, from, to, ()) catch _ { return false }
        }
        :add_edges => hops.add_edges(edit run, edges) catch _ { return false }
      }

      run.play_on() catch _ { return false }
    }

    run.states()[node_count..] == List<Int?>.filled_by(node_count, leaf => leaf + 1)
  }, limit: 1s)
}

// Node 0 has an edge to every node.
fn hub() -> Graph {
  graphs.from_pairs(node_count, List.filled_by(node_count, node => (0, node)))
}

// Every node writes to node 0, which drops its edge to each, and notes if they came in order.
fn leave_hub(node: Node<Bool>, inbox: [Int]) -> Outcome<Bool, Int> {
  if node.round == 0 {
    return Outcome { state: false, messages: [Letter { to: 0, message: node.id }] }
  }

  Outcome { state: inbox.is_sorted(), edge_changes: inbox.map(sender => :remove(sender)) }
}

fn empty_hub() {
  graph = hub()
  timed("a hub that hears from every node and drops every edge", () => {
    report = Run.new(graph, Algorithm { step: leave_hub }, _ => false).finish() catch _ {
      return false
    }

    report.states[0] and report.activity().edges_removed == node_count
  })
}

// After round 0 on a ring, every node has mail.
fn save_busy_run() {
  ring = List.filled_by(node_count, node => (node, (node + 1) % node_count))
  var run = components.start(graphs.from_pairs(node_count, ring))
  run.advance()
  timed("saving a checkpoint and reading it back", () => {
    saved = bytes.encode(run.checkpoint)
    checkpoint = bytes.try_decode<Checkpoint<Int, Int>>(saved) else return false
    resumed = Run.resume(checkpoint, components.algorithm())
    resumed.graph() == run.graph() and resumed.inbox(node_count - 1) == [0]
  })

  timed("saving a run and loading it", () => {
    loaded = Run.load(run.save(), components.algorithm<()>()) catch _ { return false }
    loaded.graph() == run.graph() and loaded.inbox(node_count - 1) == [0]
  })
}

fn add_inbox(node: Node<Int>, inbox: [Int]) -> Outcome<Int, Int> {
  Outcome { state: node.state + inbox.sum() }
}

fn finished_sums(take graph: Graph) -> Run<Int, Int> {
  var run = Run.new(graph, Algorithm { step: add_inbox }, _ => 0)
  run.play_on()
  run
}

fn wake_from_last_to_first() {
  var run = finished_sums(Graph.new(node_count)), batch = List<Change<Int, Int>>()
  for node in reverse 0..node_count { batch += [:wake(node), :send(node, 1)] }
  timed("a batch that wakes and writes to every node, from last to first", () => {
    run.change(batch) catch _ { return false }
    true
  }, limit: 5s)

  timed("the round after that batch", () => {
    run.play_on() catch _ { return false }
    run.rounds().map(round => round.activity.steps) == [node_count, node_count]
      and run.states().all(state => state == 1)
  })
}

// The hubs take turns, so neither's changes are side by side in the batch.
fn move_hub() {
  var run = finished_sums(hub())
  var batch = List<Change<Int, Int>>()
  for node in 0..node_count {
    batch += [:remove_edges(0, node), :add_edge(1, node, ()), :send(0, 1), :wake_all]
  }

  timed("a batch that moves a hub's edges, and keeps waking every node", () => {
    run.change(batch) catch _ { return false }
    run.batch_activity().edges_removed == node_count and run.inbox(0).size == node_count
  })
}

// A small batch mustn't go over all the mail, or all the nodes that are awake.
fn change_busy_run() {
  var run = Run.new(Graph<()>.new(node_count), Algorithm { step: add_inbox }, _ => 0)
  timed("a million small batches before round 0", () => {
    for node in reverse 0..node_count {
      run.change([:send(node, 1), :add_node(0)]) catch _ { return false }
    }

    run.awake_nodes().size == 2 * node_count and run.inbox(0) == [1]
  })
}

fn trim_long_run() {
  algorithm = Algorithm { step: add_inbox, name: "sums 1" }
  var run = Run.new(Graph<()>.new(1000), algorithm, _ => 0)
  run.play_on()
  timed("a million turns of sending, playing on and keeping 100 records", () => {
    for turn in 0..1_000_000 {
      run.change([:send(turn % 1000, 1)]) catch _ { return false }
      run.play_on() catch _ { return false }
      run.keep_rounds(100)
    }

    saved = run.save() catch _ { return false }
    run.states() == List.filled(1000, 1000)
      and run.rounds().size == 100
      and run.rounds_dropped() == 999_901
      and run.report().activity().steps == 1_001_000
      and saved.size < 10_000
  }, limit: 5s)
}

fn main() {
  label_random_graph()
  label_grid()
  for seed in [0, 1, 2, 42] { label_shuffled_path(seed) }
  walk_long_path()
  for order in Order.all { add_shortcuts(order) }
  add_diagonals()
  for call in Call.all { add_leaves(call) }
  empty_hub()
  save_busy_run()
  wake_from_last_to_first()
  move_hub()
  change_busy_run()
  trim_long_run()
}
