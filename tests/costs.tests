// A round mustn't pay for what its steps don't touch. These tests are quick, but would run past
// Stet's limit on a test's work if each round or each step copied the large value. So don't give
// them a `set_time_limit`, which lifts that limit.
import thinknode { Algorithm, Node, Outcome, Run }
import thinknode/graphs { Edge, Graph }
import thinknode/totals { Summable }
import ./shapes { path }

const large = 2_000_000
const path_length = 50_000

// Node 0 sends its number down the path, and each node keeps what it hears.
fn pass_on(node: Node<Int>, inbox: [Int]) -> Outcome<Int, Int> {
  if node.id > 0 and inbox.is_empty() { return Outcome { state: node.state } }
  heard = inbox.first() else node.id
  Outcome { state: heard, messages: node.to_neighbors(heard) }
}

fn better_ranked(a: Int, b: Int, ranks: [Int]) -> Int {
  if ranks[a] <= ranks[b] { a } else { b }
}

test "a combiner's setting isn't copied in each round" {
  ranks = List<Int>.filled_by(large, node => node)
  algorithm = Algorithm { step: pass_on, combine: better_ranked(_, _, ranks) }
  report = Run.new(path(path_length), algorithm, node => node).finish()
  expect report.rounds.size == path_length and report.states.all(state => state == 0)
}

// Everywhere that a run keeps a value of its user's for longer than one step.
type Place = step_setting | combiner_setting | total | sleeping_state | weight

data Load { items: List<Int> = [] }

Load is Summable {
  fn add(edit self, other: Load) { @items.extend(other.items) }
}

// The path has one more node beside it, which sleeps from round 1 on.
const sleeper = path_length

// Every node on the path is shown round 0's total. A message then travels down the path, while node
// 0 stays awake, and adds and removes an edge beside the one that it keeps.
fn keep_busy(
  node: Node<Load, Load, Load>,
  inbox: [Int],
  _setting: Load,
) -> Outcome<Load, Int, Load, Load> {
  var outcome = Outcome<Load, Int, Load, Load> { state: node.state }
  if node.id == sleeper { return outcome }

  outcome.stays_awake = node.round == 0 or (node.id == 0 and node.round + 1 < path_length)
  if not inbox.is_empty() or (node.id == 0 and node.round == 0) {
    outcome.messages = node.to_neighbors(0)
  }

  if node.id == 0 {
    outcome.edge_changes = [:add(Edge { to: 0, weight: Load {} }), :remove(0)]
  }

  if node.id == 1 and node.round == 0 {
    outcome.contribution = replace(edit outcome.state, Load {})
  }

  outcome
}

fn keep_first(earlier: Int, _later: Int, _setting: Load) -> Int { earlier }

fn load_at(place: Place, loaded: Place) -> Load {
  Load { items: List.filled(if place == loaded { large } else { 0 }, 0) }
}

fn start_loaded(loaded: Place) -> Run<Load, Int, Load, Load> {
  var graph = Graph<Load>.new(path_length + 1)
  graph.add_edge(0, 1, load_at(:weight, loaded))
  for node in 2..path_length { graph.add_edge(node - 1, node, Load {}) }

  algorithm = Algorithm {
    step: keep_busy(_, _, load_at(:step_setting, loaded)),
    combine: keep_first(_, _, load_at(:combiner_setting, loaded)),
  }

  // Node 1 hands its state over to the total.
  Run.new(graph, algorithm, node => {
    if node == 1 { return load_at(:total, loaded) }
    if node == sleeper { load_at(:sleeping_state, loaded) } else { Load {} }
  })
}

test "a large value slows no round that leaves it alone, wherever the run keeps it" {
  var run = start_loaded(each(Place.all))

  // The first half is played a round at a time, with a look inside after each.
  for round in 0..path_length / 2 {
    run.advance()
    expect run.rounds().size == round + 1 and run.inbox(round + 1) == [0]
    expect run.states().size == run.graph().node_count() and run.awake_nodes()[0] == 0
  }

  report = run.finish()
  expect report.rounds.size == path_length and report.rounds[1].activity.steps == path_length
}

test "a large value slows no batch that leaves it alone, wherever the run keeps it" {
  var run = start_loaded(each(Place.all))
  run.advance()
  for _ in 0..path_length {
    run.change([:add_node(Load {}), :add_edge(0, 0, Load {}), :remove_edges(0, 0), :send(1, 0)])
  }

  expect run.batch_activity().edges_removed == path_length and run.inbox(1) == [0]
}

test "a large value slows no dropping of records, wherever the run keeps it" {
  var run = start_loaded(each(Place.all))
  while not run.is_finished() {
    run.advance()
    run.keep_rounds(0)
  }

  expect run.rounds_dropped() == path_length
}
