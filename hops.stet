// An example: counts the fewest edges that lead from a source to each node.
//
// A node keeps the lowest count that reaches it, and offers its neighbors one more. The first part
// of this file is the whole algorithm, and can be copied by itself. The second lets a run grow.

pub module

import ./graphs { Graph, UnknownNode }
import ./thinknode { Algorithm, Change, Letter, Node, Outcome, Run }

// Returns each node's count, or none if it can't be reached.
pub fn count<Weight: Owned + Copy>(take graph: Graph<Weight>, source: Int) -> List<Int?>
    fails UnknownNode {
  run = start(graph, source)
  report = run.finish() catch _ { panic("counts are only sent along edges") }
  report.states
}

// Sets up a run whose states end as the counts. Edges are only followed the way that they point.
pub fn start<Weight: Owned + Copy>(take graph: Graph<Weight>, source: Int) -> Run<Int?, Int, Weight>
    fails UnknownNode {
  if not graph.has_node(source) { fail UnknownNode { node: source } }
  Run.new(graph, algorithm(), node => if node == source { 0 } else { none })
}

pub fn algorithm<Weight>() -> Algorithm<Int?, Int, Weight> {
  Algorithm { step, combine: smaller, name: "thinknode/hops 1" }
}

fn step<Weight>(node: Node<Int?, Weight>, inbox: [Int]) -> Outcome<Int?, Int, Weight> {
  // It only names its neighbors, which is why a run can't fail.
  claim result.edge_changes.is_empty()
  claim every letter in result.messages {
    any edge in node.edges { edge.to == letter.to }
  }

  hop_count = lowest(node.state, inbox)

  // Every node is woken in round 0, which is how a count that it starts with gets passed on.
  is_news = node.was_woken or hop_count != node.state
  if is_news and hop_count is some(known) {
    return Outcome { state: hop_count, messages: node.to_neighbors(known + 1) }
  }

  Outcome { state: hop_count }
}

// The count that a node has once it has read its mail.
fn lowest(hop_count: Int?, inbox: [Int]) -> Int? {
  if inbox.min() is some(offer) and improves(offer, hop_count) { offer } else { hop_count }
}

fn improves(offer: Int, hop_count: Int?) -> Bool {
  known = hop_count else return true
  offer < known
}

fn smaller(a: Int, b: Int) -> Int { min(a, b) }

// The rest of this file adds nodes and edges to a run, without starting it again.

// Adds a node with no edges, at any pause, and returns its number.
pub fn add_node<Weight: Owned + Copy>(edit run: Run<Int?, Int, Weight>) -> Int {
  claim result == (old run).graph().node_count() and run.graph().node_count() == result + 1

  node = run.graph().node_count()
  run.change([:add_node(none)]) catch _ { panic("the batch names no node") }
  node
}

// Adds an edge at any pause. The counts are right again once the run has finished. Each edge's news
// spreads by itself and may lower the same counts again, so for many at one pause use `add_edges`.
pub fn add_edge<Weight: Owned + Copy>(
  edit run: Run<Int?, Int, Weight>,
  from: Int,
  to: Int,
  take weight: Weight,
) fails UnknownNode {
  claim succeeds == ((old run).graph().has_node(from) and (old run).graph().has_node(to))
  claim if fails { identical(run, old run) }

  run.graph().check_ends(from, to)
  var batch: List<Change<Int?, Int, Weight>> = [:add_edge(from, to, weight)]

  // Waking `from` would do too, but then all of its neighbors would take a step.
  if run.states()[from] is some(known) and improves(known + 1, run.states()[to]) {
    batch.push(:send(to, known + 1))
  }

  run.change(batch) catch _ { panic("both ends exist") }
}

// Adds each (from, to, weight) in order, at any pause, or else refuses them all. The counts are
// right again once the run has finished, and these edges lower each of them at most once.
pub fn add_edges<Weight: Owned + Copy>(
  edit run: Run<Int?, Int, Weight>,
  edges: [(Int, Int, Weight)],
) fails UnknownNode {
  spec before = (old run).graph()

  claim succeeds == every edge in edges { before.has_node(edge.0) and before.has_node(edge.1) }
  claim if fails { identical(run, old run) }

  run.change(edges.map(((from, to, weight)) => :add_edge(from, to, weight))) catch refusal {
    fail UnknownNode { node: refusal.node }
  }

  offers = best_offers(run, edges)
  run.change(offers.map((node, offer) => :send(node, offer))) catch _ {
    panic("offers only follow edges")
  }
}

// Returns the new count of each node that these edges, which the run now has, bring closer. Rounds
// would pass on every offer at once, high or low. Following the lowest first visits each node once.
fn best_offers<Weight: Owned + Copy>(
  run: Run<Int?, Int, Weight>,
  edges: [(Int, Int, Weight)],
) -> Map<Int, Int> {
  var waiting = Heap<Letter<Int>>(), offers = Map<Int, Int>()
  for (from, to, _) in edges {
    if lowest_at(run, from) is some(known) {
      waiting.push(Letter { to, message: known + 1 }, is_lower)
    }
  }

  while waiting.pop(is_lower) is some(Letter { to: node, message: offer }) {
    if offers.has(node) or not improves(offer, lowest_at(run, node)) { continue }
    offers[node] = offer
    for edge in run.graph().edges_from(node) {
      waiting.push(Letter { to: edge.to, message: offer + 1 }, is_lower)
    }
  }

  offers
}

fn is_lower(a: Letter<Int>, b: Letter<Int>) -> Bool { a.message < b.message }

// This includes unread mail, so that a second call at the same pause builds on the first.
fn lowest_at<Weight: Owned + Copy>(run: Run<Int?, Int, Weight>, node: Int) -> Int? {
  lowest(run.states()[node], run.inbox(node))
}
