import sim
import tasks
import ./graphs
import ./tests/algorithms { bracket }
import ./tests/shapes { path, readme_graph }

fn unconnected(node_count: Size) -> Graph { Graph.new(node_count) }

fn spread_largest(node: Node<Int>, inbox: [Int]) -> Outcome<Int, Int> {
  largest = max(node.state, inbox.max() else node.state)
  if node.round > 0 and largest == node.state { return Outcome { state: largest } }
  Outcome { state: largest, messages: node.to_neighbors(largest) }
}

test "a value travels one edge in each round, and only nodes with mail wake" {
  graph = readme_graph()
  report = Run.new(graph, Algorithm { step: spread_largest }, node => [9, 1, 2, 3][node]).finish()
  expect report.states == [9, 9, 9, 3]
  expect report.rounds.map(round => round.activity) == [
    Activity { steps: 4, messages_sent: 2 },
    Activity { steps: 2, messages_sent: 1, messages_delivered: 2 },
    Activity { steps: 1, messages_delivered: 1 },
  ]

  expect report.activity() == Activity { steps: 7, messages_sent: 3, messages_delivered: 3 }
}

test "a graph with no nodes is finished before any round" {
  run = Run.new(unconnected(0), Algorithm { step: spread_largest }, _ => 0)
  expect run.is_finished() and run.finish().rounds.is_empty()
}

// In round 0, every node writes twice to node 1. A state lists the steps that its node took.
fn write_to_node_1(node: Node<List<Text>>, inbox: [Text]) -> Outcome<List<Text>, Text> {
  state = node.state + ["{node.round}:{inbox.join(",")}"]
  if node.round > 0 { return Outcome { state } }
  Outcome { state, messages: ["z", "a"].map(tag => Letter { to: 1, message: "{node.id}{tag}" }) }
}

test "messages arrive once, in the next round, by sender and then as sent" {
  report = Run.new(unconnected(3), Algorithm { step: write_to_node_1 }, _ => []).finish()
  expect report.states[1] == ["0:", "1:0z,0a,1z,1a,2z,2a"]
  expect report.states[0] == ["0:"] and report.states[2] == ["0:"]
}

fn count_down(node: Node<Int>, _inbox: [Int]) -> Outcome<Int, Int> {
  Outcome { state: node.state - 1, stays_awake: node.state > 1 }
}

test "a node that stays awake keeps the run going without any mail" {
  report = Run.new(unconnected(2), Algorithm { step: count_down }, node => [3, 1][node]).finish()
  expect report.states == [0, 0] and report.rounds.map(round => round.activity.steps) == [2, 1, 1]
}

fn stay_up_for_own_letter(node: Node<Int>, inbox: [Int]) -> Outcome<Int, Int> {
  if node.round > 0 { return Outcome { state: node.state + inbox.sum() } }
  Outcome { state: 0, messages: [Letter { to: node.id, message: 5 }], stays_awake: true }
}

test "a node that's awake and has mail takes one step" {
  report = Run.new(unconnected(1), Algorithm { step: stay_up_for_own_letter }, _ => 0).finish()
  expect report.states == [5] and report.activity().steps == 2
}

// Every node counts its steps and writes to node 0. In round 2, node 1 also writes to `to`.
fn misaddress(node: Node<Int>, _inbox: [Int], to: Int) -> Outcome<Int, Int> {
  var messages: List<Letter<Int>> = [Letter { to: 0, message: node.round }]
  if node.round == 2 and node.id == 1 { messages.push(Letter { to, message: 0 }) }
  Outcome { state: node.state + 1, messages, stays_awake: true }
}

test "a message to a node that doesn't exist fails the run" {
  to = each(-1, 3, Int.min_value(), Int.max_value())
  run = Run.new(unconnected(3), Algorithm { step: misaddress(_, _, to) }, _ => 0)
  expect run.finish() fails problem and problem == BadAddress { round: 2, from: 1, to }
}

// Node 0 makes no mistake. The others each make several, in their messages if `in_mail` is set.
fn misaddress_often(node: Node<Int>, _inbox: [Int], in_mail: Bool) -> Outcome<Int, Int> {
  if node.id == 0 { return Outcome { state: 0 } }
  addresses: List<Int> = if in_mail { [0, 8 - node.id, -1] } else { [0] }
  Outcome {
    state: 0,
    messages: addresses.map(to => Letter { to, message: 0 }),
    edge_changes: [:remove(0), :remove(6 - node.id), :add(Edge { to: -2, weight: () })],
  }
}

test "of several bad addresses, the first sender's is named, and its messages come first" {
  in_mail = each(false, true)
  run = Run.new(unconnected(3), Algorithm { step: misaddress_often(_, _, in_mail) }, _ => 0)
  expect run.finish() fails problem
    and problem == BadAddress { round: 0, from: 1, to: if in_mail { 7 } else { 5 } }
}

expect "{BadAddress { round: 2, from: 1, to: 9 }}"
  == "in round 2, node 1 addressed node 9, which the graph doesn't have"

test "a paused run shows its pending mail, and isn't finished while there is some" {
  var run = Run.new(unconnected(2), Algorithm { step: write_to_node_1 }, _ => [])
  run.advance(0)
  expect run.awake_nodes() == [0, 1] and run.rounds().is_empty()

  run.advance()
  expect run.awake_nodes().is_empty() and not run.is_finished()
  expect run.inbox(1) == ["0z", "0a", "1z", "1a"] and run.inbox(0).is_empty()

  run.advance()
  expect run.is_finished() and run.inbox(1).is_empty()
}

test "pausing anywhere gives the same report" {
  graph = path(4)
  unpaused = Run.new(graph, Algorithm { step: spread_largest }, node => -node)
  var paused = copy unpaused
  paused.advance(each(0..6))
  paused.advance(each(0..3))
  report = paused.finish()
  expected = unpaused.finish()
  expect report.states == expected.states and report.rounds == expected.rounds
}

test "a run gives its report so far at any pause, and carries on" {
  graph = path(3)
  var run = Run.new(graph, Algorithm { step: spread_largest }, node => 2 - node)
  expected = run.finish()
  expect run.report() == Report<Int> { states: [2, 1, 0], graph, rounds: [] }

  run.advance(2)
  early = run.report()
  run.play_on()
  expect early.states == [2, 2, 1] and early.activity().steps == 5
  expect run.is_finished() and run.report() == expected
}

test "playing on stops just before a round that fails" {
  var run = Run.new(unconnected(3), Algorithm { step: misaddress(_, _, 3) }, _ => 0)
  expect run.play_on() fails BadAddress { round: 2, from: 1, to: 3 }
  expect run.report().states == [2, 2, 2] and run.report().rounds.size == 2
}

test "a finished run plays no more rounds" {
  var run = Run.new(unconnected(1), Algorithm { step: count_down }, _ => 2)
  run.advance(1 << 56)
  run.advance()
  expect run.is_finished() and run.rounds().size == 2 and run.states() == [0]
}

test "a round that fails changes nothing, however often it's tried" {
  var run = Run.new(unconnected(3), Algorithm { step: misaddress(_, _, 3) }, _ => 0)
  for _ in 0..2 {
    expect run.advance(10) fails BadAddress { round: 2, from: 1, to: 3 }
    expect run.states() == [2, 2, 2] and run.inbox(0) == [1, 1, 1] and run.rounds().size == 2
    expect run.awake_nodes() == [0, 1, 2]
  }
}

test "a combiner folds an inbox in its order, and the counts show what it saved" {
  algorithm = Algorithm { step: write_to_node_1, combine: bracket }
  report = Run.new(unconnected(2), algorithm, _ => []).finish()
  expect report.states[1] == ["0:", "1:(((0z 0a) 1z) 1a)"]
  expect report.activity() == Activity { steps: 3, messages_sent: 4, messages_delivered: 1 }
}

// Turns every edge around. A node drops its edges, and asks their far ends to point back at it.
fn reverse_edges(node: Node<Int>, inbox: [Int]) -> Outcome<Int, Int> {
  if node.round > 0 {
    return Outcome { state: 0, edge_changes: inbox.map(to => :add(Edge { to, weight: () })) }
  }

  Outcome {
    state: 0,
    messages: node.to_neighbors(node.id),
    edge_changes: node.edges.map(edge => :remove(edge.to)),
  }
}

test "edges change when the round ends, and mail sent along a removed edge still arrives" {
  graph = graphs.from_pairs(3, [(0, 1), (0, 1), (0, 2), (1, 2)])
  var run = Run.new(graph, Algorithm { step: reverse_edges }, _ => 0)
  run.advance()
  expect run.graph() == unconnected(3)

  report = run.finish()
  expect report.graph == graphs.from_pairs(3, [(1, 0), (1, 0), (2, 0), (2, 1)])
  expect report.rounds.map(round => round.activity.edges_removed) == [4, 0]
  expect report.rounds.map(round => round.activity.edges_added) == [0, 4]
}

fn rewire(node: Node<Int>, _inbox: [Int], changes: [EdgeChange]) -> Outcome<Int, Int> {
  Outcome { state: 1, edge_changes: if node.id == 1 { copy changes } else { [:remove(1)] } }
}

test "an edge change wakes nobody" {
  step = rewire(_, _, [EdgeChange<()>.add(Edge { to: 0, weight: () })])
  report = Run.new(unconnected(2), Algorithm { step }, _ => 0).finish()
  expect report.rounds.map(round => round.activity) == [Activity { steps: 2, edges_added: 1 }]
}

test "an edge change that names no node fails its round, and the other changes aren't made" {
  graph = graphs.from_pairs(2, [(0, 1)])
  bad = each(EdgeChange<()>.add(Edge { to: 2, weight: () }), EdgeChange<()>.remove(2))
  var run = Run.new(graph, Algorithm { step: rewire(_, _, [bad]) }, _ => 0)
  expect run.advance() fails BadAddress { round: 0, from: 1, to: 2 }
  expect run.graph() == graph and run.states() == [0, 0]
}

// Each node contributes only in round 0, and lists the totals that it sees in three rounds.
fn watch_total(
  node: Node<List<Int?>, (), Int>,
  _inbox: [Int],
) -> Outcome<List<Int?>, Int, (), Int> {
  var seen = copy node.state
  seen.push(node.total)
  Outcome {
    state: seen,
    contribution: if node.round == 0 { 10 + node.id } else { none },
    stays_awake: node.round < 2,
  }
}

test "every node sees a total in the next round, and only then" {
  report = Run.new(unconnected(3), Algorithm { step: watch_total }, _ => []).finish()
  expect report.states.all(seen => seen == [none, 33, none])
  expect report.rounds.map(round => round.total) == [33, none, none]
}

fn contribute_state(node: Node<F64, (), F64>, _inbox: [Int]) -> Outcome<F64, Int, (), F64> {
  Outcome { state: node.state, contribution: node.state }
}

test "contributions are added in order of node, and wake nobody" {
  // Adding these in the opposite order would lose the 1.
  amounts = [1e20, -1e20, 1.0]
  run = Run.new(unconnected(3), Algorithm { step: contribute_state }, node => amounts[node])
  expect run.finish().rounds.map(round => round.total) == [1.0]
}

fn contribute_most(_node: Node<Int, (), Int>, _inbox: [Int]) -> Outcome<Int, Int, (), Int> {
  Outcome { state: 0, contribution: Int.max_value() }
}

test "an Int total that overflows panics" {
  sim.allow_panics(1)
  run = Run.new(unconnected(2), Algorithm { step: contribute_most }, _ => 0)
  expect tasks.isolated(() => run.finish()) fails tasks.StopReport { .. }
}

test "a run that's resumed from a checkpoint still has its pending mail" {
  algorithm = Algorithm { step: write_to_node_1 }
  var run = Run.new(unconnected(2), algorithm, _ => [])
  run.advance()
  resumed = Run.resume(run.checkpoint, algorithm)
  expect resumed.inbox(1) == ["0z", "0a", "1z", "1a"] and resumed.finish() == run.finish()
}
