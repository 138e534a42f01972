import thinknode {
  Activity, Algorithm, BadAddress, BadChange, BatchActivity, Change, Letter, Node, Outcome, Run,
}
import thinknode/graphs { Graph }
import ./algorithms { bracket, finished_highest, finished_two_phases }

// A state lists the rounds of its node's steps, with a "!" after each in which it was woken. Until
// round 2, node 0 stays awake and writes to node 1.
fn note_steps(node: Node<Text>, _inbox: [Int]) -> Outcome<Text, Int> {
  state = "{node.state}{node.round}{if node.was_woken { "!" } else { "" }}"
  if node.id > 0 or node.round >= 2 { return Outcome { state } }
  Outcome { state, messages: [Letter { to: 1, message: 0 }], stays_awake: true }
}

fn start_noting(node_count: Size) -> Run<Text, Int> {
  Run.new(Graph<()>.new(node_count), Algorithm { step: note_steps, name: "notes 1" }, _ => "")
}

test "every node is woken in round 0, and not by mail or by staying awake" {
  expect start_noting(3).finish().states == ["0!12", "0!12", "0!"]
}

test "a batch wakes a node for one round, whether it was awake, had mail or slept" {
  var run = start_noting(4)
  run.advance()
  run.change([:wake(2), :wake(0), :wake(2)])
  run.change([:wake(1), :wake(2)])
  expect run.awake_nodes() == [0, 1, 2]
  expect run.finish().states == ["0!1!2", "0!1!2", "0!1!", "0!"]
}

test "a finished run goes on with the next round if it's woken, but not for a new state" {
  var run = start_noting(2)
  run.play_on()
  run.change([:set_state(1, "x"), :set_state(0, "a"), :set_state(1, "b")])
  expect run.is_finished() and run.states() == ["a", "b"]

  run.change([:wake_all])
  expect run.finish().states == ["a3!", "b3!"]
}

test "a new node takes the next number and is woken, and later changes can name it" {
  var run = start_noting(0)
  run.change([:add_node("a"), :add_node("x"), :set_state(1, "b")])
  run.play_on()
  run.change([:add_node("c")])
  report = run.finish()
  expect report.states == ["a0!12", "b0!12", "c3!"] and report.graph == Graph<()>.new(3)
  expect report.batch_activity == BatchActivity { nodes_added: 3 }
}

test "a change of any kind that names an unknown node has its whole batch refused" {
  node = each(-1, 3, Int.min_value(), Int.max_value())
  bad_changes: List<Change<Text, Int>> = [
    :add_edge(node, 9, ()),
    :add_edge(2, node, ()),
    :remove_edges(node, 9),
    :remove_edges(2, node),
    :set_state(node, ""),
    :send(node, 0),
    :wake(node),
  ]
  var run = start_noting(2)
  run.advance(each(0..4))
  saved = run.save()
  for bad in bad_changes {
    expect run.change([:wake_all, :add_node(""), bad, :add_node("")]) fails refusal
      and refusal == BadChange { position: 2, node }

    expect run.save() == saved
  }
}

expect "{BadChange { position: 3, node: 6 }}"
  == "change 3 of the batch names node 6, which the graph doesn't have by then"

test "edges are added and removed in the order given, and that wakes nothing" {
  var run = start_noting(3)
  run.play_on()
  run.change([:add_edge(2, 0, ()), :add_edge(0, 1, ()), :add_edge(2, 1, ())])
  run.change([:add_edge(2, 0, ()), :remove_edges(1, 0), :remove_edges(2, 0), :add_edge(2, 0, ())])
  expect run.is_finished() and run.graph() == graphs.from_pairs(3, [(0, 1), (2, 1), (2, 0)])
  expect run.batch_activity() == BatchActivity { edges_added: 5, edges_removed: 2 }
}

fn expect_ends_with(edit run: Run<Int, Int>, states: [Int], round_count: Int, steps: Int) {
  run.play_on()
  report = run.report()
  expect report.states == states
  expect report.rounds.size == round_count and report.activity().steps == steps
}

test "a run carries on after each batch, and counts their work apart from its rounds'" {
  var run = finished_highest()
  expect_ends_with(edit run, [9, 9, 9, 3], 3, 7)

  run.change([:add_edge(2, 3, ())])
  expect run.is_finished()
  run.change([:add_node(5), :add_edge(3, 4, ()), :wake(2), :wake(2)])
  run = Run.load(run.save(), run.algorithm)
  expect_ends_with(edit run, [9, 9, 9, 9, 9], 6, 11)

  run.change([:set_state(0, 20), :remove_edges(1, 2), :remove_edges(1, 2), :wake_all])
  expect_ends_with(edit run, [20, 20, 9, 9, 9], 8, 19)

  activity = run.report().activity()
  expect activity.messages_sent == 8 and activity.edges_added == 0 and activity.edges_removed == 0
  expect run.batch_activity() == BatchActivity { nodes_added: 1, edges_added: 2, edges_removed: 1 }
  expect run.report().batch_activity == run.batch_activity()
}

test "a refused batch and an empty one leave a finished run just as it was" {
  var run = finished_highest()
  saved = run.save()
  expect run.change([
    :send(0, 50),
    :add_node(0),
    :add_edge(4, 0, ()),
    :add_edge(6, 5, ()),
    :wake(-1),
  ]) fails BadChange { position: 3, node: 6 }
  expect run.is_finished() and run.states().size == 4 and run.save() == saved

  expect run.change([:wake(4), :add_node(0)]) fails BadChange { position: 0, node: 4 }
  expect run.is_finished() and run.states().size == 4 and run.save() == saved

  run.change([])
  expect run.is_finished() and run.states().size == 4 and run.save() == saved
}

fn call_node_2(node: Node<Int>, _inbox: [Int]) -> Outcome<Int, Int> {
  if not (node.was_woken and node.state == 1) { return Outcome { state: node.state } }
  Outcome { state: node.state, messages: [Letter { to: 2, message: 0 }] }
}

test "a batch can mend a round that failed, whose nodes are still woken" {
  algorithm = Algorithm { step: call_node_2, name: "calls 1" }
  var run = Run.new(Graph<()>.new(2), algorithm, _ => 0)
  expect_ends_with(edit run, [0, 0], 1, 2)

  run.change([:set_state(0, 1), :wake(0)])
  expect run.play_on() fails BadAddress { round: 1, from: 0, to: 2 }
  run = Run.load(run.save(), algorithm)
  run.change([:add_node(0)])
  expect run.finish().rounds[1..].map(round => round.activity)
    == [Activity { steps: 2, messages_sent: 1 }, Activity { steps: 1, messages_delivered: 1 }]
}

// In round 0, nodes 0 and 1 write to node 2. A state is what its node's last step saw.
fn note_inbox(node: Node<Text, (), Int>, inbox: [Text]) -> Outcome<Text, Text, (), Int> {
  state = "{inbox.join(", ")}; total {node.total else 0}; woken {node.was_woken}"
  if node.round > 0 or node.id == 2 { return Outcome { state, contribution: 1 } }
  Outcome { state, messages: [Letter { to: 2, message: ["a", "b"][node.id] }], contribution: 1 }
}

test "batches' messages come after the steps', in order, and are delivered by the next round" {
  combines = each(false, true)
  algorithm = Algorithm { step: note_inbox, combine: if combines { bracket } else { none } }
  var run = Run.new(Graph<()>.new(3), algorithm, _ => "")
  run.advance()
  run.change([:send(2, "c"), :send(2, "d")])
  run.change([:send(2, "e")])

  report = run.finish()
  inbox = if combines { "((((a b) c) d) e)" } else { "a, b, c, d, e" }
  expect report.states[2] == "{inbox}; total 3; woken false"
  expect report.batch_activity == BatchActivity { messages_sent: 3 }
  expect report.rounds.map(round => round.activity) == [
    Activity { steps: 3, messages_sent: 2 },
    Activity { steps: 1, messages_delivered: if combines { 1 } else { 5 } },
  ]
}

test "README.md's job in two phases takes no steps to wait for the second" {
  job = finished_two_phases()
  expect job.rounds().last()?.total == 30 and job.report().activity().steps == 7 + 4
}
