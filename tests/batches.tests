import thinknode { Algorithm, BadChange, BatchActivity, Change, Letter, Node, Outcome, Run }
import thinknode/graphs { Graph }

// A state lists the rounds of its node's steps, with a "!" after each in which it was woken. Until
// round 2, node 0 stays awake and writes to node 1.
fn note_steps(node: Node<Text>, _inbox: [Int]) -> Outcome<Text, Int> {
  state = "{node.state}{node.round}{if node.was_woken { "!" } else { "" }}"
  if node.id > 0 or node.round >= 2 { return Outcome { state } }
  Outcome { state, messages: [Letter { to: 1, message: 0 }], stays_awake: true }
}

fn start_noting(node_count: Size) -> Run<Text, Int> {
  Run.new(Graph<()>.new(node_count), Algorithm { step: note_steps, name: "notes 1" }, _ => "")
}

test "every node is woken in round 0, and not by mail or by staying awake" {
  expect start_noting(3).finish().states == ["0!12", "0!12", "0!"]
}

test "a batch wakes a node for one round, whether it was awake, had mail or slept" {
  var run = start_noting(4)
  run.advance()
  run.change([:wake(2), :wake(0), :wake(2)])
  run.change([:wake(1), :wake(2)])
  expect run.awake_nodes() == [0, 1, 2]
  expect run.finish().states == ["0!1!2", "0!1!2", "0!1!", "0!"]
}

test "a finished run goes on with the next round if it's woken, but not for a new state" {
  var run = start_noting(2)
  run.play_on()
  run.change([:set_state(1, "x"), :set_state(0, "a"), :set_state(1, "b")])
  expect run.is_finished() and run.states() == ["a", "b"]

  run.change([:wake_all])
  expect run.finish().states == ["a3!", "b3!"]
}

test "a new node takes the next number and is woken, and later changes can name it" {
  var run = start_noting(0)
  run.change([:add_node("a"), :add_node("x"), :set_state(1, "b")])
  run.play_on()
  run.change([:add_node("c")])
  report = run.finish()
  expect report.states == ["a0!12", "b0!12", "c3!"] and report.graph == Graph<()>.new(3)
  expect report.batch_activity == BatchActivity { nodes_added: 3 }
}

test "a change of any kind that names an unknown node has its whole batch refused" {
  node = each(-1, 3, Int.min_value(), Int.max_value())
  bad_changes: List<Change<Text>> = [:set_state(node, ""), :wake(node)]
  var run = start_noting(2)
  run.advance(each(0..4))
  saved = run.save()
  for bad in bad_changes {
    expect run.change([:wake_all, :add_node(""), bad, :add_node("")]) fails refusal
      and refusal == BadChange { position: 2, node }

    expect run.save() == saved
  }
}

expect "{BadChange { position: 3, node: 6 }}"
  == "change 3 of the batch names node 6, which the graph doesn't have by then"
