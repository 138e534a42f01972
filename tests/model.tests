// Compares a run, round by round, with a slow model of the spec that shares none of its code.
import thinknode { Activity, BadAddress, Letter, Node, Round }
import thinknode/graphs { Edge }
import ./erratic { Digest, ErraticRun, Setup }

type ModelNode { state: Int, edges: List<Edge<Int>>, is_awake: Bool }

// `sent` has all the messages of the last round, in the order that they were sent.
type Model {
  setup: Setup,
  nodes: List<ModelNode>,
  sent: List<Letter<Int>> = [],
  rounds: List<Round<Digest>> = [],
}

fn Model.new(setup: Setup) -> Model {
  nodes = List.filled_by(setup.node_count, id => ModelNode {
    state: id,
    edges: [Edge { to: (id + 1) % setup.node_count, weight: 0 }],
    is_awake: true,
  })

  Model { setup, nodes }
}

fn fold(numbers: [Int]) -> Int? {
  var folded = try numbers.first()
  for number in numbers[1..] { folded = erratic.mix(folded, number) }
  folded
}

fn Model.inbox(self, id: Int) -> List<Int> {
  messages = @sent.filter(letter => letter.to == id).map(letter => letter.message)
  if @setup.combines and fold(messages) is some(folded) { [folded] } else { messages }
}

fn Model.is_finished(self) -> Bool { @sent.is_empty() and @nodes.all(node => not node.is_awake) }

fn Model.check_address(self, from: Int, to: Int) {
  if not 0 <= to < @nodes.size { fail BadAddress { round: @rounds.size, from, to } }
}

fn Model.after_round(self) -> Model {
  var next = Model { ..self, sent: [] }, activity = Activity {}, contributions = List<Int>()
  for id, node in @nodes {
    inbox = @inbox(id)
    if not node.is_awake and inbox.is_empty() { continue }

    view = Node {
      id,
      state: node.state,
      edges: node.edges[..],
      round: @rounds.size,
      node_count: @nodes.size,
      total: @rounds.last()?.total,
    }

    outcome = erratic.step(view, inbox, @setup)
    activity.steps += 1
    activity.messages_delivered += inbox.size
    next.nodes[id].state = outcome.state
    next.nodes[id].is_awake = outcome.stays_awake
    if outcome.contribution is some(digest) { contributions.push(digest.value) }

    for letter in outcome.messages {
      @check_address(id, letter.to)
      next.sent.push(letter)
      activity.messages_sent += 1
    }

    for change in outcome.edge_changes {
      match change {
        :add(edge) => {
          @check_address(id, edge.to)
          next.nodes[id].edges.push(edge)
          activity.edges_added += 1
        }
        :remove(to) => {
          @check_address(id, to)
          activity.edges_removed += next.nodes[id].edges.count(edge => edge.to == to)
          next.nodes[id].edges.retain(edge => edge.to != to)
        }
      }
    }
  }

  next.rounds.push(Round { activity, total: fold(contributions).map(value => Digest { value }) })
  next
}

fn expect_same(run: ErraticRun, model: Model) {
  expect run.is_finished() == model.is_finished()
  expect run.rounds() == model.rounds
  expect run.states() == model.nodes.map(node => node.state)
  for id, node in model.nodes {
    expect run.inbox(id) == model.inbox(id)
    expect run.graph().edges_from(id) == node.edges
    expect run.awake_nodes().has(id) == node.is_awake
  }
}

// Advances both by that many rounds. Returns false if a round failed, in which case both have to
// name the same address, and keep the rounds before it.
fn advance_both(edit run: ErraticRun, edit model: Model, round_count: Size) -> Bool {
  for _ in 0..round_count {
    if model.is_finished() { break }
    model = model.after_round() catch expected {
      expect run.advance(round_count) fails problem and problem == expected
      expect_same(run, model)
      return false
    }
  }

  run.advance(round_count)
  expect_same(run, model)
  true
}

fn follow_model(setup: Setup, stretch: Size) {
  var run = erratic.start(setup), model = Model.new(setup)
  expect_same(run, model)
  while not model.is_finished() {
    if not advance_both(edit run, edit model, stretch) { return }
  }
}

test "every round agrees with the model" (setup: Setup) { follow_model(setup, 1) }

test "long runs agree with the model, however many rounds are played at a time" {
  follow_model(erratic.each_long_setup(), each(1, 3, 100))
}

// Otherwise the tests of long runs would say nothing about failures.
test "the long runs with mistakes do fail" {
  setup = erratic.each_long_setup()
  expect (erratic.ending_of(erratic.start(setup)) is :failed(_)) == setup.makes_mistakes
}

type Stretch = Int where 0 <= it <= 4

// This carries on after a failure, as a caller could.
fn expect_pauses_are_harmless(setup: Setup, stretches: [Stretch]) {
  expected = erratic.ending_of(erratic.start(setup))
  var run = erratic.start(setup)
  for stretch in stretches {
    run.advance(stretch) catch problem {
      expect expected == :failed(problem) and run.rounds().size == problem.round
    }
  }

  expect erratic.ending_of(run) == expected
}

test "pauses change neither the report nor the failure" (setup: Setup, stretches: List<Stretch>) {
  expect_pauses_are_harmless(setup, stretches)
}

test "pauses change neither in long runs" {
  expect_pauses_are_harmless(erratic.each_long_setup(), [2, 0, 1, 4])
}

test "a run without mistakes ends with a report, and delivers each message sent" (
  generated: Setup,
) {
  setup = Setup { ..generated, makes_mistakes: false }
  activity = erratic.start(setup).finish().activity()
  expect setup.combines or activity.messages_delivered == activity.messages_sent
}
