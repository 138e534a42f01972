// Compares a run, round by round, with a slow model of the spec that shares none of its code.
import thinknode { Activity, BadAddress, Letter, Node, Round }
import thinknode/graphs { Edge }
import ./erratic { Digest, ErraticRun, Setup }

type ModelNode { state: Int, edges: List<Edge<Int>>, is_awake: Bool }

// `sent` has all the messages of the last round, in the order that they were sent.
type Model {
  setup: Setup,
  nodes: List<ModelNode>,
  sent: List<Letter<Int>> = [],
  rounds: List<Round<Digest>> = [],
}

fn Model.new(setup: Setup) -> Model {
  nodes = List.filled_by(setup.node_count, id => ModelNode {
    state: id,
    edges: [Edge { to: (id + 1) % setup.node_count, weight: 0 }],
    is_awake: true,
  })

  Model { setup, nodes }
}

fn fold(numbers: [Int]) -> Int? {
  var folded = try numbers.first()
  for number in numbers[1..] { folded = erratic.mix(folded, number) }
  folded
}

fn Model.inbox(self, id: Int) -> List<Int> {
  messages = @sent.filter(letter => letter.to == id).map(letter => letter.message)
  if @setup.combines and fold(messages) is some(folded) { [folded] } else { messages }
}

fn Model.is_finished(self) -> Bool { @sent.is_empty() and @nodes.all(node => not node.is_awake) }

fn Model.check_address(self, from: Int, to: Int) {
  if not 0 <= to < @nodes.size { fail BadAddress { round: @rounds.size, from, to } }
}

fn Model.after_round(self) -> Model {
  var next = Model { ..self, sent: [] }, activity = Activity {}, contributions = List<Int>()
  for id, node in @nodes {
    inbox = @inbox(id)
    if not node.is_awake and inbox.is_empty() { continue }

    view = Node {
      id,
      state: node.state,
      edges: node.edges[..],
      round: @rounds.size,
      node_count: @nodes.size,
      total: @rounds.last()?.total,
    }

    outcome = erratic.step(view, inbox, @setup)
    activity.steps += 1
    activity.messages_delivered += inbox.size
    next.nodes[id].state = outcome.state
    next.nodes[id].is_awake = outcome.stays_awake
    if outcome.contribution is some(digest) { contributions.push(digest.value) }

    for letter in outcome.messages {
      @check_address(id, letter.to)
      next.sent.push(letter)
      activity.messages_sent += 1
    }

    for change in outcome.edge_changes {
      match change {
        :add(edge) => {
          @check_address(id, edge.to)
          next.nodes[id].edges.push(edge)
          activity.edges_added += 1
        }
        :remove(to) => {
          @check_address(id, to)
          activity.edges_removed += next.nodes[id].edges.count(edge => edge.to == to)
          next.nodes[id].edges.retain(edge => edge.to != to)
        }
      }
    }
  }

  next.rounds.push(Round { activity, total: fold(contributions).map(value => Digest { value }) })
  next
}

fn expect_same(run: ErraticRun, model: Model) {
  expect run.is_finished() == model.is_finished()
  expect run.rounds() == model.rounds
  expect run.states() == model.nodes.map(node => node.state)
  for id, node in model.nodes {
    expect run.inbox(id) == model.inbox(id)
    expect run.graph().edges_from(id) == node.edges
    expect run.awake_nodes().has(id) == node.is_awake
  }
}

fn follow_model(setup: Setup) {
  var run = erratic.start(setup), model = Model.new(setup)
  expect_same(run, model)
  while not model.is_finished() {
    model = model.after_round() catch expected {
      expect run.advance() fails problem and problem == expected
      expect_same(run, model)
      return
    }

    run.advance()
    expect_same(run, model)
  }
}

test "every round agrees with the model" (setup: Setup) { follow_model(setup) }

// Generated setups lean toward small numbers, so this makes sure of long, busy runs.
test "long runs agree with the model" {
  follow_model(Setup {
    seed: u16(each(0..10)),
    node_count: 12,
    last_round: 10,
    combines: each(false, true),
    makes_mistakes: each(false, true),
  })
}

type Stretch = Int where 0 <= it <= 4

test "pauses don't change the report, and each message sent is delivered" (
  generated: Setup,
  stretches: List<Stretch>,
) {
  setup = Setup { ..generated, makes_mistakes: false }
  var run = erratic.start(setup)
  for stretch in stretches { run.advance(stretch) }
  report = run.finish()
  expect report == erratic.start(setup).finish()

  activity = report.activity()
  expect setup.combines or activity.messages_delivered == activity.messages_sent
}
