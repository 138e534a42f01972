// Compares a run, round by round, with a slow model of the spec that shares none of its code.
import random
import thinknode { Activity, BadAddress, BadChange, BatchActivity, Letter, Node, Round, Run }
import thinknode/graphs { Edge }
import ./erratic { Digest, ErraticChange, ErraticRun, Setup }

type ModelNode { state: Int, edges: List<Edge<Int>>, is_awake: Bool, was_woken: Bool }

// `sent` has all the messages of the last round and the batches since, in the order that they were
// sent. `rounds` has every round, and a run should list those from `first_listed` on.
type Model {
  setup: Setup,
  nodes: List<ModelNode>,
  sent: List<Letter<Int>> = [],
  rounds: List<Round<Digest>> = [],
  first_listed: Int = 0,
  batch_activity: BatchActivity = BatchActivity {},
}

fn Model.new(setup: Setup) -> Model {
  nodes = List.filled_by(setup.node_count, id => ModelNode {
    state: id,
    edges: [Edge { to: (id + 1) % setup.node_count, weight: 0 }],
    is_awake: true,
    was_woken: true,
  })

  Model { setup, nodes }
}

fn fold(numbers: [Int]) -> Int? {
  var folded = try numbers.first()
  for number in numbers[1..] { folded = erratic.mix(folded, number) }
  folded
}

fn Model.inbox(self, id: Int) -> List<Int> {
  messages = @sent.filter(letter => letter.to == id).map(letter => letter.message)
  if @setup.combines and fold(messages) is some(folded) { [folded] } else { messages }
}

fn Model.is_finished(self) -> Bool { @sent.is_empty() and @nodes.all(node => not node.is_awake) }

fn Model.check_address(self, from: Int, to: Int) {
  if not 0 <= to < @nodes.size { fail BadAddress { round: @rounds.size, from, to } }
}

fn Model.after_round(self) -> Model {
  var next = Model { ..self, sent: [] }, activity = Activity {}, contributions = List<Int>()
  for id, node in @nodes {
    inbox = @inbox(id)
    if not node.is_awake and inbox.is_empty() { continue }

    view = Node {
      id,
      state: node.state,
      edges: node.edges[..],
      round: @rounds.size,
      node_count: @nodes.size,
      total: @rounds.last()?.total,
      was_woken: node.was_woken,
    }

    outcome = erratic.step(view, inbox, @setup)
    activity.steps += 1
    activity.messages_delivered += inbox.size
    next.nodes[id].state = outcome.state
    next.nodes[id].is_awake = outcome.stays_awake
    next.nodes[id].was_woken = false
    if outcome.contribution is some(digest) { contributions.push(digest.value) }

    for letter in outcome.messages {
      @check_address(id, letter.to)
      next.sent.push(letter)
      activity.messages_sent += 1
    }

    for change in outcome.edge_changes {
      match change {
        :add(edge) => {
          @check_address(id, edge.to)
          next.nodes[id].edges.push(edge)
          activity.edges_added += 1
        }
        :remove(to) => {
          @check_address(id, to)
          activity.edges_removed += next.nodes[id].edges.count(edge => edge.to == to)
          next.nodes[id].edges.retain(edge => edge.to != to)
        }
      }
    }
  }

  next.rounds.push(Round { activity, total: fold(contributions).map(value => Digest { value }) })
  next
}

fn Model.check_node(self, position: Int, node: Int) {
  if not 0 <= node < @nodes.size { fail BadChange { position, node } }
}

fn Model.wake(edit self, id: Int) {
  @nodes[id].is_awake = true
  @nodes[id].was_woken = true
}

fn Model.make_change(edit self, position: Int, change: ErraticChange) {
  match change {
    :add_node(state) => {
      @nodes.push(ModelNode { state, edges: [], is_awake: true, was_woken: true })
      @batch_activity.nodes_added += 1
    }
    :add_edge(from, to, weight) => {
      @check_node(position, from)
      @check_node(position, to)
      @nodes[from].edges.push(Edge { to, weight })
      @batch_activity.edges_added += 1
    }
    :remove_edges(from, to) => {
      @check_node(position, from)
      @check_node(position, to)
      @batch_activity.edges_removed += @nodes[from].edges.count(edge => edge.to == to)
      @nodes[from].edges.retain(edge => edge.to != to)
    }
    :set_state(id, state) => {
      @check_node(position, id)
      @nodes[id].state = state
    }
    :send(to, message) => {
      @check_node(position, to)
      @sent.push(Letter { to, message })
      @batch_activity.messages_sent += 1
    }
    :wake(id) => {
      @check_node(position, id)
      @wake(id)
    }
    :wake_all => for id in 0..@nodes.size { @wake(id) }
  }
}

fn Model.after_batch(self, batch: [ErraticChange]) -> Model {
  var next = copy self
  for position, change in batch { next.make_change(position, change) }
  next
}

fn Model.keep_rounds(edit self, count: Int) {
  while @rounds[@first_listed..].size > count { @first_listed += 1 }
}

fn Model.activity(self) -> Activity {
  Activity {
    steps: @rounds.sum(round => round.activity.steps),
    messages_sent: @rounds.sum(round => round.activity.messages_sent),
    messages_delivered: @rounds.sum(round => round.activity.messages_delivered),
    edges_added: @rounds.sum(round => round.activity.edges_added),
    edges_removed: @rounds.sum(round => round.activity.edges_removed),
  }
}

fn expect_same(run: ErraticRun, model: Model) {
  expect run.is_finished() == model.is_finished()
  expect run.rounds() == model.rounds[model.first_listed..]
  expect run.rounds_dropped() == model.first_listed
  expect run.report().activity() == model.activity()
  expect run.batch_activity() == model.batch_activity
  expect run.states() == model.nodes.map(node => node.state)
  for id, node in model.nodes {
    expect run.inbox(id) == model.inbox(id)
    expect run.graph().edges_from(id) == node.edges
    expect run.awake_nodes().has(id) == node.is_awake
  }
}

// Advances both by that many rounds. Returns false if a round failed, in which case both have to
// name the same address, and keep the rounds before it.
fn advance_both(edit run: ErraticRun, edit model: Model, round_count: Size) -> Bool {
  for _ in 0..round_count {
    if model.is_finished() { break }
    model = model.after_round() catch expected {
      expect run.advance(round_count) fails problem and problem == expected
      expect_same(run, model)
      return false
    }
  }

  run.advance(round_count)
  expect_same(run, model)
  true
}

fn follow_model(setup: Setup, stretch: Size) {
  var run = erratic.start(setup), model = Model.new(setup)
  expect_same(run, model)
  while not model.is_finished() {
    if not advance_both(edit run, edit model, stretch) { return }
  }
}

test "every round agrees with the model" (setup: Setup) { follow_model(setup, 1) }

test "long runs agree with the model, however many rounds are played at a time" {
  follow_model(erratic.each_long_setup(), each(1, 3, 100))
}

// Otherwise the tests of long runs would say nothing about failures.
test "the long runs with mistakes do fail" {
  setup = erratic.each_long_setup()
  expect (erratic.ending_of(erratic.start(setup)) is :failed(_)) == setup.makes_mistakes
}

type Stretch = Int where 0 <= it <= 4

// This carries on after a failure, as a caller could.
fn expect_pauses_are_harmless(setup: Setup, stretches: [Stretch]) {
  expected = erratic.ending_of(erratic.start(setup))
  var run = erratic.start(setup)
  for stretch in stretches {
    run.advance(stretch) catch problem {
      expect expected == :failed(problem) and run.rounds().size == problem.round
    }
  }

  expect erratic.ending_of(run) == expected
}

test "pauses change neither the report nor the failure" (setup: Setup, stretches: List<Stretch>) {
  expect_pauses_are_harmless(setup, stretches)
}

test "pauses change neither in long runs" {
  expect_pauses_are_harmless(erratic.each_long_setup(), [2, 0, 1, 4])
}

test "a run without mistakes ends with a report, and delivers each message sent" (
  generated: Setup,
) {
  setup = Setup { ..generated, makes_mistakes: false }
  activity = erratic.start(setup).finish().activity()
  expect setup.combines or activity.messages_delivered == activity.messages_sent
}

// Gives both the batch, which they have to take or refuse alike.
fn change_both(edit run: ErraticRun, edit model: Model, batch: [ErraticChange]) {
  var one_at_a_time = copy run
  model = model.after_batch(batch) catch expected {
    expect run.change(batch) fails refusal and refusal == expected
    expect run.save() == one_at_a_time.save()
    return
  }

  run.change(batch)
  expect_same(run, model)
  for change in batch { one_at_a_time.change([change]) }
  expect run.save() == one_at_a_time.save()
}

// This carries on after a round fails, and after the run finishes. The model is never saved.
fn follow_model_with_batches(setup: Setup, drops_records: Bool) {
  var run = erratic.start(setup), model = Model.new(setup), rng = random.new(setup.seed)
  for _ in 0..40 {
    if drops_records and rng.below(3) == 0 {
      count = Size(rng.below(4))
      run.keep_rounds(count)
      model.keep_rounds(count)
      expect_same(run, model)
    }

    match rng.below(5) {
      0 => run = Run.load(run.save(), erratic.algorithm(setup))
      1 | 2 => _ = advance_both(edit run, edit model, Size(rng.between(1, 2)))
      else =>
        change_both(edit run, edit model, erratic.pick_batch(edit rng, model.nodes.size, setup))
    }
  }
}

test "any mix of batches, rounds, saves and drops agrees with the model" (setup: Setup) {
  follow_model_with_batches(setup, drops_records: each(false, true))
}

test "batches and drops in long runs agree with the model" {
  follow_model_with_batches(erratic.each_long_setup(), drops_records: each(false, true))
}
