// An algorithm that uses every feature at random. All that a step sees goes into its state and
// seeds its choices, so one message that's lost, late or out of order changes the result.
import bytes { Bytes }
import fnv
import random
import thinknode { Algorithm, BadAddress, Change, Checkpoint, Letter, Node, Outcome, Report, Run }
import thinknode/graphs { Edge }
import thinknode/totals { Summable }

// Changing the order or the grouping of these calls changes their result.
pub fn mix(a: Int, b: Int) -> Int { (a * a + 31 * b + 7) % 1_000_003 }

pub data Digest is Bytes { value: Int }

pub Digest is Summable {
  fn add(edit self, other: Digest) { @value = mix(@value, other.value) }
}

pub type ErraticRun = Run<Int, Int, Int, Digest>

type NodeCount = Int where 0 <= it <= 12
type LastRound = Int where 0 <= it <= 10

pub data Setup {
  seed: u16,
  node_count: NodeCount,
  last_round: LastRound,
  combines: Bool,
  makes_mistakes: Bool,
}

pub fn step(
  node: Node<Int, Int, Digest>,
  inbox: [Int],
  setup: Setup,
) -> Outcome<Int, Int, Int, Digest> {
  seen = "{setup.seed} {node.id} {node.state} {node.round} {node.node_count} {node.edges} {inbox}"
  var rng = random.new(Int(fnv.hash_32("{seen} {node.total?.value else -1} {node.was_woken}")))
  var outcome = Outcome<Int, Int, Int, Digest> { state: rng.below(1_000_000) }
  if node.round >= setup.last_round { return outcome }

  if rng.below(4) == 0 { outcome.messages = node.to_neighbors(rng.below(1000)) }
  for _ in 0..rng.below(3) {
    outcome.messages.push(Letter {
      to: pick_address(edit rng, node.node_count, setup),
      message: rng.below(1000),
    })
  }

  for _ in 0..rng.below(4) {
    to = pick_address(edit rng, node.node_count, setup)
    outcome.edge_changes.push(
      if rng.below(2) == 0 { :remove(to) } else { :add(Edge { to, weight: rng.below(9) }) }
    )
  }

  if rng.below(2) == 0 { outcome.contribution = Digest { value: rng.below(1000) } }
  outcome.stays_awake = rng.below(4) == 0
  outcome
}

fn pick_address(edit rng: random.Rng, node_count: Int, setup: Setup) -> Int {
  if setup.makes_mistakes and rng.below(60) == 0 {
    return if rng.below(2) == 0 { -1 } else { node_count }
  }

  rng.below(node_count)
}

pub type ErraticChange = Change<Int, Int, Int>

// Returns a batch for a run of that many nodes.
pub fn pick_batch(
  edit rng: random.Rng,
  first_node_count: Int,
  setup: Setup,
) -> List<ErraticChange> {
  var batch = List<ErraticChange>(), node_count = first_node_count
  for _ in 0..rng.below(12) {
    value = rng.below(1000)
    if node_count == 0 or rng.below(10) == 0 {
      batch.push(:add_node(value))
      node_count += 1
      continue
    }

    node = pick_address(edit rng, node_count, setup)
    other = pick_address(edit rng, node_count, setup)
    batch.push(match rng.below(20) {
      0..=3 => :add_edge(node, other, value)
      4..=7 => :remove_edges(node, other)
      8..=9 => :set_state(node, value)
      10..=15 => :send(node, value)
      16..=18 => :wake(node)
      else => :wake_all
    })
  }

  batch
}

pub fn algorithm(setup: Setup) -> Algorithm<Int, Int, Int, Digest> {
  Algorithm {
    step: step(_, _, setup),
    combine: if setup.combines { mix } else { none },
    name: "erratic {setup}",
  }
}

// The run starts on a ring, with each node's number as its state.
pub fn start(setup: Setup) -> ErraticRun {
  var graph = graphs.Graph<Int>.new(setup.node_count)
  for node in 0..setup.node_count { graph.add_edge(node, (node + 1) % setup.node_count, 0) }
  Run.new(graph, algorithm(setup), node => node)
}

// Generated setups lean toward small numbers. These give long, busy runs, and those with mistakes
// fail in various rounds.
pub fn each_long_setup() -> Setup {
  Setup {
    seed: u16(each(0..10)),
    node_count: 12,
    last_round: 10,
    combines: each(false, true),
    makes_mistakes: each(false, true),
  }
}

pub type Ending = reported(Report<Int, Int, Digest>) | failed(BadAddress)

pub fn ending_of(run: ErraticRun) -> Ending {
  :reported(run.finish() catch problem { return :failed(problem) })
}

// The two ways that a run can be turned into bytes and back.
pub type Route = save | bare_checkpoint

fn read_back(run: ErraticRun, setup: Setup, route: Route) -> ErraticRun {
  match route {
    :save => Run.load(run.save(), algorithm(setup))
    :bare_checkpoint => {
      checkpoint = bytes.try_decode<Checkpoint<Int, Int, Int, Digest>>(bytes.encode(run.checkpoint))
        else panic("the checkpoint was refused")

      Run.resume(checkpoint, algorithm(setup))
    }
  }
}

// Saves the run before its first round and after each one, even one that fails.
pub fn expect_saving_is_harmless(setup: Setup, route: Route) {
  expected = ending_of(start(setup))
  var run = read_back(start(setup), setup, route), has_failed = false
  while not run.is_finished() and not has_failed {
    run.advance() catch problem {
      expect expected == :failed(problem)
      has_failed = true
    }

    run = read_back(run, setup, route)
  }

  expect ending_of(run) == expected
}
