// Adding up a total has to take time in step with its contributions. These tests are quick, but
// would run past Stet's limit on a test's work if each contribution copied the sum so far. So don't
// give them a `set_time_limit`, which lifts that limit.
import thinknode { Algorithm, Node, Outcome, Run }
import thinknode/graphs { Graph }
import thinknode/totals { Summable }

const node_count = 400_000

fn contribute_state<Total: Summable>(
  node: Node<Total, (), Total>,
  _inbox: [Int],
) -> Outcome<Total, Int, (), Total> {
  Outcome { state: node.state, contribution: node.state }
}

// The total of one round in which every node contributes.
fn total_of<Total: Summable>(contribution: fn(Int) -> Total) -> Total {
  algorithm = Algorithm<Total, Int, (), Total> { step: contribute_state }
  report = Run.new(Graph<()>.new(node_count), algorithm, contribution).finish()
  expect report.rounds.size == 1
  report.rounds[0].total else panic("every node contributed")
}

data Histogram { counts: Map<Int, Int> }

Histogram is Summable {
  fn plus(self, other: Histogram) -> Histogram {
    var counts = copy @counts
    for group, count in other.counts { counts.get_or_insert(group, 0) += count }
    Histogram { counts }
  }
}

test "the sizes of many groups are added up quickly" {
  sizes = total_of(node => Histogram { counts: Map.of_pairs([(node / 4, 1)]) })
  expect sizes.counts.size == 100_000 and sizes.counts.all((_, count) => count == 4)
}
