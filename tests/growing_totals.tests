// Adding up a total has to take time in step with its contributions. These tests are quick, but
// would run past Stet's limit on a test's work if each contribution copied the sum so far. So don't
// give them a `set_time_limit`, which lifts that limit.
import thinknode { Algorithm, Node, Outcome, Run }
import thinknode/graphs { Graph }
import thinknode/totals { Summable }

const node_count = 400_000

fn contribute_state<Total: Summable>(
  node: Node<Total, (), Total>,
  _inbox: [Int],
) -> Outcome<Total, Int, (), Total> {
  Outcome { state: node.state, contribution: node.state }
}

// The total of one round in which every node contributes.
fn total_of<Total: Summable>(contribution: fn(Int) -> Total) -> Total {
  algorithm = Algorithm<Total, Int, (), Total> { step: contribute_state }
  report = Run.new(Graph<()>.new(node_count), algorithm, contribution).finish()
  expect report.rounds.size == 1
  report.rounds[0].total else panic("every node contributed")
}

data Histogram { counts: Map<Int, Int> }

Histogram is Summable {
  fn add(edit self, other: Histogram) {
    for group, count in other.counts { @counts.get_or_insert(group, 0) += count }
  }
}

test "the sizes of many groups are added up quickly" {
  sizes = total_of(node => Histogram { counts: Map.of_pairs([(node / 4, 1)]) })
  expect sizes.counts.size == 100_000 and sizes.counts.all((_, count) => count == 4)
}

// A total with each kind of part that can grow, one of them inside another.
data Findings {
  list: List<Int> = [],
  text: Text = "",
  set: Set<Int> = Set(),
  lists: Map<Int, List<Int>> = Map(),
}

Findings is Summable {
  fn add(edit self, other: Findings) {
    @list.extend(other.list)
    @text.add(other.text)
    @set.add_all(other.set)
    for key, list in other.lists { @lists.get_or_insert(key, []).extend(list) }
  }
}

type Part = list | text | set | lists

fn Part.holding(self, nodes: [Int]) -> Findings {
  match self {
    :list => Findings { list: nodes }
    :text => Findings { text: nodes.map(node => "node {node}\n").join("") }
    :set => Findings { set: Set.of(nodes) }
    :lists => Findings { lists: nodes.group_by(node => node % 3) }
  }
}

test "a total that grows is added up quickly and in order, whatever it's made of" {
  part = each(Part.all)
  all_nodes = List<Int>.filled_by(node_count, node => node)
  expect total_of(node => part.holding([node])) == part.holding(all_nodes)
}
