// A round mustn't pay for what its steps don't touch. Each test takes well under a second, and
// would run far past its time limit if a round or a step copied the large value in it.
import thinknode { Algorithm, Node, Outcome, Run }
import thinknode/graphs { Graph }

const large = 2_000_000
const path_length = 50_000

fn path() -> Graph {
  graphs.from_pairs(path_length, List.filled_by(path_length - 1, node => (node, node + 1)))
}

// Node 0 sends its number down the path, and each node keeps what it hears.
fn pass_on(node: Node<Int>, inbox: [Int]) -> Outcome<Int, Int> {
  if node.id > 0 and inbox.is_empty() { return Outcome { state: node.state } }
  heard = inbox.first() else node.id
  Outcome { state: heard, messages: node.to_neighbors(heard) }
}

fn better_ranked(a: Int, b: Int, ranks: [Int]) -> Int {
  if ranks[a] <= ranks[b] { a } else { b }
}

test "a combiner's setting isn't copied in each round" {
  ranks = List<Int>.filled_by(large, node => node)
  algorithm = Algorithm { step: pass_on, combine: better_ranked(_, _, ranks) }
  report = Run.new(path(), algorithm, node => node).finish()
  expect report.rounds.size == path_length and report.states.all(state => state == 0)
}
