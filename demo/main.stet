// A program that uses the package, on a map of islands and the ferries between them. It calls the
// two examples, and then runs an algorithm of its own, a round at a time.
import thinknode { Algorithm, Letter, Node, Outcome, Run }
import thinknode/components
import thinknode/graphs { Graph }
import thinknode/hops

data Ferry { from: Text, to: Text, fare: Int }

const ferries: List<Ferry> = [
  Ferry { from: "Alder", to: "Birch", fare: 2 },
  Ferry { from: "Birch", to: "Cedar", fare: 3 },
  Ferry { from: "Alder", to: "Cedar", fare: 9 },
  Ferry { from: "Cedar", to: "Dune", fare: 1 },
  Ferry { from: "Elm", to: "Fern", fare: 4 },
]

// The state is the cheapest fare found so far, a message is a fare on offer, a weight is a ferry's
// fare, and the total counts the islands that found a better one.
fn find_fares(node: Node<Int?, Int, Int>, offers: [Int]) -> Outcome<Int?, Int, Int, Int> {
  // In round 0, only the island where the trip starts has a fare.
  lowest = if node.round == 0 { node.state } else { offers.min() }
  offer = lowest else return Outcome { state: node.state }
  has_better = node.round > 0 and node.state is some(best) and best <= offer
  if has_better { return Outcome { state: node.state } }

  Outcome {
    state: offer,
    messages: node.edges.map(edge => Letter { to: edge.to, message: offer + edge.weight }),
    contribution: 1,
  }
}

fn cheaper(a: Int, b: Int) -> Int { min(a, b) }

fn main() {
  // Nodes are numbers, so a Map holds their names.
  var islands = Map<Text, Int>(), one_way = Graph<Int>.new(0)
  for ferry in ferries {
    from = islands.get_or_insert_by(ferry.from, () => one_way.add_node())
    to = islands.get_or_insert_by(ferry.to, () => one_way.add_node())
    one_way.add_edge(from, to, ferry.fare)
  }

  graph = one_way.both_ways()
  home = islands["Alder"]
  algorithm = Algorithm { step: find_fares, combine: cheaper }
  var run = Run.new(graph, algorithm, island => if island == home { 0 } else { none })
  while not run.is_finished() {
    number = run.rounds().size
    run.advance()
    round = run.rounds()[number]
    Console.print("round {number}: {round.activity.steps} woke, {round.total else 0} improved")
  }

  labels = components.label(graph)
  hop_counts = hops.count(graph, home)
  for name, island in islands {
    if run.states()[island] is some(fare) and hop_counts[island] is some(hop_count) {
      Console.print("{name}: cheapest fare {fare}, fewest ferries {hop_count}")
    } else {
      Console.print("{name}: cut off, in the group of {islands.key_at(labels[island])}")
    }
  }
}
