// The graphs that the tests share. This isn't a .tests file, since test/large.stet uses it too.
import random
import thinknode/graphs { Graph }

// An edge from each node to the next.
pub fn path_pairs(node_count: Size) -> List<(Int, Int)> {
  List.filled_by(node_count - 1, node => (node, node + 1))
}

pub fn path(node_count: Size) -> Graph { graphs.from_pairs(node_count, path_pairs(node_count)) }

// Joins each node to the next in the line.
pub fn path_through(line: [Int]) -> Graph {
  graphs.from_pairs(line.size, path_pairs(line.size).map(((from, to)) => (line[from], line[to])))
}

// Lines the nodes up by their keys.
pub fn line_by(keys: [Int]) -> List<Int> {
  List<Int>.filled_by(keys.size, node => node).sorted_by(node => keys[node])
}

pub fn shuffled_numbers(count: Size, seed: Int) -> List<Int> {
  var numbers = List<Int>.filled_by(count, number => number), rng = random.new(seed)
  rng.shuffle(edit numbers)
  numbers
}

pub fn three_pairs() -> Graph { graphs.from_pairs(6, [(0, 1), (2, 3), (4, 5)]) }

// A path of three nodes, and one more that's alone.
pub fn readme_graph() -> Graph { graphs.from_pairs(4, [(0, 1), (1, 2)]) }
