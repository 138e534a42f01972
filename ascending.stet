// Sets of nodes that are kept as ascending lists, so that a round can go through them in order.

internal fn has(nodes: [Int], node: Int) -> Bool {
  claim if is_ascending(nodes) { result == nodes.has(node) }

  nodes.get(nodes.partition_point(other => other < node)) == node
}

// Adds those of `more` that aren't there yet. They may be in any order, and have repeats.
internal fn add_all(edit nodes: List<Int>, take more: List<Int>) {
  proved require is_ascending(nodes)
  claim is_ascending(nodes)
  claim every node: Int {
    nodes.has(node) == ((old nodes).has(node) or (old more).has(node))
  }

  more.retain(node => not has(nodes, node))
  more.sort()
  more.dedup()
  prove every node: Int {
    more.has(node) == ((old more).has(node) and not nodes.has(node))
  }

  merge(edit nodes, more)
}

// Works from the back, so that the nodes above a new one are moved once, as a block, and those
// below them all aren't touched.
fn merge(edit nodes: List<Int>, more: [Int]) {
  proved require is_ascending(nodes), is_ascending(more), every node in more { not nodes.has(node) }
  claim is_ascending(nodes)
  claim every node: Int { nodes.has(node) == ((old nodes).has(node) or more.has(node)) }

  spec before = old nodes
  spec var placed = before[..0]
  var unmoved = nodes.size
  nodes.extend(more)
  for at, node in reverse more {
    invariant nodes[..unmoved] == before[..unmoved]
    invariant nodes[unmoved + at..] == placed
    invariant is_ascending(placed)
    invariant every other: Int {
      placed.has(other) == (before[unmoved..].has(other) or more[at..].has(other))
    }

    invariant every high in placed {
      every low in before[..unmoved] { low < high }
    }

    invariant every high in placed {
      every low in more[..at] { low < high }
    }

    start = nodes[..unmoved].partition_point(other => other < node)
    spec placed = [node] + before[start..unmoved] + placed
    nodes.copy_items(start, start + at + 1, unmoved - start)
    nodes[start + at] = node
    unmoved = start
  }
}

internal spec fn is_ascending(nodes: [Int]) -> Bool {
  every j in 0..nodes.size {
    every i in 0..j { nodes[i] < nodes[j] }
  }
}
