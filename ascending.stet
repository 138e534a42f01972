// Sets of nodes that are kept as ascending lists, so that a round can go through them in order.

internal fn has(nodes: [Int], node: Int) -> Bool {
  nodes.get(nodes.partition_point(other => other < node)) == node
}

// Adds those of `more` that aren't there yet. They may be in any order, and have repeats.
internal fn add_all(edit nodes: List<Int>, take more: List<Int>) {
  more.retain(node => not has(nodes, node))
  more.sort()
  more.dedup()
  merge(edit nodes, more)
}

// Works from the back, so that the nodes above a new one are moved once, as a block, and those
// below them all aren't touched.
fn merge(edit nodes: List<Int>, more: [Int]) {
  var unmoved = nodes.size
  nodes.extend(more)
  for at, node in reverse more {
    start = nodes[..unmoved].partition_point(other => other < node)
    nodes.copy_items(start, start + at + 1, unmoved - start)
    nodes[start + at] = node
    unmoved = start
  }
}
