type NodeId = Int where 0 <= it < 12

test "an ascending list has the members of a Set" (additions: List<List<NodeId>>) {
  var nodes = List<Int>(), expected = Set<Int>()
  for addition in additions {
    more = addition.map(node => Int(node))
    add_all(edit nodes, more)
    expected.extend(more)
    expect nodes == expected.keys().sorted()
    for node in -1..=12 { expect has(nodes, node) == expected.has(node) }
  }
}

test "nodes go before, between and after those that are there" {
  var nodes: List<Int> = [2, 3, 6, 7]
  add_all(edit nodes, [9, 5, 3, 0, 4, 9])
  expect nodes == [0, 2, 3, 4, 5, 6, 7, 9]
}
