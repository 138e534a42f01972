// The lemmas behind the claims in graphs.stet.

part of graphs

// Whether a change at `start` or later removes the edges to that node.
spec fn is_removed_from<Weight>(changes: [EdgeChange<Weight>], start: Int, to: Int) -> Bool {
  any at in max(start, 0)..changes.size { changes[at] is :remove(removed) and removed == to }
}

// The edges that no change at `start` or later removes.
spec fn outlasting<Weight>(
  edges: [Edge<Weight>],
  changes: [EdgeChange<Weight>],
  start: Int,
) -> [Edge<Weight>] {
  edges.filter(edge => not is_removed_from(changes, start, edge.to))
}

proof fn removing_early<Weight>(
  edges: [Edge<Weight>],
  changes: [EdgeChange<Weight>],
  at: Int,
  to: Int,
) {
  require 0 <= at < changes.size, changes[at] is :remove(removed) and removed == to
  claim identical(
    outlasting(edges.filter(edge => edge.to != to), changes, at + 1),
    outlasting(edges, changes, at),
  )

  if edges.last() is some(last) { removing_early(edges[..edges.size - 1], changes, at, to) }
}

// The edges that will last only change when one is added that isn't removed later.
proof fn one_more_change<Weight>(edges: [Edge<Weight>], changes: [EdgeChange<Weight>], at: Int) {
  require 0 <= at < changes.size

  spec before = outlasting(edges_after(edges, changes[..at]), changes, at)
  spec after = outlasting(edges_after(edges, changes[..at + 1]), changes, at + 1)
  claim if changes[at] is :add(edge) and not is_removed_from(changes, at + 1, edge.to) {
    identical(after, before + [edge])
  } else {
    identical(after, before)
  }

  earlier = edges_after(edges, changes[..at])
  if changes[at] is :add(edge) {
    filter_same(
      earlier,
      each => not is_removed_from(changes, at, each.to),
      each => not is_removed_from(changes, at + 1, each.to),
    )
  }

  if changes[at] is :remove(to) { removing_early(earlier, changes, at, to) }
}
