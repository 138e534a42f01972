// The lemmas behind the claims in mail.stet.

part of mail

spec fn recipient_at<Message>(letters: [Letter<Message>], at: Int) -> Int {
  if 0 <= at < letters.size { letters[at].to } else { 0 }
}

spec fn gather<Message>(letters: [Letter<Message>], positions: [Int]) -> [Letter<Message>] {
  require every at in positions { 0 <= at < letters.size }

  positions.map(at => letters[at])
}

proof fn filter_gathered<Message>(letters: [Letter<Message>], positions: [Int], node: Int) {
  require every at in positions { 0 <= at < letters.size }
  claim identical(
    gather(letters, positions).filter(letter => letter.to == node),
    gather(letters, positions.filter(at => recipient_at(letters, at) == node)),
  )
}

// A stable sort by recipient keeps each node's messages in order. The proof sorts the letters'
// positions instead, since no two of those are alike.
proof fn sorting_keeps_inboxes<Message>(
  sorted: [Letter<Message>],
  posted: [Letter<Message>],
  node: Int,
) {
  require posted.size <= 1 << 48
  require sorted.sorted((a, b) => a.to < b.to), keeps_ties(sorted, posted, (a, b) => a.to < b.to)
  claim identical(addressed_to(sorted, node), addressed_to(posted, node))

  positions = range_list(0, posted.size)
  order = positions.sorted_by(at => recipient_at(posted, at))
  prove every at in order { 0 <= at < posted.size }

  prove every j in 0..order.size {
    every i in 0..j {
      recipient_at(posted, order[i]) < recipient_at(posted, order[j]) or order[i] < order[j]
    }
  }

  keeps_ties_by_indexes(gather(posted, order), posted, order, (a, b) => a.to < b.to)
  stable_sorts_agree(sorted, gather(posted, order), posted, (a, b) => a.to < b.to)
  permutation_filter(order, positions, at => recipient_at(posted, at) == node)
  permutation_sorted(
    order.filter(at => recipient_at(posted, at) == node),
    positions.filter(at => recipient_at(posted, at) == node),
    (a, b) => a < b,
  )
  filter_gathered(posted, order, node)
  filter_gathered(posted, positions, node)
}

// If a node's letters lie side by side, they're that stretch of the list.
proof fn inbox_is_stretch<Message>(letters: [Letter<Message>], node: Int, start: Int, end: Int) {
  require 0 <= start <= end <= letters.size
  require every at, letter in letters { (letter.to == node) == (start <= at < end) }
  claim identical(addressed_to(letters, node), letters[start..end].map(letter => letter.message))
}

// Combining some messages early doesn't change what they all come to.
proof fn combining_in_stages<Message>(
  earlier: [Message],
  later: [Message],
  combiner: Combiner<Message>?,
) {
  claim identical(
    combined(combined(earlier, combiner) + later, combiner),
    combined(earlier + later, combiner),
  )

  if later.size > 0 {
    rest = later[..later.size - 1]
    combining_in_stages(earlier, rest, combiner)
  }
}

proof fn addressed_to_joined<Message>(a: [Letter<Message>], b: [Letter<Message>], node: Int) {
  claim identical(addressed_to(a + b, node), addressed_to(a, node) + addressed_to(b, node))
}

// An outbox that holds what `sent` comes to should next hold what `sent + letters` does.
internal proof fn Outbox.posting_more(
  self,
  sent: [Letter<Message>],
  letters: [Letter<Message>],
  node: Int,
) {
  require identical(@held_for(node), inbox_from(sent, node, @combiner()))
  claim identical(@held_with(letters, node), inbox_from(sent + letters, node, @combiner()))

  combining_in_stages(addressed_to(sent, node), addressed_to(letters, node), @combiner())
}

proof fn Mail.inboxes_below(self, end: Size) {
  require every node in @recipients { node >= 0 }
  claim range_list(0, end).sum(node => @sent_in_round(node).size)
    == @recipients.partition_point(recipient => recipient < end)

  if end > 0 {
    @inboxes_below(end - 1)
    prove @recipients.partition_point(recipient => recipient < end)
      == @recipients.partition_point(recipient => recipient <= end - 1)
  }
}

// Each message is in the inbox of just one node.
internal proof fn Mail.inboxes_add_up(self, node_count: Size) {
  require every node in @recipients { 0 <= node < node_count }
  require every node, _ in @extended { 0 <= node < node_count }
  claim @count_for(range_list(0, node_count)) == @exact_count()

  @inboxes_below(node_count)
  nodes = range_list(0, node_count)
  grown = nodes.filter(node => @extended.has(node))
  keys = @extended.keys().sorted()
  prove every node: Int { keys.has(node) == @extended.has(node) }
  prove every node: Int { grown.has(node) == @extended.has(node) }
  prove every node in keys { grown.has(node) }
  prove every node in grown { keys.has(node) }
  same_members_sorted(keys, grown, (a, b) => a < b)
  prove @extended.keys().sum(node => @growth_of(node)) == grown.sum(node => @growth_of(node))
  prove grown.sum(node => @growth_of(node)) == nodes.sum(node => @growth_of(node))
  @growth_adds_up(nodes)
}

proof fn Mail.growth_adds_up(self, nodes: [Int]) {
  claim @count_for(nodes)
    == nodes.sum(node => @sent_in_round(node).size) + nodes.sum(node => @growth_of(node))

  if nodes.size > 0 { @growth_adds_up(nodes[..nodes.size - 1]) }
}
