import ./tests/algorithms { bracket }

type Address = Int where 0 <= it < 5

test "each inbox has its node's messages, in the order that they were posted" (
  posts: List<(Address, Text)>,
) {
  var outbox = Outbox<Text>.new(none)
  for (to, message) in posts { outbox.post(Letter { to, message }) }
  mail = outbox.into_mail()

  expect mail.message_count() == posts.size
  expect mail.nodes_with_mail() == [0, 1, 2, 3, 4].filter(node => posts.any(post => post.0 == node))
  for node in -1..=5 {
    expect mail.inbox(node) == posts.filter(post => post.0 == node).map(post => post.1)
  }
}

// A long list is sorted by another method than a short one.
test "a large outbox keeps its order too" {
  var outbox = Outbox<Int>.new(none)
  for n in 0..20_000 { outbox.post(Letter { to: n * 7 % 1000, message: n }) }
  mail = outbox.into_mail()
  for first in 0..1000 {
    expect mail.inbox(first * 7 % 1000) == List.filled_by(20, i => first + i * 1000)
  }
}

expect Mail<Int>.empty().inbox(0).is_empty() and Mail<Int>.empty().nodes_with_mail().is_empty()

test "a combiner folds each node's messages from the left, and leaves a lone one as it is" {
  var outbox = Outbox<Text>.new(bracket)
  for (to, message) in [(4, "a"), (2, "b"), (4, "c"), (4, "d")] {
    outbox.post(Letter { to, message })
  }

  mail = outbox.into_mail()
  expect mail.inbox(4) == ["((a c) d)"] and mail.inbox(2) == ["b"]
  expect mail.nodes_with_mail() == [2, 4] and mail.message_count() == 2
}
