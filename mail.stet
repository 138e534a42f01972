// Carries messages from one round to the next. A round posts them to an Outbox, which is then
// sorted into the Mail that the next round reads.

part proofs/mail

import bytes { Bytes }

// A message, and the node that it's for.
pub data Letter<Message> { to: Int, message: Message }

// Folds a later message into the earlier ones for the same node.
internal type Combiner<Message> = fn(Message, Message) -> Message

// The messages that a round has sent so far. They're combined as they're posted, so that with a
// combiner a round holds only one message for each node. The combiner is borrowed, since it may
// hold a large setting.
internal type Outbox<Message: Owned + Copy> =
  | separate(List<Letter<Message>>)
  | combined(Map<Int, Message>, read Combiner<Message>)

// Every node's inbox. The messages lie end to end, in order of their recipients, so that a round's
// cost depends on how much was sent, and not on the size of the graph.
internal type Mail<Message: Owned + Copy> {
  internal readonly recipients: List<Int>,
  messages: List<Message>,

  // The whole inbox of each node that has been sent more since the round ended. It's read in place
  // of the node's part of `messages`, which couldn't grow without moving other nodes' mail.
  internal readonly extended: Map<Int, List<Message>> = Map(),
}
  claim @recipients.size == @messages.size and @recipients.is_sorted()
  claim every _, inbox in @extended { inbox.size > 0 }

pub Mail<Message: Bytes<For>> is Bytes

internal fn Outbox.new(combiner: Combiner<Message>?) -> Outbox<Message> {
  claim identical(result.combiner(), combiner)
  claim every node: Int { result.held_for(node).size == 0 }
  claim result.size() == 0

  if combiner is some(combine) { :combined(Map(), combine) } else { :separate([]) }
}

internal fn Outbox.post_all(edit self, take letters: List<Letter<Message>>) {
  claim identical(@combiner(), (old self).combiner())
  claim if @combiner() is none { @size() == (old self).size() + (old letters).size }
  claim every node: Int {
    identical(@held_for(node), (old self).held_with(old letters, node))
  }

  for at, letter in take letters {
    invariant identical(@combiner(), (old self).combiner())
    invariant if @combiner() is none { @size() == (old self).size() + at }
    invariant every node: Int {
      identical(@held_for(node), (old self).held_with((old letters)[..at], node))
    }

    @post(letter)
    prove every node: Int {
      identical(@held_for(node), (old self).held_with((old letters)[..at + 1], node))
    } by {
      prove identical((old letters)[..at + 1], (old letters)[..at] + [(old letters)[at]])
      addressed_to_joined((old letters)[..at], [(old letters)[at]], node)
      combining_in_stages(
        (old self).held_for(node) + addressed_to((old letters)[..at], node),
        addressed_to([(old letters)[at]], node),
        @combiner(),
      )
    }
  }
}

fn Outbox.post(edit self, take letter: Letter<Message>) {
  claim identical(@combiner(), (old self).combiner())
  claim if @combiner() is none { @size() == (old self).size() + 1 }
  claim every node: Int {
    identical(@held_for(node), (old self).held_with([old letter], node))
  }

  match edit self {
    :separate(letters) => letters.push(letter)
    :combined(held, combine) => if edit held.get(letter.to) is some(earlier) {
      earlier = combine(earlier, letter.message)
    } else {
      held[letter.to] = letter.message
    }
  }
}

fn Outbox.into_letters(take self) -> List<Letter<Message>> {
  claim result.size == (old self).size()
  claim every node: Int {
    identical(addressed_to(result, node), (old self).held_for(node))
  }

  match take self {
    :separate(letters) => letters
    :combined(held, _) => held.map((to, message) => Letter { to, message })
  }
}

internal fn Outbox.into_mail(take self) -> Mail<Message> {
  claim result.exact_count() == (old self).size()
  claim every node: Int { identical(result.inbox(node), (old self).held_for(node)) }

  var letters = @into_letters()
  spec posted = letters

  // The sort is stable, so each inbox stays in the order that its messages were posted.
  letters.sort_by_int(letter => letter.to)
  spec sorted = letters
  recipients = letters.map(letter => letter.to)
  var messages = List<Message>()
  for at, letter in take letters {
    invariant identical(messages, sorted[..at].map(each => each.message))

    messages.push(letter.message)
  }

  mail = Mail { recipients, messages }
  prove every node: Int { identical(mail.inbox(node), addressed_to(posted, node)) } by {
    sorting_keeps_inboxes(sorted, posted, node)
    start = mail.recipients.partition_point(recipient => recipient < node)
    end = mail.recipients.partition_point(recipient => recipient <= node)
    inbox_is_stretch(sorted, node, start, end)
  }

  mail
}

internal fn Mail.empty() -> Mail<Message> { Mail { recipients: [], messages: [] } }

// Puts a message after those that its node already has, or folds it into them.
internal fn Mail.add(edit self, take letter: Letter<Message>, combiner: Combiner<Message>?) {
  claim every node: Int {
    if node == (old letter).to {
      identical(@inbox(node), inbox_with((old self).inbox(node), (old letter).message, combiner))
    } else {
      identical(@inbox(node), (old self).inbox(node))
    }
  }

  if not @extended.has(letter.to) { @extended[letter.to] = @sent_in_round(letter.to) }
  edit inbox = @extended[letter.to]
  if combiner is some(combine) and edit inbox.last() is some(earlier) {
    earlier = combine(earlier, letter.message)
  } else {
    inbox.push(letter.message)
  }
}

internal fn Mail.is_empty(self) -> Bool { @messages.is_empty() and @extended.is_empty() }

internal fn Mail.message_count(self) -> Int {
  claim result == @exact_count()

  @messages.size + @extended.keys().sum(node => @inbox(node).size - @sent_in_round(node).size)
}

internal fn Mail.inbox(self, node: Int) -> [Message] {
  claim (result.size > 0) == (@recipients.has(node) or @extended.has(node))

  if @extended.get(node) is some(inbox) { inbox } else { @sent_in_round(node) }
}

fn Mail.sent_in_round(self, node: Int) -> [Message] {
  claim (result.size > 0) == @recipients.has(node)

  start = @recipients.partition_point(recipient => recipient < node)
  end = @recipients.partition_point(recipient => recipient <= node)
  @messages[start..end]
}

// Returns the nodes whose inboxes aren't empty: a round's in ascending order, and then the extended
// ones, which may repeat those.
internal fn Mail.nodes_with_mail(self) -> List<Int> {
  claim every node: Int { result.has(node) == (@inbox(node).size > 0) }

  var nodes = copy @recipients
  nodes.dedup()
  nodes + @extended.keys()
}

// The claims above are written in terms of these definitions.

// The messages that are for one node, in their order.
spec fn addressed_to<Message>(letters: [Letter<Message>], node: Int) -> [Message] {
  letters.filter(letter => letter.to == node).map(letter => letter.message)
}

// The messages folded into one from the left, or as they are if there's no combiner.
spec fn combined<Message>(messages: [Message], combiner: Combiner<Message>?) -> [Message] {
  claim (result.size == 0) == (messages.size == 0)
  claim if combiner is none { identical(result, messages) } else { result.size <= 1 }

  combine = combiner else return messages
  if messages.size <= 1 { return messages }
  earlier = combined(messages[..messages.size - 1], combiner)
  [combine(earlier[0], messages[messages.size - 1])]
}

// The inbox that a node should have after a round that sent these letters.
internal spec fn inbox_from<Message>(
  sent: [Letter<Message>],
  node: Int,
  combiner: Combiner<Message>?,
) -> [Message] {
  opaque
  combined(addressed_to(sent, node), combiner)
}

// What an inbox should be after a batch sends it one more message.
internal spec fn inbox_with<Message>(
  inbox: [Message],
  message: Message,
  combiner: Combiner<Message>?,
) -> [Message] {
  claim result.size > 0

  combine = combiner else return inbox + [message]
  if inbox.is_empty() { return [message] }
  inbox[..inbox.size - 1] + [combine(inbox[inbox.size - 1], message)]
}

internal spec fn Outbox.combiner(self) -> Combiner<Message>? {
  if self is :combined(_, combine) { combine } else { none }
}

internal spec fn Outbox.size(self) -> Int {
  match self {
    :separate(letters) => letters.size
    :combined(held, _) => held.size
  }
}

// What a node's inbox would be if nothing more were posted.
internal spec fn Outbox.held_for(self, node: Int) -> [Message] {
  match self {
    :separate(letters) => addressed_to(letters, node)
    :combined(held, _) => if held.get(node) is some(message) { [message] } else { [] }
  }
}

// What a node's inbox should be after these letters are posted.
internal spec fn Outbox.held_with(self, letters: [Letter<Message>], node: Int) -> [Message] {
  opaque

  claim if result.size > 0 {
    @held_for(node).size > 0 or any letter in letters { letter.to == node }
  }

  combined(@held_for(node) + addressed_to(letters, node), @combiner())
}

// This is `message_count` for the claims, which can't rely on code that might overflow.
internal spec fn Mail.exact_count(self) -> Int {
  @messages.size + @extended.keys().sum(node => @growth_of(node))
}

spec fn Mail.growth_of(self, node: Int) -> Int { @inbox(node).size - @sent_in_round(node).size }

// How many messages these nodes' inboxes have in all.
internal spec fn Mail.count_for(self, nodes: [Int]) -> Int { nodes.sum(node => @inbox(node).size) }
