// Carries messages from one round to the next. A round posts them to an Outbox, which is then
// sorted into the Mail that the next round reads.

import bytes { Bytes }

// A message, and the node that it's for.
pub data Letter<Message> { to: Int, message: Message }

// Folds a later message into the earlier ones for the same node.
internal type Combiner<Message> = fn(Message, Message) -> Message

// The messages that a round has sent so far. They're combined as they're posted, so that with a
// combiner a round holds only one message for each node.
internal type Outbox<Message: Owned + Copy> =
  | separate(List<Letter<Message>>)
  | combined(Map<Int, Message>, Combiner<Message>)

// Every node's inbox. The messages lie end to end, in order of their recipients, so that a round's
// cost depends on how much was sent, and not on the size of the graph.
internal type Mail<Message: Owned + Copy> {
  internal readonly recipients: List<Int>,
  messages: List<Message>,
}
  claim @recipients.size == @messages.size and @recipients.is_sorted()

pub Mail<Message: Bytes<For>> is Bytes

internal fn Outbox.new(take combiner: Combiner<Message>?) -> Outbox<Message> {
  if combiner is some(combine) { :combined(Map(), combine) } else { :separate([]) }
}

internal fn Outbox.post(edit self, take letter: Letter<Message>) {
  match edit self {
    :separate(letters) => letters.push(letter)
    :combined(held, combine) => if edit held.get(letter.to) is some(earlier) {
      earlier = combine(earlier, letter.message)
    } else {
      held[letter.to] = letter.message
    }
  }
}

fn Outbox.into_letters(take self) -> List<Letter<Message>> {
  match take self {
    :separate(letters) => letters
    :combined(held, _) => held.map((to, message) => Letter { to, message })
  }
}

internal fn Outbox.into_mail(take self) -> Mail<Message> {
  var letters = @into_letters()

  // The sort is stable, so each inbox stays in the order that its messages were posted.
  letters.sort_by_int(letter => letter.to)
  recipients = letters.map(letter => letter.to)
  var messages = List<Message>()
  for letter in take letters { messages.push(letter.message) }
  Mail { recipients, messages }
}

internal fn Mail.empty() -> Mail<Message> { Mail { recipients: [], messages: [] } }

internal fn Mail.message_count(self) -> Size { @messages.size }

internal fn Mail.inbox(self, node: Int) -> [Message] {
  start = @recipients.partition_point(recipient => recipient < node)
  end = @recipients.partition_point(recipient => recipient <= node)
  @messages[start..end]
}

// Returns the nodes whose inboxes aren't empty, in ascending order.
internal fn Mail.nodes_with_mail(self) -> List<Int> {
  var nodes = copy @recipients
  nodes.dedup()
  nodes
}
