// The lemmas behind the claims in thinknode.stet and rounds.stet.

part of thinknode

proof fn Checkpoint.one_more_sender(
  self,
  algorithm: Algorithm<State, Message, Weight, Total>,
  senders: [Int],
  at: Int,
) {
  require 0 <= at < senders.size
  claim identical(
    @sent_by(algorithm, senders[..at + 1]),
    @sent_by(algorithm, senders[..at]) + @letters_from(algorithm, senders[at]),
  )

  claim @count_sent(algorithm, senders[..at + 1])
    == @count_sent(algorithm, senders[..at]) + @letters_from(algorithm, senders[at]).size
}

proof fn Checkpoint.one_more_contributor<State, Message, Weight, Total: Summable>(
  self,
  algorithm: Algorithm<State, Message, Weight, Total>,
  nodes: [Int],
  at: Int,
  node: Int,
  outcome: Outcome<State, Message, Weight, Total>,
) {
  require 0 <= at < nodes.size,
    nodes[at] == node,
    identical(@outcome_of(algorithm, node), some(outcome))
  claim identical(
    @total_from(algorithm, nodes[..at + 1]),
    total_with(@total_from(algorithm, nodes[..at]), outcome.contribution),
  )
}

proof fn Checkpoint.steppers_have_all_mail(self) {
  claim @mail.count_for(@steppers()) == @mail.exact_count()

  @mail.inboxes_add_up(@graph.node_count())
}

internal proof fn Run.rounds_add_up(self, first: Int, second: Int) {
  require first >= 0, second >= 0
  decreases second
  claim if @after(first) is some(paused) { identical(paused.after(second), @after(first + second)) }

  if second > 0 { @rounds_add_up(first, second - 1) }
}

internal proof fn Run.stays_finished(self, first: Int, later: Int) {
  require 0 <= first
  decreases later - first
  claim if first <= later and @after(first) is some(end) and end.is_finished() {
    identical(@after(later), some(end))
  }

  if later > first { @stays_finished(first, later - 1) }
}

proof fn Run.cannot_go_on(self, problem: BadAddress) {
  require @is_stuck_on(problem)
  claim not @is_finished() and @next() is none

  prove @checkpoint.steppers().has(problem.from)
}

// No run gets past a round that fails.
internal proof fn Run.stays_stuck(self, first: Int, later: Int, problem: BadAddress) {
  require 0 <= first
  decreases later - first
  claim if first < later and @after(first) is some(end) and end.is_stuck_on(problem) {
    @after(later) is none
  }

  if later > first + 1 { @stays_stuck(first, later - 1, problem) }
  if @after(first) is some(end) and end.is_stuck_on(problem) { end.cannot_go_on(problem) }
}
