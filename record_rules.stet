// What a run's records should add up to, and what dropping them should leave alone, as definitions
// for the claims to use. None of this runs.

part of thinknode

// These count every round, whether or not its record has been dropped.
spec fn Checkpoint.rounds_played(self) -> Int { @rounds_dropped + @rounds.size }

internal spec fn Run.rounds_played(self) -> Int { @checkpoint.rounds_played() }

internal spec fn Report.rounds_played(self) -> Int { @rounds_dropped + @rounds.size }

// The total that the next round's steps should see.
spec fn Checkpoint.previous_total(self) -> Total? {
  if @rounds.is_empty() { @dropped_total } else { @rounds[@rounds.size - 1].total }
}

spec fn Activity.is_sum_of<Total>(self, earlier: Activity, rounds: [Round<Total>]) -> Bool {
  @steps == earlier.steps + rounds.sum(round => round.activity.steps)
    and @messages_sent == earlier.messages_sent + rounds.sum(round => round.activity.messages_sent)
    and @messages_delivered
      == earlier.messages_delivered + rounds.sum(round => round.activity.messages_delivered)
    and @edges_added == earlier.edges_added + rounds.sum(round => round.activity.edges_added)
    and @edges_removed == earlier.edges_removed + rounds.sum(round => round.activity.edges_removed)
}

// Whether both have played as many rounds, with the same activity in all.
spec fn Checkpoint.counts_rounds_as(
  self,
  other: Checkpoint<State, Message, Weight, Total>,
) -> Bool {
  @rounds_played() == other.rounds_played() and every sum: Activity {
    sum.is_sum_of(@dropped_activity, @rounds) == sum.is_sum_of(other.dropped_activity, other.rounds)
  }
}

spec fn Checkpoint.has_dropped_as(self, other: Checkpoint<State, Message, Weight, Total>) -> Bool {
  @rounds_dropped == other.rounds_dropped and @dropped_activity == other.dropped_activity
}

// Whether both are the same, apart from their records of rounds.
spec fn Checkpoint.is_paused_as(self, other: Checkpoint<State, Message, Weight, Total>) -> Bool {
  identical(@graph, other.graph)
    and identical(@states, other.states)
    and identical(@mail, other.mail)
    and @awake == other.awake
    and @woken == other.woken
    and @batch_activity == other.batch_activity
    and identical(@previous_total(), other.previous_total())
}
