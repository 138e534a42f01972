// The record that a run keeps of each round, and the dropping of old ones.

part of thinknode

// How much was done, in one round or in several. Messages that were combined are delivered as one.
pub data Activity {
  steps: Int = 0,
  messages_sent: Int = 0,
  messages_delivered: Int = 0,
  edges_added: Int = 0,
  edges_removed: Int = 0,
}

fn Activity.plus(self, other: Activity) -> Activity {
  Activity {
    steps: @steps + other.steps,
    messages_sent: @messages_sent + other.messages_sent,
    messages_delivered: @messages_delivered + other.messages_delivered,
    edges_added: @edges_added + other.edges_added,
    edges_removed: @edges_removed + other.edges_removed,
  }
}

fn Activity.plus_rounds<Total>(self, rounds: [Round<Total>]) -> Activity {
  claim result.is_sum_of(self, rounds)

  var sum = self
  for round in rounds { sum = sum.plus(round.activity) }
  sum
}

// A round that has been played. Its total is none if no step contributed.
pub data Round<Total = ()> { activity: Activity = Activity {}, total: Total? = none }

fn Checkpoint.next_round_number(self) -> Int { @rounds_dropped + @rounds.size }

// Drops the records of all but the latest `count` rounds. Later rounds are recorded as usual. No
// step can tell, and a report's `activity()` still counts the dropped rounds.
pub fn Run.keep_rounds(edit self, count: Size) {
  spec before = old @checkpoint

  claim identical(@rounds(), before.rounds[max(0, before.rounds.size - count)..])
  claim if before.rounds.size <= count { identical(self, old self) }
  claim @checkpoint.counts_rounds_as(before)
  claim @checkpoint.is_paused_as(before) and identical(@algorithm, old @algorithm)

  // Whatever the rules above come to, no node's next step is shown anything different.
  claim every node in 0..@states().size {
    identical(@checkpoint.view_of(node), before.view_of(node))
      and identical(@inbox(node), before.mail.inbox(node))
  }

  if @rounds().size > count { @checkpoint.drop_rounds(@rounds().size - count) }
}

// The next round's steps have to see the last round's total, whichever records have been dropped.
// That total lives in its round's record, so that a large one is never copied or saved twice. If
// even that record is dropped, the total moves to `dropped_total`, until a newer round is recorded.
// The three functions below are the only code that uses that field.

// Lends the previous round's total, which `@rounds.last()?.total` would copy.
fn Checkpoint.last_total(self) -> read Total? {
  claim identical(result, @previous_total())

  round = @rounds.last() else return @dropped_total
  round.total
}

// Drops the oldest `count` records.
fn Checkpoint.drop_rounds(edit self, count: Int) {
  proved require 0 < count <= @rounds.size

  @rounds_dropped += count
  @dropped_activity = @dropped_activity.plus_rounds(@rounds[..count])
  if count == @rounds.size { @dropped_total = @rounds[count - 1].total.take() }
  @rounds.remove_range(0, count)

  // A list keeps its room, which is only worth giving back if most of it has been emptied.
  if count > @rounds.size { @rounds.shrink_to_fit() }
}

fn Checkpoint.record_round(edit self, take round: Round<Total>) {
  // No step will see an earlier total again, so keeping it would only take up room in each save.
  @dropped_total = none
  @rounds.push(round)
}
