// The lemmas behind the claims in thinknode.stet and rounds.stet.

part of thinknode

proof fn Checkpoint.one_more_sender(
  self,
  algorithm: Algorithm<State, Message, Weight, Total>,
  senders: [Int],
  at: Int,
) {
  require 0 <= at < senders.size
  claim identical(
    @sent_by(algorithm, senders[..at + 1]),
    @sent_by(algorithm, senders[..at]) + @letters_from(algorithm, senders[at]),
  )
}
