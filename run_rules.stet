// How a whole run should go and end, as definitions for the claims to use. None of this runs.

part of thinknode

// The run one round later, or as it is if it's finished. It's none if that round fails.
fn Run.next(self) -> Run<State, Message, Weight, Total>? {
  var run = copy self
  if not run.is_finished() {
    run.play_round() catch _ { return none }
  }

  run
}

// The run that many rounds later, with no pauses.
internal spec fn Run.after(self, round_count: Int) -> Run<State, Message, Weight, Total>? {
  decreases round_count

  if round_count <= 0 { return self }
  (try @after(round_count - 1)).next()
}

internal spec fn Run.ends_with(self, report: Report<State, Weight, Total>) -> Bool {
  @is_finished() and @is_shown_by(report)
}

spec fn Run.is_shown_by(self, report: Report<State, Weight, Total>) -> Bool {
  identical(report.states, @checkpoint.states)
    and identical(report.graph, @checkpoint.graph)
    and identical(report.rounds, @checkpoint.rounds)
    and report.batch_activity == @checkpoint.batch_activity
    and report.rounds_dropped == @checkpoint.rounds_dropped
    and report.dropped_activity == @checkpoint.dropped_activity
}

// Whether the run can go no further, because its next round fails with this address.
internal spec fn Run.is_stuck_on(self, problem: BadAddress) -> Bool {
  @checkpoint.is_to_blame(@algorithm, problem)
}
