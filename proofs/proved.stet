// The definitions and the lemma behind `pausing_changes_nothing`, in proved.stet.

part of proved

// How many more rounds the run plays in full, if it has this ending.
spec fn rounds_until(run: AnyRun, ending: Ending) -> Int {
  match ending {
    :reported(report) => report.rounds_played() - run.rounds_played()
    :failed(problem) => problem.round - run.rounds_played()
  }
}

// Whether the run has this ending when it has played that many more rounds.
spec fn comes_to(run: AnyRun, round_count: Int, ending: Ending) -> Bool {
  round_count >= 0 and run.after(round_count) is some(end) and match ending {
    :reported(report) => end.ends_with(report)
    :failed(problem) => end.is_stuck_on(problem)
  }
}

proof fn has_one_ending(run: AnyRun, first: Int, ending: Ending, second: Int, other: Ending) {
  require comes_to(run, first, ending), comes_to(run, second, other)
  claim identical(ending, other)

  run.stays_finished(first, second)
  run.stays_finished(second, first)
  if ending is :failed(problem) and run.after(first) is some(end) {
    run.stays_stuck(first, second, problem)
  }

  if other is :failed(problem) and run.after(second) is some(end) {
    run.stays_stuck(second, first, problem)
  }
}
